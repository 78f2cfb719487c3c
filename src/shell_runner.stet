// Runs trials with the user's shell command. No other module starts a program.
import exec
import system
import ./bench { Runner }
import ./lives { TestId }
import ./logs
import ./trials { Ending, Output }

// What the command leaves running gets this long to finish writing, as `tee` may need to.
const leftover_time = 1s

// What the shell runs for a trial. Only `script_for` makes one.
pub type Script { text: Text }

// Why a command can't be a runner.
pub table Unfit    | message: Str {
  not_whole        | "has to be a whole shell command"
  several_commands | `may have several commands, so put "$@" where the names go`
  no_arguments     | "has to be a shell command that arguments can be added to"
}

// The names are the shell's arguments, and are never in its script. They're given as bytes, since a
// Command takes some characters as escapes.
fn shell_command(script: Script, names: [Text]) -> exec.Command {
  words: List<Text> = ["-c", "--", script.text, "sh"]
  exec.any_program("/bin/sh", words + names.map(name => system.decode_file_name(name)))
}

// Whether the script has no syntax error. The shell runs `setup`, and then `set -n` has it read the
// script without running any of it.
fn parses(script: Str, setup: Str = "") -> Bool {
  check = exec.any_program("/bin/sh", ["-c", "{setup}set -n\n{script}"])
  exec.run(check).status == :exited(0)
}

// A word that's put in a script to find out how the shell would read a test's name there.
const probe = "NAME"

// Whether the script parses, and has the probe nowhere that it would be run as a command. A shell
// only expands an alias where a command's name goes, and this alias is a syntax error there. So
// `pytest NAME` passes, and `MODE=fast NAME` doesn't.
fn parses_with_no_probe_as_command(script: Str) -> Bool {
  parses(script, setup: "alias {probe}=')'; ")
}

// Whether the line has a character that can join commands, even in quotes. An & straight after a >
// is let through, for the sake of `2>&1`.
fn has_separator(line: Str) -> Bool {
  line.replace(">&", "").bytes.any(byte => byte is '|' | ';' | '\n' | '&')
}

// Whether an & that `has_separator` lets through may begin a second command, as it does if its > is
// escaped. That depends on the quotes and backslashes before it, so the shell is asked, by putting
// the probe after each >&. A second >& then takes the word that followed the first.
//
//     the line     becomes               where the probe is
//     a 2>&1       a 2>& NAME >&1        a redirection's target
//     a '\>&'      a '\>& NAME >&'       quoted text
//     a \>& b      a \>& NAME >& b       a command, so this & is a separator
fn has_disguised_separator(line: Str) -> Bool {
  line.contains(`\>&`) and not parses_with_no_probe_as_command(line.replace(">&", ">& {probe} >&"))
}

// Whether names that are added to the line would be arguments of its command.
fn takes_arguments(line: Str) -> Bool {
  // After `pytest \`, the space before the first name would become part of that name.
  if line.ends_with("\\") { return false }

  // After `pytest >`, which isn't whole, the file with that name would be overwritten.
  if not parses(line) { return false }

  // After `MODE=fast`, the name would be run.
  if not parses_with_no_probe_as_command("{line} {probe}") { return false }

  // After `sh <<END`, a here-document is still open. That shows when a lone ) on the next line is
  // read as its text, and so isn't a syntax error.
  not parses_with_no_probe_as_command("{line} {probe}\n)")
}

// The names go where the command says "$@". Otherwise they're added, if it's just one command.
pub fn script_for(command: Str) -> Script {
  if command.contains(`"$@"`) {
    if not parses(command) { fail Unfit.not_whole }
    return Script { text: command }
  }

  line = command.trim_end()
  if has_separator(line) or has_disguised_separator(line) { fail Unfit.several_commands }
  if not takes_arguments(line) { fail Unfit.no_arguments }
  Script { text: "{line} \"$@\"" }
}

fn run_to_end(command: exec.Command, timeout: Duration, edit output: Output) -> exec.ExitStatus {
  options = exec.Start { input: :discard, error: :inherit, group: :tree(leftover_time) }

  // Given time to clean up, a runner could log an ending for the test that hung.
  stop = exec.StopOptions { signal: :kill, grace: 0s }
  ran = exec.run_streaming(
    command,
    options,
    timeout,
    stop: stop,
    chunk => output.add(chunk),
  ) catch e {
    e.result
  }

  ran.status
}

fn circumstances(tests_before: Size, status: exec.ExitStatus) -> Text {
  place = if tests_before == 0 {
    "alone"
  } else {
    "after {tests_before.with_noun("test", "tests")}"
  }

  match status {
    :timed_out => "{place}, stopped at the timeout"
    :needs_terminal => "{place}, stopped for using the terminal"
    else => place
  }
}

// `names` is indexed by TestId.
pub data ShellRunner {
  script: Script,
  timeout: Duration,
  names: List<Text>,
  victim: TestId,
  trials: Int = 0,
}

pub ShellRunner is Runner {
  fn run(edit self, earlier: [TestId]) -> Runner.run {
    ordering: List<Text> = (earlier + [@victim]).map(test => @names[test])
    var output = Output()
    status = run_to_end(shell_command(@script, ordering), @timeout, edit output)
    ending: Ending = match status {
      :not_runnable => :void(:not_started("a name has a NUL character"))
      :failed(:too_large) => :void(:not_started("the names are too long for this system"))
      :failed(reason) => :void(:not_started("{reason}"))
      else => output.finish(ordering)
    }

    @trials += 1
    logs.warn("trial {@trials}, {circumstances(earlier.size, status)}: {ending.label()}")
    :ok(ending)
  }
}
