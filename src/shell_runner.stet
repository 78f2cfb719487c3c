// Runs trials with the user's shell command. No other module starts a program.
import exec
import system
import ./bench { Runner }
import ./lives { TestId }
import ./logs
import ./trials { Ending, Output }

// What the command leaves running gets this long to finish writing, as `tee` may need to.
const leftover_time = 1s

// What the shell runs for a trial. Only `script_for` makes one.
pub type Script { text: Text }

// Why a command can't be a runner.
pub table Unfit    | message: Str {
  not_whole        | "has to be a whole shell command"
  several_commands | `may have several commands, so put "$@" where the names go`
  no_arguments     | "has to be a shell command that arguments can be added to"
}

// The names are the shell's arguments, and are never in its script. They're given as bytes, since a
// Command takes some characters as escapes.
fn shell_command(script: Script, names: [Text]) -> exec.Command {
  words: List<Text> = ["-c", "--", script.text, "sh"]
  exec.any_program("/bin/sh", words + names.map(name => system.decode_file_name(name)))
}

// Has the shell run `setup`, and then read a script without running it.
fn parses(script: Str, setup: Str = "") -> Bool {
  check = exec.any_program("/bin/sh", ["-c", "{setup}set -n\n{script}"])
  exec.run(check).status == :exited(0)
}

// Here NAME is a syntax error where a command would be.
fn parses_with_name(script: Str) -> Bool { parses(script, setup: "alias NAME=')'; ") }

// Whether the line has anything that joins commands, even in quotes.
fn has_separator(line: Str) -> Bool {
  if line.replace(">&", "").bytes.any(byte => byte is '|' | ';' | '\n' | '&') { return true }

  // In `a \>& b` the > is escaped, and a second command follows.
  line.contains(`\>&`) and not parses_with_name(line.replace(">&", ">& NAME >&"))
}

// After `MODE=fast` or `pytest >`, a name would be run or overwritten, and after a here-document it
// would be part of that. So the command has to be whole, a word after it mustn't be a command, and
// the next line has to be read as code again.
fn takes_arguments(line: Str) -> Bool {
  not line.ends_with("\\")
    and parses(line)
    and parses_with_name("{line} NAME")
    and not parses_with_name("{line} NAME\n)")
}

// The names go where the command says "$@". Otherwise they're added, if it's just one command.
pub fn script_for(command: Str) -> Script {
  if command.contains(`"$@"`) {
    if not parses(command) { fail Unfit.not_whole }
    return Script { text: command }
  }

  line = command.trim_end()
  if has_separator(line) { fail Unfit.several_commands }
  if not takes_arguments(line) { fail Unfit.no_arguments }
  Script { text: "{line} \"$@\"" }
}

fn run_to_end(command: exec.Command, timeout: Duration, edit output: Output) -> exec.ExitStatus {
  options = exec.Start { input: :discard, error: :inherit, group: :tree(leftover_time) }

  // Given time to clean up, a runner could log an ending for the test that hung.
  stop = exec.StopOptions { signal: :kill, grace: 0s }
  ran = exec.run_streaming(
    command,
    options,
    timeout,
    stop: stop,
    chunk => output.add(chunk),
  ) catch e {
    e.result
  }

  ran.status
}

fn circumstances(tests_before: Size, status: exec.ExitStatus) -> Text {
  place = if tests_before == 0 {
    "alone"
  } else {
    "after {tests_before.with_noun("test", "tests")}"
  }

  match status {
    :timed_out => "{place}, stopped at the timeout"
    :needs_terminal => "{place}, stopped for using the terminal"
    else => place
  }
}

// `names` is indexed by TestId.
pub data ShellRunner {
  script: Script,
  timeout: Duration,
  names: List<Text>,
  victim: TestId,
  trials: Int = 0,
}

pub ShellRunner is Runner {
  fn run(edit self, earlier: [TestId]) -> Runner.run {
    ordering: List<Text> = (earlier + [@victim]).map(test => @names[test])
    var output = Output()
    status = run_to_end(shell_command(@script, ordering), @timeout, edit output)
    ending: Ending = match status {
      :not_runnable => :void(:not_started("a name has a NUL character"))
      :failed(:too_large) => :void(:not_started("the names are too long for this system"))
      :failed(reason) => :void(:not_started("{reason}"))
      else => output.finish(ordering)
    }

    @trials += 1
    logs.warn("trial {@trials}, {circumstances(earlier.size, status)}: {ending.label()}")
    :ok(ending)
  }
}
