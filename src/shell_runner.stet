// Runs trials with the user's shell command. No other module starts a program.
import exec
import system
import ./bench { Runner }
import ./lives { TestId }
import ./logs
import ./trials { Ending, Output }

// What the command leaves running gets this long to finish writing, as `tee` may need to.
const leftover_time = 1s

// The names are the shell's arguments, and are never in its script. They're given as bytes, since a
// Command takes some characters as escapes.
fn shell_command(command: Str, names: [Text]) -> exec.Command {
  words: List<Text> = ["-c", "--", "{command.trim_end()} \"$@\"", "sh"]
  exec.any_program("/bin/sh", words + names.map(name => system.decode_file_name(name)))
}

// Has the shell read a script without running it. NAME is a syntax error where a command would be.
fn parses(script: Str) -> Bool {
  check = exec.any_program("/bin/sh", ["-c", "alias NAME=')'; set -n\n{script}"])
  exec.run(check).status == :exited(0)
}

// After `pytest;`, `MODE=fast` or `pytest >`, a name would be run or overwritten, and after a
// here-document it would be part of that. So the command has to be whole, a word after it mustn't
// be a command, and the next line has to be read as code again.
pub fn takes_arguments(command: Str) -> Bool {
  line = command.trim_end()
  not line.ends_with("\\")
    and parses(line)
    and parses("{line} NAME")
    and not parses("{line} NAME\n)")
}

fn run_trial(command: Str, ordering: [Text], timeout: Duration) -> Ending {
  options = exec.Start { input: :discard, error: :inherit, group: :tree(leftover_time) }

  // Given time to clean up, a runner could log an ending for the test that hung.
  stop = exec.StopOptions { signal: :kill, grace: 0s }
  var output = Output()
  status = exec.run_streaming(
    shell_command(command, ordering),
    options,
    timeout,
    stop: stop,
    chunk => { output.add(chunk) },
  ).status catch e {
    e.result.status
  }

  match status {
    :not_runnable => :void(:not_started("a name has a NUL character"))
    :failed(:too_large) => :void(:not_started("the names are too long for this system"))
    :failed(reason) => :void(:not_started("{reason}"))
    else => output.finish(ordering)
  }
}

// `names` is indexed by TestId.
pub data ShellRunner {
  command: Text,
  timeout: Duration,
  names: List<Text>,
  victim: TestId,
  trials: Int = 0,
}

pub ShellRunner is Runner {
  fn run(edit self, earlier: [TestId]) -> Runner.run {
    ordering: List<Text> = (earlier + [@victim]).map(test => @names[test])
    ending = run_trial(@command, ordering, @timeout)

    @trials += 1
    after = if earlier.is_empty() {
      "alone"
    } else {
      "after {earlier.size.with_noun("test", "tests")}"
    }

    logs.warn("trial {@trials}, {after}: {ending.label()}")
    :ok(ending)
  }
}
