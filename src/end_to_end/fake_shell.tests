// Stands for /bin/sh and a runner of tests, on the simulated machine. The runner is one word:
//
//     !   ~   ?    how v ends after a test whose name begins with p, as in ../shorthand
//     hang         after such a test, v starts and never ends
//     verbose      it prints "running" and the names on standard error
//     broken       there's no such command
import io
import tasks
import ../shorthand { log_of }

// These are the two ways in which ../shell_runner starts the shell. In a trial, "sh" is the
// script's $0, and the names follow it.
pub fn run() -> u8 {
  words = Env.args().map(word => "{word}")
  match words {
    ["-c", script] if script.contains("set -n") => check_syntax(script)
    ["-c", "--", script, "sh", ..] =>
      run_tests(runner: script.trim_suffix(` "$@"`), names: words[4..])
    else => panic("the shell is only started for a check or a trial")
  }
}

// The only mistake that it knows is a closing parenthesis at the end.
fn check_syntax(script: Str) -> u8 {
  if script.ends_with(")") { 2 } else { 0 }
}

// The last of the names is v.
fn run_tests(runner: Str, names: [Text]) -> u8 {
  if runner == "broken" { return io.report(127, "broken: not found") }
  if runner == "verbose" { io.print_error("running {names.join("")}") }

  earlier = names[..names.size - 1]
  mark = if earlier.any(name => name.starts_with("p")) { runner } else { "" }
  io.write_stdout(log_of(["{earlier.join(" ")} v{mark.replace("hang", "?")}"])) catch _ { return 1 }
  if mark == "hang" { _ = tasks.sleep(24h) }
  3  // `confirm` has to ignore the exit code.
}
