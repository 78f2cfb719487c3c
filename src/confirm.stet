// The `confirm` command, which runs the user's tests to find the ones that a failure needs.
import cli
import io
import ./bench { Bench, FirstTrialIsVoid, Runner, Tries }
import ./confirm_report { alone_text, conclusion_text }
import ./history { History }
import ./lives { TestId }
import ./refusals { Refusal }
import ./replays { Replay }
import ./shell_runner { Script, ShellRunner, Unfit }
import ./shrink
import ./verdicts { Policy }

pub type Seconds = Int where it >= 1

pub data Options {
  test: Text,  // the test that fails
  runner: Text,  // a shell command that runs the tests it's given, and prints their events
  tries: Tries = 3,  // how many trials it takes to say that an ordering always fails or passes
  timeout: Seconds = 600,  // when to stop a trial
  no_ending_fails: Bool,  // count a run with no ending as a failure
}

pub Options is cli.Cli {
  test as "--test NAME", runner as "--runner COMMAND", timeout as "--timeout SECONDS"
}

// `victim` is the test that the options name.
pub fn run(history: History, victim: TestId, options: Options) {
  policy = Policy { no_ending_fails: options.no_ending_fails }
  chosen = replays.choose(history, victim, policy)
  if chosen.is_empty() {
    fail Refusal { message: "{options.test} never failed in the logs" }
  }

  for test in chosen.flat_map(replay => replay.earlier + [victim]) {
    if history.name(test).starts_with("-") {
      fail Refusal { message: "the runner could take the test {history.name(test)} as an option" }
    }
  }

  script = checked_script(options.runner)
  timeout = Duration.from_seconds(options.timeout)
  with Runner = ShellRunner { script, timeout, names: history.names, victim } {
    search(history, victim, chosen, Bench(options.tries, policy)) catch FirstTrialIsVoid(_) {
      fail Refusal { message: "the first trial was void, so check --runner" }
    }
  }
}

fn checked_script(runner: Str) -> Script {
  shell_runner.script_for(runner) catch failure {
    fail Refusal {
      message: match failure {
        Unfit(unfit) => "--runner {unfit.message}"
        else => "{failure}"
      },
    }
  }
}

// Trials are slow, so each result is printed as soon as it's known.
fn search(history: History, victim: TestId, chosen: [Replay], take bench: Bench) {
  proved require every replay in chosen {
    replays.led_to(replay.earlier, replay.failure, history, victim, bench.policy)
  }

  claim before shrink.conclude(tried, _) { tried.always_passed([]) }
  claim before conclusion_text(_, _, failure, found) {
    if found is :reproduced(shrunk) {
      replays.led_to(shrunk.earlier, failure, history, victim, (old bench).policy)
    }
  }

  // An ordering is only printed if the test still always passed alone once its search had ended.
  claim before conclusion_text(_, _, _, found) {
    if found is :reproduced(_) { shrink.passed_alone_again((old bench).tries) }
  }

  print(alone_text(history, victim, bench.row([])))
  if not bench.always([], :pass) { return print("no search: it doesn't always pass alone\n") }

  for replay in chosen {
    conclusion = shrink.conclude(edit bench, replay.earlier)
    print(conclusion_text(history, victim, replay.failure, conclusion))

    // Whatever spoiled this search would spoil the rest.
    if conclusion is :inconclusive(_) { return }
  }
}

fn print(text: Str) { io.with_stdout(add => add(text)) }
