import cli
import io
import ./bench { Bench, FirstTrialIsVoid, Runner, Tries }
import ./confirm_report
import ./findings
import ./history { History }
import ./lives { TestId }
import ./logs
import ./replays { Replay }
import ./report
import ./shell_runner { ShellRunner, Unfit }
import ./shrink
import ./timeline
import ./variants
import ./verdicts { Policy }

// Finds earlier tests that seem to make later ones fail. Each LOG is a file, a folder of them, or -
// for standard input. It reads the lines that have `@ranbefore BUILD WORKER PID EVENT`, where EVENT
// is boot, start TEST, pass TEST, fail TEST, skip TEST, exit or crash.
type Command =
  | suspects(log: Logs, SuspectsOptions)  // rank the suspects for each test that went wrong
  | lives(log: Logs, LivesOptions)        // list what each worker process ran, in order
  | confirm(log: Logs, ConfirmOptions)    // run tests to find the ones that a failure needs

type Logs = List<cli.FileOrDash> where it.size > 0

data SuspectsOptions {
  test: Text?,             // only the suspects for this test
  alternatives: Size = 2,  // how many tests with much the same evidence to list beside the best
  no_ending_fails: Bool,   // count a run with no ending as a failure
  merge_params: Bool,      // treat a test's variants, such as t[1] and t[2], as one test
}

data LivesOptions {
  build: Text?,   // only this build
  worker: Text?,  // only this worker
  test: Text?,    // only the processes that ran this test
}

type Seconds = Int where it >= 1

data ConfirmOptions {
  test: Text,  // the test that fails
  runner: Text,  // a shell command that runs the tests it's given, and prints their events
  tries: Tries = 3,  // how many trials it takes to say that an ordering always fails or passes
  timeout: Seconds = 600,  // when to stop a trial
  no_ending_fails: Bool,  // count a run with no ending as a failure
}

Command is cli.Cli
SuspectsOptions is cli.Cli { test as "--test NAME" }

LivesOptions is cli.Cli {
  build as "--build NAME", worker as "--worker NAME", test as "--test NAME"
}

ConfirmOptions is cli.Cli {
  test as "--test NAME", runner as "--runner COMMAND", timeout as "--timeout SECONDS"
}

// Every trial is recorded, apart from those of the test alone after a search.
claim never uses Runner except [bench.Bench.try_once, bench.Bench.try_alone_again]

const exit_damaged: u8 = 1
const exit_refused: u8 = 2
const exit_output_lost: u8 = 3

data Refusal { message: Text }

fn load(sources: Logs) -> logs.Loaded {
  loaded = logs.load(sources) catch e { fail Refusal { message: e.unquoted() } }
  if loaded.history.lives.is_empty() {
    fail Refusal { message: "the logs show no worker process (--help says which lines are read)" }
  }

  loaded
}

fn named_test(history: History, name: Str) -> TestId {
  history.find_test(name) else fail Refusal { message: "the logs have no test named {name}" }
}

fn chosen_test(history: History, option: Text?) -> TestId? { named_test(history, try option) }

fn list_suspects(take history: History, take options: SuspectsOptions) {
  if options.merge_params {
    history = variants.merge(history)
    options.test = options.test.map(name => "{variants.short_name(name)}")
  }

  policy = Policy { no_ending_fails: options.no_ending_fails }
  found = findings.find(history, chosen_test(history, options.test), policy, options.alternatives)
  io.with_stdout(add => {
    add(report.summary(history))
    if found.is_empty() { add("No test failed or was left without an ending.\n") }
    for finding in found { add(report.describe(history, finding, policy)) }
  })
}

fn list_lives(history: History, options: LivesOptions) {
  test = chosen_test(history, options.test)
  filter = timeline.Filter { build: options.build, worker: options.worker, test }
  selected = timeline.select(history, filter)
  if selected.is_empty() { fail Refusal { message: "no process matches those options" } }

  io.with_stdout(add => for at in selected { add(timeline.describe(history, history.lives[at])) })
}

// Trials are slow, so each result is printed as soon as it's known.
fn search(history: History, victim: TestId, chosen: [Replay], take bench: Bench) {
  proved require every replay in chosen {
    replays.led_to(replay.earlier, replay.failure, history, victim, bench.policy)
  }

  claim before shrink.conclude(tried, _) { tried.always_passed([]) }
  claim before confirm_report.conclusion_text(_, _, failure, found) {
    if found is :reproduced(shrunk) {
      replays.led_to(shrunk.earlier, failure, history, victim, (old bench).policy)
    }
  }

  // An ordering is only printed if the test still always passed alone once its search had ended.
  claim before confirm_report.conclusion_text(_, _, _, found) {
    if found is :reproduced(_) {
      (after shrink.conclude returned _ { Runner.run.calls.size >= (old bench).tries })
        and every call in Runner.run.calls.last_items((old bench).tries) {
          call.args.earlier.is_empty() and call.result is :ok(:ran(:passed))
        }
    }
  }

  print(confirm_report.alone_text(history, victim, bench.row([])))
  if not bench.always([], :pass) { return print("no search: it doesn't always pass alone\n") }

  for replay in chosen {
    conclusion = shrink.conclude(edit bench, replay.earlier)

    // If a trial left something behind, such as a file, any ordering may have failed since.
    if conclusion is :reproduced(_) {
      again = bench.try_alone_again()
      if again.ran.passed < bench.tries {
        return print(confirm_report.no_conclusion_text(history, replay.failure, again))
      }
    }

    print(confirm_report.conclusion_text(history, victim, replay.failure, conclusion))
  }
}

fn print(text: Str) { io.with_stdout(add => add(text)) }

fn confirm(history: History, options: ConfirmOptions) {
  victim = named_test(history, options.test)
  policy = Policy { no_ending_fails: options.no_ending_fails }
  chosen = replays.choose(history, victim, policy)
  if chosen.is_empty() {
    fail Refusal { message: "{options.test} never failed in the logs" }
  }

  for test in chosen.flat_map(replay => replay.earlier + [victim]) {
    if history.name(test).starts_with("-") {
      fail Refusal { message: "the runner could take the test {history.name(test)} as an option" }
    }
  }

  script = shell_runner.script_for(options.runner) catch failure {
    fail Refusal {
      message: match failure {
        Unfit(unfit) => "--runner {unfit.message}"
        else => "{failure}"
      },
    }
  }

  timeout = Duration.from_seconds(options.timeout)
  with Runner = ShellRunner { script, timeout, names: history.names, victim } {
    search(history, victim, chosen, Bench(options.tries, policy)) catch FirstTrialIsVoid(_) {
      fail Refusal { message: "the first trial was void, so check --runner" }
    }
  }
}

fn run(command: Command) -> u8 {
  claim never uses programs except [confirm]
  claim if command is not :confirm(_, _) { confirm never called }

  loaded = match command {
    :suspects(sources, _) | :lives(sources, _) | :confirm(sources, _) => load(sources)
  }

  match command {
    :suspects(_, options) => list_suspects(take loaded.history, options)
    :lives(_, options) => list_lives(loaded.history, options)
    :confirm(_, options) => confirm(loaded.history, options)
  }

  if loaded.damaged_lines > 0 { exit_damaged } else { 0 }
}

fn main() -> u8 {
  command = cli.read<Command>("ranbefore") catch e { return cli.report(e) }
  run(command) catch failure {
    match failure {
      Refusal(refusal) => {
        logs.warn(refusal.message)
        exit_refused
      }
      io.Error(e) => io.report(exit_output_lost, "ranbefore: the output is incomplete: {e}")
    }
  }
}
