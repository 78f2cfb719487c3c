import cli
import io
import ./bench { Runner }
import ./confirm
import ./findings
import ./history { History }
import ./lives { TestId }
import ./logs
import ./refusals { Refusal }
import ./report
import ./timeline
import ./variants
import ./verdicts { Policy }

// Finds earlier tests that seem to make later ones fail. Each LOG is a file, a folder of them, or -
// for standard input. It reads the lines that have `@ranbefore BUILD WORKER PID EVENT`, where EVENT
// is boot, start TEST, pass TEST, fail TEST, skip TEST, exit or crash.
type Command =
  | suspects(log: Logs, SuspectsOptions)  // rank the suspects for each test that went wrong
  | lives(log: Logs, LivesOptions)        // list what each worker process ran, in order
  | confirm(log: Logs, confirm.Options)   // run tests to find the ones that a failure needs

type Logs = List<cli.FileOrDash> where it.size > 0

data SuspectsOptions {
  test: Text?,             // only the suspects for this test
  alternatives: Size = 2,  // how many tests with much the same evidence to list beside the best
  no_ending_fails: Bool,   // count a run with no ending as a failure
  merge_params: Bool,      // treat a test's variants, such as t[1] and t[2], as one test
}

data LivesOptions {
  build: Text?,   // only this build
  worker: Text?,  // only this worker
  test: Text?,    // only the processes that ran this test
}

Command is cli.Cli
SuspectsOptions is cli.Cli { test as "--test NAME" }

LivesOptions is cli.Cli {
  build as "--build NAME", worker as "--worker NAME", test as "--test NAME"
}

// Every trial is recorded, apart from those of the test alone after a search.
claim never uses Runner except [bench.Bench.try_once, bench.Bench.try_alone_again]

const exit_damaged: u8 = 1
const exit_refused: u8 = 2
const exit_output_lost: u8 = 3

fn load(sources: Logs) -> logs.Loaded {
  loaded = logs.load(sources) catch e { fail Refusal { message: e.unquoted() } }
  if loaded.history.lives.is_empty() {
    fail Refusal { message: "the logs show no worker process (--help says which lines are read)" }
  }

  loaded
}

fn named_test(history: History, name: Str) -> TestId {
  history.find_test(name) else fail Refusal { message: "the logs have no test named {name}" }
}

fn chosen_test(history: History, option: Text?) -> TestId? { named_test(history, try option) }

fn list_suspects(take history: History, take options: SuspectsOptions) {
  if options.merge_params {
    history = variants.merge(history)
    options.test = options.test.map(name => "{variants.short_name(name)}")
  }

  policy = Policy { no_ending_fails: options.no_ending_fails }
  found = findings.find(history, chosen_test(history, options.test), policy, options.alternatives)
  io.with_stdout(add => {
    add(report.summary(history))
    if found.is_empty() { add("No test failed or was left without an ending.\n") }
    for finding in found { add(report.describe(history, finding, policy)) }
  })
}

fn list_lives(history: History, options: LivesOptions) {
  test = chosen_test(history, options.test)
  filter = timeline.Filter { build: options.build, worker: options.worker, test }
  selected = timeline.select(history, filter)
  if selected.is_empty() { fail Refusal { message: "no process matches those options" } }

  io.with_stdout(add => for at in selected { add(timeline.describe(history, history.lives[at])) })
}

fn run(command: Command) -> u8 {
  claim never uses programs except [confirm.run]
  claim if command is not :confirm(_, _) { confirm.run never called }

  loaded = match command {
    :suspects(sources, _) | :lives(sources, _) | :confirm(sources, _) => load(sources)
  }

  match command {
    :suspects(_, options) => list_suspects(take loaded.history, options)
    :lives(_, options) => list_lives(loaded.history, options)
    :confirm(_, options) =>
      confirm.run(loaded.history, named_test(loaded.history, options.test), options)
  }

  if loaded.damaged_lines > 0 { exit_damaged } else { 0 }
}

fn main() -> u8 {
  command = cli.read<Command>("ranbefore") catch e { return cli.report(e) }
  run(command) catch failure {
    match failure {
      Refusal(refusal) => {
        logs.warn(refusal.message)
        exit_refused
      }
      io.Error(e) => io.report(exit_output_lost, "ranbefore: the output is incomplete: {e}")
    }
  }
}
