import cli
import io
import ./findings
import ./history { History }
import ./lives { TestId }
import ./logs
import ./report
import ./timeline

// Finds earlier tests that seem to make later ones fail. Each LOG is a file, a folder of them, or -
// for standard input. It reads the lines that have `@ranbefore BUILD WORKER PID EVENT`, where EVENT
// is boot, start TEST, pass TEST, fail TEST, skip TEST, exit or crash.
type Command =
  | suspects(log: Logs, SuspectsOptions)  // rank the suspects for each test that went wrong
  | lives(log: Logs, LivesOptions)        // list what each worker process ran, in order

type Logs = List<cli.FileOrDash> where it.size > 0

data SuspectsOptions {
  test: Text?,             // only the suspects for this test
  alternatives: Size = 2,  // how many tests with much the same evidence to list beside the best
  no_ending_fails: Bool,   // count a run with no ending as a failure
}

data LivesOptions {
  build: Text?,   // only this build
  worker: Text?,  // only this worker
  test: Text?,    // only the processes that ran this test
}

Command is cli.Cli
SuspectsOptions is cli.Cli { test as "--test NAME" }

LivesOptions is cli.Cli {
  build as "--build NAME", worker as "--worker NAME", test as "--test NAME"
}

const exit_damaged: u8 = 1
const exit_refused: u8 = 2
const exit_output_lost: u8 = 3

data Refusal { message: Text }

fn load(sources: Logs) -> logs.Loaded {
  loaded = logs.load(sources) catch e { fail Refusal { message: e.unquoted() } }
  if loaded.history.lives.is_empty() {
    fail Refusal { message: "the logs show no worker process (--help says which lines are read)" }
  }

  loaded
}

fn chosen_test(history: History, option: Text?) -> TestId? {
  name = try option
  history.find_test(name) else fail Refusal { message: "the logs have no test named {name}" }
}

fn list_suspects(history: History, options: SuspectsOptions) {
  settings = findings.Settings {
    no_ending_fails: options.no_ending_fails,
    max_alternatives: options.alternatives,
  }

  found = findings.find(history, chosen_test(history, options.test), settings)
  io.with_stdout(add => {
    add(report.summary(history))
    if found.is_empty() { add("No test failed or was left without an ending.\n") }
    for finding in found { add(report.describe(history, finding, settings)) }
  })
}

fn list_lives(history: History, options: LivesOptions) {
  test = chosen_test(history, options.test)
  filter = timeline.Filter { build: options.build, worker: options.worker, test }
  selected = timeline.select(history, filter)
  if selected.is_empty() { fail Refusal { message: "no process matches those options" } }

  io.with_stdout(add => for at in selected { add(timeline.describe(history, history.lives[at])) })
}

fn run(command: Command) -> u8 {
  loaded = match command {
    :suspects(sources, _) | :lives(sources, _) => load(sources)
  }

  match command {
    :suspects(_, options) => list_suspects(loaded.history, options)
    :lives(_, options) => list_lives(loaded.history, options)
  }

  if loaded.damaged_lines > 0 { exit_damaged } else { 0 }
}

fn main() -> u8 {
  command = cli.read<Command>("ranbefore") catch e { return cli.report(e) }
  run(command) catch failure {
    match failure {
      Refusal(refusal) => {
        logs.warn(refusal.message)
        exit_refused
      }
      io.Error(e) => io.report(exit_output_lost, "ranbefore: the output is incomplete: {e}")
    }
  }
}
