import cli
import io
import ./history { History }
import ./lives { TestId }
import ./logs
import ./timeline

// Finds earlier tests that seem to make later ones fail. Each LOG is a file, a folder of them, or -
// for standard input. It reads the lines that have `@ranbefore BUILD WORKER PID EVENT`, where EVENT
// is boot, start TEST, pass TEST, fail TEST, skip TEST, exit or crash.
type Command =
  | lives(log: Logs, LivesOptions)  // list what each worker process ran, in order

type Logs = List<cli.FileOrDash> where it.size > 0

data LivesOptions {
  build: Text?,   // only this build
  worker: Text?,  // only this worker
  test: Text?,    // only the processes that ran this test
}

Command is cli.Cli

LivesOptions is cli.Cli {
  build as "--build NAME", worker as "--worker NAME", test as "--test NAME"
}

const exit_damaged: u8 = 1
const exit_refused: u8 = 2
const exit_output_lost: u8 = 3

data Refusal { message: Text }

fn load(sources: Logs) -> logs.Loaded {
  loaded = logs.load(sources) catch e { fail Refusal { message: e.unquoted() } }
  if loaded.history.lives.is_empty() {
    fail Refusal { message: "the logs show no worker process (--help says which lines are read)" }
  }

  loaded
}

fn chosen_test(history: History, option: Text?) -> TestId? {
  name = try option
  history.find_test(name) else fail Refusal { message: "the logs have no test named {name}" }
}

fn list_lives(history: History, options: LivesOptions) {
  test = chosen_test(history, options.test)
  filter = timeline.Filter { build: options.build, worker: options.worker, test }
  selected = timeline.select(history, filter)
  if selected.is_empty() { fail Refusal { message: "no process matches those options" } }

  io.with_stdout(add => for at in selected { add(timeline.describe(history, history.lives[at])) })
}

fn run(command: Command) -> u8 {
  :lives(sources, options) = command
  loaded = load(sources)
  list_lives(loaded.history, options)
  if loaded.damaged_lines > 0 { exit_damaged } else { 0 }
}

fn main() -> u8 {
  command = cli.read<Command>("ranbefore") catch e { return cli.report(e) }
  run(command) catch failure {
    match failure {
      Refusal(refusal) => {
        logs.warn(refusal.message)
        exit_refused
      }
      io.Error(e) => io.report(exit_output_lost, "ranbefore: the output is incomplete: {e}")
    }
  }
}
