// Checks the printed report against a slow model that works straight from the log's lines.
import ./history { Reader }

type Name = a | b | c | v
type Worker = first | second

// A lone start or ending stands for a crash or a lost line.
type Step =
  | passes(Name)
  | fails_once(Name)
  | pass_after(Name, Name)
  | fail_after(Name)
  | skips(Name)
  | lone_start(Name)
  | lone_pass(Name)
  | boot
  | crash

data Line { worker: Worker, word: Text, name: Text }

fn lines_of(worker: Worker, step: Step) -> List<Line> {
  words = match step {
    :passes(name) => "start {name},pass {name}"
    :fails_once(name) => "start {name},fail {name}"
    :pass_after(one, two) => "start {one},pass {one},start {two},pass {two},start v,pass v,boot -"
    :fail_after(name) => "start {name},pass {name},start v,fail v,boot -"
    :skips(name) => "start {name},skip {name}"
    :lone_start(name) => "start {name}"
    :lone_pass(name) => "pass {name}"
    :boot => "boot -"
    :crash => "crash -"
  }

  words.split(',')
    .map(event => Line { worker, word: event[..event.size - 2], name: event.last_bytes(1) })
}

// One run of v. `earlier` has a letter for each test before it, and `ending` is "" if it has none.
data ModelRun { earlier: Text, ending: Text }

fn ends(line: Line, start: Line) -> Bool {
  start.word == "start" and line.word is "pass" | "fail" | "skip" and line.name == start.name
}

fn model_runs(lines: [Line]) -> List<ModelRun> {
  var runs = List<ModelRun>()
  for worker in Worker.all {
    own = lines.filter(line => line.worker == worker)
    for at, line in own {
      if line.word != "start" or line.name != "v" { continue }
      var earlier = "", back = at
      while back >= 2 and ends(own[back - 1], own[back - 2]) {
        back -= 2
        earlier = own[back].name + earlier
      }

      has_ending = at + 1 < own.size and ends(own[at + 1], line)
      runs.push(ModelRun { earlier, ending: if has_ending { own[at + 1].word } else { "" } })
    }
  }

  runs
}

fn ended(runs: [ModelRun], ending: Str) -> Int { runs.count(run => run.ending == ending) }

fn expect_row(row: Str, runs: [ModelRun]) {
  words = row.replace(",", "").words().map(word => "{word}")
  for (label, ending) in [("failed", "fail"), ("passed", "pass"), ("skipped", "skip"), ("no", "")] {
    printed = if words.find(label) is some(at) { words[at - 1][..] } else { "0" }
    expect printed == "{ended(runs, ending)}"
  }
}

// `rows` are the three lines under an accusation of `name`, which is said to lead to `effect`.
fn expect_counts(rows: [Str], runs: [ModelRun], name: Str, effect: Str, opposite: Str) {
  after = runs.filter(run => run.earlier.contains(name))
  without = runs.filter(run => not run.earlier.contains(name))
  runs_for = ended(after, effect) + ended(without, opposite)
  runs_against = ended(after, opposite) + ended(without, effect)
  expect ended(after, effect) > 0
  expect rows[0].ends_with(": {runs_for} for, {runs_against} against")
  expect_row(rows[1], after)
  expect_row(rows[2], without)
}

fn since(runs: [ModelRun], suspect: u8) -> List<ModelRun> {
  runs.filter_map(run => ModelRun { ..run, earlier: try run.earlier.cut_last(suspect).1 })
}

fn is_linked(runs: [ModelRun], name: Str) -> Bool {
  after = runs.filter(run => run.earlier.contains(name))
  ended(after, "fail") * ended(runs, "pass") > ended(after, "pass") * ended(runs, "fail")
}

test "every count in a report agrees with a model" (steps: List<(Worker, Step)>) {
  lines = steps.flat_map(((worker, step)) => lines_of(worker, step))
  runs = model_runs(lines)
  var reader = Reader()
  for line in lines {
    _ = reader.add_line("@ranbefore 1 {line.worker} 5 {line.word} {line.name}")
  }

  history = reader.finish()
  victim = history.find_test("v") else return
  report = describe(history, findings.find(history, victim, Settings {})[0], Settings {})

  rows = report.lines()
  expect_row(rows[1], runs)
  var suspect: u8 = 0
  for at, row in rows {
    name = row.last_bytes(1)
    if row.starts_with("  suspect") { suspect = name[0] }
    if row.starts_with("  suspect") or row.starts_with("  or else:") {
      expect_counts(rows[at + 1..], runs, name, "fail", "pass")
    } else if row.starts_with("    cleaner") or row.starts_with("    or else:") {
      expect_counts(rows[at + 1..], since(runs, suspect), name, "pass", "fail")
    }
  }

  // Without retries, there's a suspect just when v fails more often after some test.
  if runs.all(run => not run.earlier.contains("v")) {
    expect (suspect != 0) == ["a", "b", "c"].any(name => is_linked(runs, name))
  }
}
