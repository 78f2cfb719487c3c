// Checks a printed report against a slow model that works straight from the logs' lines.

pub type Name = a | b | c | v

// Where a line is written. `copy_of_first` is the first process again, in another log.
pub table Source | log: Int | process: Str {
  first          | 0        | "1 w 5"
  other_worker   | 0        | "1 x 5"
  other_build    | 1        | "2 w 5"
  copy_of_first  | 1        | "1 w 5"
}

// A lone start or ending stands for a crash or a lost line.
pub type Step =
  | passes(Name)
  | fails_once(Name)
  | pass_after(Name, Name)
  | fail_after(Name)
  | die_after(Name)
  | skips(Name)
  | lone_start(Name)
  | lone_pass(Name)
  | boot
  | crash

data Line { source: Source, word: Text, name: Text }

fn lines_of(source: Source, step: Step) -> List<Line> {
  words = match step {
    :passes(name) => "start {name},pass {name}"
    :fails_once(name) => "start {name},fail {name}"
    :pass_after(one, two) => "start {one},pass {one},start {two},pass {two},start v,pass v,boot -"
    :fail_after(name) => "start {name},pass {name},start v,fail v,boot -"
    :die_after(name) => "start {name},pass {name},start v,crash -"
    :skips(name) => "start {name},skip {name}"
    :lone_start(name) => "start {name}"
    :lone_pass(name) => "pass {name}"
    :boot => "boot -"
    :crash => "crash -"
  }

  words.split(',')
    .map(event => Line { source, word: event[..event.size - 2], name: event.last_bytes(1) })
}

fn all_lines(steps: [(Source, Step)]) -> List<Line> {
  steps.flat_map(((source, step)) => lines_of(source, step))
}

// Returns the text of the two logs.
pub fn logs_of(steps: [(Source, Step)]) -> List<Text> {
  var logs: List<Text> = ["", ""]
  for line in all_lines(steps) {
    logs[line.source.log].add("@ranbefore {line.source.process} {line.word} {line.name}\n")
  }

  logs
}

// One run of v. `earlier` has a letter for each test before it, and `ending` is "" if it has none.
data ModelRun { earlier: Text, ending: Text }

fn ends(line: Line, start: Line) -> Bool {
  start.word == "start" and line.word is "pass" | "fail" | "skip" and line.name == start.name
}

fn model_runs(lines: [Line]) -> List<ModelRun> {
  var runs = List<ModelRun>()
  for source in Source.all {
    if source == :copy_of_first and lines.any(line => line.source == :first) { continue }
    own = lines.filter(line => line.source == source)
    for at, line in own {
      if line.word != "start" or line.name != "v" { continue }
      var earlier = "", back = at
      while back >= 2 and ends(own[back - 1], own[back - 2]) {
        back -= 2
        earlier = own[back].name + earlier
      }

      has_ending = at + 1 < own.size and ends(own[at + 1], line)
      runs.push(ModelRun { earlier, ending: if has_ending { own[at + 1].word } else { "" } })
    }
  }

  runs
}

fn ended(runs: [ModelRun], ending: Str) -> Int { runs.count(run => run.ending == ending) }

fn ended_in(runs: [ModelRun], endings: [Str]) -> Int { endings.sum(ending => ended(runs, ending)) }

fn expect_row(row: Str, runs: [ModelRun]) {
  words = row.replace(",", "").words().map(word => "{word}")
  for (label, ending) in [("failed", "fail"), ("passed", "pass"), ("skipped", "skip"), ("no", "")] {
    printed = if words.find(label) is some(at) { words[at - 1][..] } else { "0" }
    expect printed == "{ended(runs, ending)}"
  }
}

// `rows` are the three lines under an accusation of `name`, which is said to lead to `effect`.
fn expect_counts(rows: [Str], runs: [ModelRun], name: Str, effect: [Str], opposite: [Str]) {
  after = runs.filter(run => run.earlier.contains(name))
  without = runs.filter(run => not run.earlier.contains(name))
  runs_for = ended_in(after, effect) + ended_in(without, opposite)
  runs_against = ended_in(after, opposite) + ended_in(without, effect)
  expect ended_in(after, effect) > 0
  expect rows[0].ends_with(": {runs_for} for, {runs_against} against")
  expect_row(rows[1], after)
  expect_row(rows[2], without)
}

fn since(runs: [ModelRun], suspect: u8) -> List<ModelRun> {
  runs.filter_map(run => ModelRun { ..run, earlier: try run.earlier.cut_last(suspect).1 })
}

fn is_linked(runs: [ModelRun], name: Str, failures: [Str]) -> Bool {
  after = runs.filter(run => run.earlier.contains(name))
  ended_in(after, failures) * ended(runs, "pass") > ended(after, "pass") * ended_in(runs, failures)
}

// `report` is what `suspects --test v` printed for the steps' logs.
pub fn expect_report(report: Str, steps: [(Source, Step)], no_ending_fails: Bool) {
  runs = model_runs(all_lines(steps))
  failures: List<Str> = if no_ending_fails { ["fail", ""] } else { ["fail"] }
  rows = report.lines()
  if rows.is_empty() {
    expect runs.is_empty()
    return
  }

  expect_row(rows[2], runs)
  var suspect: u8 = 0
  for at, row in rows {
    name = row.last_bytes(1)
    if row.starts_with("  suspect") { suspect = name[0] }
    if row.starts_with("  suspect") or row.starts_with("  or else:") {
      expect_counts(rows[at + 1..], runs, name, failures, ["pass"])
    } else if row.starts_with("    cleaner") or row.starts_with("    or else:") {
      expect_counts(rows[at + 1..], since(runs, suspect), name, ["pass"], failures)
    }
  }

  // Without retries, there's a suspect just when v fails more often after some test.
  if runs.all(run => not run.earlier.contains("v")) {
    expect (suspect != 0) == ["a", "b", "c"].any(name => is_linked(runs, name, failures))
  }
}
