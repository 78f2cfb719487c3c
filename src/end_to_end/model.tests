// Checks a printed report against a slow model that works straight from the logs' lines.

pub type Name = a | b | c | v

// Where a line is written. `copy_of_first` is the first process again, in another log.
pub table Source | log: Int | process: Str {
  first          | 0        | "1 w 5"
  other_worker   | 0        | "1 x 5"
  other_build    | 1        | "2 w 5"
  copy_of_first  | 1        | "1 w 5"
}

// A lone start or ending stands for a crash or a lost line. `pollutes` has enough runs to make
// strong evidence, without which a report has only one numbered suspect.
pub type Step =
  | passes(Name)
  | fails_once(Name)
  | pass_after(Name, Name)
  | fail_after(Name)
  | die_after(Name)
  | pass_after_cut(Name)
  | fail_after_cut(Name, Name)
  | skips(Name)
  | lone_start(Name)
  | lone_pass(Name)
  | pollutes(Name)
  | boot
  | exit
  | crash
  | garbled
  | stray

// What follows the names in a step's starts, and in its endings.
pub table Variant | start: Str | ending: Str {
  plain           | ""         | ""
  simple          | "[1]"      | "[1]"
  nested          | " [v[2]]"  | " [v[2]]"
  mismatched      | "[1]"      | "[]"
}

// `name` is the test's short name, and `params` is the rest.
data Line { source: Source, word: Text, name: Text, params: Text }

fn lines_of(source: Source, step: Step, variant: Variant) -> List<Line> {
  words = match step {
    :passes(name) => "start {name},pass {name}"
    :fails_once(name) => "start {name},fail {name}"
    :pass_after(one, two) => "start {one},pass {one},start {two},pass {two},start v,pass v,boot -"
    :fail_after(name) => "start {name},pass {name},start v,fail v,boot -"
    :die_after(name) => "start {name},pass {name},start v,crash -"
    :pass_after_cut(name) => "start {name},pass {name},stray -,start v,pass v"
    :fail_after_cut(one, two) => "pass {one},start {two},pass {two},start v,fail v"
    :skips(name) => "start {name},skip {name}"
    :lone_start(name) => "start {name}"
    :lone_pass(name) => "pass {name}"
    :pollutes(name) =>
      "start {name},pass {name},start v,fail v,boot -,start v,pass v,boot -,".repeat(8) + "boot -"
    :boot => "boot -"
    :exit => "exit -"
    :crash => "crash -"
    :garbled => "garbled -"
    :stray => "stray -"
  }

  words.split(',').map(event => {
    word = event[..event.size - 2]
    params = if word == "start" { variant.start } else { variant.ending }
    Line { source, word, name: event.last_bytes(1), params }
  })
}

// The steps take the variants in turn.
fn all_lines(steps: [(Source, Step)], variants: [Variant] = []) -> List<Line> {
  var lines = List<Line>()
  for at, (source, step) in steps {
    variant: Variant = if variants.is_empty() { :plain } else { variants[at % variants.size] }
    lines.append(lines_of(source, step, variant))
  }

  lines
}

// Returns the text of the two logs.
pub fn logs_of(steps: [(Source, Step)], variants: [Variant] = []) -> List<Text> {
  var logs: List<Text> = ["", ""]
  for line in all_lines(steps, variants) {
    name = line.name + line.params
    event = if line.word == "stray" { "1" } else { "{line.source.process} {line.word} {name}" }
    logs[line.source.log].add("@ranbefore {event}\n")
  }

  logs
}

fn Line.is_readable(self) -> Bool { @word is not "garbled" | "stray" }
fn Line.is_ending(self) -> Bool { @word is "pass" | "fail" | "skip" }

// One of a process's own lines, with its line number and the number of strays just before it.
data OwnLine { line: Line, number: Int, strays: Int }

fn own_lines(lines: [Line], source: Source) -> List<OwnLine> {
  var own = List<OwnLine>(), strays = 0, shown = Set<Source>()
  for at, line in lines.filter(line => line.source.log == source.log) {
    if line.is_readable() and not is_repeated(lines, line.source) { shown.add(line.source) }
    if line.word == "stray" or (line.word == "garbled" and not shown.has(line.source)) {
      strays += 1
    } else if line.source == source and shown.has(source) {
      own.push(OwnLine { line, number: at + 1, strays })
      strays = 0
    }
  }

  own
}

fn is_repeated(lines: [Line], source: Source) -> Bool {
  source == :copy_of_first and lines.any(line => line.source == :first and line.is_readable())
}

// Whether the process's line at this position ends a test that the line before it started.
fn ends_test(own: [OwnLine], at: Int) -> Bool {
  (some(start), some(end)) = (own.get(at - 1), own.get(at)) else return false
  start.line.word == "start"
    and end.line.is_ending()
    and end.line.name == start.line.name
    and end.line.params == start.line.params
    and end.strays < 2
}

// Returns a letter for each start and ending since the last of these lines that's a restart.
fn named_since_restart(own: [OwnLine]) -> Text {
  var named = ""
  for each in own {
    if each.line.word is "boot" | "exit" | "crash" { named = "" }
    if each.line.word == "start" or each.line.is_ending() { named += each.line.name }
  }

  named
}

// One run of v. `earlier` has a letter for each test before it in its life, and `named` for each
// that the log shows may have run before it. `ending` is "" if it has none.
data ModelRun { source: Source, earlier: Text, named: Text, ending: Text }

fn ModelRun.is_after(self, name: Str) -> Bool { @earlier.contains(name) }
fn ModelRun.is_without(self, name: Str) -> Bool { not @named.contains(name) }
fn ModelRun.is_known(self, name: Str) -> Bool { @is_after(name) or @is_without(name) }

fn model_runs(lines: [Line]) -> List<ModelRun> {
  var runs = List<ModelRun>()
  for source in Source.all {
    own = own_lines(lines, source)
    for at, each in own {
      if each.line.word != "start" or each.line.name != "v" { continue }
      var earlier = "", back = at
      while own[back].strays == 0 and ends_test(own, back - 1) {
        back -= 2
        earlier = own[back].line.name + earlier
      }

      ending = if ends_test(own, at + 1) { own[at + 1].line.word } else { "" }
      runs.push(ModelRun { source, earlier, named: named_since_restart(own[..at]), ending })
    }
  }

  runs
}

// Returns the log and the line number of each line that has to be reported, in order.
pub fn damaged_lines(steps: [(Source, Step)], variants: [Variant]) -> List<(Int, Int)> {
  lines = all_lines(steps, variants)
  var damaged = List<(Int, Int)>()
  for log in 0..2 {
    in_log = lines.filter(line => line.source.log == log)
    repeat = in_log.find_where(line => line.is_readable() and is_repeated(lines, line.source))
    for at, line in in_log {
      if not line.is_readable() or repeat == at { damaged.push((log, at + 1)) }
    }
  }

  for source in Source.all {
    own = own_lines(lines, source)
    for at, each in own {
      is_early = each.line.word == "start" and own.get(at - 1)?.line.word == "start"
      if (is_early and each.strays == 0) or (each.line.is_ending() and not ends_test(own, at)) {
        damaged.push((source.log, each.number))
      }
    }
  }

  damaged.sorted()
}

fn ended(runs: [ModelRun], ending: Str) -> Int { runs.count(run => run.ending == ending) }

fn ended_in(runs: [ModelRun], endings: [Str]) -> Int { endings.sum(ending => ended(runs, ending)) }

fn expect_row(row: Str, runs: [ModelRun]) {
  words = row.replace(",", "").words().map(word => "{word}")
  for (label, ending) in [("failed", "fail"), ("passed", "pass"), ("skipped", "skip"), ("no", "")] {
    printed = if words.find(label) is some(at) { words[at - 1][..] } else { "0" }
    expect printed == "{ended(runs, ending)}"
  }
}

// `rows` begin with the lines under an accusation of `name`, which is said to lead to `effect`.
fn expect_counts(rows: [Str], runs: [ModelRun], name: Str, effect: [Str], opposite: [Str]) {
  after = runs.filter(run => run.is_after(name))
  without = runs.filter(run => run.is_without(name))
  not_known = runs.filter(run => not run.is_known(name))
  runs_for = ended_in(after, effect) + ended_in(without, opposite)
  runs_against = ended_in(after, opposite) + ended_in(without, effect)
  expect ended_in(after, effect) > 0
  expect rows[0].ends_with(": {runs_for} for, {runs_against} against")
  expect_row(rows[1], after)
  expect_row(rows[2], without)
  expect rows[3].trim().starts_with("not known") == (not_known.size > 0)
  if not_known.size > 0 { expect_row(rows[3], not_known) }
}

fn since(runs: [ModelRun], suspect: u8) -> List<ModelRun> {
  runs.filter_map(run => {
    between = try run.earlier.cut_last(suspect).1
    ModelRun { ..run, earlier: between, named: between }
  })
}

fn is_linked(runs: [ModelRun], name: Str, failures: [Str]) -> Bool {
  after = runs.filter(run => run.is_after(name))
  without = runs.filter(run => run.is_without(name))
  ended_in(after, failures) * ended(without, "pass")
    > ended(after, "pass") * ended_in(without, failures)
}

// Some run of v had the ordering's other tests before it, in that order, and ended as it expects.
fn expect_ordering(row: Str, runs: [ModelRun], failures: [Str]) {
  (question, some(names)) = row.trim().cut('?') else panic("an ordering has a question")
  tests = names.replace(" ", "").strip_suffix("v").map(rest => "{rest}") else panic("v runs last")
  if question == "passes alone" {
    expect tests.is_empty()
    return
  }

  endings: List<Str> = if question == "passes again" { ["pass"] } else { failures }
  expect runs.any(run => endings.has(run.ending) and has_in_order(run.earlier, tests))
}

fn has_in_order(earlier: Str, tests: Str) -> Bool {
  first = tests.get(0) else return true
  earlier.cut(first).1 is some(rest) and has_in_order(rest, tests[1..])
}

fn ModelRun.place(self) -> Text {
  fields = @source.process.split(' ').list()
  "run {@earlier.size + 1} of build {fields[0]}, worker {fields[1]}, pid {fields[2]}"
}

// `runs` are the failures after the suspect.
fn expect_shortest(row: Str, runs: [ModelRun]) {
  shortest = runs.map(run => run.earlier.size).min()
  expect runs.any(run => run.earlier.size == shortest and row.ends_with(": {run.place()}"))
}

// `report` is what `suspects --test v` printed for the steps' logs, with `--merge-params` if there
// are variants.
pub fn expect_report(
  report: Str,
  steps: [(Source, Step)],
  variants: [Variant],
  no_ending_fails: Bool,
) {
  runs = model_runs(all_lines(steps, variants))
  failures: List<Str> = if no_ending_fails { ["fail", ""] } else { ["fail"] }
  rows = report.lines()
  if rows.is_empty() {
    expect runs.is_empty()
    return
  }

  expect_row(rows[2], runs)
  var suspects = "", chosen_on = copy runs, without_any = copy runs
  for at, row in rows {
    name = row.last_bytes(1)
    if row.starts_with("  suspect") {
      suspects += name
      chosen_on = without_any
      without_any.retain(run => run.is_without(name))
    }

    if row.starts_with("  suspect") or row.starts_with("  or else:") {
      expect is_linked(chosen_on, name, failures)
      expect_counts(rows[at + 1..], runs, name, failures, ["pass"])
    } else if row.starts_with("    cleaner") or row.starts_with("    or else:") {
      expect_counts(
        rows[at + 1..],
        since(runs, suspects[suspects.size - 1]),
        name,
        ["pass"],
        failures,
      )
    } else if row.contains("?") {
      expect_ordering(row, runs, failures)
    }
  }

  unexplained = rows.filter(row => row.starts_with("  without any numbered suspect:"))
  expect unexplained.size == Int(suspects.size > 1)
  for row in unexplained { expect_row(row, without_any) }

  for at, name in suspects.bytes {
    row = rows[rows.size - suspects.size + at]
    expect row.starts_with("  shortest failure after suspect {at + 1}:")
    expect_shortest(row, runs.filter(run => failures.has(run.ending) and run.earlier.has(name)))
  }

  // Without retries, there's a suspect just when v fails more often after some test.
  if runs.all(run => not run.earlier.contains("v")) {
    expect (suspects != "") == ["a", "b", "c"].any(name => is_linked(runs, name, failures))
  }
}

// Returns the failures that `confirm` starts from, given the suspects' names in order.
fn failures_to_replay(lines: [Line], suspects: [Str], endings: [Str]) -> List<ModelRun> {
  first_lines = Source.all.map(source => own_lines(lines, source).first()?.number else 0)
  failures = model_runs(lines)
    .filter(run => endings.has(run.ending))
    .sorted_by(run => (run.earlier.size, run.source.log, first_lines[Int(run.source)]))
  if suspects.is_empty() { return failures.first_items(1) }

  List.filled_by(suspects.size, at => {
    failures.first_where(run => {
      run.is_after(suspects[at]) and suspects[..at].all(above => run.is_without(above))
    }) else panic("each suspect has a failure of its own")
  })
}

// What `confirm --test v --tries 1` prints if every trial passes, and the orderings that it tries.
pub data Confirmation { printed: Text = "", tried: List<Text> = [] }

// `report` is what `suspects --test v` printed, which `expect_report` checks.
pub fn confirmation(report: Str, steps: [(Source, Step)], no_ending_fails: Bool) -> Confirmation {
  suspects =
    report.lines().filter(row => row.starts_with("  suspect")).map(row => row.last_bytes(1))
  endings: List<Str> = if no_ending_fails { ["fail", ""] } else { ["fail"] }
  failures = failures_to_replay(all_lines(steps), suspects, endings)
  if failures.is_empty() { return Confirmation {} }

  var expected = Confirmation { printed: "v alone: 0 failed, 1 passed\n", tried: ["v"] }
  for run in failures {
    expected.printed.add("from {run.place()}:\n  not reproduced: 0 failed, 1 passed\n")
    var ordering = ""
    for name in "{run.earlier}v".chars { ordering = ordering.replace("{name}", "") + "{name}" }
    expected.tried.push_unique(ordering)
  }

  expected
}
