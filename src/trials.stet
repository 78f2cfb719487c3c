// Judges a trial, which is one call of the user's runner, by what it wrote.
import ./history { Damage, History }
import ./lives { Outcome }

// Why a trial says nothing about its ordering.
pub type Flaw =
  | not_started(reason: Text)
  | damaged(line_number: Int, Damage)
  | no_tests
  | several_lives(Int)
  | other_tests(at: Int, started: Text?, asked_for: Text?)

fn Flaw.message(self) -> Text {
  match self {
    :not_started(reason) => "the runner couldn't be started: {reason}"
    :damaged(line_number, damage) => "line {line_number} of its output: {damage.message()}"
    :no_tests => "its output shows no test starting"
    :several_lives(count) => "its tests ran in {count} lives, and not in one"
    :other_tests(at, started, asked_for) =>
      "its test {at + 1} was {started else "missing"}, and should be {asked_for else "none"}"
  }
}

pub type Ending = ran(Outcome) | void(Flaw)

pub fn Ending.label(self) -> Text {
  match self {
    :ran(outcome) => outcome.label
    :void(flaw) => "void: {flaw.message()}"
  }
}

// `log` is what a trial's undamaged output shows.
fn judge(log: History, ordering: [Text]) -> Ending {
  require ordering.size > 0
  spec with_tests = log.lives.filter(each => each.life.runs.size > 0)
  claim (result is :ran(_))
    == (with_tests.size == 1
      and with_tests[0].life.runs.size == ordering.size
      and every at, run in with_tests[0].life.runs { log.names[run.test] == ordering[at] })
  claim if result is :ran(outcome) { with_tests[0].life.runs.last()?.outcome == outcome }

  busy = log.lives.filter(each => each.life.runs.size > 0)
  if busy.is_empty() { return :void(:no_tests) }
  if busy.size > 1 { return :void(:several_lives(busy.size)) }

  runs = busy[0].life.runs
  started = runs.map(run => log.names[run.test])
  for at in 0..max(started.size, ordering.size) {
    if started.get(at) != ordering.get(at) {
      return :void(:other_tests(at, started.get(at), ordering.get(at)))
    }
  }

  :ran(runs[runs.size - 1].outcome)
}

// A trial's output, which is read as it comes, since a test that hangs may print without end.
pub type Output {
  reader: history.Reader = history.Reader(),
  unfinished_line: List<u8> = [],
  lines: Int = 0,
  first_damage: Flaw? = none,
}

pub fn Output.new() -> Output { Output {} }

fn Output.end_line(edit self, has_line_break: Bool) {
  @lines += 1
  damage = @reader.add_line(@unfinished_line, has_line_break)
  if @first_damage is none and damage is some(found) { @first_damage = :damaged(@lines, found) }
  @unfinished_line.clear()
}

pub fn Output.add(edit self, chunk: [u8]) {
  var rest = chunk
  while rest.cut('\n') is (line_end, some(later)) {
    @unfinished_line.extend(line_end)
    @end_line(has_line_break: true)
    rest = later
  }

  @unfinished_line.extend(rest)
}

pub fn Output.finish(take self, ordering: [Text]) -> Ending {
  if not @unfinished_line.is_empty() { @end_line(has_line_break: false) }
  if @first_damage is some(flaw) { return :void(flaw) }
  judge((take @reader).finish(), ordering)
}
