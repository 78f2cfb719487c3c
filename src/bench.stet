// Tries orderings, and remembers how each trial ended, so that no ordering is tried too often.
import ./evidence { Tally }
import ./findings { Settings, Verdict }
import ./lives { TestId }
import ./trials { Ending }

// Runs one trial of the earlier tests, and then the test under study.
pub port Runner {
  run(earlier: [TestId]) within forever -> Ending
}

pub type Tries = Int where it >= 1

pub data FirstTrialIsVoid {}

// How an ordering's trials ended.
pub data Row { ran: Tally, void: Int }

// An ordering is known by its earlier tests, since all of them end with the same one.
pub type Bench {
  pub readonly tries: Tries,
  pub readonly settings: Settings,
  endings: Map<List<TestId>, List<Ending>> = Map(),
}

pub fn Bench.new(tries: Tries, settings: Settings) -> Bench { Bench { tries, settings } }

fn Bench.endings_of(self, earlier: [TestId]) -> [Ending] {
  from self

  @endings.get(earlier) else []
}

fn Bench.try_once(edit self, earlier: [TestId]) {
  :ok(ending) = Runner.run(earlier) else panic("nothing interrupts a trial")
  if @endings.is_empty() and ending is :void(_) { fail FirstTrialIsVoid {} }
  @endings.get_or_insert(earlier, []).push(ending)
}

fn Bench.shows(self, ending: Ending, verdict: Verdict) -> Bool {
  ending is :ran(outcome) and @settings.verdict(outcome) == verdict
}

// Whether the ordering always fails, or always passes. It stops at the first trial that doesn't.
pub fn Bench.always(edit self, earlier: [TestId], verdict: Verdict) -> Bool {
  for done in 0..@tries {
    if @endings_of(earlier).size == done { @try_once(earlier) }
    if not @shows(@endings_of(earlier)[done], verdict) { return false }
  }

  true
}

// Gives the ordering the rest of its tries, and counts them all.
pub fn Bench.row(edit self, earlier: [TestId]) -> Row {
  while @endings_of(earlier).size < @tries { @try_once(earlier) }

  endings = @endings_of(earlier)
  ran = Tally {
    failed: endings.count(ending => ending is :ran(:failed)),
    passed: endings.count(ending => ending is :ran(:passed)),
    no_ending: endings.count(ending => ending is :ran(:no_ending)),
    skipped: endings.count(ending => ending is :ran(:skipped)),
  }

  Row { ran, void: endings.count(ending => ending is :void(_)) }
}
