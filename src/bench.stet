// Tries orderings, and remembers how each trial ended, so that no ordering is tried too often.
import ./evidence { Tally }
import ./lives { TestId }
import ./trials { Ending }
import ./verdicts { Policy, Verdict }

// Runs one trial of the earlier tests, and then the test under study.
pub port Runner {
  run(earlier: [TestId]) within forever -> Ending
}

pub type Tries = Int where it >= 1

pub data FirstTrialIsVoid {}

// How an ordering's trials ended.
pub data Row { ran: Tally, void: Int }

fn Row.of(endings: [Ending]) -> Row {
  ran = Tally {
    failed: endings.count(ending => ending is :ran(:failed)),
    passed: endings.count(ending => ending is :ran(:passed)),
    no_ending: endings.count(ending => ending is :ran(:no_ending)),
    skipped: endings.count(ending => ending is :ran(:skipped)),
  }

  Row { ran, void: endings.count(ending => ending is :void(_)) }
}

// An ordering is known by its earlier tests, since all of them end with the same one.
pub type Bench {
  pub readonly tries: Tries,
  pub readonly policy: Policy,
  endings: Map<List<TestId>, List<Ending>> = Map(),
}
  claim every _, endings in @endings { endings.size <= @tries }

pub fn Bench.new(tries: Tries, policy: Policy) -> Bench { Bench { tries, policy } }

pub fn Bench.endings_of(self, earlier: [TestId]) -> [Ending] {
  from self

  @endings.get(earlier) else []
}

// No trial has been forgotten or changed, and an ordering that had all of its tries got no more.
pub spec fn Bench.extends(self, before: Bench) -> Bool {
  @tries == before.tries and @policy == before.policy and every earlier: List<TestId> {
    had = before.endings_of(earlier)
    had.is_prefix_of(@endings_of(earlier)) and (had.size < @tries or had == @endings_of(earlier))
  }
}

spec fn Bench.is_failure(self, ending: Ending) -> Bool {
  ending is :ran(:failed) or (ending is :ran(:no_ending) and @policy.no_ending_fails)
}

pub spec fn Bench.always_failed(self, earlier: [TestId]) -> Bool {
  @endings_of(earlier).size == @tries
    and every ending in @endings_of(earlier) { @is_failure(ending) }
}

pub spec fn Bench.once_did_not_fail(self, earlier: [TestId]) -> Bool {
  any ending in @endings_of(earlier) { not @is_failure(ending) }
}

pub spec fn Bench.always_passed(self, earlier: [TestId]) -> Bool {
  @endings_of(earlier).size == @tries
    and every ending in @endings_of(earlier) { ending is :ran(:passed) }
}

// The ordering has had all of its tries, and the row counts each of them once.
pub spec fn Bench.has_row(self, earlier: [TestId], row: Row) -> Bool {
  endings = @endings_of(earlier)
  endings.size == @tries
    and row.ran.failed == endings.count(ending => ending is :ran(:failed))
    and row.ran.passed == endings.count(ending => ending is :ran(:passed))
    and row.ran.no_ending == endings.count(ending => ending is :ran(:no_ending))
    and row.ran.skipped == endings.count(ending => ending is :ran(:skipped))
    and row.void == endings.count(ending => ending is :void(_))
}

fn run_trial(earlier: [TestId]) -> Ending {
  :ok(ending) = Runner.run(earlier) else panic("nothing interrupts a trial")
  ending
}

fn Bench.try_once(edit self, earlier: [TestId]) {
  proved require @endings_of(earlier).size < @tries
  claim @extends(old self) and Runner.run.calls.size == 1
  claim every other: List<TestId> {
    other == earlier or @endings_of(other) == (old self).endings_of(other)
  }

  claim if succeeds {
    any Runner.run(tried) returned :ok(ended) {
      tried == earlier and @endings_of(earlier) == (old self).endings_of(earlier) + [ended]
    }
  }

  ending = run_trial(earlier)
  if @endings.is_empty() and ending is :void(_) { fail FirstTrialIsVoid {} }
  @endings.get_or_insert(earlier, []).push(ending)
}

fn Bench.shows(self, ending: Ending, verdict: Verdict) -> Bool {
  ending is :ran(outcome) and @policy.verdict(outcome) == verdict
}

// Whether the ordering always fails, or always passes. It stops at the first trial that doesn't.
pub fn Bench.always(edit self, earlier: [TestId], verdict: Verdict) -> Bool {
  claim @extends(old self)
  claim if succeeds and verdict == :failure {
    if result { @always_failed(earlier) } else { @once_did_not_fail(earlier) }
  }

  claim if succeeds and verdict == :pass { result == @always_passed(earlier) }

  for done in 0..@tries {
    invariant @extends(old self) and done <= @endings_of(earlier).size
    invariant every at in 0..done { @shows(@endings_of(earlier)[at], verdict) }

    if @endings_of(earlier).size == done { @try_once(earlier) }
    if not @shows(@endings_of(earlier)[done], verdict) { return false }
  }

  true
}

// Gives the ordering the rest of its tries, and counts them all.
pub fn Bench.row(edit self, earlier: [TestId]) -> Row {
  claim @extends(old self)
  claim if succeeds { @has_row(earlier, result) }

  while @endings_of(earlier).size < @tries { @try_once(earlier) }

  Row.of(@endings_of(earlier))
}

pub fn Bench.all_passed(self, row: Row) -> Bool { row.ran.passed == @tries }

// The row counts each of the runner's calls once.
spec fn counts_calls(row: Row) -> Bool {
  row.ran.failed == Runner.run.calls.count(call => call.result is :ok(:ran(:failed)))
    and row.ran.passed == Runner.run.calls.count(call => call.result is :ok(:ran(:passed)))
    and row.ran.no_ending == Runner.run.calls.count(call => call.result is :ok(:ran(:no_ending)))
    and row.ran.skipped == Runner.run.calls.count(call => call.result is :ok(:ran(:skipped)))
    and row.void == Runner.run.calls.count(call => call.result is :ok(:void(_)))
}

// Gives the test all its tries alone once more, and counts just those. They aren't remembered.
pub fn Bench.try_alone_again(self) -> Row {
  claim Runner.run.calls.size == @tries
  claim every call in Runner.run.calls { call.args.earlier.is_empty() }
  claim counts_calls(result)

  var endings = List<Ending>()
  for _ in 0..@tries {
    invariant counts_calls(Row.of(endings))

    endings.push(run_trial([]))
  }

  Row.of(endings)
}
