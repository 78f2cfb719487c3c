// Finds which of the tests before a failure it needs, by trying it with fewer and fewer of them.
import ./bench { Bench, Row, Runner, Tries }
import ./lives { Run, TestId }
import ./orderings { is_part_of, ran_in_order }

// An ordering that always fails, but wouldn't with one more left out. `without` has a row for each
// of the earlier tests.
pub data Shrunk { earlier: List<TestId>, is_confirmed: Bool, in_full: Row, without: List<Row> }

// How a search ends.
pub type Conclusion =
  | not_reproduced(Row)  // The whole ordering doesn't always fail.
  | reproduced(Shrunk)
  | inconclusive(alone_again: Row)  // After the search, the test no longer always passed alone.

fn leave_out(tests: [TestId], from: Size, to: Size) -> List<TestId> {
  require from <= to <= tests.size
  claim result == tests[..from] + tests[to..] and is_part_of(result, tests)

  prove every runs: List<Run> {
    if ran_in_order(tests, runs) { ran_in_order(tests[..from] + tests[to..], runs) }
  } by {
    orderings.leaving_out_keeps_order(tests, from, to, runs)
  }

  tests[..from] + tests[to..]
}

// Returns how many of the first `open` tests to keep, with all that follow those. It halves the
// range, so the ordering always fails with that many, and doesn't with one fewer.
fn prefix_needed(edit bench: Bench, failing: [TestId], open: Size) -> Size {
  proved require 0 < open <= failing.size and bench.always_failed(failing)
  claim bench.extends(old bench)
  claim if succeeds {
    result <= open and bench.always_failed(failing[..result] + failing[open..])
  }

  if bench.always(leave_out(failing, 0, open), :failure) { return 0 }

  var too_few: Size = 0, enough: Size = open
  while enough - too_few > 1 {
    invariant bench.extends(old bench) and enough <= open

    // Only an ordering that was tried is kept, so nothing assumes that more tests fail more often.
    invariant bench.always_failed(failing[..enough] + failing[open..])

    middle = (too_few + enough) / 2
    if bench.always(leave_out(failing, middle, open), :failure) {
      enough = middle
    } else {
      too_few = middle
    }
  }

  enough
}

// Finds the last test that the failure needs, then the last before that, and so on.
fn bisect(edit bench: Bench, failing: [TestId]) -> List<TestId> {
  proved require bench.always_failed(failing)
  claim bench.extends(old bench)
  claim if succeeds { bench.always_failed(result) and is_part_of(result, failing) }

  var kept = copy failing, open: Int = failing.size
  while open > 0 {
    needed = prefix_needed(edit bench, kept, open)
    kept = leave_out(kept, needed, open)
    open = needed - 1
  }

  kept
}

spec fn all_but(tests: [TestId], at: Int) -> [TestId] { tests[..at] + tests[at + 1..] }

spec fn has_no_spare(bench: Bench, tests: [TestId]) -> Bool {
  every at in 0..tests.size { bench.once_did_not_fail(all_but(tests, at)) }
}

// Returns the position of a test that the ordering always fails without.
fn find_spare(edit bench: Bench, failing: [TestId]) -> Size? {
  claim bench.extends(old bench)
  claim if succeeds and result is some(at) {
    at < failing.size and bench.always_failed(all_but(failing, at))
  }

  claim if succeeds and result is none { has_no_spare(bench, failing) }

  for at in 0..failing.size {
    invariant every done in 0..at { bench.once_did_not_fail(all_but(failing, done)) }

    if bench.always(leave_out(failing, at, at + 1), :failure) { return at }
  }

  none
}

// Returns an ordering that always fails, and has no test to spare.
fn minimize(edit bench: Bench, failing: [TestId]) -> List<TestId> {
  proved require bench.always_failed(failing)
  claim bench.extends(old bench)
  claim if succeeds {
    bench.always_failed(result) and has_no_spare(bench, result) and is_part_of(result, failing)
  }

  // A test may only have been needed to undo a cleaner, which was left out later.
  var kept = bisect(edit bench, failing)
  while find_spare(edit bench, kept) is some(at) { kept = leave_out(kept, at, at + 1) }

  kept
}

// The bench's trials bear out all that `shrunk` says.
spec fn is_borne_out(shrunk: Shrunk, bench: Bench) -> Bool {
  bench.always_failed(shrunk.earlier)
    and shrunk.is_confirmed
      == (every at in 0..shrunk.earlier.size { bench.always_passed(all_but(shrunk.earlier, at)) })
    and bench.has_row(shrunk.earlier, shrunk.in_full)
    and shrunk.without.size == shrunk.earlier.size
    and every at, row in shrunk.without {
      shorter = all_but(shrunk.earlier, at)
      bench.has_row(shorter, row) and not bench.always_failed(shorter)
    }
}

// Leaves out all the tests that it can, and tries the rest without each one in turn.
fn reduce(edit bench: Bench, failing: [TestId]) -> Shrunk {
  proved require bench.always_failed(failing)
  claim bench.extends(old bench)
  claim if succeeds {
    is_part_of(result.earlier, failing) and is_borne_out(result, bench)
  }

  kept = minimize(edit bench, failing)
  in_full = bench.row(kept)
  var without = List<Row>()
  spec before = bench
  for at in 0..kept.size {
    invariant bench.extends(before) and without.size == at
    invariant every done, row in without { bench.has_row(all_but(kept, done), row) }

    without.push(bench.row(leave_out(kept, at, at + 1)))
  }

  is_confirmed = without.all(row => bench.all_passed(row))
  Shrunk { earlier: kept, is_confirmed, in_full, without }
}

// The latest trials came after every search, and each was of the test alone and passed.
pub spec fn passed_alone_again(tries: Tries) -> Bool {
  Runner.run.calls.size >= tries
    and (after reduce returned _ { Runner.run.calls.size >= tries })
    and every call in Runner.run.calls.last_items(tries) {
      call.args.earlier.is_empty() and call.result is :ok(:ran(:passed))
    }
}

pub fn conclude(edit bench: Bench, earlier: [TestId]) -> Conclusion {
  claim bench.extends(old bench)
  claim if succeeds and result is :not_reproduced(row) {
    bench.has_row(earlier, row) and not bench.always_failed(earlier)
  }

  claim if succeeds and result is :reproduced(shrunk) {
    is_part_of(shrunk.earlier, earlier) and is_borne_out(shrunk, bench)
  }

  claim if succeeds and result is :reproduced(_) { passed_alone_again(bench.tries) }

  if not bench.always(earlier, :failure) { return :not_reproduced(bench.row(earlier)) }
  shrunk = reduce(edit bench, earlier)

  // If a trial left something behind, such as a file, any ordering may have failed since.
  alone_again = bench.try_alone_again()
  if bench.all_passed(alone_again) { :reproduced(shrunk) } else { :inconclusive(alone_again) }
}
