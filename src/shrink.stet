// Finds which of the tests before a failure it needs, by trying it with fewer and fewer of them.
import ./bench { Bench, Row }
import ./lives { TestId }

// An ordering that always fails, but wouldn't with one more left out. `without` has a row for each
// of the earlier tests.
pub data Shrunk { earlier: List<TestId>, is_confirmed: Bool, in_full: Row, without: List<Row> }

pub type Conclusion = not_reproduced(Row) | reproduced(Shrunk)

fn leave_out(tests: [TestId], from: Size, to: Size) -> List<TestId> { tests[..from] + tests[to..] }

// Returns how many of the first `open` tests to keep, with all that follow those. It halves the
// range, so the ordering always fails with that many, and doesn't with one fewer.
fn prefix_needed(edit bench: Bench, failing: [TestId], open: Size) -> Size {
  if bench.always(leave_out(failing, 0, open), :failure) { return 0 }

  var too_few: Size = 0, enough: Size = open
  while enough - too_few > 1 {
    middle = (too_few + enough) / 2
    if bench.always(leave_out(failing, middle, open), :failure) {
      enough = middle
    } else {
      too_few = middle
    }
  }

  enough
}

// Finds the last test that the failure needs, then the last before that, and so on.
fn bisect(edit bench: Bench, failing: [TestId]) -> List<TestId> {
  var kept = copy failing, open: Int = failing.size
  while open > 0 {
    needed = prefix_needed(edit bench, kept, open)
    kept = leave_out(kept, needed, open)
    open = needed - 1
  }

  kept
}

// Returns the position of a test that the ordering always fails without.
fn find_spare(edit bench: Bench, failing: [TestId]) -> Size? {
  for at in 0..failing.size {
    if bench.always(leave_out(failing, at, at + 1), :failure) { return at }
  }

  none
}

fn shrink(edit bench: Bench, failing: [TestId]) -> List<TestId> {
  // A test may only have been needed to undo a cleaner, which was left out later.
  var kept = bisect(edit bench, failing)
  while find_spare(edit bench, kept) is some(at) { kept = leave_out(kept, at, at + 1) }
  kept
}

pub fn conclude(edit bench: Bench, earlier: [TestId]) -> Conclusion {
  if not bench.always(earlier, :failure) { return :not_reproduced(bench.row(earlier)) }

  kept = shrink(edit bench, earlier)
  in_full = bench.row(kept)
  var without = List<Row>()
  for at in 0..kept.size { without.push(bench.row(leave_out(kept, at, at + 1))) }

  is_confirmed = without.all(row => row.ran.passed == bench.tries)
  :reproduced(Shrunk { earlier: kept, is_confirmed, in_full, without })
}
