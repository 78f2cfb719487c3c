// Proposes short orderings of tests that would confirm a finding, or refute it.
import ./evidence { Trial }
import ./lives { TestId }

const max_tests = 8

pub table Purpose | question: Str {
  alone           | "passes alone?"
  suspect         | "fails?"
  accomplices     | "or only with help?"
  cleaner         | "passes again?"
}

// Tests to run in this order, in one new process. The last is the one that fails.
pub data Ordering { purpose: Purpose, tests: List<TestId> }

// Returns the tests that ran before every one of the failures, in the first failure's order.
fn common_to(failures: [Trial], victim: TestId) -> List<TestId> {
  first = failures.first() else return []
  var common = Set.of(first.earlier.map(run => run.test))
  common.retain(test => test != victim)
  for failure in failures[1..] {
    present = Set.of(failure.earlier.map(run => run.test))
    common.retain(test => present.has(test))
  }

  common.keys()
}

// `suspects` are the tests that may be one cause, best first. `failures` are the victim's failures
// after the best, and `cleaners` may undo what it does.
pub fn for_cause(
  victim: TestId,
  suspects: [TestId],
  cleaners: [TestId],
  failures: [Trial],
) -> List<Ordering> {
  require suspects.size > 0
  claim every ordering in result {
    ordering.tests.size <= max_tests and ordering.tests.last() == victim
  }

  var orderings = suspects.map(suspect => Ordering { purpose: :suspect, tests: [suspect, victim] })

  // Some failures need two earlier tests, and then no pair brings them on.
  common = common_to(failures, victim)
  if 1 < common.size < max_tests {
    orderings.push(Ordering { purpose: :accomplices, tests: common + [victim] })
  }

  for cleaner in cleaners {
    orderings.push(Ordering { purpose: :cleaner, tests: [suspects[0], cleaner, victim] })
  }

  orderings
}
