// Proposes short orderings of tests that would confirm a finding, or refute it.
import ./evidence { Sample, includes }
import ./lives { Run, TestId }

const max_tests = 8

pub table Purpose | question: Str {
  alone           | "passes alone?"
  suspect         | "fails?"
  accomplices     | "or only with help?"
  cleaner         | "passes again?"
}

// Tests to run in this order, in one new process. The last is the one that fails.
pub data Ordering { purpose: Purpose, tests: List<TestId> }

// The tests are among the runs, in this order.
pub spec fn ran_in_order(tests: [TestId], runs: [Run]) -> Bool {
  last = tests.last() else return true
  any at, run in runs {
    run.test == last and ran_in_order(tests[..tests.size - 1], runs[..at])
  }
}

// Wherever all of `tests` ran in order, `part` did too.
pub spec fn is_part_of(part: [TestId], tests: [TestId]) -> Bool {
  every runs: List<Run> {
    if ran_in_order(tests, runs) { ran_in_order(part, runs) }
  }
}

pub proof fn leaving_out_keeps_order(tests: [TestId], from: Int, to: Int, runs: [Run]) {
  require 0 <= from <= to <= tests.size
  claim if ran_in_order(tests, runs) { ran_in_order(tests[..from] + tests[to..], runs) }

  if from == to { return }
  spec rest = tests[..tests.size - 1]
  spec kept = rest[..from] + rest[min(to, rest.size)..]
  prove every at in 0..runs.size {
    if ran_in_order(rest, runs[..at]) {
      ran_in_order(kept, runs[..at]) and ran_in_order(kept, runs)
    }
  } by {
    leaving_out_keeps_order(rest, from, min(to, rest.size), runs[..at])
  }
}

// The ordering is part of what the sample's process really ran, and ends with the sample's own run.
pub spec fn Ordering.replays(self, sample: Sample, victim: TestId) -> Bool {
  @tests.last() == victim and ran_in_order(@tests[..@tests.size - 1], sample.earlier)
}

// Returns the tests that ran before every one of the failures, in the first failure's order.
fn common_to(failures: [Sample], victim: TestId) -> List<TestId> {
  require failures.size > 0
  claim ran_in_order(result, failures[0].earlier)
  claim every test: TestId {
    result.has(test)
      == (test != victim and every failure in failures { includes(failure.earlier, test) })
  }

  first = failures[0].earlier
  var common = Set.of(first.map(run => run.test))
  common.swap_remove(victim)
  for at, failure in failures {
    invariant every test: TestId {
      common.has(test)
        == (test != victim
          and includes(first, test)
          and every done in failures[..at] { includes(done.earlier, test) })
    }

    present = Set.of(failure.earlier.map(run => run.test))
    common.retain(test => present.has(test))
  }

  var in_order = List<TestId>()
  spec all = common
  for at, run in first {
    invariant ran_in_order(in_order, first[..at])
    invariant every test: TestId {
      in_order.has(test) == (all.has(test) and includes(first[..at], test))
    }

    invariant every test: TestId {
      common.has(test) == (all.has(test) and not includes(first[..at], test))
    }

    if common.swap_remove(run.test) { in_order.push(run.test) }
  }

  in_order
}

// `suspects` are the tests that may be one cause, best first. `failures` are the victim's failures
// after the best, and `cleaners` may undo what it does.
pub fn for_cause(
  victim: TestId,
  suspects: [TestId],
  cleaners: [TestId],
  failures: [Sample],
) -> List<Ordering> {
  require suspects.size > 0 and failures.size > 0
  claim every ordering in result {
    ordering.tests.size <= max_tests and ordering.tests.last() == victim
  }

  claim every ordering in result {
    match ordering.purpose {
      :alone => false
      :suspect => any suspect in suspects { ordering.tests == [suspect, victim] }
      :accomplices => ordering.replays(failures[0], victim) and every test: TestId {
        ordering.tests.has(test)
          == (test == victim or every failure in failures { includes(failure.earlier, test) })
      }
      :cleaner => any cleaner in cleaners { ordering.tests == [suspects[0], cleaner, victim] }
    }
  }

  var orderings = suspects.map(suspect => Ordering { purpose: :suspect, tests: [suspect, victim] })

  // Some failures need two earlier tests, and then no pair brings them on.
  common = common_to(failures, victim)
  if 1 < common.size < max_tests {
    orderings.push(Ordering { purpose: :accomplices, tests: common + [victim] })
  }

  for cleaner in cleaners {
    orderings.push(Ordering { purpose: :cleaner, tests: [suspects[0], cleaner, victim] })
  }

  orderings
}
