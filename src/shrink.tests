import random
import ./bench { FirstTrialIsVoid, Runner }
import ./evidence { Tally }
import ./trials { Ending }
import ./verdicts { Policy }

// The victim fails if all the polluters have run since the last cleaner.
type Suite { polluters: List<TestId>, cleaners: List<TestId> = [], trials: Int = 0 }

Suite is Runner {
  fn run(edit self, earlier: [TestId]) -> Runner.run {
    @trials += 1
    since = earlier[(earlier.find_last_where(test => @cleaners.has(test)) else -1) + 1..]
    :ok(:ran(if @polluters.all(test => since.has(test)) { :failed } else { :passed }))
  }
}

fn first_tests(count: Size) -> List<TestId> { List.filled_by(count, id => TestId(id)) }

// Expects the polluters to be confirmed among 1,000 tests, and returns how many trials it took.
fn trials_to_confirm(polluters: [TestId], cleaners: [TestId] = []) -> Int {
  var suite = Suite { polluters, cleaners }, bench = Bench(3, Policy {})
  with Runner = edit suite {
    passes = bench.row([])
    expect conclude(edit bench, first_tests(1000)) == :reproduced(Shrunk {
      earlier: polluters,
      is_confirmed: true,
      in_full: Row { ran: Tally { failed: 3 }, void: 0 },
      without: List.filled(polluters.size, passes),
    })
  }

  suite.trials
}

test "one polluter among 1,000 tests takes at most 50 trials, wherever it is" {
  polluter = TestId(each(0..1000))
  expect trials_to_confirm([polluter]) <= 50
}

test "two that are both needed take at most 100" {
  places: List<TestId> = [0, 1, 2, 3, 127, 128, 499, 500, 511, 512, 513, 750, 997, 998, 999]
  at = each(0..places.size)
  for second in places[at + 1..] { expect trials_to_confirm([places[at], second]) <= 100 }
}

test "a cleaner before the polluters doesn't slow the search" {
  expect trials_to_confirm([501], cleaners: [3, 500]) <= 50
  expect trials_to_confirm([501, 900], cleaners: [3, 500]) <= 100
}

// Each ordering has a habit of its own, whatever the others do. A few are flaky.
type Erratic {
  rng: random.Rng,
  habits: Map<List<TestId>, Int> = Map(),
  log: List<(List<TestId>, Ending)> = [],
}

const endings: List<Ending> = [
  :ran(:failed),
  :ran(:failed),
  :ran(:failed),
  :ran(:passed),
  :ran(:passed),
  :ran(:passed),
  :ran(:no_ending),
  :ran(:skipped),
  :void(:no_tests),
]

Erratic is Runner {
  fn run(edit self, earlier: [TestId]) -> Runner.run {
    habit: Int = @habits.get_or_insert(earlier, @rng.below(endings.size + 2))
    ending: Ending = if earlier.is_empty() {
      :ran(:passed)
    } else {
      endings.get(habit) else endings[@rng.below(endings.size)]
    }

    @log.push((earlier, ending))
    :ok(ending)
  }
}

fn Erratic.row(self, earlier: [TestId]) -> Row {
  var row = Row { ran: Tally {}, void: 0 }
  for (tried, ending) in @log {
    if tried != earlier { continue }
    match ending {
      :ran(:failed) => row.ran.failed += 1
      :ran(:passed) => row.ran.passed += 1
      :ran(:no_ending) => row.ran.no_ending += 1
      :ran(:skipped) => row.ran.skipped += 1
      :void(_) => row.void += 1
    }
  }

  row
}

fn Erratic.trials_of(self, earlier: [TestId]) -> Int {
  @log.count(((tried, _)) => tried == earlier)
}

fn Erratic.expect_agrees(self, found: Conclusion, from: [TestId], tries: Int, policy: Policy) {
  match found {
    :not_reproduced(row) => {
      expect row == @row(from) and @trials_of(from) == tries
      expect policy.failures(row.ran) < tries
    }
    :reproduced(shrunk) => {
      expect shrunk.earlier == from.filter(test => shrunk.earlier.has(test))
      expect shrunk.in_full == @row(shrunk.earlier)
      expect policy.failures(shrunk.in_full.ran) == tries

      shorter = shrunk.earlier.map(left_out => shrunk.earlier.filter(test => test != left_out))
      expect shrunk.without == shorter.map(each => @row(each))
      expect shorter.all(each => @trials_of(each) == tries)
      expect shrunk.without.all(row => policy.failures(row.ran) < tries)
      expect shrunk.is_confirmed
        == @log.all(((tried, ending)) => not shorter.has(tried) or ending == :ran(:passed))
    }
    :inconclusive(_) => panic("this suite's test always passes alone")
  }
}

test "conclusions agree with the trials, however those end" (seed: u32, no_ending_fails: Bool) {
  policy = Policy { no_ending_fails }
  for tries in 1..=3 {
    var suite = Erratic { rng: random.new(seed) }, bench = Bench(tries, policy)
    with Runner = edit suite { _ = bench.row([]) }

    // The searches share a bench, and come to many of the same orderings.
    for count in reverse 0..10 {
      found = with Runner = edit suite { conclude(edit bench, first_tests(count)) }

      // The last trials of the test alone are in no row, and are the one exception to the limit.
      if found is :reproduced(_) {
        alone_again = suite.log.split_off(suite.log.size - tries)
        expect alone_again.all(((tried, _)) => tried.is_empty())
      }

      suite.expect_agrees(found, first_tests(count), tries, policy)
    }

    expect suite.log.all(((tried, _)) => suite.trials_of(tried) <= tries)
  }
}

test "only the very first trial has to be valid" with Runner = Suite { polluters: [1] } {
  var bench = Bench(3, Policy {})
  Runner.run.answer_next(:ok(:void(:no_tests)))
  expect bench.row([]) fails FirstTrialIsVoid {}
  expect Runner.run.calls.size == 1

  Runner.run.answer_next(:ok(:ran(:skipped)))
  Runner.run.answer_next(:ok(:void(:no_tests)))
  expect bench.row([]) == Row { ran: Tally { passed: 1, skipped: 1 }, void: 1 }
}

test "trials alone again are all new, however they end" with Runner = Suite { polluters: [1] } {
  var bench = Bench(3, Policy {})
  passes = bench.row([])
  Runner.run.answer_next(:ok(:void(:no_tests)))
  Runner.run.answer_next(:ok(:ran(:no_ending)))
  expect bench.try_alone_again() == Row { ran: Tally { passed: 1, no_ending: 1 }, void: 1 }
  expect bench.try_alone_again() == passes and bench.row([]) == passes
  expect Runner.run.calls.size == 9
}

test "a search is inconclusive if the test then fails alone"
    with Runner = Suite { polluters: [1] } {
  var bench = Bench(3, Policy {})
  _ = bench.row([])
  Runner.polluters = []
  expect conclude(edit bench, [0, 1]) == :inconclusive(Row { ran: Tally { failed: 3 }, void: 0 })
}
