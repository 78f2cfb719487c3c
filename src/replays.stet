// Chooses the logged failures that `confirm` tries to bring on again.
import ./evidence { Place, Sample, includes }
import ./findings { Example, Settings }
import ./history { History }
import ./lives { Run, TestId }
import ./orderings { ran_in_order }

// A failure, and the tests to run before the failing one.
pub data Replay { failure: Example, earlier: List<TestId> }

// The example is a failure of the victim, and these tests ran before it in its life, in this order.
pub spec fn led_to(
  earlier: [TestId],
  failure: Example,
  history: History,
  victim: TestId,
  settings: Settings,
) -> Bool {
  place = Place { life: failure.life, at: failure.tests_before }
  if not evidence.is_run_of(history, place, victim) { return false }
  runs = history.lives[place.life].life.runs
  settings.verdict(runs[place.at].outcome) == :failure and ran_in_order(earlier, runs[..place.at])
}

// Returns the tests other than the victim, each once, where it last ran.
fn others_in(runs: [Run], victim: TestId) -> List<TestId> {
  claim ran_in_order(result, runs)

  var last_run = Map<TestId, Int>()
  for at, run in runs { last_run[run.test] = at }

  var others = List<TestId>()
  for at, run in runs {
    if run.test != victim and last_run[run.test] == at { others.push(run.test) }
  }

  others
}

fn shortest(failures: [Sample], victim: TestId) -> Replay {
  claim any each in failures {
    result.failure == Example { life: each.life, tests_before: each.earlier.size }
      and ran_in_order(result.earlier, each.earlier)
  }

  failure = failures.min_by(each => each.earlier.size) else panic("there's a failure to replay")
  Replay {
    failure: Example { life: failure.life, tests_before: failure.earlier.size },
    earlier: others_in(failure.earlier, victim),
  }
}

// Returns a replay for each numbered suspect, or one if there's no suspect. There are none if the
// victim never failed.
pub fn choose(history: History, victim: TestId, settings: Settings) -> List<Replay> {
  claim every replay in result {
    led_to(replay.earlier, replay.failure, history, victim, settings)
  }

  samples = evidence.samples_at(history, evidence.index(history)[victim])
  var failures = samples.filter(sample => settings.verdict(sample.outcome) == :failure)
  if failures.is_empty() { return [] }

  causes = findings.find(history, victim, settings)[0].causes
  if causes.is_empty() { return [shortest(failures, victim)] }

  // Each suspect was chosen on the runs that are without those above it, so it has a failure there.
  var chosen = List<Replay>()
  for cause in causes {
    invariant evidence.are_consistent(failures) and every each in failures {
      samples.has(each) and settings.verdict(each.outcome) == :failure
    }

    (after, without) = evidence.split(failures, cause.suspect())
    chosen.push(shortest(after, victim))
    failures = without
  }

  chosen
}
