// Chooses the logged failures that `confirm` tries to bring on again.
import ./evidence { Place, Sample, includes }
import ./findings
import ./history { History }
import ./lives { Run, TestId }
import ./orderings { ran_in_order }
import ./verdicts { Policy }

// A failure, and the tests to run before the failing one.
pub data Replay { failure: Place, earlier: List<TestId> }

// The run is a failure of the victim, and these tests ran before it in its life, in this order.
pub spec fn led_to(
  earlier: [TestId],
  failure: Place,
  history: History,
  victim: TestId,
  policy: Policy,
) -> Bool {
  if not evidence.is_run_of(history, failure, victim) { return false }
  runs = history.lives[failure.life].life.runs
  policy.verdict(runs[failure.at].outcome) == :failure and ran_in_order(earlier, runs[..failure.at])
}

// Returns the tests other than the victim, each once, where it last ran.
fn others_in(runs: [Run], victim: TestId) -> List<TestId> {
  claim ran_in_order(result, runs)

  var last_run = Map<TestId, Int>()
  for at, run in runs { last_run[run.test] = at }

  var others = List<TestId>()
  for at, run in runs {
    if run.test != victim and last_run[run.test] == at { others.push(run.test) }
  }

  others
}

fn shortest_replay(failures: [Sample], victim: TestId) -> Replay {
  claim any each in failures {
    result.failure == each.place() and ran_in_order(result.earlier, each.earlier)
  }

  failure = evidence.shortest(failures)
  Replay { failure: failure.place(), earlier: others_in(failure.earlier, victim) }
}

// Returns a replay for each numbered suspect, or one if there's no suspect. There are none if the
// victim never failed.
pub fn choose(history: History, victim: TestId, policy: Policy) -> List<Replay> {
  claim every replay in result {
    led_to(replay.earlier, replay.failure, history, victim, policy)
  }

  samples = evidence.samples_at(history, evidence.index(history)[victim])
  var failures = samples.filter(sample => policy.verdict(sample.outcome) == :failure)
  if failures.is_empty() { return [] }

  causes = findings.find(history, victim, policy, max_alternatives: 0)[0].causes
  if causes.is_empty() { return [shortest_replay(failures, victim)] }

  // Each suspect was chosen on the runs that are without those above it, so it has a failure there.
  var chosen = List<Replay>()
  for cause in causes {
    invariant evidence.are_consistent(failures) and every each in failures {
      samples.has(each) and policy.verdict(each.outcome) == :failure
    }

    (after, without) = evidence.split(failures, cause.suspect())
    chosen.push(shortest_replay(after, victim))
    failures = without
  }

  chosen
}
