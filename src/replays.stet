// Chooses the logged failures that `confirm` tries to bring on again.
import ./evidence { Trial }
import ./findings { Example, Settings }
import ./history { History }
import ./lives { Run, TestId }

// A failure, and the tests to run before the failing one.
pub data Replay { failure: Example, earlier: List<TestId> }

// Returns the tests other than the victim, each once, where it last ran.
fn others_in(runs: [Run], victim: TestId) -> List<TestId> {
  var last_run = Map<TestId, Int>()
  for at, run in runs { last_run[run.test] = at }

  var others = List<TestId>()
  for at, run in runs {
    if run.test != victim and last_run[run.test] == at { others.push(run.test) }
  }

  others
}

fn shortest(failures: [Trial], victim: TestId) -> Replay {
  failure = failures.min_by(each => each.earlier.size) else panic("there's a failure to replay")
  Replay {
    failure: Example { life: failure.life, tests_before: failure.earlier.size },
    earlier: others_in(failure.earlier, victim),
  }
}

// Returns a replay for each numbered suspect, or one if there's no suspect. There are none if the
// victim never failed.
pub fn choose(history: History, victim: TestId, settings: Settings) -> List<Replay> {
  runs = evidence.trials_at(history, evidence.index(history)[victim])
  var failures = runs.filter(run => settings.verdict(run.outcome) == :failure)
  if failures.is_empty() { return [] }

  causes = findings.find(history, victim, settings)[0].causes
  if causes.is_empty() { return [shortest(failures, victim)] }

  // Each suspect was chosen on the runs that are without those above it, so it has a failure there.
  var chosen = List<Replay>()
  for cause in causes {
    (after, without) = evidence.split(failures, cause.suspect())
    chosen.push(shortest(after, victim))
    failures = without
  }

  chosen
}
