// Works out, for each test that went wrong, which earlier tests to suspect.
import parallel
import ./causes {
  Cause, find_causes, has_real_orderings, has_shortest_failure, is_fair, rows_add_up,
  rows_are_complete,
}
import ./evidence { Place, Sample, Tally, are_consistent, is_without }
import ./history { History }
import ./lives { TestId }
import ./orderings { Ordering }
import ./verdicts { Policy }

// `unexplained` counts the runs that are without each cause's first suspect.
pub data Finding { test: TestId, total: Tally, causes: List<Cause>, unexplained: Tally }

// Returns all that's worth trying. A test that fails alone has no polluter, so that comes first.
pub fn Finding.orderings(self) -> List<Ordering> {
  claim every ordering in result {
    (ordering.purpose == :alone and ordering.tests == [@test])
      or any cause in @causes { cause.orderings.has(ordering) }
  }

  if @causes.is_empty() { return [] }
  var all: List<Ordering> = [Ordering { purpose: :alone, tests: [@test] }]
  for cause in @causes { all.extend(cause.orderings) }
  all
}

// Investigates the chosen test, or else every test that ever failed or had no ending.
pub fn find(
  history: History,
  chosen: TestId?,
  policy: Policy,
  max_alternatives: Size,
) -> List<Finding> {
  claim every finding in result {
    finding.test < history.names.size
      and is_sound(finding, history, evidence.index(history)[finding.test], policy)
  }

  // No test is left out of the report, or is in it twice.
  claim if chosen is some(victim) { result.size == 1 and result[0].test == victim }
  claim if chosen is none {
    every test in 0..history.names.size {
      result.count(finding => finding.test == test) == Int(ever_went_wrong(history, test))
    }
  }

  places = evidence.index(history)
  if chosen is some(victim) {
    return [investigate(history, victim, places[victim], policy, max_alternatives)]
  }

  tests = List.filled_by(places.size, id => TestId(id))
  victims = parallel.filter(tests, test => went_wrong(history, places[test]))
  prove every test in tests {
    went_wrong(history, places[test]) == ever_went_wrong(history, test)
  }

  prove every test in 0..places.size {
    victims.count(each => each == test) == Int(ever_went_wrong(history, test))
  }

  var findings = parallel.map(
    victims,
    victim => investigate(history, victim, places[victim], policy, max_alternatives),
  )
  prove findings.map(finding => finding.test) == victims
  prove every test in 0..places.size {
    findings.count(finding => finding.test == test) == victims.count(each => each == test)
  }

  findings.sort_by(finding => {
    (finding.priority(), -policy.failures(finding.total), history.name(finding.test))
  })

  findings
}

fn went_wrong(history: History, places: [Place]) -> Bool {
  evidence.samples_at(history, places).any(sample => sample.outcome is :failed | :no_ending)
}

// Tests with a strong suspect come first, and then those with a weak one.
fn Finding.priority(self) -> Int {
  cause = @causes.first() else return 2
  if cause.suspects.best().is_strong { 0 } else { 1 }
}

// `places` are those of the victim's runs.
fn investigate(
  history: History,
  victim: TestId,
  places: [Place],
  policy: Policy,
  max_alternatives: Size,
) -> Finding {
  proved require evidence.lists_runs(history, victim, places)
  claim result.test == victim and is_sound(result, history, places, policy)

  samples = evidence.samples_at(history, places)
  causes = find_causes(history, victim, samples, policy, max_alternatives)
  total = evidence.tally(samples)
  prove every cause in causes { rows_add_up(cause, total) } by {
    rows_are_complete(cause, history, victim, samples, total, policy)
  }

  Finding { test: victim, total, unexplained: unexplained_by(causes, samples), causes }
}

fn unexplained_by(causes: [Cause], samples: [Sample]) -> Tally {
  proved require are_consistent(samples)
  claim counts_unexplained(result, samples, causes)

  var rest = copy samples
  for done, cause in causes {
    invariant rest == without_any(samples, causes[..done]) and are_consistent(rest)

    proof one_more_cause(samples, causes[..done], cause)
    rest = evidence.split(rest, cause.suspect()).1
  }

  evidence.tally(rest)
}

// All that's proved of a finding. `places` are those of its test's runs.
spec fn is_sound(finding: Finding, history: History, places: [Place], policy: Policy) -> Bool {
  if not evidence.lists_runs(history, finding.test, places) { return false }
  samples = evidence.samples_of(history, places)
  evidence.is_tally_of(finding.total, samples, _ => true)
    and counts_unexplained(finding.unexplained, samples, finding.causes)
    and every cause in finding.causes {
      is_fair(cause, history, finding.test, samples, policy)
        and rows_add_up(cause, finding.total)
        and has_shortest_failure(cause, history, finding.test, policy)
        and has_real_orderings(cause, finding.test, samples, policy)
    }
}

spec fn counts_unexplained(tally: Tally, samples: [Sample], causes: [Cause]) -> Bool {
  evidence.is_tally_of(tally, samples, sample => {
    every cause in causes { is_without(sample, cause.suspect()) }
  })
}

spec fn ever_went_wrong(history: History, test: Int) -> Bool {
  any place: Place {
    evidence.is_run_of(history, place, test)
      and history.lives[place.life].life.runs[place.at].outcome is :failed | :no_ending
  }
}

spec fn without_any(samples: [Sample], causes: [Cause]) -> [Sample] {
  samples.filter(sample => every cause in causes { is_without(sample, cause.suspect()) })
}

proof fn one_more_cause(samples: [Sample], causes: [Cause], next: Cause) {
  claim without_any(samples, causes + [next])
    == without_any(samples, causes).filter(sample => is_without(sample, next.suspect()))

  if samples.size > 0 { one_more_cause(samples[..samples.size - 1], causes, next) }
}
