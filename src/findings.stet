// Works out, for each test that went wrong, which earlier tests to suspect.
import parallel
import ./evidence {
  Evidence, Place, Tally, Sample, are_consistent, includes, is_not_known, is_without,
}
import ./history { History }
import ./leads
import ./lives { Run, TestId }
import ./orderings { Ordering }
import ./streaks { Streaks }
import ./verdicts { Policy, Verdict }

// A test that's named as a suspect or as a cleaner.
pub data Accusation {
  test: TestId,
  is_strong: Bool,
  evidence: Evidence,
  runs_for: Int,
  runs_against: Int,
}

// Tests that explain much the same runs, best first, and how many more were left off the list.
pub data Ranking { listed: List<Accusation>, unlisted: Int } where listed.size > 0

pub fn Ranking.best(self) -> Accusation { @listed[0] }

// The cleaners and the shortest failure are those of the first suspect.
pub data Cause {
  suspects: Ranking,
  cleaners: List<Ranking>,
  orderings: List<Ordering>,
  shortest_failure: Place,
}

pub fn Cause.suspect(self) -> TestId { @suspects.best().test }

// `unexplained` counts the runs that are without each cause's first suspect.
pub data Finding { test: TestId, total: Tally, causes: List<Cause>, unexplained: Tally }

// Returns all that's worth trying. A test that fails alone has no polluter, so that comes first.
pub fn Finding.orderings(self) -> List<Ordering> {
  claim every ordering in result {
    (ordering.purpose == :alone and ordering.tests == [@test])
      or any cause in @causes { cause.orderings.has(ordering) }
  }

  if @causes.is_empty() { return [] }
  var all: List<Ordering> = [Ordering { purpose: :alone, tests: [@test] }]
  for cause in @causes { all.extend(cause.orderings) }
  all
}

spec fn is_weighed(sample: Sample, test: TestId, policy: Policy) -> Bool {
  policy.verdict(sample.outcome) != :neither and not is_not_known(sample, test)
}

// A run speaks for an accusation if it had the `effect` after the test, or the opposite without it.
spec fn is_for(sample: Sample, test: TestId, effect: Verdict, policy: Policy) -> Bool {
  is_weighed(sample, test, policy)
    and (policy.verdict(sample.outcome) == effect) == includes(sample.earlier, test)
}

spec fn has_exact_counts(
  accusation: Accusation,
  samples: [Sample],
  effect: Verdict,
  policy: Policy,
) -> Bool {
  evidence.is_exact(accusation.evidence, samples, accusation.test)
    and accusation.runs_for
      == samples.count(sample => is_for(sample, accusation.test, effect, policy))
    and accusation.runs_against == samples.count(sample => {
      is_weighed(sample, accusation.test, policy)
        and not is_for(sample, accusation.test, effect, policy)
    })
}

fn accuse(lead: leads.Lead, samples: [Sample], effect: Verdict, policy: Policy) -> Accusation {
  require effect != :neither
  proved require are_consistent(samples)
  claim result.test == lead.test and has_exact_counts(result, samples, effect, policy)

  counts = evidence.weigh(samples, lead.test)
  for_failure = policy.failures(counts.after) + counts.without.passed
  for_pass = counts.after.passed + policy.failures(counts.without)
  (runs_for, runs_against) = if effect == :failure {
    (for_failure, for_pass)
  } else {
    (for_pass, for_failure)
  }

  Accusation {
    test: lead.test,
    is_strong: lead.is_strong,
    evidence: counts,
    runs_for,
    runs_against,
  }
}

spec fn has_witness(test: TestId, samples: [Sample], effect: Verdict, policy: Policy) -> Bool {
  any sample in samples {
    policy.verdict(sample.outcome) == effect and includes(sample.earlier, test)
  }
}

// Ranks the tests after which the studied test's samples tend to have the `effect`.
fn rank(
  names: [Text],
  studied: TestId,
  samples: [Sample],
  effect: Verdict,
  policy: Policy,
  max_alternatives: Size,
) -> List<Ranking> {
  require effect != :neither
  proved require are_consistent(samples)
  claim every ranking in result {
    every accusation in ranking.listed {
      accusation.test != studied
        and has_witness(accusation.test, samples, effect, policy)
        and has_exact_counts(accusation, samples, effect, policy)
    }
  }

  leads.search(Streaks(samples, effect, policy), names, studied).map(group => {
    alternatives = group.alternatives.first_items(max_alternatives)
    Ranking {
      listed: ([group.best] + alternatives).map(lead => accuse(lead, samples, effect, policy)),
      unlisted: group.alternatives.size - alternatives.size,
    }
  })
}

// The run at `place` is a failure of `victim`, and `suspect` ran earlier in the same life.
spec fn is_failure_after(
  history: History,
  place: Place,
  suspect: TestId,
  victim: TestId,
  policy: Policy,
) -> Bool {
  evidence.is_run_of(history, place, victim)
    and policy.verdict(history.lives[place.life].life.runs[place.at].outcome) == :failure
    and includes(history.lives[place.life].life.runs[..place.at], suspect)
}

// In some one life, `suspect` ran, then `cleaner` did, and then `victim` passed.
spec fn ran_between(history: History, suspect: TestId, cleaner: TestId, victim: TestId) -> Bool {
  any place: Place {
    evidence.is_run_of(history, place, victim)
      and history.lives[place.life].life.runs[place.at].outcome == :passed
      and is_in_order(history.lives[place.life].life.runs[..place.at], suspect, cleaner)
  }
}

spec fn is_in_order(runs: [Run], first: TestId, second: TestId) -> Bool {
  any at, run in runs { run.test == first and includes(runs[at + 1..], second) }
}

spec fn passed_after_both(samples: [Sample], first: TestId, second: TestId) -> Bool {
  any sample in samples {
    sample.outcome == :passed and is_in_order(sample.earlier, first, second)
  }
}

// The cleaner is another test, and a run passed after it with no run of the suspect between them.
spec fn may_undo(cleaner: TestId, suspect: TestId, samples: [Sample], policy: Policy) -> Bool {
  cleaner != suspect and has_witness(cleaner, evidence.since(samples, suspect), :pass, policy)
}

fn find_cleaners(
  names: [Text],
  victim: TestId,
  samples: [Sample],
  suspect: TestId,
  policy: Policy,
  max_alternatives: Size,
) -> List<Ranking> {
  proved require are_consistent(samples)
  claim every ranking in result {
    every cleaner in ranking.listed {
      has_exact_counts(cleaner, evidence.since(samples, suspect), :pass, policy)
        and passed_after_both(samples, suspect, cleaner.test)
        and cleaner.test != victim
        and may_undo(cleaner.test, suspect, samples, policy)
    }
  }

  since = evidence.samples_since(samples, suspect)
  rankings = rank(names, victim, since, :pass, policy, max_alternatives)
  prove every ranking in rankings {
    every cleaner in ranking.listed { passed_after_both(samples, suspect, cleaner.test) }
  }

  // Some test is always between a suspect and a few passes, so a weak lead has to fit every run.
  rankings.filter(ranking => ranking.best().is_strong or ranking.best().runs_against == 0)
}

spec fn is_failure_with(sample: Sample, suspect: TestId, policy: Policy) -> Bool {
  policy.verdict(sample.outcome) == :failure and includes(sample.earlier, suspect)
}

// Each ordering is drawn from a life in which the victim's run ended as the ordering predicts.
spec fn is_from_a_life(
  ordering: Ordering,
  victim: TestId,
  samples: [Sample],
  policy: Policy,
) -> Bool {
  any sample in samples {
    ordering.replays(sample, victim)
      and policy.verdict(sample.outcome)
        == if ordering.purpose == :cleaner { :pass } else { :failure }
  }
}

proof fn two_in_order(
  ordering: Ordering,
  sample: Sample,
  suspect: TestId,
  cleaner: TestId,
  victim: TestId,
) {
  claim if ordering.tests == [suspect, cleaner, victim]
      and is_in_order(sample.earlier, suspect, cleaner) {
    ordering.replays(sample, victim)
  }
}

fn cause_of(
  victim: TestId,
  samples: [Sample],
  take suspects: Ranking,
  take cleaners: List<Ranking>,
  policy: Policy,
) -> Cause {
  proved require are_consistent(samples)
  proved require every suspect in suspects.listed {
    has_witness(suspect.test, samples, :failure, policy)
  }

  proved require every ranking in cleaners {
    every cleaner in ranking.listed {
      passed_after_both(samples, suspects.best().test, cleaner.test)
    }
  }

  claim every ordering in result.orderings {
    ordering.tests.size <= 8 and is_from_a_life(ordering, victim, samples, policy)
  }

  claim result.suspects == old suspects and result.cleaners == old cleaners
  claim any sample in samples {
    is_failure_with(sample, result.suspect(), policy) and sample.place() == result.shortest_failure
  }

  claim every sample in samples {
    if is_failure_with(sample, result.suspect(), policy) { result.shortest_failure.at <= sample.at }
  }

  (after, _) = evidence.split(samples, suspects.best().test)
  failures = after.filter(sample => policy.verdict(sample.outcome) == :failure)

  // What ran before a life's first failure ran before its others too.
  var first_failures = copy failures
  first_failures.dedup_by(sample => sample.life)
  first_failures.sort_by(sample => sample.earlier.size)
  suspect_ids = suspects.listed.map(each => each.test)
  cleaner_ids = cleaners.flat_map(ranking => ranking.listed.map(each => each.test))
  proposed = orderings.for_cause(victim, suspect_ids, cleaner_ids, first_failures)
  prove every id in suspect_ids { has_witness(id, samples, :failure, policy) }
  prove every id in cleaner_ids { passed_after_both(samples, suspect_ids[0], id) }
  prove every ordering in proposed { is_from_a_life(ordering, victim, samples, policy) } by {
    prove every sample in samples {
      if ordering.purpose == :suspect and includes(sample.earlier, ordering.tests[0]) {
        ordering.replays(sample, victim)
      }
    }

    prove every sample in samples {
      if ordering.purpose == :cleaner
          and is_in_order(sample.earlier, ordering.tests[0], ordering.tests[1]) {
        ordering.replays(sample, victim)
      }
    } by {
      two_in_order(ordering, sample, ordering.tests[0], ordering.tests[1], victim)
    }
  }

  Cause {
    orderings: proposed,
    shortest_failure: evidence.shortest(failures).place(),
    suspects,
    cleaners,
  }
}

// The rules for suspects and cleaners. `samples` are all the runs of the victim.
spec fn is_fair(
  cause: Cause,
  history: History,
  victim: TestId,
  samples: [Sample],
  policy: Policy,
) -> Bool {
  (every suspect in cause.suspects.listed {
    suspect.test != victim
      and has_exact_counts(suspect, samples, :failure, policy)
      and any place: Place {
        is_failure_after(history, place, suspect.test, victim, policy)
      }
  })
    and every ranking in cause.cleaners {
      every cleaner in ranking.listed {
        cleaner.test != victim
          and may_undo(cleaner.test, cause.suspect(), samples, policy)
          and ran_between(history, cause.suspect(), cleaner.test, victim)
          and has_exact_counts(cleaner, evidence.since(samples, cause.suspect()), :pass, policy)
      }
    }
}

// The shortest failure is a real one after the cause's suspect, and none came sooner in its life.
spec fn has_shortest_failure(
  cause: Cause,
  history: History,
  victim: TestId,
  policy: Policy,
) -> Bool {
  shortest = cause.shortest_failure
  is_failure_after(history, shortest, cause.suspect(), victim, policy) and every place: Place {
    if is_failure_after(history, place, cause.suspect(), victim, policy) { shortest.at <= place.at }
  }
}

// All that's proved of a finding. `places` are those of its test's runs.
spec fn is_sound(finding: Finding, history: History, places: [Place], policy: Policy) -> Bool {
  if not evidence.lists_runs(history, finding.test, places) { return false }
  samples = evidence.samples_of(history, places)
  evidence.is_tally_of(finding.total, samples, _ => true)
    and evidence.is_tally_of(finding.unexplained, samples, sample => {
      every cause in finding.causes { is_without(sample, cause.suspect()) }
    })
    and every cause in finding.causes {
      is_fair(cause, history, finding.test, samples, policy)
        and rows_add_up(cause, finding.total)
        and has_shortest_failure(cause, history, finding.test, policy)
        and every ordering in cause.orderings {
          ordering.tests.size <= 8 and is_from_a_life(ordering, finding.test, samples, policy)
        }
    }
}

spec fn without_any(samples: [Sample], causes: [Cause]) -> [Sample] {
  samples.filter(sample => every cause in causes { is_without(sample, cause.suspect()) })
}

proof fn one_more_cause(samples: [Sample], causes: [Cause], next: Cause) {
  claim without_any(samples, causes + [next])
    == without_any(samples, causes).filter(sample => is_without(sample, next.suspect()))

  if samples.size > 0 { one_more_cause(samples[..samples.size - 1], causes, next) }
}

fn unexplained_by(causes: [Cause], samples: [Sample]) -> List<Sample> {
  from samples
  proved require are_consistent(samples)
  claim result == without_any(samples, causes)

  var rest = copy samples
  for done, cause in causes {
    invariant rest == without_any(samples, causes[..done]) and are_consistent(rest)

    proof one_more_cause(samples, causes[..done], cause)
    rest = evidence.split(rest, cause.suspect()).1
  }

  rest
}

// A suspect's rows add up to the test's totals. A cleaner's two add up to its suspect's "after it".
spec fn rows_add_up(cause: Cause, total: Tally) -> Bool {
  (every suspect in cause.suspects.listed { evidence.adds_up_to(suspect.evidence, total) })
    and every ranking in cause.cleaners {
      every cleaner in ranking.listed {
        cleaner.evidence.not_known == Tally {}
          and evidence.adds_up_to(cleaner.evidence, cause.suspects.best().evidence.after)
      }
    }
}

proof fn rows_are_complete(
  cause: Cause,
  history: History,
  victim: TestId,
  samples: [Sample],
  total: Tally,
  policy: Policy,
) {
  require is_fair(cause, history, victim, samples, policy)
    and evidence.is_tally_of(total, samples, _ => true)
  claim rows_add_up(cause, total)

  prove every suspect in cause.suspects.listed { evidence.adds_up_to(suspect.evidence, total) } by {
    evidence.has_each_run_once(suspect.evidence, samples, suspect.test, total)
  }

  spec after = cause.suspects.best().evidence.after
  spec since = evidence.since(samples, cause.suspect())
  evidence.since_is_after(samples, cause.suspect(), after)
  prove every ranking in cause.cleaners {
    every cleaner in ranking.listed {
      cleaner.evidence.not_known == Tally {} and evidence.adds_up_to(cleaner.evidence, after)
    }
  } by {
    evidence.has_each_run_once(cleaner.evidence, since, cleaner.test, after)
  }
}

fn investigate(
  history: History,
  victim: TestId,
  places: [Place],
  policy: Policy,
  max_alternatives: Size,
) -> Finding {
  proved require evidence.lists_runs(history, victim, places)
  claim result.test == victim and is_sound(result, history, places, policy)

  samples = evidence.samples_at(history, places)
  prove are_consistent(samples)
  causes = rank(history.names, victim, samples, :failure, policy, max_alternatives)
    .map(suspects => {
      cleaners = find_cleaners(
        history.names,
        victim,
        samples,
        suspects.best().test,
        policy,
        max_alternatives,
      )
      cause_of(victim, samples, suspects, cleaners, policy)
    })

  prove every cause in causes {
    every suspect in cause.suspects.listed {
      (any place: Place {
        is_failure_after(history, place, suspect.test, victim, policy)
      }) and has_exact_counts(suspect, samples, :failure, policy)
    }
  }

  prove every cause in causes {
    every ranking in cause.cleaners {
      every cleaner in ranking.listed {
        ran_between(history, cause.suspect(), cleaner.test, victim)
          and has_exact_counts(cleaner, evidence.since(samples, cause.suspect()), :pass, policy)
      }
    }
  }

  prove every cause in causes { is_fair(cause, history, victim, samples, policy) }
  prove every cause in causes { has_shortest_failure(cause, history, victim, policy) }

  total = evidence.tally(samples)
  prove every cause in causes { rows_add_up(cause, total) } by {
    rows_are_complete(cause, history, victim, samples, total, policy)
  }

  Finding {
    test: victim,
    total,
    unexplained: evidence.tally(unexplained_by(causes, samples)),
    causes,
  }
}

spec fn ever_went_wrong(history: History, test: Int) -> Bool {
  any place: Place {
    evidence.is_run_of(history, place, test)
      and history.lives[place.life].life.runs[place.at].outcome is :failed | :no_ending
  }
}

fn went_wrong(history: History, places: [Place]) -> Bool {
  evidence.samples_at(history, places).any(sample => sample.outcome is :failed | :no_ending)
}

// Tests with a strong suspect come first, and then those with a weak one.
fn Finding.priority(self) -> Int {
  cause = @causes.first() else return 2
  if cause.suspects.best().is_strong { 0 } else { 1 }
}

// Investigates the chosen test, or else every test that ever failed or had no ending.
pub fn find(
  history: History,
  chosen: TestId?,
  policy: Policy,
  max_alternatives: Size,
) -> List<Finding> {
  claim every finding in result {
    finding.test < history.names.size
      and is_sound(finding, history, evidence.index(history)[finding.test], policy)
  }

  // No test is left out of the report, or is in it twice.
  claim if chosen is some(victim) { result.size == 1 and result[0].test == victim }
  claim if chosen is none {
    every test in 0..history.names.size {
      result.count(finding => finding.test == test) == Int(ever_went_wrong(history, test))
    }
  }

  places = evidence.index(history)
  if chosen is some(victim) {
    return [investigate(history, victim, places[victim], policy, max_alternatives)]
  }

  tests = List.filled_by(places.size, id => TestId(id))
  victims = parallel.filter(tests, test => went_wrong(history, places[test]))
  prove every test in tests {
    went_wrong(history, places[test]) == ever_went_wrong(history, test)
  }

  prove every test in 0..places.size {
    victims.count(each => each == test) == Int(ever_went_wrong(history, test))
  }

  var findings = parallel.map(
    victims,
    victim => investigate(history, victim, places[victim], policy, max_alternatives),
  )
  prove findings.map(finding => finding.test) == victims
  prove every test in 0..places.size {
    findings.count(finding => finding.test == test) == victims.count(each => each == test)
  }

  findings.sort_by(finding => {
    (finding.priority(), -policy.failures(finding.total), history.name(finding.test))
  })

  findings
}
