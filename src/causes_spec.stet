// Defines what's claimed of a cause. The lemmas that help to prove it come last.
part of causes

// The rules for suspects and cleaners. `samples` are all the runs of the victim.
pub spec fn is_fair(
  cause: Cause,
  history: History,
  victim: TestId,
  samples: [Sample],
  policy: Policy,
) -> Bool {
  (every suspect in cause.suspects.listed {
    suspect.test != victim
      and has_exact_counts(suspect, samples, :failure, policy)
      and any place: Place {
        is_failure_after(history, place, suspect.test, victim, policy)
      }
  })
    and every ranking in cause.cleaners {
      every cleaner in ranking.listed {
        cleaner.test != victim
          and may_undo(cleaner.test, cause.suspect(), samples, policy)
          and ran_between(history, cause.suspect(), cleaner.test, victim)
          and has_exact_counts(cleaner, evidence.since(samples, cause.suspect()), :pass, policy)
      }
    }
}

// The shortest failure is a real one after the cause's suspect, and none came sooner in its life.
pub spec fn has_shortest_failure(
  cause: Cause,
  history: History,
  victim: TestId,
  policy: Policy,
) -> Bool {
  shortest = cause.shortest_failure
  is_failure_after(history, shortest, cause.suspect(), victim, policy) and every place: Place {
    if is_failure_after(history, place, cause.suspect(), victim, policy) { shortest.at <= place.at }
  }
}

pub spec fn has_real_orderings(
  cause: Cause,
  victim: TestId,
  samples: [Sample],
  policy: Policy,
) -> Bool {
  every ordering in cause.orderings {
    ordering.tests.size <= 8 and is_from_a_life(ordering, victim, samples, policy)
  }
}

// A suspect's rows add up to the test's totals. A cleaner's two add up to its suspect's "after it".
pub spec fn rows_add_up(cause: Cause, total: Tally) -> Bool {
  (every suspect in cause.suspects.listed { evidence.adds_up_to(suspect.evidence, total) })
    and every ranking in cause.cleaners {
      every cleaner in ranking.listed {
        cleaner.evidence.not_known == Tally {}
          and evidence.adds_up_to(cleaner.evidence, cause.suspects.best().evidence.after)
      }
    }
}

// The run at `place` is a failure of `victim`, and `suspect` ran earlier in the same life.
spec fn is_failure_after(
  history: History,
  place: Place,
  suspect: TestId,
  victim: TestId,
  policy: Policy,
) -> Bool {
  evidence.is_run_of(history, place, victim)
    and policy.verdict(history.lives[place.life].life.runs[place.at].outcome) == :failure
    and includes(history.lives[place.life].life.runs[..place.at], suspect)
}

// In some one life, `suspect` ran, then `cleaner` did, and then `victim` passed.
spec fn ran_between(history: History, suspect: TestId, cleaner: TestId, victim: TestId) -> Bool {
  any place: Place {
    evidence.is_run_of(history, place, victim)
      and history.lives[place.life].life.runs[place.at].outcome == :passed
      and is_in_order(history.lives[place.life].life.runs[..place.at], suspect, cleaner)
  }
}

spec fn is_in_order(runs: [Run], first: TestId, second: TestId) -> Bool {
  any at, run in runs { run.test == first and includes(runs[at + 1..], second) }
}

spec fn passed_after_both(samples: [Sample], first: TestId, second: TestId) -> Bool {
  any sample in samples {
    sample.outcome == :passed and is_in_order(sample.earlier, first, second)
  }
}

// The cleaner is another test, and a run passed after it with no run of the suspect between them.
spec fn may_undo(cleaner: TestId, suspect: TestId, samples: [Sample], policy: Policy) -> Bool {
  cleaner != suspect and has_witness(cleaner, evidence.since(samples, suspect), :pass, policy)
}

spec fn is_failure_with(sample: Sample, suspect: TestId, policy: Policy) -> Bool {
  policy.verdict(sample.outcome) == :failure and includes(sample.earlier, suspect)
}

// Each ordering is drawn from a life in which the victim's run ended as the ordering predicts.
spec fn is_from_a_life(
  ordering: Ordering,
  victim: TestId,
  samples: [Sample],
  policy: Policy,
) -> Bool {
  any sample in samples {
    ordering.replays(sample, victim)
      and policy.verdict(sample.outcome)
        == if ordering.purpose == :cleaner { :pass } else { :failure }
  }
}

// What the samples show of a suspect or a cleaner is true of the lives that they came from.
proof fn witnesses_really_ran(history: History, victim: TestId, samples: [Sample], policy: Policy) {
  require evidence.are_runs_of(history, samples, victim)
  claim every suspect: TestId {
    if has_witness(suspect, samples, :failure, policy) {
      any place: Place { is_failure_after(history, place, suspect, victim, policy) }
    }
  }

  claim every suspect: TestId {
    every cleaner: TestId {
      if passed_after_both(samples, suspect, cleaner) {
        ran_between(history, suspect, cleaner, victim)
      }
    }
  }
}

// An ordering with one or two earlier tests replays any sample that had them in that order.
proof fn short_orderings_replay(ordering: Ordering, victim: TestId, samples: [Sample]) {
  require ordering.tests.last() == victim
  claim every sample in samples {
    if ordering.tests.size == 2 and includes(sample.earlier, ordering.tests[0]) {
      ordering.replays(sample, victim)
    }
  }

  claim every sample in samples {
    if ordering.tests.size == 3
        and is_in_order(sample.earlier, ordering.tests[0], ordering.tests[1]) {
      ordering.replays(sample, victim)
    }
  }
}

pub proof fn rows_are_complete(
  cause: Cause,
  history: History,
  victim: TestId,
  samples: [Sample],
  total: Tally,
  policy: Policy,
) {
  require is_fair(cause, history, victim, samples, policy)
    and evidence.is_tally_of(total, samples, _ => true)
  claim rows_add_up(cause, total)

  prove every suspect in cause.suspects.listed { evidence.adds_up_to(suspect.evidence, total) } by {
    evidence.has_each_run_once(suspect.evidence, samples, suspect.test, total)
  }

  spec after = cause.suspects.best().evidence.after
  spec since = evidence.since(samples, cause.suspect())
  evidence.since_is_after(samples, cause.suspect(), after)
  prove every ranking in cause.cleaners {
    every cleaner in ranking.listed {
      cleaner.evidence.not_known == Tally {} and evidence.adds_up_to(cleaner.evidence, after)
    }
  } by {
    evidence.has_each_run_once(cleaner.evidence, since, cleaner.test, after)
  }
}
