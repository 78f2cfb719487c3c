// Finds the causes of one test's failures. Each has its suspects, their cleaners and what to try.
part causes_spec

import ./accusations { Ranking, has_exact_counts, has_witness, rank }
import ./evidence { Place, Sample, Tally, are_consistent, includes }
import ./history { History }
import ./lives { Run, TestId }
import ./orderings { Ordering }
import ./verdicts { Policy }

// The cleaners and the shortest failure are those of the first suspect.
pub data Cause {
  suspects: Ranking,
  cleaners: List<Ranking>,
  orderings: List<Ordering>,
  shortest_failure: Place,
}

pub fn Cause.suspect(self) -> TestId { @suspects.best().test }

// Returns a cause for each numbered suspect.
pub fn find_causes(
  history: History,
  victim: TestId,
  samples: [Sample],
  policy: Policy,
  max_alternatives: Size,
) -> List<Cause> {
  proved require are_consistent(samples) and evidence.are_runs_of(history, samples, victim)
  claim every cause in result { is_fair(cause, history, victim, samples, policy) }
  claim every cause in result { has_shortest_failure(cause, history, victim, policy) }
  claim every cause in result { has_real_orderings(cause, victim, samples, policy) }

  proof witnesses_really_ran(history, victim, samples, policy)
  rank(history.names, victim, samples, :failure, policy, max_alternatives).map(suspects => {
    suspect = suspects.best().test
    cleaners = find_cleaners(history.names, victim, samples, suspect, policy, max_alternatives)
    cause_of(victim, samples, suspects, cleaners, policy)
  })
}

fn find_cleaners(
  names: [Text],
  victim: TestId,
  samples: [Sample],
  suspect: TestId,
  policy: Policy,
  max_alternatives: Size,
) -> List<Ranking> {
  proved require are_consistent(samples)
  claim every ranking in result {
    every cleaner in ranking.listed {
      has_exact_counts(cleaner, evidence.since(samples, suspect), :pass, policy)
        and passed_after_both(samples, suspect, cleaner.test)
        and cleaner.test != victim
        and may_undo(cleaner.test, suspect, samples, policy)
    }
  }

  since = evidence.samples_since(samples, suspect)
  rankings = rank(names, victim, since, :pass, policy, max_alternatives)
  prove every ranking in rankings {
    every cleaner in ranking.listed { passed_after_both(samples, suspect, cleaner.test) }
  }

  // Some test is always between a suspect and a few passes, so a weak lead has to fit every run.
  rankings.filter(ranking => ranking.best().is_strong or ranking.best().runs_against == 0)
}

fn cause_of(
  victim: TestId,
  samples: [Sample],
  take suspects: Ranking,
  take cleaners: List<Ranking>,
  policy: Policy,
) -> Cause {
  proved require are_consistent(samples)
  proved require every suspect in suspects.listed {
    has_witness(suspect.test, samples, :failure, policy)
  }

  proved require every ranking in cleaners {
    every cleaner in ranking.listed {
      passed_after_both(samples, suspects.best().test, cleaner.test)
    }
  }

  claim has_real_orderings(result, victim, samples, policy)
  claim result.suspects == old suspects and result.cleaners == old cleaners
  claim any sample in samples {
    is_failure_with(sample, result.suspect(), policy) and sample.place() == result.shortest_failure
  }

  claim every sample in samples {
    if is_failure_with(sample, result.suspect(), policy) { result.shortest_failure.at <= sample.at }
  }

  (after, _) = evidence.split(samples, suspects.best().test)
  failures = after.filter(sample => policy.verdict(sample.outcome) == :failure)

  // What ran before a life's first failure ran before its others too.
  var first_failures = copy failures
  first_failures.dedup_by(sample => sample.life)
  first_failures.sort_by(sample => sample.earlier.size)
  suspect_ids = suspects.listed.map(each => each.test)
  cleaner_ids = cleaners.flat_map(ranking => ranking.listed.map(each => each.test))
  proposed = orderings.for_cause(victim, suspect_ids, cleaner_ids, first_failures)
  prove every id in suspect_ids { has_witness(id, samples, :failure, policy) }
  prove every id in cleaner_ids { passed_after_both(samples, suspect_ids[0], id) }
  prove every ordering in proposed { is_from_a_life(ordering, victim, samples, policy) } by {
    short_orderings_replay(ordering, victim, samples)
  }

  Cause {
    orderings: proposed,
    shortest_failure: evidence.shortest(failures).place(),
    suspects,
    cleaners,
  }
}
