// Ranks the tests that seem to cause failures or passes, and gives each its exact counts.
import ./evidence { Evidence, Sample, are_consistent, includes, is_not_known, is_without }
import ./leads
import ./lives { Outcome, TestId }
import ./streaks { Streaks }
import ./verdicts { Policy, Verdict }

// A test that's named as a suspect or as a cleaner.
pub data Accusation {
  test: TestId,
  is_strong: Bool,
  evidence: Evidence,
  runs_for: Int,
  runs_against: Int,
}

// Tests that explain much the same runs, best first, and how many more were left off the list.
pub data Ranking { listed: List<Accusation>, unlisted: Int } where listed.size > 0

pub fn Ranking.best(self) -> Accusation { @listed[0] }

// Ranks the tests after which the studied test's samples tend to have the `effect`.
pub fn rank(
  names: [Text],
  studied: TestId,
  samples: [Sample],
  effect: Verdict,
  policy: Policy,
  max_alternatives: Size,
) -> List<Ranking> {
  require effect != :neither
  proved require are_consistent(samples)
  claim every ranking in result {
    every accusation in ranking.listed {
      accusation.test != studied
        and has_witness(accusation.test, samples, effect, policy)
        and has_exact_counts(accusation, samples, effect, policy)
    }
  }

  in_streaks = Streaks(samples, effect, policy)

  // Every lead is in some hit, which is then its witness.
  prove every hit in in_streaks.all_hits() {
    samples.has(hit) and policy.verdict(hit.outcome) == effect
  }

  leads.search(in_streaks, names, studied).map(group => {
    alternatives = group.alternatives.first_items(max_alternatives)
    Ranking {
      listed: ([group.best] + alternatives).map(lead => accuse(lead, samples, effect, policy)),
      unlisted: group.alternatives.size - alternatives.size,
    }
  })
}

fn accuse(lead: leads.Lead, samples: [Sample], effect: Verdict, policy: Policy) -> Accusation {
  require effect != :neither
  proved require are_consistent(samples)
  claim result.test == lead.test and has_exact_counts(result, samples, effect, policy)

  counts = evidence.weigh(samples, lead.test)
  proof sides_add_up(samples, lead.test, effect, policy)
  for_failure = policy.failures(counts.after) + counts.without.passed
  for_pass = counts.after.passed + policy.failures(counts.without)
  (runs_for, runs_against) = if effect == :failure {
    (for_failure, for_pass)
  } else {
    (for_pass, for_failure)
  }

  Accusation {
    test: lead.test,
    is_strong: lead.is_strong,
    evidence: counts,
    runs_for,
    runs_against,
  }
}

// Some run had the `effect` after the test.
pub spec fn has_witness(test: TestId, samples: [Sample], effect: Verdict, policy: Policy) -> Bool {
  any sample in samples {
    policy.verdict(sample.outcome) == effect and includes(sample.earlier, test)
  }
}

spec fn is_weighed(sample: Sample, test: TestId, policy: Policy) -> Bool {
  policy.verdict(sample.outcome) != :neither and not is_not_known(sample, test)
}

// A run speaks for an accusation if it had the `effect` after the test, or the opposite without it.
spec fn is_for(sample: Sample, test: TestId, effect: Verdict, policy: Policy) -> Bool {
  is_weighed(sample, test, policy)
    and (policy.verdict(sample.outcome) == effect) == includes(sample.earlier, test)
}

spec fn is_against(sample: Sample, test: TestId, effect: Verdict, policy: Policy) -> Bool {
  is_weighed(sample, test, policy) and not is_for(sample, test, effect, policy)
}

pub spec fn has_exact_counts(
  accusation: Accusation,
  samples: [Sample],
  effect: Verdict,
  policy: Policy,
) -> Bool {
  evidence.is_exact(accusation.evidence, samples, accusation.test)
    and accusation.runs_for
      == samples.count(sample => is_for(sample, accusation.test, effect, policy))
    and accusation.runs_against
      == samples.count(sample => is_against(sample, accusation.test, effect, policy))
}

spec fn ended_after(samples: [Sample], test: TestId, outcome: Outcome) -> Int {
  samples.count(sample => includes(sample.earlier, test) and sample.outcome == outcome)
}

spec fn ended_without(samples: [Sample], test: TestId, outcome: Outcome) -> Int {
  samples.count(sample => is_without(sample, test) and sample.outcome == outcome)
}

// The runs for and against are sums of the cells in the "after" and "without" rows.
proof fn sides_add_up(samples: [Sample], test: TestId, effect: Verdict, policy: Policy) {
  require effect != :neither

  spec for_failure = ended_after(samples, test, :failed)
    + ended_without(samples, test, :passed)
    + if policy.no_ending_fails { ended_after(samples, test, :no_ending) } else { 0 }
  spec for_pass = ended_after(samples, test, :passed)
    + ended_without(samples, test, :failed)
    + if policy.no_ending_fails { ended_without(samples, test, :no_ending) } else { 0 }
  claim samples.count(sample => is_for(sample, test, effect, policy))
    == if effect == :failure { for_failure } else { for_pass }
  claim samples.count(sample => is_against(sample, test, effect, policy))
    == if effect == :failure { for_pass } else { for_failure }

  if samples.size > 0 {
    sides_add_up(samples[..samples.size - 1], test, effect, policy)
  }
}
