// Searches for the tests whose presence best explains an outcome. It finds polluters when the hits
// are failures, and cleaners when they're passes.
//
// The later a test runs, the more of the suite has run before it, so every innocent test is
// somewhat linked to its failures. The search therefore works in rounds. Each one takes the best
// lead and sets aside the samples that it was present in, and the next has to explain the rest.
import ./chance { Table }
import ./evidence { includes }
import ./lives { Run, TestId }

// A lead is strong if luck would give one as good, among all the tests tried, less often than this.
const strong_chance = 0.01

// A lead is an alternative to its round's best if its chance is at most this many times as large.
const alternative_ratio = 20.0

// Each sample is the runs that came before one run of the test under study.
pub data Samples { hits: List<[Run]>, misses: List<[Run]> }

pub data Lead { test: TestId, is_strong: Bool }

// A round's best lead, and those that the logs can hardly tell from it, best first.
pub data Group { best: Lead, alternatives: List<Lead> }

// Whether a test may be a lead at all. The test under study may not, since retries would make its
// failures look like its own doing.
pub spec fn is_eligible(test: TestId, hits: [[Run]], studied: TestId) -> Bool {
  test != studied and any runs in hits { includes(runs, test) }
}

pub spec fn all_eligible(group: Group, hits: [[Run]], studied: TestId) -> Bool {
  is_eligible(group.best.test, hits, studied)
    and every lead in group.alternatives { is_eligible(lead.test, hits, studied) }
}

// Returns how many of the samples each test is in, indexed by TestId.
fn presence(samples: [[Run]], test_count: Size) -> List<Int> {
  claim result.size == test_count
  claim every id, count in result {
    if count > 0 {
      any runs in samples {
        any run in runs { run.test == id }
      }
    }
  }

  var counts = List.filled(test_count, 0), last_seen_in = List.filled(test_count, -1)
  for at, runs in samples {
    for run in runs {
      if last_seen_in[run.test] != at { counts[run.test] += 1 }
      last_seen_in[run.test] = at
    }
  }

  counts
}

data Candidate { test: TestId, counts: Table }

// Returns the tests that are in some of the samples and not in others.
fn candidates(samples: Samples, test_count: Size, studied: TestId) -> List<Candidate> {
  claim every each in result {
    if each.counts.hits_with > 0 { is_eligible(each.test, samples.hits, studied) }
  }

  hits = samples.hits.size
  misses = samples.misses.size
  in_hits = presence(samples.hits, test_count)
  in_misses = presence(samples.misses, test_count)
  var found = List<Candidate>()
  for id in 0..test_count {
    if id != studied and 0 < in_hits[id] + in_misses[id] < hits + misses {
      counts = Table { hits, misses, hits_with: in_hits[id], misses_with: in_misses[id] }
      found.push(Candidate { test: TestId(id), counts })
    }
  }

  found
}

data Scored { test: TestId, ln_chance: F64 }

// Scores the candidates that lean to the hits. Many have the same counts, which are scored once.
fn score(tried: [Candidate]) -> List<Scored> {
  claim every scored in result {
    any each in tried { each.test == scored.test and each.counts.hits_with > 0 }
  }

  var scores = List<Scored>(), known = Map<Table, F64>()
  for each in tried {
    if each.counts.leans_to_hits() {
      ln_chance = known.get_or_insert_by(each.counts, () => each.counts.ln_chance())
      scores.push(Scored { test: each.test, ln_chance })
    }
  }

  scores
}

// Ties go by name, so that the order of the logs doesn't matter.
fn search_round(samples: Samples, names: [Text], studied: TestId) -> Group? {
  claim if result is some(group) { all_eligible(group, samples.hits, studied) }

  tried = candidates(samples, names.size, studied)
  scores = score(tried)
  ln_close = (try scores.min_by(each => each.ln_chance)).ln_chance + alternative_ratio.ln()
  ln_strong = (strong_chance / F64(tried.size)).ln()
  leads = scores
    .filter(each => each.ln_chance <= ln_close)
    .sorted_by(each => (each.ln_chance, names[each.test][..]))
    .map(each => Lead { test: each.test, is_strong: each.ln_chance <= ln_strong })
  Group { best: leads[0], alternatives: leads[1..] }
}

fn Group.has(self, test: TestId) -> Bool {
  @best.test == test or @alternatives.any(lead => lead.test == test)
}

// Returns a group for each strong lead. If there's none, it returns the best weak one's, if any.
pub fn search(samples: Samples, names: [Text], studied: TestId) -> List<Group> {
  claim every group in result { all_eligible(group, samples.hits, studied) }

  var rest = copy samples, groups = List<Group>()
  while search_round(rest, names, studied) is some(next) {
    invariant every runs in rest.hits { samples.hits.has(runs) }

    if not next.best.is_strong {
      return if groups.is_empty() { [next] } else { groups }
    }

    // Separate causes can have like scores. Each then belongs to the last round that lists it.
    groups = groups.map(group => {
      Group { ..group, alternatives: group.alternatives.filter(lead => not next.has(lead.test)) }
    })

    rest.hits.retain(runs => not includes(runs, next.best.test))
    rest.misses.retain(runs => not includes(runs, next.best.test))
    groups.push(next)
  }

  groups
}
