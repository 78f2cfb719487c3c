// Searches for the tests whose presence best explains an outcome. It finds polluters when the hits
// are failures, and cleaners when they're passes.
//
// The later a test runs, the more of the suite has run before it, so every innocent test is
// somewhat linked to its failures. The search therefore works in rounds. Each one takes the best
// lead and sets aside the samples that it may have been in, and the next has to explain the rest.
import ./chance { Chance, Table }
import ./evidence { Sample }
import ./lives { TestId }
import ./streaks { Candidate, Streaks, is_eligible }

// A lead is strong if luck would give one as good, among all the tests tried, less than once in
// this many times.
const strong_odds = 100

// A lead is an alternative to its round's best if its chance is at most this many times as large.
const alternative_ratio = 20

pub data Lead { test: TestId, is_strong: Bool }

// A round's best lead, and those that the logs can hardly tell from it, best first.
pub data Group { best: Lead, alternatives: List<Lead> }

pub spec fn all_eligible(group: Group, hits: [Sample], studied: TestId) -> Bool {
  is_eligible(group.best.test, hits, studied)
    and every lead in group.alternatives { is_eligible(lead.test, hits, studied) }
}

// Returns the chances that are close to the smallest, from the smallest up. Many candidates have
// the same counts, which are only listed once.
fn best_chances(tried: [Candidate]) -> List<Chance> {
  var tables = Set<Table>()
  for each in tried {
    if each.counts.leans_to_hits() { tables.add(each.counts) }
  }

  var chances = tables.map(counts => Chance(counts)), best = chances.first() else return []
  for each in chances {
    if best.exceeds(each) { best = each }
  }

  chances.retain(each => not each.exceeds(best, times: alternative_ratio))
  chances.sort_with((a, b) => b.exceeds(a))
  chances
}

// Counts that have the same chance have the same rank. The best is 0.
data Score { rank: Int, is_strong: Bool }

// Scores the counts that are good enough to make a lead.
fn score(tried: [Candidate]) -> Map<Table, Score> {
  var scores = Map<Table, Score>(), rank = 0
  chances = best_chances(tried)
  for at, each in chances {
    if at > 0 and each.exceeds(chances[at - 1]) { rank += 1 }
    scores[each.counts] = Score { rank, is_strong: each.is_below_one_in(strong_odds * tried.size) }
  }

  scores
}

// Ties go by name, so that the order of the logs doesn't matter.
fn search_round(samples: Streaks, names: [Text], studied: TestId) -> Group? {
  claim if result is some(group) { all_eligible(group, samples.all_hits(), studied) }

  if samples.hits.is_empty() or samples.misses.is_empty() { return none }
  tried = samples.candidates(names.size, studied)
  scores = score(tried)
  leads = tried
    .filter(each => each.counts.leans_to_hits() and scores.has(each.counts))
    .map(each => (each.test, scores[each.counts]))
    .sorted_by(((test, scored)) => (scored.rank, names[test][..]))
    .map(((test, scored)) => Lead { test, is_strong: scored.is_strong })
  prove every lead in leads { is_eligible(lead.test, samples.all_hits(), studied) }
  Group { best: try leads.first(), alternatives: leads[1..] }
}

// Returns whether the group has each test, indexed by TestId.
fn Group.members(self, test_count: Size) -> List<Bool> {
  var is_member = List.filled(test_count, false)
  is_member[@best.test] = true
  for lead in @alternatives { is_member[lead.test] = true }
  is_member
}

// Returns a group for each strong lead. If there's none, it returns the best weak one's, if any.
pub fn search(samples: Streaks, names: [Text], studied: TestId) -> List<Group> {
  proved require samples.are_consistent()
  claim every group in result { all_eligible(group, samples.all_hits(), studied) }

  var rest = copy samples, groups = List<Group>()
  while search_round(rest, names, studied) is some(next) {
    invariant rest.are_consistent() and every hit in rest.all_hits() { samples.all_hits().has(hit) }

    if not next.best.is_strong {
      return if groups.is_empty() { [next] } else { groups }
    }

    // Separate causes can have like scores. Each then belongs to the last round that lists it.
    is_in_next = next.members(names.size)
    groups = groups.map(group => {
      Group { ..group, alternatives: group.alternatives.filter(lead => not is_in_next[lead.test]) }
    })

    rest = rest.without(next.best.test)
    groups.push(next)
  }

  groups
}
