// Searches for the tests whose presence best explains an outcome. It finds polluters when the hits
// are failures, and cleaners when they're passes.
//
// The later a test runs, the more of the suite has run before it, so every innocent test is
// somewhat linked to its failures. The search therefore works in rounds. Each one takes the best
// lead and sets aside the samples that it may have been in, and the next has to explain the rest.
import ./chance { Chance, Table }
import ./evidence { Sample, are_consistent, includes }
import ./lives { TestId }

// A lead is strong if luck would give one as good, among all the tests tried, less than once in
// this many times.
const strong_odds = 100

// A lead is an alternative to its round's best if its chance is at most this many times as large.
const alternative_ratio = 20

// The runs of the test under study, in order. A repeat ended the same way as the one before it in
// its process.
pub data Samples {
  hits: List<Sample>,
  misses: List<Sample>,
  repeated_hits: List<Sample> = [],
  repeated_misses: List<Sample> = [],
}

pub spec fn Samples.are_consistent(self) -> Bool {
  are_consistent(@hits)
    and are_consistent(@misses)
    and are_consistent(@repeated_hits)
    and are_consistent(@repeated_misses)
}

pub spec fn Samples.all_hits(self) -> [Sample] { @hits + @repeated_hits }

fn Samples.without(take self, test: TestId) -> Samples {
  proved require @are_consistent()
  claim result.are_consistent()
    and every hit in result.all_hits() { (old self).all_hits().has(hit) }

  Samples {
    hits: evidence.split(@hits, test).1,
    misses: evidence.split(@misses, test).1,
    repeated_hits: evidence.split(@repeated_hits, test).1,
    repeated_misses: evidence.split(@repeated_misses, test).1,
  }
}

pub data Lead { test: TestId, is_strong: Bool }

// A round's best lead, and those that the logs can hardly tell from it, best first.
pub data Group { best: Lead, alternatives: List<Lead> }

// Whether a test may be a lead at all. The test under study may not, since retries would make its
// failures look like its own doing.
pub spec fn is_eligible(test: TestId, hits: [Sample], studied: TestId) -> Bool {
  test != studied and any hit in hits { includes(hit.earlier, test) }
}

pub spec fn all_eligible(group: Group, hits: [Sample], studied: TestId) -> Bool {
  is_eligible(group.best.test, hits, studied)
    and every lead in group.alternatives { is_eligible(lead.test, hits, studied) }
}

// Returns how many of the samples each test is in, indexed by TestId.
fn presence(samples: [Sample], test_count: Size) -> List<Int> {
  claim result.size == test_count
  claim every id, count in result {
    if count > 0 {
      any sample in samples {
        any run in sample.earlier { run.test == id }
      }
    }
  }

  var counts = List.filled(test_count, 0), counted_until = List.filled(test_count, 0)

  // In a chain, each sample continues the one before it, so a test is in all from its first on.
  var chain_end = 0
  for at, sample in samples {
    searched = if at < chain_end { samples[at - 1].earlier.size } else { 0 }
    if at == chain_end {
      chain_end += 1
      while chain_end < samples.size and samples[chain_end].continues(samples[chain_end - 1]) {
        chain_end += 1
      }
    }

    for run in sample.earlier[searched..] {
      if counted_until[run.test] != chain_end { counts[run.test] += chain_end - at }
      counted_until[run.test] = chain_end
    }
  }

  counts
}

// Returns how many of the samples are "not known" for each test, indexed by TestId.
fn count_not_known(samples: [Sample], test_count: Size) -> List<Int> {
  var counts = List.filled(test_count, 0)
  var named_at = List.filled(test_count, 0), ran_in = List.filled(test_count, -1)
  after_cuts = samples.filter_map(sample => (sample, try sample.cut))

  // A stretch's lives are neighbors in the history, so their numbers and their cuts' rise together.
  for stretch in after_cuts.chunks_by(((sample, cut)) => sample.life - cut.number) {
    for (test, at) in stretch[0].1.stretch.first_named {
      counts[test] += stretch.size - stretch.partition_point(((_, cut)) => cut.at <= at)
      named_at[test] = at
    }

    // A hidden test is known again once it has run in the sample's own life.
    for life in stretch.chunks_by(((sample, _)) => sample.life) {
      var searched = 0
      for at, (sample, cut) in life {
        for run in sample.earlier[searched..] {
          if named_at[run.test] < cut.at and ran_in[run.test] != sample.life {
            counts[run.test] -= life.size - at
            ran_in[run.test] = sample.life
          }
        }

        searched = sample.earlier.size
      }
    }
  }

  counts
}

// A streak is a sample and its repeats. Returns the last run of each.
fn last_of_streaks(firsts: [Sample], repeats: [Sample]) -> List<Sample> {
  var lasts = copy firsts
  for repeat in repeats {
    streak = firsts.partition_point(first => (first.life, first.at) < (repeat.life, repeat.at)) - 1
    lasts[streak] = repeat
  }

  lasts
}

// How many samples are known for a test, and how many of those it's in.
data Share { known: Int, present: Int }

// Every test's share of some samples. `not_known` is none if no sample follows a cut.
data Census { size: Size, presence: List<Int>, not_known: List<Int>? }

fn Census.new(samples: [Sample], test_count: Size) -> Census {
  has_cuts = samples.any(sample => sample.cut is not none)
  Census {
    size: samples.size,
    presence: presence(samples, test_count),
    not_known: if has_cuts { count_not_known(samples, test_count) } else { none },
  }
}

fn Census.share(self, test: Size) -> Share {
  not_known = if @not_known is some(counts) { counts[test] } else { 0 }
  Share { known: @size - not_known, present: @presence[test] }
}

// The hits or the misses. `lasts` are the last runs of the streaks, which only matter after a cut.
data Side { firsts: Census, repeats: Census?, lasts: Census? }

fn Side.new(firsts: [Sample], repeats: [Sample], test_count: Size) -> Side {
  claim every id in 0..test_count {
    if result.firsts.presence[id] > 0
        or (result.repeats is some(census) and census.presence[id] > 0) {
      any sample in firsts + repeats {
        any run in sample.earlier { run.test == id }
      }
    }
  }

  var side = Side { firsts: Census(firsts, test_count), repeats: none, lasts: none }
  if repeats.is_empty() { return side }
  side.repeats = Census(repeats, test_count)
  if side.firsts.not_known is not none {
    side.lasts = Census(last_of_streaks(firsts, repeats), test_count)
  }

  side
}

fn Side.runs(self, test: Size) -> Share {
  firsts = @firsts.share(test)
  repeats = @repeats?.share(test) else return firsts
  Share { known: firsts.known + repeats.known, present: firsts.present + repeats.present }
}

// A streak stands as the first of its runs that's known for the test. If that isn't its very first,
// the test ran again in the middle of the streak, which is therefore after it.
fn Side.streaks(self, test: Size) -> Share {
  firsts = @firsts.share(test)
  lasts = @lasts?.share(test) else return firsts
  Share { known: lasts.known, present: firsts.present + lasts.known - firsts.known }
}

fn table_of(hits: Share, misses: Share) -> Table {
  Table {
    hits: hits.known,
    misses: misses.known,
    hits_with: hits.present,
    misses_with: misses.present,
  }
}

data Candidate { test: TestId, counts: Table }

// Returns the tests that are in some of the samples and not in others. A sample that's "not known"
// for a test is left out of its counts.
//
// Each is judged with the repeats and without them, by whichever says less for it. With them, one
// failure that was retried would look like many. Without them, a suite that runs twice would seem
// to fail more in its second round, as a run there would only count if it differed from the first.
fn candidates(samples: Samples, test_count: Size, studied: TestId) -> List<Candidate> {
  claim every each in result {
    if each.counts.leans_to_hits() { is_eligible(each.test, samples.all_hits(), studied) }
  }

  hits = Side(samples.hits, samples.repeated_hits, test_count)
  misses = Side(samples.misses, samples.repeated_misses, test_count)
  has_lasts = hits.lasts is not none or misses.lasts is not none
  var found = List<Candidate>(), judged = Map<(Table, Table), Table>()
  for id in 0..test_count {
    invariant every pair, weaker in judged {
      if weaker.leans_to_hits() { pair.1.hits_with > 0 }
    }

    // In a large suite, most tests may be in no sample, and this passes over them quickly.
    if not has_lasts and hits.firsts.presence[id] + misses.firsts.presence[id] == 0 { continue }
    counts = table_of(hits.streaks(id), misses.streaks(id))
    if id != studied and 0 < counts.hits_with + counts.misses_with < counts.hits + counts.misses {
      with_repeats = table_of(hits.runs(id), misses.runs(id))
      weaker = if counts.leans_to_hits() and counts != with_repeats {
        judged.get_or_insert_by((counts, with_repeats), () => chance.weaker(counts, with_repeats))
      } else {
        counts
      }

      prove if weaker.leans_to_hits() { with_repeats.hits_with > 0 }
      found.push(Candidate { test: TestId(id), counts: weaker })
    }
  }

  found
}

// Returns the chances that are close to the smallest, from the smallest up. Many candidates have
// the same counts, which are only listed once.
fn best_chances(tried: [Candidate]) -> List<Chance> {
  var tables = Set<Table>()
  for each in tried {
    if each.counts.leans_to_hits() { tables.add(each.counts) }
  }

  var chances = tables.map(counts => Chance(counts)), best = chances.first() else return []
  for each in chances {
    if best.exceeds(each) { best = each }
  }

  chances.retain(each => not each.exceeds(best, times: alternative_ratio))
  chances.sort_with((a, b) => b.exceeds(a))
  chances
}

// Counts that have the same chance have the same rank. The best is 0.
data Score { rank: Int, is_strong: Bool }

// Scores the counts that are good enough to make a lead.
fn score(tried: [Candidate]) -> Map<Table, Score> {
  var scores = Map<Table, Score>(), rank = 0
  chances = best_chances(tried)
  for at, each in chances {
    if at > 0 and each.exceeds(chances[at - 1]) { rank += 1 }
    scores[each.counts] = Score { rank, is_strong: each.is_below_one_in(strong_odds * tried.size) }
  }

  scores
}

// Ties go by name, so that the order of the logs doesn't matter.
fn search_round(samples: Samples, names: [Text], studied: TestId) -> Group? {
  claim if result is some(group) { all_eligible(group, samples.all_hits(), studied) }

  if samples.hits.is_empty() or samples.misses.is_empty() { return none }
  tried = candidates(samples, names.size, studied)
  scores = score(tried)
  leads = tried
    .filter(each => each.counts.leans_to_hits() and scores.has(each.counts))
    .map(each => (each.test, scores[each.counts]))
    .sorted_by(((test, scored)) => (scored.rank, names[test][..]))
    .map(((test, scored)) => Lead { test, is_strong: scored.is_strong })
  prove every lead in leads { is_eligible(lead.test, samples.all_hits(), studied) }
  Group { best: try leads.first(), alternatives: leads[1..] }
}

// Returns whether the group has each test, indexed by TestId.
fn Group.members(self, test_count: Size) -> List<Bool> {
  var is_member = List.filled(test_count, false)
  is_member[@best.test] = true
  for lead in @alternatives { is_member[lead.test] = true }
  is_member
}

// Returns a group for each strong lead. If there's none, it returns the best weak one's, if any.
pub fn search(samples: Samples, names: [Text], studied: TestId) -> List<Group> {
  proved require samples.are_consistent()
  claim every group in result { all_eligible(group, samples.all_hits(), studied) }

  var rest = copy samples, groups = List<Group>()
  while search_round(rest, names, studied) is some(next) {
    invariant rest.are_consistent() and every hit in rest.all_hits() { samples.all_hits().has(hit) }

    if not next.best.is_strong {
      return if groups.is_empty() { [next] } else { groups }
    }

    // Separate causes can have like scores. Each then belongs to the last round that lists it.
    is_in_next = next.members(names.size)
    groups = groups.map(group => {
      Group { ..group, alternatives: group.alternatives.filter(lead => not is_in_next[lead.test]) }
    })

    rest = rest.without(next.best.test)
    groups.push(next)
  }

  groups
}
