// The rule for streaks, which decides the counts that each test is ranked by.
//
// A streak is the studied test's runs in one life that end the same way in a row. All but its first
// are repeats. A report counts every run, but the ranking weighs a streak both as one and as many.
import ./census { Census, Share }
import ./chance { Table }
import ./evidence { Sample, are_consistent, includes }
import ./lives { TestId }
import ./verdicts { Policy, Verdict }

// `hits` and `misses` have the first sample of each streak. Each list is in the order of the runs.
pub data Streaks {
  hits: List<Sample>,
  misses: List<Sample>,
  repeated_hits: List<Sample> = [],
  repeated_misses: List<Sample> = [],
}

// The hits are the samples that had the `effect`, and the misses are those that had the opposite.
// One that's neither a pass nor a failure is left out, and doesn't end a streak.
pub fn Streaks.new(samples: [Sample], effect: Verdict, policy: Policy) -> Streaks {
  claim every hit in result.hits { samples.has(hit) and policy.verdict(hit.outcome) == effect }
  claim every miss in result.misses { samples.has(miss) }
  claim every hit in result.repeated_hits {
    samples.has(hit) and policy.verdict(hit.outcome) == effect
  }

  claim every miss in result.repeated_misses { samples.has(miss) }

  var streaks = Streaks { hits: [], misses: [] }, previous: (Size, Verdict)? = none
  for sample in samples {
    verdict = policy.verdict(sample.outcome)
    if verdict == :neither { continue }
    is_repeat = previous == (sample.life, verdict)
    previous = (sample.life, verdict)
    match (verdict == effect, is_repeat) {
      (true, false) => streaks.hits.push(sample)
      (true, true) => streaks.repeated_hits.push(sample)
      (false, false) => streaks.misses.push(sample)
      (false, true) => streaks.repeated_misses.push(sample)
    }
  }

  streaks
}

pub spec fn Streaks.are_consistent(self) -> Bool {
  are_consistent(@hits)
    and are_consistent(@misses)
    and are_consistent(@repeated_hits)
    and are_consistent(@repeated_misses)
}

pub spec fn Streaks.all_hits(self) -> [Sample] { @hits + @repeated_hits }

// Keeps the samples that are known to be without the test.
pub fn Streaks.without(take self, test: TestId) -> Streaks {
  proved require @are_consistent()
  claim result.are_consistent()
    and every hit in result.all_hits() { (old self).all_hits().has(hit) }

  Streaks {
    hits: evidence.split(@hits, test).1,
    misses: evidence.split(@misses, test).1,
    repeated_hits: evidence.split(@repeated_hits, test).1,
    repeated_misses: evidence.split(@repeated_misses, test).1,
  }
}

// Whether a test may be a lead at all. The test under study may not, since retries would make its
// failures look like its own doing.
pub spec fn is_eligible(test: TestId, hits: [Sample], studied: TestId) -> Bool {
  test != studied and any hit in hits { includes(hit.earlier, test) }
}

// Returns the last sample of each streak.
fn last_of_streaks(firsts: [Sample], repeats: [Sample]) -> List<Sample> {
  var lasts = copy firsts
  for repeat in repeats {
    streak = firsts.partition_point(first => (first.life, first.at) < (repeat.life, repeat.at)) - 1
    lasts[streak] = repeat
  }

  lasts
}

// The hits or the misses. `lasts` are the last runs of the streaks, which only matter after a cut.
data Side { firsts: Census, repeats: Census?, lasts: Census? }

fn Side.new(firsts: [Sample], repeats: [Sample], test_count: Size) -> Side {
  claim every id in 0..test_count {
    if result.firsts.presence[id] > 0
        or (result.repeats is some(census) and census.presence[id] > 0) {
      any sample in firsts + repeats {
        any run in sample.earlier { run.test == id }
      }
    }
  }

  var side = Side { firsts: Census(firsts, test_count), repeats: none, lasts: none }
  if repeats.is_empty() { return side }
  side.repeats = Census(repeats, test_count)
  if side.firsts.not_known is not none {
    side.lasts = Census(last_of_streaks(firsts, repeats), test_count)
  }

  side
}

fn Side.runs(self, test: Size) -> Share {
  firsts = @firsts.share(test)
  repeats = @repeats?.share(test) else return firsts
  Share { known: firsts.known + repeats.known, present: firsts.present + repeats.present }
}

// A streak stands as the first of its runs that's known for the test. If that isn't its very first,
// the test ran again in the middle of the streak, which is therefore after it.
fn Side.streaks(self, test: Size) -> Share {
  firsts = @firsts.share(test)
  lasts = @lasts?.share(test) else return firsts
  Share { known: lasts.known, present: firsts.present + lasts.known - firsts.known }
}

fn table_of(hits: Share, misses: Share) -> Table {
  Table {
    hits: hits.known,
    misses: misses.known,
    hits_with: hits.present,
    misses_with: misses.present,
  }
}

pub data Candidate { test: TestId, counts: Table }

// Returns the tests that are in some of the samples and not in others. A sample that's "not known"
// for a test is left out of its counts.
//
// Each is judged with the repeats and without them, by whichever says less for it. With them, one
// failure that was retried would look like many. Without them, a suite that runs twice would seem
// to fail more in its second round, as a run there would only count if it differed from the first.
pub fn Streaks.candidates(self, test_count: Size, studied: TestId) -> List<Candidate> {
  claim every each in result {
    if each.counts.leans_to_hits() { is_eligible(each.test, @all_hits(), studied) }
  }

  hits = Side(@hits, @repeated_hits, test_count)
  misses = Side(@misses, @repeated_misses, test_count)
  has_lasts = hits.lasts is not none or misses.lasts is not none
  var found = List<Candidate>(), judged = Map<(Table, Table), Table>()
  for id in 0..test_count {
    invariant every pair, weaker in judged {
      if weaker.leans_to_hits() { pair.1.hits_with > 0 }
    }

    // In a large suite, most tests may be in no sample, and this passes over them quickly.
    if not has_lasts and hits.firsts.presence[id] + misses.firsts.presence[id] == 0 { continue }
    counts = table_of(hits.streaks(id), misses.streaks(id))
    if id != studied and 0 < counts.hits_with + counts.misses_with < counts.hits + counts.misses {
      with_repeats = table_of(hits.runs(id), misses.runs(id))
      weaker = if counts.leans_to_hits() and counts != with_repeats {
        judged.get_or_insert_by((counts, with_repeats), () => chance.weaker(counts, with_repeats))
      } else {
        counts
      }

      prove if weaker.leans_to_hits() { with_repeats.hits_with > 0 }
      found.push(Candidate { test: TestId(id), counts: weaker })
    }
  }

  found
}
