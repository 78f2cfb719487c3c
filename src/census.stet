// Counts, for every test at once, how many of some samples it's in and how many are known for it.
import ./evidence { Sample }

// Returns how many of the samples each test is in, indexed by TestId.
fn presence(samples: [Sample], test_count: Size) -> List<Int> {
  claim result.size == test_count
  claim every id, count in result {
    if count > 0 {
      any sample in samples {
        any run in sample.earlier { run.test == id }
      }
    }
  }

  var counts = List.filled(test_count, 0), counted_until = List.filled(test_count, 0)

  // In a chain, each sample continues the one before it, so a test is in all from its first on.
  var chain_end = 0
  for at, sample in samples {
    searched = if at < chain_end { samples[at - 1].earlier.size } else { 0 }
    if at == chain_end {
      chain_end += 1
      while chain_end < samples.size and samples[chain_end].continues(samples[chain_end - 1]) {
        chain_end += 1
      }
    }

    for run in sample.earlier[searched..] {
      if counted_until[run.test] != chain_end { counts[run.test] += chain_end - at }
      counted_until[run.test] = chain_end
    }
  }

  counts
}

// Returns how many of the samples are "not known" for each test, indexed by TestId.
fn count_not_known(samples: [Sample], test_count: Size) -> List<Int> {
  var counts = List.filled(test_count, 0)
  var named_at = List.filled(test_count, 0), ran_in = List.filled(test_count, -1)
  after_cuts = samples.filter_map(sample => (sample, try sample.cut))

  // A stretch's lives are neighbors in the history, so their numbers and their cuts' rise together.
  for stretch in after_cuts.chunks_by(((sample, cut)) => sample.life - cut.number) {
    for (test, at) in stretch[0].1.stretch.first_named {
      counts[test] += stretch.size - stretch.partition_point(((_, cut)) => cut.at <= at)
      named_at[test] = at
    }

    // A hidden test is known again once it has run in the sample's own life.
    for life in stretch.chunks_by(((sample, _)) => sample.life) {
      var searched = 0
      for at, (sample, cut) in life {
        for run in sample.earlier[searched..] {
          if named_at[run.test] < cut.at and ran_in[run.test] != sample.life {
            counts[run.test] -= life.size - at
            ran_in[run.test] = sample.life
          }
        }

        searched = sample.earlier.size
      }
    }
  }

  counts
}

// How many samples are known for a test, and how many of those it's in.
pub data Share { known: Int, present: Int }

// Every test's share of some samples. `not_known` is none if no sample follows a cut.
pub data Census { size: Size, presence: List<Int>, not_known: List<Int>? }

pub fn Census.new(samples: [Sample], test_count: Size) -> Census {
  has_cuts = samples.any(sample => sample.cut is not none)
  Census {
    size: samples.size,
    presence: presence(samples, test_count),
    not_known: if has_cuts { count_not_known(samples, test_count) } else { none },
  }
}

pub fn Census.share(self, test: Size) -> Share {
  not_known = if @not_known is some(counts) { counts[test] } else { 0 }
  Share { known: @size - not_known, present: @presence[test] }
}
