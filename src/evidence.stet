// Counts how a test's runs ended with and without another test before them. Every count in a
// report comes from here.
import ./cuts { Cut }
import ./history { History }
import ./lives { Outcome, Run, TestId }

// Where a run is: a position in the history's lives, and a position in that life's runs.
pub data Place { life: Size, at: Size }

pub spec fn is_run_of(history: History, place: Place, test: Int) -> Bool {
  place.life < history.lives.size
    and place.at < history.lives[place.life].life.runs.size
    and history.lives[place.life].life.runs[place.at].test == test
}

spec fn precedes(a: Place, b: Place) -> Bool {
  a.life < b.life or (a.life == b.life and a.at < b.at)
}

// `places` has every run of the test exactly once, and nothing else.
pub spec fn lists_runs(history: History, test: Int, places: [Place]) -> Bool {
  (every place in places { is_run_of(history, place, test) })
    and (every i in 1..places.size { precedes(places[i - 1], places[i]) })
    and (every place: Place {
      if is_run_of(history, place, test) { places.has(place) }
    })
}

// The same, for the runs that precede `next`.
spec fn lists_runs_until(history: History, test: Int, places: [Place], next: Place) -> Bool {
  (every place in places { is_run_of(history, place, test) and precedes(place, next) })
    and (every i in 1..places.size { precedes(places[i - 1], places[i]) })
    and (every place: Place {
      if is_run_of(history, place, test) and precedes(place, next) { places.has(place) }
    })
}

// Returns the places of each test's runs, indexed by TestId.
pub fn index(history: History) -> List<List<Place>> {
  claim result.size == history.names.size
  claim every test_id, places in result { lists_runs(history, test_id, places) }

  var by_test = List.filled(history.names.size, List<Place>())
  for life, each in history.lives {
    for at, run in each.life.runs {
      invariant every test_id, places in by_test {
        lists_runs_until(history, test_id, places, Place { life, at })
      }

      by_test[run.test].push(Place { life, at })
    }
  }

  by_test
}

// One run of the test under study, with runs that came just before it in its process. Behind `cut`
// are other tests that may have.
pub data Sample { life: Size, at: Size, outcome: Outcome, earlier: [Run], cut: read Cut? = none }

pub fn Sample.place(self) -> Place { Place { life: @life, at: @at } }

// Returns the position in the life of the first of the earlier runs.
fn Sample.start(self) -> Int { @at - @earlier.size }

// Whether this sample's earlier runs begin with all of the other's. A test can run very many times
// in one life, and then only what's new has to be searched.
pub fn Sample.continues(self, other: Sample) -> Bool {
  @life == other.life and other.at <= @at and @start() == other.start()
}

// Samples from one life agree on what ran at each position in it.
pub spec fn are_consistent(samples: [Sample]) -> Bool {
  every one in samples {
    every other in samples {
      if one.life == other.life { agree(one, other) }
    }
  }
}

spec fn agree(one: Sample, other: Sample) -> Bool {
  every at in max(one.start(), other.start())..min(one.at, other.at) {
    one.earlier[at - one.start()] == other.earlier[at - other.start()]
  }
}

spec fn sample_at(history: History, place: Place) -> Sample {
  runs = history.lives.get(place.life)?.life.runs else []
  Sample {
    life: place.life,
    at: place.at,
    outcome: runs.get(place.at)?.outcome else :no_ending,
    earlier: runs.first_items(place.at),
    cut: history.lives.get(place.life)?.life.cut,
  }
}

pub spec fn samples_of(history: History, places: [Place]) -> [Sample] {
  places.map(place => sample_at(history, place))
}

// Each sample is a run of the test, with all that ran before it in its life, and no run is left
// out.
pub spec fn are_runs_of(history: History, samples: [Sample], test: TestId) -> Bool {
  (every sample in samples {
    is_run_of(history, sample.place(), test)
      and sample.outcome == history.lives[sample.life].life.runs[sample.at].outcome
      and sample.earlier == history.lives[sample.life].life.runs[..sample.at]
  })
    and every place: Place {
      if is_run_of(history, place, test) {
        any sample in samples { sample.place() == place }
      }
    }
}

pub fn samples_at(history: History, places: [Place]) -> List<Sample> {
  from history
  claim result == samples_of(history, places) and are_consistent(result)
  claim every i, place in places {
    result[i].place() == place
      and result[i].outcome == history.lives[place.life].life.runs[place.at].outcome
      and result[i].earlier == history.lives[place.life].life.runs[..place.at]
  }

  places.map(place => {
    runs = history.lives[place.life].life.runs[..]
    Sample {
      life: place.life,
      at: place.at,
      outcome: runs[place.at].outcome,
      earlier: runs[..place.at],
      cut: history.lives[place.life].life.cut,
    }
  })
}

// Returns the sample with the fewest runs before it in its life, or the first of those that tie.
pub fn shortest(samples: [Sample]) -> Sample {
  require samples.size > 0
  claim samples.has(result) and every sample in samples { result.at <= sample.at }

  samples.min_by(sample => sample.at) else panic("there's a sample")
}

pub spec fn includes(runs: [Run], test: TestId) -> Bool {
  any run in runs { run.test == test }
}

// The log shows that the test didn't run before the sample.
pub spec fn is_without(sample: Sample, test: TestId) -> Bool {
  not includes(sample.earlier, test) and not cuts.is_hidden(sample.cut, test)
}

// The test ran before the sample only if a cut wasn't a restart.
pub spec fn is_not_known(sample: Sample, test: TestId) -> Bool {
  not includes(sample.earlier, test) and cuts.is_hidden(sample.cut, test)
}

fn Sample.is_cut_off_from(self, test: TestId) -> Bool { @cut is some(cut) and cut.hides(test) }

// Returns the position of the test's last run among each sample's earlier runs.
fn last_runs(samples: [Sample], test: TestId) -> List<Int?> {
  proved require are_consistent(samples)
  claim result.size == samples.size
  claim every i, sample in samples {
    result[i] == sample.earlier.find_last_where(run => run.test == test)
  }

  var positions = List<Int?>()
  for i, sample in samples {
    (searched, so_far): (Int, Int?) = if i > 0 and sample.continues(samples[i - 1]) {
      (samples[i - 1].earlier.size, positions[i - 1])
    } else {
      (0, none)
    }

    found = sample.earlier[searched..].find_last_where(run => run.test == test)
    positions.push(found.map(at => searched + at) else so_far)
  }

  positions
}

// Returns the samples that came after the test, and those that are known not to have.
pub fn split(take samples: List<Sample>, test: TestId) -> (List<Sample>, List<Sample>) {
  proved require are_consistent(samples)
  claim result.0 == (old samples).filter(sample => includes(sample.earlier, test))
  claim result.1 == (old samples).filter(sample => is_without(sample, test))

  var after = List<Sample>(), without = List<Sample>()
  positions = last_runs(samples, test)
  for i, sample in samples {
    if positions[i] is not none {
      after.push(sample)
    } else if not sample.is_cut_off_from(test) {
      without.push(sample)
    }
  }

  (after, without)
}

// `between` is what follows the test's last run in `runs`.
pub spec fn follows_last(between: [Run], runs: [Run], test: TestId) -> Bool {
  between.size < runs.size
    and runs[runs.size - between.size - 1].test == test
    and between == runs[runs.size - between.size..]
    and not includes(between, test)
}

pub spec fn since(samples: [Sample], suspect: TestId) -> [Sample] {
  samples.filter(sample => includes(sample.earlier, suspect)).map(sample => {
    last = sample.earlier.find_last_where(run => run.test == suspect) else -1
    Sample { ..sample, earlier: sample.earlier[last + 1..], cut: none }
  })
}

// Keeps the samples that came after the suspect, each with only what ran since. A cleaner is no use
// before the suspect, or if the suspect ran again after it, so no cut can hide one.
pub fn samples_since(samples: [Sample], suspect: TestId) -> List<Sample> {
  proved require are_consistent(samples)
  spec after = samples.filter(sample => includes(sample.earlier, suspect))
  claim result == since(samples, suspect) and result.size == after.size and are_consistent(result)
  claim every i, sample in result {
    sample.outcome == after[i].outcome and follows_last(sample.earlier, after[i].earlier, suspect)
  }

  var kept = List<Sample>()
  positions = last_runs(samples, suspect)
  for i, sample in samples {
    if positions[i] is some(last) {
      kept.push(Sample { ..sample, earlier: sample.earlier[last + 1..], cut: none })
    }
  }

  kept
}

pub data Tally { failed: Int = 0, passed: Int = 0, no_ending: Int = 0, skipped: Int = 0 }

pub spec fn is_tally_of(tally: Tally, samples: [Sample], is_counted: fn(Sample) -> Bool) -> Bool {
  tally.failed == samples.count(sample => is_counted(sample) and sample.outcome == :failed)
    and tally.passed == samples.count(sample => is_counted(sample) and sample.outcome == :passed)
    and tally.no_ending
      == samples.count(sample => is_counted(sample) and sample.outcome == :no_ending)
    and tally.skipped == samples.count(sample => is_counted(sample) and sample.outcome == :skipped)
}

fn Tally.add(edit self, outcome: Outcome) {
  match outcome {
    :failed => @failed += 1
    :passed => @passed += 1
    :no_ending => @no_ending += 1
    :skipped => @skipped += 1
  }
}

pub fn tally(samples: [Sample]) -> Tally {
  claim is_tally_of(result, samples, _ => true)

  var total = Tally {}
  for sample in samples { total.add(sample.outcome) }
  total
}

// How the samples ended when some test was among their earlier runs, when it's known not to have
// run before them, and when a cut leaves that open.
pub data Evidence { after: Tally, without: Tally, not_known: Tally = Tally {} }

pub spec fn is_exact(evidence: Evidence, samples: [Sample], test: TestId) -> Bool {
  is_tally_of(evidence.after, samples, sample => includes(sample.earlier, test))
    and is_tally_of(evidence.without, samples, sample => is_without(sample, test))
    and is_tally_of(evidence.not_known, samples, sample => is_not_known(sample, test))
}

pub spec fn adds_up_to(evidence: Evidence, total: Tally) -> Bool {
  Evidence { after, without, not_known } = evidence
  after.failed + without.failed + not_known.failed == total.failed
    and after.passed + without.passed + not_known.passed == total.passed
    and after.no_ending + without.no_ending + not_known.no_ending == total.no_ending
    and after.skipped + without.skipped + not_known.skipped == total.skipped
}

pub fn weigh(samples: [Sample], test: TestId) -> Evidence {
  proved require are_consistent(samples)
  claim is_exact(result, samples, test)

  var after = Tally {}, without = Tally {}, not_known = Tally {}
  positions = last_runs(samples, test)
  for i, sample in samples {
    if positions[i] is not none {
      after.add(sample.outcome)
    } else if sample.is_cut_off_from(test) {
      not_known.add(sample.outcome)
    } else {
      without.add(sample.outcome)
    }
  }

  Evidence { after, without, not_known }
}

pub proof fn has_each_run_once(evidence: Evidence, samples: [Sample], test: TestId, total: Tally) {
  require is_exact(evidence, samples, test) and is_tally_of(total, samples, _ => true)
  claim adds_up_to(evidence, total)
  claim if every sample in samples { sample.cut is none } { evidence.not_known == Tally {} }

  Evidence { after, without, not_known } = evidence
  has_each_ending_once(samples, test, :failed, after.failed, without.failed, not_known.failed)
  has_each_ending_once(samples, test, :passed, after.passed, without.passed, not_known.passed)
  has_each_ending_once(
    samples, test, :no_ending, after.no_ending, without.no_ending, not_known.no_ending,
  )
  has_each_ending_once(samples, test, :skipped, after.skipped, without.skipped, not_known.skipped)
}

proof fn has_each_ending_once(
  samples: [Sample],
  test: TestId,
  outcome: Outcome,
  after: Int,
  without: Int,
  not_known: Int,
) {
  require after
    == samples.count(sample => includes(sample.earlier, test) and sample.outcome == outcome)
  require without == samples.count(sample => is_without(sample, test) and sample.outcome == outcome)
  require not_known
    == samples.count(sample => is_not_known(sample, test) and sample.outcome == outcome)
  claim after + without + not_known == samples.count(sample => sample.outcome == outcome)
  claim if every sample in samples { sample.cut is none } { not_known == 0 }
}

pub proof fn since_is_after(samples: [Sample], suspect: TestId, after: Tally) {
  require is_tally_of(after, samples, sample => includes(sample.earlier, suspect))
  claim is_tally_of(after, since(samples, suspect), _ => true)
  claim every sample in since(samples, suspect) { sample.cut is none }
}
