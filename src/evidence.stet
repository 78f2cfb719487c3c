// Counts how a test's runs ended with and without another test before them. Every count in a
// report comes from here.
import ./cuts { Cut }
import ./history { History }
import ./lives { Outcome, Run, TestId }

// Where a run is: a position in the history's lives, and a position in that life's runs.
pub data Place { life: Size, at: Size }

pub spec fn is_run_of(history: History, place: Place, test: Int) -> Bool {
  place.life < history.lives.size
    and place.at < history.lives[place.life].life.runs.size
    and history.lives[place.life].life.runs[place.at].test == test
}

spec fn precedes(a: Place, b: Place) -> Bool {
  a.life < b.life or (a.life == b.life and a.at < b.at)
}

// `places` has every run of the test exactly once, and nothing else.
pub spec fn lists_runs(history: History, test: Int, places: [Place]) -> Bool {
  (every place in places { is_run_of(history, place, test) })
    and (every i in 1..places.size { precedes(places[i - 1], places[i]) })
    and (every place: Place {
      if is_run_of(history, place, test) { places.has(place) }
    })
}

// The same, for the runs that precede `next`.
spec fn lists_runs_until(history: History, test: Int, places: [Place], next: Place) -> Bool {
  (every place in places { is_run_of(history, place, test) and precedes(place, next) })
    and (every i in 1..places.size { precedes(places[i - 1], places[i]) })
    and (every place: Place {
      if is_run_of(history, place, test) and precedes(place, next) { places.has(place) }
    })
}

// Returns the places of each test's runs, indexed by TestId.
pub fn index(history: History) -> List<List<Place>> {
  claim result.size == history.names.size
  claim every test_id, places in result { lists_runs(history, test_id, places) }

  var by_test = List.filled(history.names.size, List<Place>())
  for life, each in history.lives {
    for at, run in each.life.runs {
      invariant every test_id, places in by_test {
        lists_runs_until(history, test_id, places, Place { life, at })
      }

      by_test[run.test].push(Place { life, at })
    }
  }

  by_test
}

// One run of the test under study, with runs that came just before it in its process. Behind `cut`
// are other tests that may have.
pub data Trial { life: Size, at: Size, outcome: Outcome, earlier: [Run], cut: read Cut? = none }

// Returns the position in the life of the first of the earlier runs.
fn Trial.start(self) -> Int { @at - @earlier.size }

// Whether this trial's earlier runs begin with all of the other's. A test can run very many times
// in one life, and then only what's new has to be searched.
pub fn Trial.continues(self, other: Trial) -> Bool {
  @life == other.life and other.at <= @at and @start() == other.start()
}

// Trials from one life agree on what ran at each position in it.
pub spec fn are_consistent(trials: [Trial]) -> Bool {
  every one in trials {
    every other in trials {
      if one.life == other.life { agree(one, other) }
    }
  }
}

spec fn agree(one: Trial, other: Trial) -> Bool {
  every at in max(one.start(), other.start())..min(one.at, other.at) {
    one.earlier[at - one.start()] == other.earlier[at - other.start()]
  }
}

spec fn trial_at(history: History, place: Place) -> Trial {
  runs = history.lives.get(place.life)?.life.runs else []
  Trial {
    life: place.life,
    at: place.at,
    outcome: runs.get(place.at)?.outcome else :no_ending,
    earlier: runs.first_items(place.at),
    cut: history.lives.get(place.life)?.life.cut,
  }
}

pub spec fn trials_of(history: History, places: [Place]) -> [Trial] {
  places.map(place => trial_at(history, place))
}

pub fn trials_at(history: History, places: [Place]) -> List<Trial> {
  from history
  claim result == trials_of(history, places) and are_consistent(result)
  claim every i, place in places {
    result[i].life == place.life
      and result[i].outcome == history.lives[place.life].life.runs[place.at].outcome
      and result[i].earlier == history.lives[place.life].life.runs[..place.at]
  }

  places.map(place => {
    runs = history.lives[place.life].life.runs[..]
    Trial {
      life: place.life,
      at: place.at,
      outcome: runs[place.at].outcome,
      earlier: runs[..place.at],
      cut: history.lives[place.life].life.cut,
    }
  })
}

pub spec fn includes(runs: [Run], test: TestId) -> Bool {
  any run in runs { run.test == test }
}

// The log shows that the test didn't run before the trial.
pub spec fn is_without(trial: Trial, test: TestId) -> Bool {
  not includes(trial.earlier, test) and not cuts.is_hidden(trial.cut, test)
}

// The test ran before the trial only if a cut wasn't a restart.
pub spec fn is_not_known(trial: Trial, test: TestId) -> Bool {
  not includes(trial.earlier, test) and cuts.is_hidden(trial.cut, test)
}

fn Trial.is_cut_off_from(self, test: TestId) -> Bool { @cut is some(cut) and cut.hides(test) }

// Returns the position of the test's last run among each trial's earlier runs.
fn last_runs(trials: [Trial], test: TestId) -> List<Int?> {
  proved require are_consistent(trials)
  claim result.size == trials.size
  claim every i, trial in trials {
    result[i] == trial.earlier.find_last_where(run => run.test == test)
  }

  var positions = List<Int?>()
  for i, trial in trials {
    (searched, so_far): (Int, Int?) = if i > 0 and trial.continues(trials[i - 1]) {
      (trials[i - 1].earlier.size, positions[i - 1])
    } else {
      (0, none)
    }

    found = trial.earlier[searched..].find_last_where(run => run.test == test)
    positions.push(found.map(at => searched + at) else so_far)
  }

  positions
}

// Returns the trials that came after the test, and those that are known not to have.
pub fn split(take trials: List<Trial>, test: TestId) -> (List<Trial>, List<Trial>) {
  proved require are_consistent(trials)
  claim result.0 == (old trials).filter(trial => includes(trial.earlier, test))
  claim result.1 == (old trials).filter(trial => is_without(trial, test))

  var after = List<Trial>(), without = List<Trial>()
  positions = last_runs(trials, test)
  for i, trial in trials {
    if positions[i] is not none {
      after.push(trial)
    } else if not trial.is_cut_off_from(test) {
      without.push(trial)
    }
  }

  (after, without)
}

// `between` is what follows the test's last run in `runs`.
pub spec fn follows_last(between: [Run], runs: [Run], test: TestId) -> Bool {
  between.size < runs.size
    and runs[runs.size - between.size - 1].test == test
    and between == runs[runs.size - between.size..]
    and not includes(between, test)
}

pub spec fn since(trials: [Trial], suspect: TestId) -> [Trial] {
  trials.filter(trial => includes(trial.earlier, suspect)).map(trial => {
    last = trial.earlier.find_last_where(run => run.test == suspect) else -1
    Trial { ..trial, earlier: trial.earlier[last + 1..], cut: none }
  })
}

// Keeps the trials that came after the suspect, each with only what ran since. A cleaner is no use
// before the suspect, or if the suspect ran again after it, so no cut can hide one.
pub fn trials_since(trials: [Trial], suspect: TestId) -> List<Trial> {
  proved require are_consistent(trials)
  spec after = trials.filter(trial => includes(trial.earlier, suspect))
  claim result == since(trials, suspect) and result.size == after.size and are_consistent(result)
  claim every i, trial in result {
    trial.outcome == after[i].outcome and follows_last(trial.earlier, after[i].earlier, suspect)
  }

  var kept = List<Trial>()
  positions = last_runs(trials, suspect)
  for i, trial in trials {
    if positions[i] is some(last) {
      kept.push(Trial { ..trial, earlier: trial.earlier[last + 1..], cut: none })
    }
  }

  kept
}

pub data Tally { failed: Int = 0, passed: Int = 0, no_ending: Int = 0, skipped: Int = 0 }

pub spec fn is_tally_of(tally: Tally, trials: [Trial], is_counted: fn(Trial) -> Bool) -> Bool {
  tally.failed == trials.count(trial => is_counted(trial) and trial.outcome == :failed)
    and tally.passed == trials.count(trial => is_counted(trial) and trial.outcome == :passed)
    and tally.no_ending == trials.count(trial => is_counted(trial) and trial.outcome == :no_ending)
    and tally.skipped == trials.count(trial => is_counted(trial) and trial.outcome == :skipped)
}

fn Tally.add(edit self, outcome: Outcome) {
  match outcome {
    :failed => @failed += 1
    :passed => @passed += 1
    :no_ending => @no_ending += 1
    :skipped => @skipped += 1
  }
}

pub fn tally(trials: [Trial]) -> Tally {
  claim is_tally_of(result, trials, _ => true)

  var total = Tally {}
  for trial in trials { total.add(trial.outcome) }
  total
}

// How the trials ended when some test was among their earlier runs, when it's known not to have
// run before them, and when a cut leaves that open.
pub data Evidence { after: Tally, without: Tally, not_known: Tally = Tally {} }

pub spec fn is_exact(evidence: Evidence, trials: [Trial], test: TestId) -> Bool {
  is_tally_of(evidence.after, trials, trial => includes(trial.earlier, test))
    and is_tally_of(evidence.without, trials, trial => is_without(trial, test))
    and is_tally_of(evidence.not_known, trials, trial => is_not_known(trial, test))
}

pub spec fn adds_up_to(evidence: Evidence, total: Tally) -> Bool {
  Evidence { after, without, not_known } = evidence
  after.failed + without.failed + not_known.failed == total.failed
    and after.passed + without.passed + not_known.passed == total.passed
    and after.no_ending + without.no_ending + not_known.no_ending == total.no_ending
    and after.skipped + without.skipped + not_known.skipped == total.skipped
}

pub fn weigh(trials: [Trial], test: TestId) -> Evidence {
  proved require are_consistent(trials)
  claim is_exact(result, trials, test)

  var after = Tally {}, without = Tally {}, not_known = Tally {}
  positions = last_runs(trials, test)
  for i, trial in trials {
    if positions[i] is not none {
      after.add(trial.outcome)
    } else if trial.is_cut_off_from(test) {
      not_known.add(trial.outcome)
    } else {
      without.add(trial.outcome)
    }
  }

  Evidence { after, without, not_known }
}

pub proof fn has_each_run_once(evidence: Evidence, trials: [Trial], test: TestId, total: Tally) {
  require is_exact(evidence, trials, test) and is_tally_of(total, trials, _ => true)
  claim adds_up_to(evidence, total)
  claim if every trial in trials { trial.cut is none } { evidence.not_known == Tally {} }

  Evidence { after, without, not_known } = evidence
  has_each_ending_once(trials, test, :failed, after.failed, without.failed, not_known.failed)
  has_each_ending_once(trials, test, :passed, after.passed, without.passed, not_known.passed)
  has_each_ending_once(
    trials, test, :no_ending, after.no_ending, without.no_ending, not_known.no_ending,
  )
  has_each_ending_once(trials, test, :skipped, after.skipped, without.skipped, not_known.skipped)
}

proof fn has_each_ending_once(
  trials: [Trial],
  test: TestId,
  outcome: Outcome,
  after: Int,
  without: Int,
  not_known: Int,
) {
  require after == trials.count(trial => includes(trial.earlier, test) and trial.outcome == outcome)
  require without == trials.count(trial => is_without(trial, test) and trial.outcome == outcome)
  require not_known == trials.count(trial => is_not_known(trial, test) and trial.outcome == outcome)
  claim after + without + not_known == trials.count(trial => trial.outcome == outcome)
  claim if every trial in trials { trial.cut is none } { not_known == 0 }
}

pub proof fn since_is_after(trials: [Trial], suspect: TestId, after: Tally) {
  require is_tally_of(after, trials, trial => includes(trial.earlier, suspect))
  claim is_tally_of(after, since(trials, suspect), _ => true)
  claim every trial in since(trials, suspect) { trial.cut is none }
}
