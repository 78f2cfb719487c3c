import ./lives { Outcome }
import ./shorthand { history_of, id }

table Word | text: Str {
  a        | "a"
  b        | "b"
  v_passes | "v"
  v_fails  | "v!"
  cut      | "#"
  restart  | "|"
}

// Returns the runs that didn't end like the one before them in their life, and those that did.
fn by_streak(samples: [Sample], outcome: Outcome) -> (List<Sample>, List<Sample>) {
  var firsts = List<Sample>(), repeats = List<Sample>()
  for streak in samples.chunks_by(sample => (sample.life, sample.outcome)) {
    if streak[0].outcome != outcome { continue }
    firsts.push(streak[0])
    repeats.extend(streak[1..])
  }

  (firsts, repeats)
}

fn share_of(samples: [Sample], test: TestId) -> Share {
  present = samples.count(sample => sample.earlier.any(run => run.test == test))
  Share { known: samples.size, present }
}

test "a test's counts are as if the runs that are not known for it had never been" (
  builds: List<List<Word>>,
) {
  lives = ["v a b"] + builds.map(words => words.map(word => word.text).join(" "))
  history = history_of(lives.map(life => life[..]))
  samples = evidence.samples_at(history, evidence.index(history)[id(history, "v")])
  for test in [id(history, "a"), id(history, "b")] {
    known = samples.filter(sample => {
      sample.earlier.any(run => run.test == test)
        or not (sample.cut is some(cut) and cut.hides(test))
    })

    for outcome in [Outcome.failed, :passed] {
      (firsts, repeats) = by_streak(samples, outcome)
      side = Side(firsts, repeats, history.names.size)
      expect side.runs(test) == share_of(known.filter(sample => sample.outcome == outcome), test)
      expect side.streaks(test) == share_of(by_streak(known, outcome).0, test)
    }
  }
}
