import ./accusations { Ranking }
import ./chance { Chance, Table }
import ./shorthand { history_of, id, times }

fn finding_for_v(history: History, policy: Policy = Policy {}) -> Finding {
  find(history, id(history, "v"), policy, max_alternatives: 2)[0]
}

// Shows each listed test with its runs for and against, as in "p 5-1".
fn Ranking.shown(self, history: History) -> Text {
  @listed.map(each => "{history.name(each.test)} {each.runs_for}-{each.runs_against}").join(", ")
}

fn suspects(builds: [Str], policy: Policy = Policy {}) -> List<Text> {
  history = history_of(builds)
  finding_for_v(history, policy).causes.map(cause => cause.suspects.shown(history))
}

test "a suspect has its runs for and against" {
  expect suspects(["p v!", "p v!", "p v!", "p v", "v", "v p", "v", "v!", "p v~"]) == ["p 6-2"]
}

test "a test that only ran before a restart, or later, or elsewhere isn't suspected" {
  expect suspects([each("p | v!", "p? v!", "v! p", "v!"), "p", "v"]).is_empty()
}

test "a run with no ending is neither for nor against, unless it's taken as a failure" {
  builds: List<Str> = ["p v!", "p v?", "v?", "v", "v", "v"]
  expect suspects(builds) == ["p 4-0"]
  expect suspects(builds, Policy { no_ending_fails: true }) == ["p 5-1"]
}

test "a run with no ending is never the pass that a failure is compared with" {
  expect suspects(["p v!", "v?"], Policy { no_ending_fails: each(false, true) }).is_empty()
}

test "retries of one failure are all counted, but don't make strong evidence" {
  history = history_of(times(9, "v") + ["p v! v! v! v! v!"])
  suspect = finding_for_v(history).causes[0].suspects.listed[0]
  expect suspect.evidence.after.failed == 5 and not suspect.is_strong
}

test "a pass and then a failure in one process both weigh in the ranking" {
  expect suspects(["v p v!"]) == ["p 2-0"]
}

// v fails one time in ten, wherever it is.
test "running a suite twice in each process doesn't make a suspect" {
  builds = times(81, "v u v u") + times(9, "v! u v u") + times(9, "v u v! u") + ["v! u v! u"]
  expect suspects(builds).is_empty()
}

test "a test isn't compared if every run that's known for it is on one side" {
  // The chance is 1 in 126, which is only strong if no other test was compared.
  (last, is_strong) = each(("q # v", true), ("v", false))
  builds = times(4, "q # p v!") + times(3, "q # v") + ["q v", last]
  expect finding_for_v(history_of(builds)).causes[0].suspects.best().is_strong == is_strong
}

test "a streak that begins as not known counts from its first run after the suspect" {
  expect suspects(["p # v! p v!", "v"]) == ["p 2-0"]
  expect suspects(["p v!", "p # v p v", "v!", "v"]).is_empty()
}

test "alternatives past the limit are counted" {
  history = history_of(["a b c d v!", "v"])
  ranking = find(history, id(history, "v"), Policy {}, max_alternatives: 1)[0].causes[0].suspects
  expect ranking.shown(history) == "a 2-0, b 2-0" and ranking.unlisted == 2
}

test "the runs that no cause explains are counted" {
  round: List<Str> = ["p v!", "q v!", "v", "v"]
  builds = round.repeat(9) + ["v!"]
  expect suspects(builds) == ["p 27-10", "q 27-10"]
  expect finding_for_v(history_of(builds)).unexplained == Tally { failed: 1, passed: 18 }
}

test "the tests that went wrong are listed, with the best explained first" {
  builds = times(9, "p strong!")
    + times(9, "strong")
    + ["p weak!", "weak", "broken!", "broken!", "dies?", "skips~"]
  history = history_of(builds)
  expect find(history, none, Policy {}, max_alternatives: 2)
      .map(finding => history.name(finding.test))
    == ["strong", "weak", "broken", "dies"]
}

test "tests that are explained equally well go by their failures, and then by name" {
  history = history_of(["z!", "z!", "y!", "x!", "w?", "w?", "w?"])
  (no_ending_fails, expected) = each((false, "z x y w"), (true, "w z x y"))
  found = find(history, none, Policy { no_ending_fails }, max_alternatives: 2)
  expect found.map(finding => history.name(finding.test)).join(" ") == expected
}

fn cleaners(builds: [Str]) -> List<Text> {
  history = history_of(builds + times(20, "c v"))
  cause = finding_for_v(history).causes[0]
  expect history.name(cause.suspect()) == "p"
  cause.cleaners.map(ranking => ranking.shown(history))
}

test "a cleaner is judged only by the runs that came after the suspect" {
  builds = times(12, "p v!") + times(9, "p c v") + ["p c v!", "p v"]
  expect cleaners(builds) == ["c 21-2"]
}

test "a weak cleaner is only named if no run speaks against it" {
  expect cleaners(["p v!", "p v!", "p c v"]) == ["c 3-0"]
  expect cleaners(["p v!", "p v!", "p c v", "p v"]).is_empty()
}

test "a cleaner that fits every run is only strong if there are enough of them" {
  (passes, is_strong) = each((1, false), (3, true))
  history = history_of(times(12, "p v!") + times(passes, "p c v") + ["v"])
  expect finding_for_v(history).causes[0].cleaners[0].best().is_strong == is_strong
}

// After p, v passes one time in ten, wherever it is.
test "running a test twice in each process doesn't make a cleaner" {
  builds = times(81, "p v! u v!") + times(9, "p v u v!") + times(9, "p v! u v") + ["p v u v"]
  expect cleaners(builds).is_empty()
}

test "a cleaner has to come after the suspect's last run" {
  expect cleaners(["p v!", "c p v", "p c p v"]).is_empty()
}

test "a run with no ending doesn't make a cleaner" {
  expect cleaners(["p v!", "p c v?", "p c v~"]).is_empty()
}

test "each of two cleaners is found" {
  round: List<Str> = ["p v!", "p v!", "p c v", "p d v", "d v"]
  expect cleaners(round.repeat(12)) == ["c 36-12", "d 36-12"]
}

fn orderings_for(builds: [Str]) -> List<Text> {
  history = history_of(builds)
  finding_for_v(history).orderings().map(ordering => {
    "{ordering.purpose}: {ordering.tests.map(test => history.name(test)).join(" ")}"
  })
}

test "a cleaner's alternatives get orderings too" {
  expect orderings_for(["p v!", "p v!", "p c d v", "v", "v", "v"])
    == ["alone: v", "suspect: p v", "cleaner: p c v", "cleaner: p d v"]
}

test "a failure that needs two earlier tests gets an ordering with both, as they ran" {
  builds = times(9, "b v") + ["x a y b v!", "b z b a v!", "b a z v! v!"]
  expect orderings_for(builds) == ["alone: v", "suspect: a v", "suspect: z v", "accomplices: b a v"]
}

test "a test that only ran before a process's later failure isn't offered as help" {
  expect orderings_for(["a b v! c v!", "v"]).last() == "accomplices: a b v"
}

test "an ordering of more than 8 tests isn't proposed" {
  expect orderings_for(["a b c d e f g v!", "v"]).last() == "accomplices: a b c d e f g v"
  expect orderings_for(["a b c d e f g h v!", "v"]).last() == "suspect: c v"
}

test "the shortest failure is the earliest in its process, of those after the suspect" {
  history = history_of(["x p y v!", "v!", "p z v!", "p v", "v", "x y z v", "x y z v", "p p p v!"])
  expect finding_for_v(history).causes[0].shortest_failure == Place { life: 2, at: 2 }
}

table Word | text: Str {
  a        | "a"
  b        | "b"
  c        | "c"
  v_passes | "v"
  v_fails  | "v!"
  cut      | "#"
}

type Copies = Int where 1 <= it <= 12

// A run of v. `earlier` has a letter for each test before it in its life, and `named` for each in
// its process. A hit is a run that's to be explained.
data Seen { earlier: Text, named: Text, is_hit: Bool }

fn runs_of_v(build: Str) -> List<Seen> {
  var seen = List<Seen>(), named = ""
  for word in build.words() {
    if word.starts_with("v") {
      seen.push(Seen { earlier: named.cut_last('#').1 else named, named, is_hit: word == "v!" })
    }

    named.add(word.first_bytes(1))
  }

  seen
}

// Each ranking has to be borne out by the runs that are known for it, and without those above it.
fn expect_borne_out(history: History, rankings: [Ranking], runs: [Seen]) {
  var rest = copy runs
  for ranking in rankings {
    for accusation in ranking.listed {
      name = history.name(accusation.test)
      after = rest.filter(run => run.earlier.contains(name))
      known = after + rest.filter(run => not run.named.contains(name))
      counts = Table {
        hits: known.count(run => run.is_hit),
        misses: known.count(run => not run.is_hit),
        hits_with: after.count(run => run.is_hit),
        misses_with: after.count(run => not run.is_hit),
      }

      expect counts.leans_to_hits()
      if accusation.is_strong { expect Chance(counts).is_below_one_in(100) }
    }

    rest.retain(run => not run.named.contains(history.name(ranking.best().test)))
  }
}

test "the runs bear out every accusation, however tests repeat and lives are cut" (
  lives: List<(List<Word>, Copies)>,
) {
  builds = lives.flat_map(((words, copies)) => {
    List.filled(copies, words.map(word => word.text).join(" "))
  }) + ["v"]

  history = history_of(builds.map(build => build[..]))
  runs = builds.flat_map(build => runs_of_v(build))
  causes = finding_for_v(history).causes
  expect_borne_out(history, causes.map(cause => cause.suspects), runs)
  for cause in causes {
    suspect = history.name(cause.suspect())[0]
    since = runs.filter_map(run => {
      between = try run.earlier.cut_last(suspect).1
      Seen { earlier: between, named: between, is_hit: not run.is_hit }
    })

    expect_borne_out(history, cause.cleaners, since)
  }
}
