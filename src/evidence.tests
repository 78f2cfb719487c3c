import ./shorthand { history_of, id }

// Weighs the test p against the runs of the test v.
fn evidence_in(builds: [Str]) -> Evidence {
  history = history_of(builds)
  places = index(history)
  weigh(samples_at(history, places[id(history, "v")]), id(history, "p"))
}

test "each run is counted on one side, by its outcome" {
  expect evidence_in(["p v!", "p x v!", "p v", "p v?", "v", "x v", "v!", "v~"]) == Evidence {
    after: Tally { failed: 2, passed: 1, no_ending: 1 },
    without: Tally { failed: 1, passed: 2, skipped: 1 },
  }
}

test "a test that ran later, or before a restart, didn't come before" {
  expect evidence_in(["v! p", "p | v!", "p? | v!", "p x? | v!", "p", "v!"])
    == Evidence { after: Tally {}, without: Tally { failed: 5 } }
}

test "whether a test came before isn't known across a cut" {
  expect evidence_in(["p? v!", "p x? v!", "p # x # v", "p # v~ p v!", "x # v p"]) == Evidence {
    after: Tally { failed: 1 },
    without: Tally { passed: 1 },
    not_known: Tally { failed: 2, passed: 1, skipped: 1 },
  }
}

test "a test came before whatever its own outcome, and however often it ran" {
  expect evidence_in(["p! v!", "p~ v!", "p p p v!"]).after == Tally { failed: 3 }
}

test "each of a test's runs in one process is counted" {
  expect evidence_in(["v p v! v!"])
    == Evidence { after: Tally { failed: 2 }, without: Tally { passed: 1 } }
}
