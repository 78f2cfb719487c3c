const names: List<Text> = ["v", "e", "d", "c", "b", "a"]

// Each text is a sample, with a letter for each run.
fn runs_of(samples: [Str]) -> List<List<Run>> {
  samples.map(letters => letters.char_list().map(letter => {
    Run { test: TestId(names.find("{letter}") else panic("unknown letter")), outcome: :passed }
  }))
}

// Shows each group as its leads, with a "?" after a weak one.
fn found(hits: [Str], misses: [Str]) -> List<Text> {
  hit_runs = runs_of(hits)
  miss_runs = runs_of(misses)
  samples = Samples {
    hits: hit_runs.map(runs => runs[..]),
    misses: miss_runs.map(runs => runs[..]),
  }

  search(samples, names, studied: 0).map(group => {
    leads = [group.best] + group.alternatives
    leads.map(lead => names[lead.test] + if lead.is_strong { "" } else { "?" }).join(" ")
  })
}

fn times(count: Size, sample: Str) -> List<Str> { List.filled(count, sample) }

test "a bystander that's often with the cause isn't listed" {
  expect found(times(18, "ab") + times(2, "a"), times(4, "b") + times(30, "")) == ["a"]
}

test "tests that always run together are alternatives, in order of name" {
  expect found(times(9, "cba"), times(9, "d")) == ["a b c"]
}

test "two separate causes each get a group, even with equal scores" {
  expect found(times(9, "ac") + times(9, "bd"), times(30, "e")) == ["a c", "b d"]
}

test "a few samples give only a weak lead" { expect found(["ab"], ["b"]) == ["a?"] }

test "a weak lead isn't added to a strong one" {
  expect found(times(9, "a") + ["b"], times(9, "")) == ["a"]
}

test "a lead has to be better when more tests were tried" {
  // Its chance is 1 in 126.
  expect found(times(4, "a"), times(5, "")) == ["a"]
  expect found(times(4, "a"), times(5, "b")) == ["a?"]
}

test "a test counts once in a sample, however often it ran" {
  expect found(["aaaaaaaaa"], times(9, "")) == ["a?"]
}

test "nothing is found without a contrast" {
  expect found(times(9, "a"), times(9, "a")).is_empty()
  expect found(times(9, "a"), []).is_empty() and found([], times(9, "a")).is_empty()
  expect found(times(9, "v"), times(9, "")).is_empty()
}
