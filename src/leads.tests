import ./lives { Run }
import ./shorthand { times }

const names: List<Text> = ["v", "e", "d", "c", "b", "a"]

// Each text is a sample, with a letter for each run.
fn runs_of(samples: [Str]) -> List<List<Run>> {
  samples.map(letters => letters.char_list().map(letter => {
    Run { test: TestId(names.find("{letter}") else panic("unknown letter")), outcome: :passed }
  }))
}

fn in_own_lives(samples: [List<Run>]) -> List<Sample> {
  List.filled_by(samples.size, life => {
    Sample { life, at: samples[life].size, outcome: :passed, earlier: samples[life] }
  })
}

// Shows each group as its leads, with a "?" after a weak one.
fn found(hits: [Str], misses: [Str]) -> List<Text> {
  hit_runs = runs_of(hits)
  miss_runs = runs_of(misses)
  samples = Streaks { hits: in_own_lives(hit_runs), misses: in_own_lives(miss_runs) }
  search(samples, names, studied: 0).map(group => {
    leads = [group.best] + group.alternatives
    leads.map(lead => names[lead.test] + if lead.is_strong { "" } else { "?" }).join(" ")
  })
}

test "a bystander that's often with the cause isn't listed" {
  expect found(times(18, "ab") + times(2, "a"), times(4, "b") + times(30, "")) == ["a"]
}

test "tests that always run together are alternatives, in order of name" {
  expect found(times(9, "cba"), times(9, "d")) == ["a b c"]
}

test "two separate causes each get a group, even with equal scores" {
  expect found(times(9, "ac") + times(9, "bd"), times(30, "e")) == ["a c", "b d"]
}

test "a second cause isn't judged on the misses that the first was in" {
  expect found(times(90, "a") + times(4, "b"), times(9, "ab") + times(20, "")) == ["a", "b"]
}

test "a few samples give only a weak lead" { expect found(["ab"], ["b"]) == ["a?"] }

test "a weak lead isn't added to a strong one" {
  expect found(times(9, "a") + ["b"], times(9, "")) == ["a"]
}

test "a lead has to be better when more tests were tried" {
  // Its chance is 1 in 126.
  expect found(times(4, "a"), times(5, "")) == ["a"]
  expect found(times(4, "a"), times(5, "b")) == ["a?"]
}

test "a test counts once in a sample, however often it ran" {
  expect found(["aaaaaaaaa"], times(9, "")) == ["a?"]
}

test "nothing is found without a contrast" {
  expect found(times(9, "a"), times(9, "a")).is_empty()
  expect found(times(9, "a"), []).is_empty() and found([], times(9, "a")).is_empty()
  expect found(times(9, "v"), times(9, "")).is_empty()
}

test "different counts with the same chance go by name" {
  // Both chances are 1 in 2.
  (once, twice) = each(("a", "e"), ("e", "a"))
  hits = [once] + times(2, twice) + times(2, "")
  expect found(hits, [twice] + times(4, "")) == ["a? e?"]
}

test "a chance of exactly 1 in 100 is weak" {
  tried = each(1..=5)
  others = "bcde"[..tried - 1]
  expect found(["a"], [others] + times(100 * tried - 2, "")) == ["a?"]
  expect found(["a"], [others] + times(100 * tried - 1, "")) == ["a"]
}

test "a chance that's exactly 20 times the best is an alternative" {
  for rest in 1..60 {
    expect found(["abc"], times(19, "bc") + ["c"] + times(rest, "")) == ["a? b?"]
  }
}

fn binomial(n: Int, k: Int) -> Int {
  if not 0 <= k <= n { 0 } else if k == 0 { 1 } else { binomial(n - 1, k - 1) * n / k }
}

// Returns how many ways there are to pick `size` hits from twice as many samples, so that a test is
// in at least as many hits as it was.
fn ways(size: Int, in_hits: Int, in_misses: Int) -> Int {
  present = in_hits + in_misses
  var total = 0
  for k in in_hits..=size {
    total += binomial(present, k) * binomial(2 * size - present, size - k)
  }

  total
}

fn samples_with(size: Int, a: Int, b: Int) -> List<Str> {
  List.filled_by(size, at => "ab"[Int(at >= a)..1 + Int(at < b)])
}

// With as many hits as misses, ties are common.
test "every two small tables are ranked as whole numbers rank them" {
  size = each(1..=6)
  var tables = List<(Int, Int)>()
  for in_hits in 1..=size {
    for in_misses in 0..in_hits { tables.push((in_hits, in_misses)) }
  }

  for a in tables {
    for b in tables {
      both = [(ways(size, a.0, a.1), "a"), (ways(size, b.0, b.1), "b")].sorted()
      expected = both.filter(each => each.0 <= 20 * both[0].0).map(((count, name)) => {
        tried = 2
        if count * tried * 100 < binomial(2 * size, size) { "{name}" } else { "{name}?" }
      })

      groups = found(samples_with(size, a.0, b.0), samples_with(size, a.1, b.1))
      expect groups[0] == expected.join(" ")
    }
  }
}
