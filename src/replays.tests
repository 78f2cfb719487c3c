import ./shorthand { history_of, id, times }

// Shows each replay for v as its build, its run and its earlier tests, as in "1.3: p q".
fn chosen(builds: [Str], policy: Policy = Policy {}) -> List<Text> {
  history = history_of(builds)
  choose(history, id(history, "v"), policy).map(replay => {
    build = history.lives[replay.failure.life].process.build
    names = replay.earlier.map(test => history.name(test)).join(" ")
    "{build}.{replay.failure.at + 1}: {names}"
  })
}

test "a test that never failed has nothing to replay" {
  expect chosen(["p v?", "v", "v~"]).is_empty()
  expect chosen(["p v?", "v", "v~"], Policy { no_ending_fails: true }) == ["1.2: p"]
}

test "with no suspect, the first of the failures with fewest runs before them is replayed" {
  expect chosen(["a a a v!", "c b v!", "a b v!"]) == ["2.3: c b"]
  expect chosen(["a v!", "v!"]) == ["2.1: "]
}

test "each other test is replayed once, where it last ran, however it ended" {
  expect chosen(["p c x! v~ x p y~ q! v! z"]) == ["1.9: c x p y q"]
}

test "a replay doesn't reach past a restart or a cut" {
  expect chosen([each("p | a v!", "p # a v!")]) == ["1.2: a"]
}

test "a shorter failure that's not after the suspect is passed over" {
  expect chosen(["v!", "a p v!", "p a v!", "a v", "a v", "v"]) == ["2.3: a p"]
}

test "a later suspect's failure is known to be without those above it" {
  builds =
    ["p q v!"[..], "p # q v!"] + times(12, "p v!") + times(8, "a b q v!") + times(14, "a b v")
  expect chosen(builds) == ["3.2: p", "15.4: a b q"]
}
