import ./shorthand { log_of }

// Returns how a trial of "p v" ended, or why it's void.
fn judged(chunks: [Str]) -> Text {
  var output = Output()
  for chunk in chunks { output.add(chunk) }
  match output.finish(["p", "v"]) {
    :ran(outcome) => outcome.label
    :void(flaw) => flaw.message()
  }
}

test "a trial ends as its last run did" {
  expect judged([log_of([each("p v", "p! v", "p~ v")])]) == "passed"
  expect judged([log_of(["p v!"])]) == "failed"
  expect judged([log_of(["p v~"])]) == "skipped"
  expect judged([log_of(["p v?"])]) == "no ending"
}

test "ordinary output, and lives that start no test, do no harm" {
  expect judged(["collecting\n", log_of(["|", "| p v! |"]), "done"]) == "failed"
}

test "a trial is void unless just one life started tests" {
  expect judged([each("", "hello\n", "@ranbefore 1 w 5 boot\n")])
    == "its output shows no test starting"
  for log in [log_of(["p | v"]), log_of(["p", "v"]), log_of(["p v", "p v"])] {
    expect judged([log]) == "its tests ran in 2 lives, and not in one"
  }
}

test "a trial is void unless its tests were exactly the ordering" {
  expect judged([log_of([each("v p", "v")])]) == "its test 1 was v, and should be p"
  expect judged([log_of([each("p", "p?")])]) == "its test 2 was missing, and should be v"
  expect judged([log_of(["p v! v"])]) == "its test 3 was v, and should be none"
}

test "any damaged line makes a trial void, and the first is named" {
  expect judged([log_of(["p v! # #"])]).starts_with("line 5 of its output: expected boot")
  expect judged([log_of(["# p v"])]).starts_with("line 1 of")
  expect judged([log_of(["p? v"])]).starts_with("line 2 of")
}

test "an ending needs no line break, but a start does" {
  expect judged([log_of(["p v!"]).trim_end()]) == "failed"
  expect judged([log_of(["p v?"]).trim_end()]).starts_with("line 3 of its output: the log stops")
}

test "output may come in any pieces" {
  log = log_of(["p v!"]).replace("\n", each("\n", "\r\n"))
  for size in 1..=log.size {
    expect judged(log.bytes.chunks(size).filter_map(chunk => chunk.utf8())) == "failed"
  }
}
