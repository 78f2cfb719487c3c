// Shows each life as its runs and its end, as in "1 passed, 2 no ending, crashed".
fn shown(events: [Event<TestId>]) -> List<Text> {
  rebuild(events).map(life => {
    (life.runs.map(run => "{run.test} {run.outcome.label}") + ["{life.end.name}"]).join(", ")
  })
}

test "a life lists its tests in order" {
  expect shown([:boot, :start(2), :passed(2), :start(1), :failed(1), :start(3), :skipped(3), :exit])
    == ["2 passed, 1 failed, 3 skipped, exited"]
}

test "a test that the process didn't finish has no ending" {
  expect shown([:start(1), :crash]) == ["1 no ending, crashed"]
  expect shown([:start(1), :exit]) == ["1 no ending, exited"]
  expect shown([:start(1)]) == ["1 no ending, log_ends"]
  expect shown([:start(1), :passed(2)]) == ["1 no ending, lines_lost"]
}

test "a pass that comes after a restart doesn't end the test" {
  expect shown([:start(1), :boot, :passed(1)]) == ["1 no ending, restarted", "lines_lost"]
  expect shown([:start(1), :crash, :passed(1)]) == ["1 no ending, crashed"]
}

test "a restart begins a new life" {
  restart: Event<TestId> = each(:boot, :exit, :crash)
  lives = rebuild([:start(1), :passed(1), restart, :start(2), :failed(2)])
  expect lives.map(life => life.runs.map(run => run.test)) == [[1], [2]]
}

test "a start in the middle of a test begins a new life" {
  expect shown([:start(1), :start(1), :passed(1)])
    == ["1 no ending, lines_lost", "1 passed, log_ends"]
}

test "a process that crashes before its first test has a life" {
  expect shown([:boot, :crash]) == ["crashed"]
  expect shown([]).is_empty()
}

test "a process has a life even if its end is all that it logged" {
  expect shown([:crash]) == ["crashed"]
  expect shown([:exit]) == ["exited"]
}

test "a gap is found where a line is missing" {
  expect gap_before(:passed(1), :start(1)) is none and gap_before(:start(1), none) is none
  expect gap_before(:passed(1), each(none, :start(2), :passed(1), :boot)) == :start_is_missing
  expect gap_before(:start(1), :start(2)) == :end_is_missing
}
