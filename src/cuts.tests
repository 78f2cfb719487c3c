// Returns the tests from 0 to 3 that are hidden from each life by a cut.
fn hidden(events: [Event<TestId>]) -> List<List<TestId>> {
  lives.rebuild(events).map(life => {
    List.filled_by(4, id => TestId(id)).filter(test => life.cut is some(cut) and cut.hides(test))
  })
}

test "a life remembers the tests before any number of cuts, and none after it began" {
  expect hidden([:start(3), :passed(3), :lost, :start(1), :start(2), :failed(2), :start(0)])
    == [[], [3], [1, 3]]
}

test "an ending that lost its start names a test" {
  expect hidden([each(:passed(2), :failed(2), :skipped(2)), :start(1)]) == [[2]]
  expect hidden([:start(3), :passed(2), :start(1)]) == [[], [2, 3]]
}

test "a readable restart forgets the tests before it" {
  restart: Event<TestId> = each(:boot, :exit, :crash)
  expect hidden([:start(1), :start(2), :lost, restart, :start(3)]).last() == []
  expect hidden([:start(1), :start(2), restart, :passed(0), :start(3)]).last() == [0]
}
