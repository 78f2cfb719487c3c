// Remembers which tests may have run before a life that follows a cut. Nothing says whether the
// process restarted at a cut, so those tests are neither known to have come before the life's runs,
// nor known not to have.
import ./events { Event }
import ./lives { Life, TestId }

fn test_named(event: Event<TestId>) -> TestId? {
  match event {
    :start(test) | :passed(test) | :failed(test) | :skipped(test) => test
    :boot | :exit | :crash | :lost => none
  }
}

// One of the events before `until` starts or ends the test, and no restart can be read after it.
pub spec fn may_have_run(events: [Event<TestId>], test: TestId, until: Int) -> Bool {
  any at in 0..until {
    events.get(at) is some(:start(named) | :passed(named) | :failed(named) | :skipped(named))
      and named == test
      and every later in at..until { events.get(later) is not some(:boot | :exit | :crash) }
  }
}

// A stretch is a process's events from one readable restart to the next. `first_named` has each
// test that they name, with the position of the first event that does.
pub data Stretch { first_named: List<(TestId, Int)> } where first_named.is_sorted()

fn read_stretch(events: [Event<TestId>], start: Size) -> Stretch {
  var first_named = List<(TestId, Int)>(), seen = Set<TestId>()
  for at in start..events.size {
    if events[at] is :boot | :exit | :crash { break }
    if test_named(events[at]) is some(test) and seen.add(test) { first_named.push((test, at)) }
  }

  first_named.sort()
  Stretch { first_named }
}

// The cut before a life that begins at the event `at`. A process can be cut very many times, so
// the cuts in a stretch share it, and are numbered from 1.
pub data Cut { stretch: Frozen<Stretch>, at: Size, number: Int }

// There's a cut, and the test was named before it.
pub spec fn is_hidden(cut: read Cut?, test: TestId) -> Bool {
  cut is some(each)
    and any (named, at) in each.stretch.first_named { named == test and at < each.at }
}

pub fn Cut.hides(self, test: TestId) -> Bool {
  claim result == is_hidden(self, test)

  named = @stretch.first_named[..]
  named.get(named.partition_point(each => each.0 < test)) is some((found, at))
    and found == test
    and at < @at
}

// Returns the cut before a life that begins at the event `at`, or none if the life is the first
// thing since a restart. `previous` is the process's life before it.
pub fn cut_before(events: [Event<TestId>], at: Size, previous: read Life?) -> Cut? {
  previous_at = previous?.first_event else 0
  restart = events[previous_at..at].find_last_where(event => event is :boot | :exit | :crash)
  if restart is none and previous?.cut is some(cut) {
    return Cut { stretch: cut.stretch, at, number: cut.number + 1 }
  }

  start = previous_at + (restart.map(offset => offset + 1) else 0)
  if start == at { return none }
  Cut { stretch: Frozen.of(read_stretch(events, start)), at, number: 1 }
}
