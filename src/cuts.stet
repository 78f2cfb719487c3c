// Remembers which tests may have run before a life that follows a cut. Nothing says whether the
// process restarted at a cut, so those tests are neither known to have come before the life's runs,
// nor known not to have.
import ./events { Event }
import ./lives { Life, TestId }

spec fn names(event: Event<TestId>?, test: TestId) -> Bool {
  event == :start(test)
    or event == :passed(test)
    or event == :failed(test)
    or event == :skipped(test)
}

spec fn has_no_restart(events: [Event<TestId>], from: Int, until: Int) -> Bool {
  every at in from..until { events.get(at) is not some(:boot | :exit | :crash) }
}

fn test_named(event: Event<TestId>) -> TestId? {
  match event {
    :start(test) | :passed(test) | :failed(test) | :skipped(test) => test
    :boot | :exit | :crash | :lost => none
  }
}

// One of the events before `until` starts or ends the test, and no restart can be read after it.
pub spec fn may_have_run(events: [Event<TestId>], test: TestId, until: Int) -> Bool {
  any at in 0..until {
    names(events.get(at), test) and has_no_restart(events, at, until)
  }
}

// A stretch is a process's events from one readable restart to the next. `first_named` has each
// test that they name, with the position of the first event that does.
pub data Stretch { first_named: List<(TestId, Int)> } where first_named.is_sorted()

spec fn Stretch.names_before(self, test: TestId, until: Int) -> Bool {
  any (named, at) in @first_named { named == test and at < until }
}

// The stretch is right about every life that begins at `from`, or later with no restart between.
spec fn Stretch.covers(self, events: [Event<TestId>], from: Int) -> Bool {
  every until in from..=events.size {
    if has_no_restart(events, from, until) {
      every test: TestId {
        @names_before(test, until) == may_have_run(events, test, until)
      }
    }
  }
}

spec fn begins_stretch(events: [Event<TestId>], at: Int) -> Bool {
  at == 0 or events.get(at - 1) is some(:boot | :exit | :crash)
}

fn read_stretch(events: [Event<TestId>], start: Size) -> Stretch {
  proved require begins_stretch(events, start)
  claim result.covers(events, start)

  restart = events[start..].find_where(event => event is :boot | :exit | :crash)
  end = restart.map(offset => start + offset) else events.size
  var first_named = List<(TestId, Int)>(), seen = Set<TestId>()
  for at in start..end {
    invariant every (test, first) in first_named {
      start <= first < at and names(events.get(first), test)
    }

    invariant every test in seen {
      any (named, _) in first_named { named == test }
    }

    invariant every done in start..at {
      every test: TestId {
        if names(events.get(done), test) {
          any (named, first) in first_named { named == test and first <= done }
        }
      }
    }

    if test_named(events[at]) is some(test) and seen.add(test) { first_named.push((test, at)) }
  }

  Stretch { first_named: first_named.sorted() }
}

// The cut before a life that begins at the event `at`. A process can be cut very many times, so
// the cuts in a stretch share it, and are numbered from 1.
pub data Cut { stretch: Frozen<Stretch>, at: Size, number: Int }

// There's a cut, and the test was named before it.
pub spec fn is_hidden(cut: read Cut?, test: TestId) -> Bool {
  cut is some(each) and each.stretch.names_before(test, each.at)
}

pub fn Cut.hides(self, test: TestId) -> Bool {
  claim result == is_hidden(self, test)

  named = @stretch.first_named[..]
  named.get(named.partition_point(each => each.0 < test)) is some((found, at))
    and found == test
    and at < @at
}

// The cut is right for a life that begins at the event `at`, and for later ones in its stretch.
pub spec fn is_cut_before(cut: read Cut?, events: [Event<TestId>], at: Int) -> Bool {
  if cut is some(each) {
    each.at == at and each.stretch.covers(events, at)
  } else {
    begins_stretch(events, at)
  }
}

// Returns the cut before a life that begins at the event `at`, or none if the life is the first
// thing since a restart. `previous` is the process's life before it.
pub fn cut_before(events: [Event<TestId>], at: Size, previous: read Life?) -> Cut? {
  proved require at <= events.size
  proved require if previous is some(life) {
    life.first_event <= at and is_cut_before(life.cut, events, life.first_event)
  }

  claim is_cut_before(result, events, at) and can_follow(result, previous?.cut)

  previous_at = previous?.first_event else 0
  restart = events[previous_at..at].find_last_where(event => event is :boot | :exit | :crash)
  if restart is none and previous?.cut is some(cut) {
    return Cut { stretch: cut.stretch, at, number: cut.number + 1 }
  }

  start = previous_at + (restart.map(offset => offset + 1) else 0)
  if start == at { return none }
  Cut { stretch: Frozen.of(read_stretch(events, start)), at, number: 1 }
}

spec fn Stretch.is_renaming_of(self, was: Stretch, new_ids: [TestId]) -> Bool {
  (every (test, at) in was.first_named {
    any (new, first) in @first_named { new_ids.get(test) == new and first <= at }
  })
    and every (new, first) in @first_named {
      any (test, at) in was.first_named { new_ids.get(test) == new and first == at }
    }
}

// `new_ids` is indexed by TestId. Tests that get the same ID were first named when any of them was.
fn Stretch.renamed(self, new_ids: [TestId]) -> Stretch {
  claim result.is_renaming_of(self, new_ids)

  var first_named = @first_named.map(((test, at)) => (new_ids[test], at)).sorted()
  first_named.dedup_by(((test, _)) => test)
  Stretch { first_named }
}

pub spec fn is_renamed(new: read Cut?, was: read Cut?, new_ids: [TestId]) -> Bool {
  match (new, was) {
    (some(one), some(other)) =>
      one.at == other.at and one.stretch.is_renaming_of(other.stretch, new_ids)
    else => new is none and was is none
  }
}

// A cut that isn't the first in its stretch shares that with the cut before it.
pub spec fn can_follow(cut: read Cut?, previous: read Cut?) -> Bool {
  if cut is some(each) and each.number != 1 { previous?.stretch == each.stretch } else { true }
}

// `previous` is the cut of the life before, already renamed, so that a stretch is only renamed once
// and its cuts still share it.
pub fn Cut.renamed(self, new_ids: [TestId], previous: read Cut?) -> Cut {
  if @number == 1 {
    return Cut { ..self, stretch: Frozen.of(@stretch.renamed(new_ids)) }
  }

  earlier = previous else panic("a stretch's lives are neighbors")
  Cut { ..self, stretch: earlier.stretch }
}
