// Rebuilds the lives of a worker process from its events. A process ID can be used again, so one
// list of events can hold several lives.
import ./cuts { Cut }
import ./events { Event }

// A test's position in the list of all tests' names.
pub type TestId = u32

// How a run of a test ended. No line says `no_ending`, which stands for a line that never came.
pub table Outcome | label: Str {
  passed          | "passed"
  failed          | "failed"
  skipped         | "skipped"
  no_ending       | "no ending"
}

pub data Run { test: TestId, outcome: Outcome }

pub table End | label: Str {
  exited      | "exited"
  crashed     | "crashed"
  restarted   | "was restarted"
  log_ends    | "was never heard from again"
  lines_lost  | "lost some lines"
}

// The tests that one process ran, in order. Each run is two events, its start and its ending, so
// run k starts at event `first_event + 2 * k`. `cut` is none if the life comes straight after a
// readable restart, or at the process's first event.
pub data Life { first_event: Size, cut: Cut?, runs: List<Run>, end: End }

// Returns the position of the first event after the life's runs.
fn Life.next_event(self) -> Int {
  @first_event + 2 * @runs.size - Int(@runs.last()?.outcome == :no_ending)
}

// Only the process's very next event can end a test, and it has to name that test.
fn outcome_of(test: TestId, next: Event<TestId>?) -> Outcome {
  claim (result == :passed) == (next == :passed(test))
  claim (result == :failed) == (next == :failed(test))
  claim (result == :skipped) == (next == :skipped(test))

  match next else return :no_ending {
    :passed(ended) if ended == test => :passed
    :failed(ended) if ended == test => :failed
    :skipped(ended) if ended == test => :skipped
    else => :no_ending
  }
}

fn end_of(next: Event<TestId>?) -> End {
  event = next else return :log_ends
  match event {
    :exit => :exited
    :crash => :crashed
    :boot => :restarted
    :start(_) | :passed(_) | :failed(_) | :skipped(_) | :lost => :lines_lost
  }
}

// The life is an unbroken stretch of starts and their endings, and stops only where that does.
spec fn matches(events: [Event<TestId>], life: Life) -> Bool {
  (every k, run in life.runs {
    events.get(life.first_event + 2 * k) == :start(run.test)
      and run.outcome == outcome_of(run.test, events.get(life.first_event + 2 * k + 1))
      and (run.outcome != :no_ending or k == life.runs.size - 1)
  })
    and (life.runs.last()?.outcome == :no_ending
      or events.get(life.next_event()) is not some(:start(_)))
}

spec fn has_start_at(life: Life, at: Int) -> Bool {
  (at - life.first_event) % 2 == 0 and 0 <= at - life.first_event < 2 * life.runs.size
}

fn read_life(events: [Event<TestId>], first_event: Size, take cut: Cut?) -> Life {
  require first_event <= events.size
  claim result.first_event == first_event and result.next_event() <= events.size
  claim matches(events, result) and result.cut == old cut
  claim result.end == end_of(events.get(result.next_event()))

  var runs = List<Run>(), at: Int = first_event
  while events.get(at) is some(:start(test)) {
    outcome = outcome_of(test, events.get(at + 1))
    runs.push(Run { test, outcome })

    // Nothing shows that the process outlived this test, so what follows is another life.
    if outcome == :no_ending {
      return Life { first_event, cut, runs, end: end_of(events.get(at + 1)) }
    }

    at += 2
  }

  Life { first_event, cut, runs, end: end_of(events.get(at)) }
}

// The life's cut hides just the tests that the log shows may have run before the life.
spec fn remembers(events: [Event<TestId>], life: Life) -> Bool {
  every test: TestId {
    cuts.is_hidden(life.cut, test) == cuts.may_have_run(events, test, life.first_event)
  }
}

// Each life matches the events. They're in order and don't overlap, and no start is left out of
// them.
pub spec fn is_rebuilt(events: [Event<TestId>], lives: [Life]) -> Bool {
  (every life in lives { matches(events, life) and remembers(events, life) })
    and (every i in 1..lives.size { lives[i - 1].next_event() <= lives[i].first_event })
    and every at, event in events {
      if event is :start(_) {
        any life in lives { has_start_at(life, at) }
      }
    }
}

// A life ends at this event, unless the process had just ended or its lines were damaged.
spec fn is_between_lives(events: [Event<TestId>], lives: [Life], at: Int) -> Bool {
  (any life in lives { life.next_event() == at })
    or events.get(at - 1) is some(:exit | :crash | :lost)
    or has_gap_at(events, at - 1)
}

pub fn rebuild(events: [Event<TestId>]) -> List<Life> {
  claim is_rebuilt(events, result)
  claim every i, life in result { cuts.can_follow(life.cut, result.get(i - 1)?.cut) }

  // A life never spans a restart, or an unreadable event that may have been one.
  claim every life in result {
    every at in life.first_event..life.next_event() {
      events.get(at) is not some(:boot | :exit | :crash | :lost)
    }
  }

  // No test that may have run before a run is forgotten. It's earlier in the life, or behind its
  // cut.
  claim every life in result {
    every k in 0..life.runs.size {
      every test: TestId {
        if cuts.may_have_run(events, test, life.first_event + 2 * k) {
          cuts.is_hidden(life.cut, test) or any run in life.runs[..k] { run.test == test }
        }
      }
    }
  }

  // A run has passed only if the log says so.
  claim every life in result {
    every k, run in life.runs {
      if run.outcome == :passed {
        events.get(life.first_event + 2 * k + 1) == :passed(run.test)
      }
    }
  }

  // A life is said to end as the log says.
  claim every life in result {
    next = events.get(life.next_event())
    (life.end == :crashed) == (next == :crash)
      and (life.end == :exited) == (next == :exit)
      and (life.end == :restarted) == (next == :boot)
      and (life.end == :log_ends) == (next is none)
  }

  // No exit or crash is passed over.
  claim every at, event in events {
    if event is :exit | :crash { is_between_lives(events, result, at) }
  }

  // A life is only cut short at an unreadable event or a gap, which are both reported.
  claim every life in result {
    if life.end == :lines_lost {
      events.get(life.next_event()) == :lost or has_gap_at(events, life.next_event())
    }
  }

  // A process that logs no boot can end before its first test.
  var lives = List<Life>(), at = 0
  if events.first() is some(:exit | :crash) { lives.push(read_life(events, 0, none)) }
  while at < events.size {
    invariant every i, life in lives { cuts.can_follow(life.cut, lives.get(i - 1)?.cut) }
    invariant every life in lives {
      life.first_event <= at and cuts.is_cut_before(life.cut, events, life.first_event)
    }

    invariant every done in 0..=at {
      if events.get(done) is some(:exit | :crash) { is_between_lives(events, lives, done) }
    }

    invariant if events.get(at) is some(:passed(_) | :failed(_) | :skipped(_)) {
      has_gap_at(events, at)
    }

    if events[at] is :boot | :start(_) {
      first_event = if events[at] is :boot { at + 1 } else { at }
      life = read_life(events, first_event, cuts.cut_before(events, first_event, lives.last()))
      at = life.next_event()
      lives.push(life)
    } else {
      at += 1
    }
  }

  lives
}

// An event that a healthy process couldn't have written after the one before it.
pub table Gap      | message: Str {
  start_is_missing | "this test ends without having started, so it isn't counted"
  end_is_missing   | "a test starts before the last one has ended, which is taken as a restart"
}

// The event starts a test in the middle of another, or is an ending that no run can take.
pub spec fn has_gap_at(events: [Event<TestId>], at: Int) -> Bool {
  event = events.get(at) else return false
  is_gap(event, events.get(at - 1))
}

spec fn is_gap(event: Event<TestId>, previous: Event<TestId>?) -> Bool {
  if previous is some(:start(test)) {
    event is :start(_) | :passed(_) | :failed(_) | :skipped(_)
      and outcome_of(test, event) == :no_ending
  } else {
    event is :passed(_) | :failed(_) | :skipped(_)
  }
}

pub fn gap_before(event: Event<TestId>, previous: Event<TestId>?) -> Gap? {
  claim (result is not none) == is_gap(event, previous)

  match event {
    :start(_) => if previous is some(:start(_)) { :end_is_missing } else { none }
    :passed(test) | :failed(test) | :skipped(test) => if previous == :start(test) {
      none
    } else {
      :start_is_missing
    }
    :boot | :exit | :crash | :lost => none
  }
}
