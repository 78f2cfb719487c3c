// Sorts one log's interleaved events into a stream for each process.
//
// An event that can't be read may have been a restart, so each stream that it may belong to gets a
// `lost` event, which no life goes past.
import ./events { Event }
import ./lives { Gap, Life, TestId }

// An event of the log, which is `lost` if it couldn't be read. It's a stray if it could be any
// process's, and then `process` is none.
pub data Logged { process: Text?, event: Event<TestId> }

// How many strays have come since the process's last event.
spec fn strays_since(log: [Logged], process: Str) -> Int {
  claim result >= 0

  last = log.last() else return 0
  if last.process == process { return 0 }
  strays_since(log[..log.size - 1], process) + Int(last.process is none)
}

// What the process's stream has to be. The lemmas at the end say what follows from this.
pub spec fn stream_of(log: [Logged], process: Str) -> [Event<TestId>] {
  last = log.last() else return []
  earlier = log[..log.size - 1]
  so_far = stream_of(earlier, process)
  if last.process != process { return so_far }

  strays = if so_far.size == 0 { 0 } else { strays_since(earlier, process) }
  is_cut = (strays >= 1 and last.event is :start(_))
    or (strays >= 2 and last.event is :passed(_) | :failed(_) | :skipped(_))
  if is_cut { so_far + [:lost, last.event] } else { so_far + [last.event] }
}

pub spec fn ends_in_gap(log: [Logged], process: Str) -> Bool {
  stream = stream_of(log, process)
  lives.has_gap_at(stream, stream.size - 1)
}

// A stream's event at `at` may begin a life, and came after `time` others in all the logs.
pub data Opening { at: Size, time: Int }

// `strays_before` is how many strays the log had before the last of the events.
pub data Stream {
  events: List<Event<TestId>> = [],
  openings: List<Opening> = [],
  strays_before: Int,
}

// Returns when one of the stream's lives began, as a count of the events before it in all the logs.
pub fn Stream.time_of(self, life: Life) -> Int {
  began = life.first_event - Int(@events.get(life.first_event - 1) == :boot)
  @openings[@openings.partition_point(opening => opening.at <= began) - 1].time
}

// Strays are only counted, and each stream catches up at its next event, since a log can have very
// many of both.
pub type Sorter {
  pub readonly log: ProofOnly<List<Logged>> = proof_only([]),
  pub readonly streams: Map<Text, Stream> = Map(),
  pub readonly time: Int,
  strays: Int = 0,
}
  claim every process: Text { @streams.has(process) == (stream_of(@log, process).size > 0) }
  claim every process, stream in @streams {
    stream.events == stream_of(@log, process)
      and @strays - stream.strays_before == strays_since(@log, process)
  }

// `time` is the number of events in earlier logs.
pub fn Sorter.new(time: Int = 0) -> Sorter {
  claim result.log.size == 0 and result.streams.size == 0

  Sorter { time }
}

// Whether this many strays, just before the event, could hide a restart that nothing else shows.
// It takes two to hide one in the middle of a test, as the test would have had to start again.
fn could_hide_restart(strays: Int, event: Event<TestId>) -> Bool {
  match event {
    :start(_) => strays >= 1
    :passed(_) | :failed(_) | :skipped(_) => strays >= 2
    :boot | :exit | :crash | :lost => false
  }
}

pub fn Sorter.add(edit self, process: Str, event: Event<TestId>) -> Gap? {
  claim @log == old @log + [Logged { process, event }]
  claim (result is not none) == ends_in_gap(@log, process)
  claim every other: Text {
    @streams.has(other) == (other == process or (old @streams).has(other))
  }

  @log = proof_only(@log + [Logged { process, event }])
  edit stream = @streams.get_or_insert(process, Stream { strays_before: @strays })
  if could_hide_restart(@strays - stream.strays_before, event) { stream.events.push(:lost) }
  previous = stream.events.last()
  gap = lives.gap_before(event, previous)
  if event is :boot or gap is not none or previous is none | some(:exit | :crash | :lost) {
    stream.openings.push(Opening { at: stream.events.size, time: @time })
  }

  @time += 1
  stream.events.push(event)
  stream.strays_before = @strays
  gap
}

// `named` is the process that the event seems to name. Other output can garble a name, so it's only
// believed if the log has already shown that process.
pub fn Sorter.add_unreadable(edit self, named: Str?) {
  claim if named is some(process) and (old @streams).has(process) {
    @log == old @log + [Logged { process, event: :lost }]
  } else {
    @log == old @log + [Logged { process: none, event: :lost }]
  }

  claim every process: Text { @streams.has(process) == (old @streams).has(process) }

  if named is some(process) and @streams.has(process) {
    _ = @add(process, :lost)
  } else {
    @log = proof_only(@log + [Logged { process: none, event: :lost }])
    @strays += 1
  }
}

// However the log is interleaved, a stream has all of its own process's events, in order, and none
// of another's.
pub proof fn keeps_processes_apart(log: [Logged], process: Str) {
  claim stream_of(log, process).filter(event => event != :lost)
    == log.filter(each => each.process == process and each.event != :lost).map(each => each.event)
}

// After an unreadable event that may be a process's own, its life never goes straight on to another
// test.
pub proof fn damage_is_never_skipped(log: [Logged], at: Int, process: Str) {
  require 0 <= at < log.size and log[at].event == :lost
  require log[at].process is none or log[at].process == process

  spec before = stream_of(log[..at], process).size
  claim before == 0 or stream_of(log, process).get(before) is not some(:start(_))

  damage_is_remembered(log, at, process)
}

proof fn damage_is_remembered(log: [Logged], at: Int, process: Str) {
  require 0 <= at < log.size and log[at].event == :lost
  require log[at].process is none or log[at].process == process

  spec before = stream_of(log[..at], process).size
  spec stream = stream_of(log, process)
  claim before == 0
    or (stream.size == before and strays_since(log, process) >= 1)
    or (stream.size > before and stream[before] is not :start(_))

  if at < log.size - 1 { damage_is_remembered(log[..log.size - 1], at, process) }
}
