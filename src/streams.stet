// Sorts one log's interleaved events into a stream for each process.
//
// An event that can't be read may have been a restart, so each stream that it may belong to gets a
// `lost` event, which no life goes past.
import ./events { Event }
import ./lives { Gap, TestId }

// `strays_before` is how many strays the log had before the last of the events.
pub data Stream { events: List<Event<TestId>> = [], strays_before: Int }

// A stray is an unreadable event that could be any process's. They're counted, and each stream
// catches up at its next event, since a log can have very many of both.
pub type Sorter { pub readonly streams: Map<Text, Stream> = Map(), strays: Int = 0 }

pub fn Sorter.new() -> Sorter { Sorter {} }

// Whether this many strays, just before the event, could hide a restart that nothing else shows.
// It takes two to hide one in the middle of a test, as the test would have had to start again.
fn could_hide_restart(strays: Int, event: Event<TestId>) -> Bool {
  match event {
    :start(_) => strays >= 1
    :passed(_) | :failed(_) | :skipped(_) => strays >= 2
    :boot | :exit | :crash | :lost => false
  }
}

pub fn Sorter.add(edit self, process: Str, event: Event<TestId>) -> Gap? {
  edit stream = @streams.get_or_insert(process, Stream { strays_before: @strays })
  if could_hide_restart(@strays - stream.strays_before, event) { stream.events.push(:lost) }
  gap = lives.gap_before(event, stream.events.last())
  stream.events.push(event)
  stream.strays_before = @strays
  gap
}

// `named` is the process that the event seems to name. Other output can garble a name, so it's only
// believed if the log has already shown that process.
pub fn Sorter.add_unreadable(edit self, named: Str?) {
  if named is some(process) and @streams.has(process) {
    _ = @add(process, :lost)
  } else {
    @strays += 1
  }
}
