// Reads one line of a log. An event is written as
//
//     @ranbefore BUILD WORKER PID WORD [TEST]
//
// and may follow other text, such as a timestamp or a test's unfinished line of output.

const marker = "@ranbefore "
const event_words: List<Text> = ["boot", "start", "pass", "fail", "skip", "exit", "crash"]

// Something that happened in a worker process. `Test` is a test's name, or a number for one.
pub type Event<Test> =
  | boot
  | start(Test)
  | passed(Test)
  | failed(Test)
  | skipped(Test)
  | exit
  | crash
  | lost  // No line says this. It stands for an event that couldn't be read.

// `process` is "BUILD WORKER PID", which together tell one process from another.
pub data Entry { process: Str, event: Event<Str> }

pub table Malformed | message: Str {
  not_utf8          | "the event isn't UTF-8"
  missing_field     | "expected BUILD WORKER PID and an event, with one space between them"
  bad_pid           | "the process ID isn't a number"
  unknown_event     | "expected boot, start, pass, fail, skip, exit or crash"
  missing_test      | "the event names no test"
  unfinished_name   | "the log stops in this line, so the test's name may be cut short"
}

// Returns what follows the line's last marker, or none for ordinary output.
pub fn event_text(line: [u8]) -> [u8]? {
  var rest = try line.cut_bytes(marker).1
  while rest.cut_bytes(marker).1 is some(later) { rest = later }
  rest
}

// A line has several markers when one worker wrote into the middle of another's event. Only the
// last can be trusted, since the others may have lost the end of a test's name. Returns the others.
pub fn torn_texts(line: [u8]) -> List<[u8]> {
  var torn = List<[u8]>(), rest = line.cut_bytes(marker).1 else return []
  while rest.cut_bytes(marker) is (text, some(later)) {
    torn.push(text)
    rest = later
  }

  torn
}

// Returns the first three fields of an event that's torn or malformed, if it gets past them.
pub fn process_named(text: [u8]) -> Str? {
  var rest = text
  for _ in 0..3 { rest = try rest.cut(' ').1 }
  text[..text.size - rest.size - 1].utf8()
}

// A tear in the marker leaves the rest of its event in a line that has none. Returns each
// "BUILD WORKER PID" in the line that's followed by an event's word.
pub fn processes_in(line: [u8]) -> List<Str> {
  var processes = List<Str>()
  for at in 1..line.size {
    if line[at] != ' ' or not line[at - 1].is_digit() { continue }
    word = line[at + 1..].cut(' ').0.trim_end()
    if not event_words.any(each => each.bytes == word) { continue }

    var start = at + 1
    for _ in 0..3 {
      start = (line[..max(start - 1, 0)].find_last(' ') else -1) + 1
    }

    if line[start..at].utf8() is some(process) { processes.push(process) }
  }

  processes
}

fn next_field(text: Str) -> (Str, Str) {
  (field, some(rest)) = text.cut(' ') else fail Malformed.missing_field
  if field.is_empty() { fail Malformed.missing_field }
  (field, rest)
}

fn test_name(rest: Str?) -> Str {
  name = rest else fail Malformed.missing_test
  name.trim()
}

// Reads the text that `event_text` found. Without a line break, nothing shows that a start has all
// of its name. An ending doesn't need one, as it has to match its start.
pub fn parse(bytes: [u8], has_line_break: Bool = true) -> Entry {
  claim if succeeds and result.event is :start(_) { has_line_break }

  text = (bytes.utf8() else fail Malformed.not_utf8).trim_end()
  (_, after_build) = next_field(text)
  (_, after_worker) = next_field(after_build)
  (pid, after_pid) = next_field(after_worker)
  if not pid.bytes.all(byte => byte.is_digit()) { fail Malformed.bad_pid }

  // What follows boot, exit or crash is a remark, such as the name of a signal.
  (word, rest) = after_pid.cut(' ')
  event: Event<Str> = match word {
    "boot" => :boot
    "start" if not has_line_break => fail Malformed.unfinished_name
    "start" => :start(test_name(rest))
    "pass" => :passed(test_name(rest))
    "fail" => :failed(test_name(rest))
    "skip" => :skipped(test_name(rest))
    "exit" => :exit
    "crash" => :crash
    else => fail Malformed.unknown_event
  }

  Entry { process: text[..text.size - after_pid.size - 1], event }
}
