// Reads the logs that the command line names, and warns about their damage on standard error.
import cli
import io
import system
import ./events
import ./history { History }

const max_warnings_shown = 20

pub data Loaded { history: History, damaged_lines: Int }

type Loader {
  reader: history.Reader = history.Reader(),
  damaged_lines: Int = 0,
  logs: Int = 0,
  logs_without_events: Int = 0,
}

pub fn warn(message: Str) { Log.line("ranbefore: {system.unquoted_line(message)}") }

// Like `input.each_line`, but it also tells `handle` whether the line ended with a line break.
fn each_line(take input: io.Reader, handle: fn([u8], Bool)) {
  var searched = 0
  while input.fill(searched + 1) > searched {
    if input.buffered()[searched..].find('\n') is some(more) {
      handle(input.buffered()[..searched + more], true)
      input.skip(searched + more + 1)
      searched = 0
    } else {
      searched = input.buffered().size
    }
  }

  if searched > 0 { handle(input.buffered(), false) }
}

fn Loader.read_log(edit self, name: Str, take input: io.Reader) {
  var line_number = 0, has_events = false
  each_line(input, (line, has_line_break) => {
    line_number += 1
    has_events = has_events or events.event_text(line) is not none
    if @reader.add_line(line, has_line_break) is some(damage) {
      @damaged_lines += 1
      if @damaged_lines <= max_warnings_shown { warn("{name}:{line_number}: {damage.message()}") }
    }
  })

  @reader.end_log()
  @logs += 1
  @logs_without_events += Int(not has_events)
}

fn Loader.read_folder(edit self, name: Str, folder: Path) {
  for entry in io.walk(folder, enter: _ => true) {
    entry_name = "{name.trim_suffix("/")}/{entry.name}"
    match entry.stat.kind {
      :file => @read_log(entry_name, io.reader(entry.path))
      :folder => {}
      else => warn("{entry_name}: skipped, since it isn't a plain file")
    }
  }
}

pub fn load(sources: [cli.FileOrDash]) -> Loaded {
  var loader = Loader {}
  for source in sources {
    if source.path() is some(path) and io.stat(path)?.kind == :folder {
      loader.read_folder(source.text(), path)
    } else {
      loader.read_log(source.text(), io.reader_or_stdin(source.path()))
    }
  }

  hidden = loader.damaged_lines - max_warnings_shown
  if hidden > 0 {
    warn("and {hidden.with_noun("more damaged line", "more damaged lines")}")
  }

  if 0 < loader.logs_without_events < loader.logs {
    warn("no events in {loader.logs_without_events} of the {loader.logs} logs")
  }

  Loaded { history: (take loader.reader).finish(), damaged_lines: loader.damaged_lines }
}
