// Sorts the interleaved lines of many logs by process, and collects the lives of them all.
import printf
import ./events { Event }
import ./lives { Life, TestId }
import ./streams { Sorter }

pub data Process { build: Text, worker: Text, pid: Text }
pub data WorkerLife { process: Process, life: Life }

// `names` is indexed by TestId. The lives are in the order in which their processes first appear.
pub data History { names: List<Text>, lives: List<WorkerLife> }

pub fn History.name(self, test: TestId) -> Str { @names[test] }

pub fn History.find_test(self, name: Str) -> TestId? {
  TestId(try @names.find_where(each => each == name))
}

pub fn Process.label(self) -> Text {
  printf.replace_control_chars("build {@build}, worker {@worker}, pid {@pid}")
}

// Why a line can't be taken at its word.
pub type Damage = malformed(events.Malformed) | gap(lives.Gap) | torn | repeated_process

pub fn Damage.message(self) -> Str {
  match self {
    :malformed(problem) => problem.message
    :gap(gap) => gap.message
    :torn => "several events share this line, and only the last is read"
    :repeated_process => "this process was in an earlier log, so its lines here aren't counted"
  }
}

// A process has to be in one log. Nothing says which of two logs came first, or whether one is a
// copy of the other, so joining them could put tests in the wrong order or count them twice.
pub type Reader {
  ids: Map<Text, TestId> = Map(),
  lives: List<WorkerLife> = [],
  this_log: Sorter = Sorter(),
  in_earlier_logs: Set<Text> = Set(),
  repeated_in_this_log: Set<Text> = Set(),
}

pub fn Reader.new() -> Reader { Reader {} }

fn Reader.id_of(edit self, name: Str) -> TestId {
  next = TestId(@ids.size)
  @ids.get_or_insert(name, next)
}

fn Reader.numbered(edit self, event: Event<Str>) -> Event<TestId> {
  match event {
    :boot => :boot
    :start(name) => :start(@id_of(name))
    :passed(name) => :passed(@id_of(name))
    :failed(name) => :failed(@id_of(name))
    :skipped(name) => :skipped(@id_of(name))
    :exit => :exit
    :crash => :crash
    :lost => :lost
  }
}

fn Reader.add_entry(edit self, entry: events.Entry) -> Damage? {
  if @in_earlier_logs.has(entry.process) {
    if @repeated_in_this_log.has(entry.process) { return none }
    @repeated_in_this_log.add(entry.process)
    return :repeated_process
  }

  event = @numbered(entry.event)
  :gap(try @this_log.add(entry.process, event))
}

// Takes in the next line of the current log, and returns what's wrong with it, if anything.
pub fn Reader.add_line(edit self, line: [u8]) -> Damage? {
  text = try events.event_text(line)
  torn = events.torn_texts(line)
  for piece in torn { @this_log.add_unreadable(events.process_named(piece)) }
  entry = events.parse(text) catch problem {
    @this_log.add_unreadable(events.process_named(text))
    return :malformed(problem)
  }

  // A repeated process is only reported at its first line, so nothing may take that report's place.
  damage = @add_entry(entry)
  if torn.is_empty() or damage == :repeated_process { damage } else { :torn }
}

pub fn Reader.end_log(edit self) {
  for key, stream in @this_log.streams {
    [build, worker, pid] = key.split(' ').list() else panic("a process is named by three fields")
    for life in take lives.rebuild(stream.events) {
      @lives.push(WorkerLife { process: Process { build, worker, pid }, life })
    }

    @in_earlier_logs.add(key)
  }

  @this_log = Sorter()
  @repeated_in_this_log.clear()
}

pub fn Reader.finish(take self) -> History {
  @end_log()
  History { names: @ids.keys(), lives: take @lives }
}
