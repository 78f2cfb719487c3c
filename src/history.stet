// Sorts the interleaved lines of many logs by process, and collects the lives of them all.
import printf
import ./events { Event }
import ./lives { Life, TestId }

pub data Process { build: Text, worker: Text, pid: Text }
pub data WorkerLife { process: Process, life: Life }

// `names` is indexed by TestId. The lives are in the order in which their processes first appear.
pub data History { names: List<Text>, lives: List<WorkerLife> }

pub fn History.name(self, test: TestId) -> Str { @names[test] }

pub fn History.find_test(self, name: Str) -> TestId? {
  TestId(try @names.find_where(each => each == name))
}

pub fn Process.label(self) -> Text {
  printf.replace_control_chars("build {@build}, worker {@worker}, pid {@pid}")
}

// Why a line can't be taken at its word.
pub type Damage = malformed(events.Malformed) | gap(lives.Gap) | torn | repeated_process

pub fn Damage.message(self) -> Str {
  match self {
    :malformed(problem) => problem.message
    :gap(gap) => gap.message
    :torn => "several events share this line, and only the last is read"
    :repeated_process => "this process was in an earlier log, so its lines here aren't counted"
  }
}

// A process has to be in one log. Nothing says which of two logs came first, or whether one is a
// copy of the other, so joining them could put tests in the wrong order or count them twice.
pub type Reader {
  ids: Map<Text, TestId> = Map(),
  lives: List<WorkerLife> = [],
  in_this_log: Map<Text, List<Event<TestId>>> = Map(),
  in_earlier_logs: Set<Text> = Set(),
  repeated_in_this_log: Set<Text> = Set(),
}

pub fn Reader.new() -> Reader { Reader {} }

fn Reader.id_of(edit self, name: Str) -> TestId {
  next = TestId(@ids.size)
  @ids.get_or_insert(name, next)
}

fn Reader.numbered(edit self, event: Event<Str>) -> Event<TestId> {
  match event {
    :boot => :boot
    :start(name) => :start(@id_of(name))
    :passed(name) => :passed(@id_of(name))
    :failed(name) => :failed(@id_of(name))
    :skipped(name) => :skipped(@id_of(name))
    :exit => :exit
    :crash => :crash
  }
}

fn Reader.add_entry(edit self, entry: events.Entry) -> Damage? {
  if @in_earlier_logs.has(entry.process) {
    if @repeated_in_this_log.has(entry.process) { return none }
    @repeated_in_this_log.add(entry.process)
    return :repeated_process
  }

  event = @numbered(entry.event)
  edit so_far = @in_this_log.get_or_insert(entry.process, [])
  gap = lives.gap_before(event, so_far.last())
  so_far.push(event)
  :gap(try gap)
}

// Takes in the next line of the current log, and returns what's wrong with it, if anything.
pub fn Reader.add_line(edit self, line: [u8]) -> Damage? {
  entry = events.parse(try events.event_text(line)) catch problem { return :malformed(problem) }
  damage = @add_entry(entry)
  if events.is_torn(line) { :torn } else { damage }
}

pub fn Reader.end_log(edit self) {
  for key, process_events in @in_this_log {
    [build, worker, pid] = key.split(' ').list() else panic("a process is named by three fields")
    for life in take lives.rebuild(process_events) {
      @lives.push(WorkerLife { process: Process { build, worker, pid }, life })
    }

    @in_earlier_logs.add(key)
  }

  @in_this_log.clear()
  @repeated_in_this_log.clear()
}

pub fn Reader.finish(take self) -> History {
  @end_log()
  History { names: @ids.keys(), lives: take @lives }
}
