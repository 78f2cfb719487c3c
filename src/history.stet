// Sorts the interleaved lines of many logs by process, and collects the lives of them all.
import printf
import ./cuts
import ./events { Event }
import ./lives { Life, TestId }
import ./streams { Logged, Sorter, Stream }

pub data Process { build: Text, worker: Text, pid: Text }

// Of two lives, the one that began first in the logs has the smaller `time`.
pub data WorkerLife { process: Process, life: Life, time: Int }

// `names` is indexed by TestId. The lives are in the order in which their processes first appear.
pub data History { names: List<Text>, lives: List<WorkerLife> }

pub fn History.name(self, test: TestId) -> Str { @names[test] }

// A log can hold anything, so this is the name to print.
pub fn History.safe_name(self, test: TestId) -> Text { printf.replace_control_chars(@name(test)) }

pub fn History.find_test(self, name: Str) -> TestId? {
  TestId(try @names.find_where(each => each == name))
}

pub fn Process.label(self) -> Text {
  printf.replace_control_chars("build {@build}, worker {@worker}, pid {@pid}")
}

// Why a line can't be taken at its word.
pub type Damage = malformed(events.Malformed) | gap(lives.Gap) | torn | no_marker | repeated_process

pub fn Damage.message(self) -> Str {
  match self {
    :malformed(problem) => problem.message
    :gap(gap) => gap.message
    :torn => "several events share this line, and only the last is read"
    :no_marker => "this event has lost its marker, so it isn't read"
    :repeated_process => "this process was in an earlier log, so its lines here aren't counted"
  }
}

// A process has to be in one log. Nothing says which of two logs came first, or whether one is a
// copy of the other, so joining them could put tests in the wrong order or count them twice.
pub type Reader {
  ids: Map<Text, TestId> = Map(),
  lives: List<WorkerLife> = [],
  this_log: Sorter = Sorter(),
  in_earlier_logs: Set<Text> = Set(),
  repeated_in_this_log: Set<Text> = Set(),
}
  // A test's number is its name's position.
  claim every at, entry in @ids.entry_list() { entry.value == at }
  // No process gets lives from two logs.
  claim every process: Text {
    lives_of(@lives, process).size == 0 or @in_earlier_logs.has(process)
  }
  claim every process, _ in @this_log.streams { not @in_earlier_logs.has(process) }
  claim keeps_stretches_together(@lives)

// The process's lives, in order.
spec fn lives_of(all: [WorkerLife], process: Str) -> [Life] {
  all.filter(each => each.process.is_named(process)).map(each => each.life)
}

spec fn Process.is_named(self, name: Str) -> Bool { name == @build + " " + @worker + " " + @pid }

// `added` are the lives of the log's processes, each rebuilt from its own events alone.
spec fn are_lives_in(added: [WorkerLife], log: [Logged]) -> Bool {
  every process: Text {
    lives.is_rebuilt(streams.stream_of(log, process), lives_of(added, process))
  }
}

// A life whose cut isn't the first in its stretch comes straight after another in that stretch.
pub spec fn keeps_stretches_together(all: [WorkerLife]) -> Bool {
  every at, each in all { cuts.can_follow(each.life.cut, all.get(at - 1)?.life.cut) }
}

fn rebuild_process(name: Str, stream: Stream) -> List<WorkerLife> {
  claim every each in result { each.process.is_named(name) }
  claim keeps_stretches_together(result)
  claim lives.is_rebuilt(stream.events, result.map(each => each.life))

  [build, worker, pid] = name.split(' ').list() else panic("a process is named by three fields")
  var named = List<WorkerLife>()
  for life in take lives.rebuild(stream.events) {
    named.push(WorkerLife {
      process: Process { build, worker, pid },
      time: stream.time_of(life),
      life,
    })
  }

  named
}

fn rebuild_log(sorter: Sorter) -> List<WorkerLife> {
  claim are_lives_in(result, sorter.log) and keeps_stretches_together(result)
  claim every process: Text {
    sorter.streams.has(process) or lives_of(result, process).size == 0
  }

  var all = List<WorkerLife>()
  for name, stream in sorter.streams {
    invariant keeps_stretches_together(all)
    invariant every process: Text {
      if sorter.streams.has(process) and not _rest.has(process) {
        lives.is_rebuilt(streams.stream_of(sorter.log, process), lives_of(all, process))
      } else {
        lives_of(all, process).size == 0
      }
    }

    added = rebuild_process(name, stream)
    prove lives_of(added, name) == added.map(each => each.life)
    prove every process: Text { process == name or lives_of(added, process).size == 0 }
    prove every process: Text {
      lives_of(all + added, process) == lives_of(all, process) + lives_of(added, process)
    }

    all.append(added)
  }

  all
}

pub fn Reader.new() -> Reader {
  claim result.lives.size == 0 and result.this_log.log.size == 0
  claim result.in_earlier_logs.size == 0 and result.repeated_in_this_log.size == 0

  Reader {}
}

fn Reader.id_of(edit self, name: Str) -> TestId {
  claim @ids.keys().get(result) == name and (old @ids).keys().is_prefix_of(@ids.keys())
  claim identical(self, Reader { ..old self, ids: @ids })

  next = TestId(@ids.size)
  @ids.get_or_insert(name, next)
}

// The two are the same event, of the same test.
spec fn stands_for(numbered: Event<TestId>, event: Event<Str>, names: [Text]) -> Bool {
  match (numbered, event) {
    (:start(test), :start(name)) => names.get(test) == name
    (:passed(test), :passed(name)) => names.get(test) == name
    (:failed(test), :failed(name)) => names.get(test) == name
    (:skipped(test), :skipped(name)) => names.get(test) == name
    (:boot, :boot) | (:exit, :exit) | (:crash, :crash) | (:lost, :lost) => true
    else => false
  }
}

fn Reader.numbered(edit self, event: Event<Str>) -> Event<TestId> {
  claim stands_for(result, event, @ids.keys()) and (old @ids).keys().is_prefix_of(@ids.keys())
  claim identical(self, Reader { ..old self, ids: @ids })

  match event {
    :boot => :boot
    :start(name) => :start(@id_of(name))
    :passed(name) => :passed(@id_of(name))
    :failed(name) => :failed(@id_of(name))
    :skipped(name) => :skipped(@id_of(name))
    :exit => :exit
    :crash => :crash
    :lost => :lost
  }
}

// The log ends with the entry.
spec fn Reader.has_just_logged(self, entry: events.Entry) -> Bool {
  @this_log.log.last() is some(last)
    and last.process == entry.process
    and stands_for(last.event, entry.event, @ids.keys())
}

// Nothing that was read before has changed, and the log has this many more events.
spec fn Reader.extends(self, before: Reader, added: Int) -> Bool {
  @lives == before.lives
    and identical(@in_earlier_logs, before.in_earlier_logs)
    and before.ids.keys().is_prefix_of(@ids.keys())
    and before.this_log.log.is_prefix_of(@this_log.log)
    and @this_log.log.size == before.this_log.log.size + added
}

fn Reader.add_entry(edit self, entry: events.Entry) -> Damage? {
  claim result == :repeated_process or identical(@repeated_in_this_log, old @repeated_in_this_log)
  claim every process in @repeated_in_this_log {
    process == entry.process or (old @repeated_in_this_log).has(process)
  }

  claim if @in_earlier_logs.has(entry.process) {
    @extends(old self, 0)
      and (result == :repeated_process or (old @repeated_in_this_log).has(entry.process))
  } else {
    @extends(old self, 1)
      and @has_just_logged(entry)
      and (result is not none) == streams.ends_in_gap(@this_log.log, entry.process)
  }

  if @in_earlier_logs.has(entry.process) {
    if @repeated_in_this_log.has(entry.process) { return none }
    @repeated_in_this_log.add(entry.process)
    return :repeated_process
  }

  event = @numbered(entry.event)
  :gap(try @this_log.add(entry.process, event))
}

// The text was logged as lost, for the process that it names or as a stray.
spec fn is_lost(logged: Logged?, text: [u8]) -> Bool {
  logged is some(each)
    and each.event == :lost
    and (each.process is none or each.process == events.process_named(text))
}

// A line with no marker is ordinary output, unless it has an event of a process in this log.
fn Reader.add_unmarked(edit self, line: [u8]) -> Damage? {
  claim @has_taken_unmarked(old self, line, result)

  process = try events.processes_in(line).first_where(each => @this_log.streams.has(each))
  @this_log.add_unreadable(process)
  :no_marker
}

spec fn Reader.has_taken_unmarked(self, before: Reader, line: [u8], damage: Damage?) -> Bool {
  named = events.processes_in(line).filter(each => before.this_log.streams.has(each))
  if named.size == 0 { return @extends(before, 0) and damage is none }
  @extends(before, 1)
    and @this_log.log.last() == Logged { process: named[0], event: :lost }
    and damage is not none
}

// Takes in the next line of the current log, and returns what's wrong with it, if anything.
pub fn Reader.add_line(edit self, line: [u8], has_line_break: Bool = true) -> Damage? {
  claim if events.event_text(line) is none { @has_taken_unmarked(old self, line, result) }

  // The line's last event is logged for the process that it names, or else as lost.
  claim if events.event_text(line) is some(text) {
    torn = events.torn_texts(line).size
    if events.parse(text, has_line_break) returns entry {
      if @in_earlier_logs.has(entry.process) {
        @extends(old self, torn)
          and (result == :repeated_process or (old @repeated_in_this_log).has(entry.process))
      } else {
        @extends(old self, torn + 1)
          and @has_just_logged(entry)
          and (result is not none)
            == (torn > 0 or streams.ends_in_gap(@this_log.log, entry.process))
      }
    }
  }

  claim if events.event_text(line) is some(text) and events.parse(text, has_line_break) fails _ {
    @extends(old self, events.torn_texts(line).size + 1)
      and is_lost(@this_log.log.last(), text)
      and result is not none
  }

  // So are those that it tore, and it's reported.
  claim if events.event_text(line) is not none {
    every at, piece in events.torn_texts(line) {
      is_lost(@this_log.log.get(old @this_log.log.size + at), piece) and result is not none
    }
  }

  text = events.event_text(line) else return @add_unmarked(line)
  torn = events.torn_texts(line)
  for done, piece in torn {
    invariant @extends(old self, done)
    invariant every at in 0..done {
      is_lost(@this_log.log.get(old @this_log.log.size + at), torn[at])
    }

    @this_log.add_unreadable(events.process_named(piece))
  }

  entry = events.parse(text, has_line_break) catch problem {
    @this_log.add_unreadable(events.process_named(text))
    return :malformed(problem)
  }

  // A repeated process is only reported at its first line, so nothing may take that report's place.
  damage = @add_entry(entry)
  if torn.is_empty() or damage == :repeated_process { damage } else { :torn }
}

pub fn Reader.end_log(edit self) {
  claim (old @lives).is_prefix_of(@lives)
    and are_lives_in(@lives[old @lives.size..], old @this_log.log)
  claim @this_log.log.size == 0 and identical(@ids, old @ids)

  // Only a process that really was in an earlier log is taken as repeated, and each log reports it.
  claim every process: Text {
    @in_earlier_logs.has(process)
      == ((old @in_earlier_logs).has(process) or (old @this_log.streams).has(process))
  }

  claim @repeated_in_this_log.size == 0

  @lives.append(rebuild_log(@this_log))
  @in_earlier_logs.extend(@this_log.streams.keys())
  @this_log = Sorter(@this_log.time)
  @repeated_in_this_log.clear()
}

pub fn Reader.finish(take self) -> History {
  claim (old @lives).is_prefix_of(result.lives)
    and are_lives_in(result.lives[old @lives.size..], old @this_log.log)
  claim result.names == (old @ids).keys() and keeps_stretches_together(result.lives)

  @end_log()
  History { names: @ids.keys(), lives: take @lives }
}
