import random

// Reads logs whose lines leave out the marker. Returns each life as text, and the damage.
fn read_logs(logs: [List<Str>]) -> (List<Text>, List<Damage>) {
  var reader = Reader(), damage = List<Damage>()
  for log in logs {
    for line in log {
      if reader.add_line("@ranbefore {line}") is some(found) { damage.push(found) }
    }

    reader.end_log()
  }

  history = reader.finish()
  shown = history.lives.map(each => {
    runs = each.life.runs.map(run => " {history.name(run.test)}={run.outcome.name}")
    "{each.process.build}/{each.process.worker}/{each.process.pid}{runs.join("")}"
  })

  (shown, damage)
}

test "another build, worker or process ID is another process" {
  other = each("2 w 5", "1 x 5", "1 w 6")
  (shown, damage) = read_logs([["1 w 5 start a", "{other} start a", "{other} pass a"]])
  expect shown == ["1/w/5 a=no_ending", "{other.replace(" ", "/")} a=passed"]
  expect damage.is_empty()
}

test "an old process's last line may come after its replacement's first" {
  (shown, _) = read_logs([["1 w 5 start a", "1 w 6 boot", "1 w 5 fail a", "1 w 6 start b"]])
  expect shown == ["1/w/5 a=failed", "1/w/6 b=no_ending"]
}

test "a process that's in two logs is counted once, and reported once for each copy" {
  log: List<Str> = ["1 w 5 start a", "1 w 5 pass a"]
  (shown, damage) = read_logs([log, log + ["1 x 6 start b"], log])
  expect shown == ["1/w/5 a=passed", "1/x/6 b=no_ending"]
  expect damage == [:repeated_process, :repeated_process]
}

test "a repeated process is reported even if its first line is torn" {
  (shown, damage) = read_logs([["1 w 5 boot"], ["1 x@ranbefore 1 w 5 start a", "1 w 5 fail a"]])
  expect shown == ["1/w/5"] and damage == [:repeated_process]
}

test "damage is reported, and never makes a pass" {
  (shown, damage) = read_logs([
    ["1 w 5 start a", "1 w 5 pass a@ranbefore 1 x 6 start b", "1 x 6 pas", "1 x 6 pass c"],
  ])

  expect shown == ["1/w/5 a=no_ending", "1/x/6 b=no_ending"]
  expect damage == [:torn, :malformed(:unknown_event), :gap(:start_is_missing)]
}

// Returns the lives of a process that runs a and then v, with these lines between the two.
fn lives_around(between: [Str]) -> List<Text> {
  before: List<Str> = ["1 x 6 boot", "1 w 5 start a", "1 w 5 pass a"]
  (shown, damage) = read_logs([before + between + ["1 w 5 start v", "1 w 5 fail v"]])
  expect damage.size == between.size
  shown.filter(life => life.starts_with("1/w/5"))
}

test "a restart cuts a life, wherever its line is torn or runs into other output" {
  restart = each("1 w 5 boot", "1 w 5 exit", "1 w 5 crash")
  intruder = each("@ranbefore 1 x 6 boot", "@ranbefore ?@ranbefore 1 x 6 boot", ".", "3 tests ran")
  for size in 0..=restart.size {
    expect lives_around(["{restart[..size]}{intruder}"]) == ["1/w/5 a=passed", "1/w/5 v=failed"]
  }
}

test "a restart in the middle of a torn line cuts a life" {
  expect lives_around(["1 x 6 bo@ranbefore 1 w 5 boot@ranbefore 1 x 6 boot"]).size == 2
}

test "damage to another process's event doesn't cut a life" {
  line = each("1 x 6 boot.", "1 x 6 bo@ranbefore 1 y 7 boot")
  expect lives_around([line]) == ["1/w/5 a=passed v=failed"]
}

test "a test outlasts one stray, but not two, or an unreadable event of its own process" {
  (between, expected): (List<Str>, Str) = each(
    (["1 w"], "1/w/5 a=passed"),
    (["1 w", "1 w"], "1/w/5 a=no_ending"),
    (["1 w 5 boot."], "1/w/5 a=no_ending"),
  )

  start: List<Str> = ["?", "?", "1 w 5 start a"]
  expect read_logs([start + between + ["1 w 5 pass a"]]).0 == [expected]
}

table Name {
  a
  b
  c
}

table Ending | word: Str {
  passed     | "pass"
  failed     | "fail"
  skipped    | "skip"
}

data Script { runs: List<(Name, Ending)>, dies_in: Name? }

// Returns the lines that a process writes, and the life that should be rebuilt from them.
fn Script.play(self, worker: Int) -> (List<Text>, Text) {
  var lines: List<Text> = ["boot"], life = "1/w{worker}/5"
  for (name, ending) in @runs {
    lines.append(["start {name}", "{ending.word} {name}"])
    life += " {name}={ending.name}"
  }

  if @dies_in is some(name) {
    lines.push("start {name}")
    life += " {name}=no_ending"
  }

  (lines.map(line => "1 w{worker} 5 {line}"), life)
}

test "lives are rebuilt however their lines are interleaved" (
  workers: [List<Script>; 3],
  seed: u8,
) {
  var pending = List<List<Text>>(), turns = List<Int>(), expected = List<Text>()
  for worker, scripts in workers {
    played = scripts.map(script => script.play(worker))
    lines = played.flat_map(each => each.0)
    expected.append(played.map(each => each.1))
    turns.grow_by(lines.size, worker)
    pending.push(lines.reversed())
  }

  var rng = random.new(seed), log = List<Text>()
  rng.shuffle(edit turns)
  for worker in turns { log.push(try pending[worker].pop()) }

  (shown, damage) = read_logs([log.map(line => line[..])])
  expect shown.sorted_by(life => life.first_bytes(4)) == expected
  expect damage.is_empty()
}

test "changing one byte of a log never turns a failure or a crash into a pass" {
  log = "@ranbefore 1 w 5 start a\n@ranbefore 1 w 5 fail a\n@ranbefore 1 w 5 start b\n"
  for at in 0..log.size {
    for byte in [u8(' '), '\n', '@', '1', 'a', 0, 0xff] {
      var damaged = copy log.bytes, reader = Reader()
      damaged[at] = byte
      for line in damaged.split('\n') { _ = reader.add_line(line) }
      expect reader.finish().lives.all(each => each.life.runs.all(run => run.outcome != :passed))
    }
  }
}

// Returns the tests in each life of "1 w 5" that has any, and how many lines were damaged.
fn read_text(log: Str) -> (List<Text>, Int) {
  var reader = Reader(), damaged = 0
  for line in log.lines() { damaged += Int(reader.add_line(line) is not none) }
  history = reader.finish()
  shown = history.lives
    .filter(each => each.process.worker == "w" and each.life.runs.size > 0)
    .map(each => each.life.runs.map(run => "{history.name(run.test)}").join(" "))
  (shown, damaged)
}

test "a line that's torn at any byte is reported, and no life spans the restart" {
  events: List<Str> = ["start a", "pass a", each("boot", "exit", "crash"), "start v", "fail v"]
  lines = events.map(event => "@ranbefore 1 w 5 {event}\n")
  intruder = each("@ranbefore 1 x 6 boot\n", "ok\n", "\n", ".\n12:00:01 ")
  for torn in 1..lines.size {
    for size in 1..lines[torn].size - 1 {
      var log = copy lines
      log[torn].insert(size, intruder)
      (shown, damaged) = read_text(log.join(""))
      expect damaged > 0 and not shown.any(life => life.starts_with("a") and life.contains("v"))
    }
  }
}

test "ordinary output isn't damage, even if it's much like an event" {
  output = each("2 w 5 boot", "11 w 5 boot", "1 w 5 booted", "1 w 5", "w 5 boot", "see @ranbefore")
  log = "@ranbefore 1 w 5 start a\n{output}\n@ranbefore 1 w 5 pass a\n@ranbefore 1 w 5 start v\n"
  expect read_text(log) == (["a v"], 0)
}
