type Worker = w | x
type Pid = Int where 1 <= it <= 3

// What tells a process from another that had its ID. Each runs one test, named by its number.
type Sign = boot | exit | crash | unfinished_test | new_log

test "a worker's lives are listed in the order in which they ran" (
  processes: List<(Worker, Pid, Sign)>,
) {
  var reader = history.Reader(), logs = 0
  for number, (worker, pid, sign) in processes {
    run: List<Text> = ["start {number}", "pass {number}"]
    events: List<Text> = match sign {
      :boot => ["boot"] + run + ["exit"]
      :exit | :new_log => run + ["exit"]
      :crash => [run[0], "crash"]
      :unfinished_test => [run[0]]
    }

    for event in events {
      _ = reader.add_line("@ranbefore 1 {worker} {logs}{pid} {event}")
    }

    if sign == :new_log {
      reader.end_log()
      logs += 1
    }
  }

  rebuilt = reader.finish()
  for worker in Worker.all {
    selected = select(rebuilt, Filter { build: none, worker: "{worker}", test: none })
    listed = selected.map(at => "{rebuilt.name(rebuilt.lives[at].life.runs[0].test)}")
    numbers = List.filled_by(processes.size, at => at).filter(at => processes[at].0 == worker)
    expect listed == numbers.map(number => "{number}")
  }
}
