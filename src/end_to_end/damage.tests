// Tests what the reports make of torn lines, strays and cuts.
import server/scenarios { run_command }
import ../main { report_on_damage, with_tool }
import ../shorthand { log_of, times }

test "no test is accused across a restart whose line is damaged" with scenarios {
  restart = each("boot@ranbefore 1 x 6 boot", "boot.")
  with_tool(() => {
    events: List<Str> = ["start a", "pass a", restart, "start v", "fail v"]
    log = events.map(event => "@ranbefore 1 w 5 {event}\n").join("") + log_of(["v"])
    ran = run_command("suspects -", input: log)
    expect ran.exit_code == 1 and ran.stderr.lines().size == 1 and ran.stderr.contains(":3: ")
    expect ran.stdout.lines()[2..]
      == ["v: 1 failed, 1 passed", "  no suspect: no earlier test is linked to its failures"]
  })
}

test "no test is accused across a restart whose marker is torn" with scenarios {
  with_tool(() => {
    log = """
      @ranbefore 1 w 5 start a
      @ranbefore 1 w 5 pass a
      @ranbefore@ranbefore 1 x 6 boot
       1 w 5 boot
      @ranbefore 1 w 5 start v
      @ranbefore 1 w 5 fail v

      """
    ran = run_command("suspects -", input: log + log_of(["v"]))
    expect ran.stdout.lines()[2..]
      == ["v: 1 failed, 1 passed", "  no suspect: no earlier test is linked to its failures"]
    expect ran.exit_code == 1 and ran.stderr.lines().size == 1 and ran.stderr.contains(":4: ")
  })
}

test "a log that stops in the middle of a name doesn't charge another test" with scenarios {
  with_tool(() => {
    ran = run_command("suspects -", input: log_of(["t1"]) + "@ranbefore 1 gw0 41 start t1")
    expect ran.stdout.ends_with("No test failed or was left without an ending.\n")
    expect ran.exit_code == 1 and ran.stderr.lines().size == 1 and ran.stderr.contains(":3: ")
  })
}

test "a log that stops at any byte shows just what really ran" with scenarios {
  log = log_of(["t1 t12! t123~"]).replace("\n", each("\n", "\r\n"))
  whole: List<Str> = ["passed     t1", "failed     t12", "skipped    t123"]
  with_tool(() => {
    for size in 0..=log.size {
      shown = run_command("lives -", input: log[..size]).stdout
      runs = shown.lines().filter(line => line.starts_with("  "))
      expect runs.size == (log[..size].count("\n") + 1) / 2
      for at, run in runs {
        has_ended = log[..size].lines().get(2 * at + 1)?.trim() == log.lines()[2 * at + 1]
        name = whole[at].last_bytes(at + 2)
        expect run.trim() == if has_ended { whole[at] } else { "no ending  {name}" }
      }
    }
  })
}

test "a stray line doesn't make a suspect of a test that ran before every run" with scenarios {
  builds = times(20, "p v! exit") + times(20, "p stray v exit")

  with_tool(() => {
    expect report_on_damage(builds) == """
      Read 40 builds, 60 worker processes and 80 test runs.

      v: 20 failed, 20 passed
        no suspect: no earlier test is linked to its failures

      """
  })
}

test "a failure after a suspect and a cut is in a row of its own" with scenarios {
  builds = times(6, "p v! exit") + times(6, "v p exit") + times(2, "p stray v! exit")

  with_tool(() => {
    expect report_on_damage(builds) == """
      Read 14 builds, 16 worker processes and 28 test runs.

      v: 8 failed, 6 passed
        suspect 1: p
          strong evidence: 12 for, 0 against
          after it    6 failed  0 passed
          without it  0 failed  6 passed
          not known   2 failed  0 passed
        orderings to try, each in a new process:
          passes alone?  v
          fails?         p v
        shortest failure after suspect 1: run 2 of build 1, worker w, pid 5

      """
  })
}

test "a cut costs nothing before a restart, or for a test that's named after it" with scenarios {
  builds = times(6, "p v! exit")
    + times(3, "v p exit")
    + times(1, "p stray | v exit")
    + times(1, "p # crash v exit")
    + times(1, "| stray v p exit")
    + times(1, "p stray p v! exit")

  with_tool(() => {
    expect report_on_damage(builds) == """
      Read 13 builds, 17 worker processes and 27 test runs.

      v: 7 failed, 6 passed
        suspect 1: p
          strong evidence: 13 for, 0 against
          after it    7 failed  0 passed
          without it  0 failed  6 passed
        orderings to try, each in a new process:
          passes alone?  v
          fails?         p v
        shortest failure after suspect 1: run 2 of build 1, worker w, pid 5

      """
  })
}

test "every kind of cut leaves a run not known, however it ended" with scenarios {
  builds = times(6, "p v! exit")
    + times(6, "v p exit")
    + times(1, "| # pass:p v! exit")
    + times(1, "p stray a stray v exit")
    + times(1, "p? v~ exit")
    + times(1, "p # v? crash")

  with_tool(() => {
    expect report_on_damage(builds, "--test v") == """
      Read 16 builds, 21 worker processes and 32 test runs.

      v: 7 failed, 7 passed, 1 no ending, 1 skipped
        suspect 1: p
          strong evidence: 12 for, 0 against
          after it    6 failed  0 passed  0 no ending  0 skipped
          without it  0 failed  6 passed  0 no ending  0 skipped
          not known   1 failed  1 passed  1 no ending  1 skipped
        orderings to try, each in a new process:
          passes alone?  v
          fails?         p v
        shortest failure after suspect 1: run 2 of build 1, worker w, pid 5

      """
  })
}

test "failures that a suspect may explain don't make a second suspect" with scenarios {
  builds = times(12, "p v! exit") + times(12, "v p q exit") + times(6, "p stray q v! exit")

  with_tool(() => {
    expect report_on_damage(builds) == """
      Read 30 builds, 36 worker processes and 78 test runs.

      v: 18 failed, 12 passed
        suspect 1: p
          strong evidence: 24 for, 0 against
          after it    12 failed   0 passed
          without it   0 failed  12 passed
          not known    6 failed   0 passed
        orderings to try, each in a new process:
          passes alone?  v
          fails?         p v
        shortest failure after suspect 1: run 2 of build 1, worker w, pid 5

      """
  })
}

test "a run that's not known for one suspect can be without another" with scenarios {
  builds = times(12, "p v! exit")
    + times(6, "q v! exit")
    + times(12, "v p q exit")
    + times(2, "p stray v! exit")
    + times(1, "q stray v! exit")

  with_tool(() => {
    expect report_on_damage(builds) == """
      Read 33 builds, 36 worker processes and 78 test runs.

      v: 21 failed, 12 passed
        suspect 1: p
          strong evidence: 24 for, 7 against
          after it    12 failed   0 passed
          without it   7 failed  12 passed
          not known    2 failed   0 passed
        suspect 2: q
          strong evidence: 18 for, 14 against
          after it     6 failed   0 passed
          without it  14 failed  12 passed
          not known    1 failed   0 passed
        without any numbered suspect: 0 failed, 12 passed
        orderings to try, each in a new process:
          passes alone?  v
          fails?         p v
          fails?         q v
        shortest failure after suspect 1: run 2 of build 1, worker w, pid 5
        shortest failure after suspect 2: run 2 of build 13, worker w, pid 5

      """
  })
}

test "a cleaner's rows add up to the runs that are known to be after its suspect" with scenarios {
  builds = times(10, "p v? crash")
    + times(3, "p c v exit")
    + times(10, "v p exit")
    + times(1, "p stray c v exit")
    + times(1, "p c stray v exit")
    + times(1, "p stray v? crash")

  with_tool(() => {
    expect report_on_damage(builds, "--no-ending-fails") == """
      Read 26 builds, 29 worker processes and 57 test runs.

      v: 0 failed, 15 passed, 11 no ending
        suspect 1: p
          strong evidence: 20 for, 3 against
          after it    0 failed   3 passed  10 no ending
          without it  0 failed  10 passed   0 no ending
          not known   0 failed   2 passed   1 no ending
          cleaner 1.1: c
            strong evidence: 13 for, 0 against
            with it between     0 failed  3 passed   0 no ending
            without it between  0 failed  0 passed  10 no ending
        orderings to try, each in a new process:
          passes alone?  v
          fails?         p v
          passes again?  p c v
        shortest failure after suspect 1: run 2 of build 1, worker w, pid 5

      """
  })
}
