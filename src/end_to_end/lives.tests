// Tests what `lives` lists, and in what order.
import server/scenarios { CommandResult, run_command, write_file }
import ../main { crash_lives, refusal, with_tool }
import ../shorthand { log_of }

test "lives can be narrowed to a build, a worker or a test" with scenarios {
  with_tool(() => {
    expect run_command("lives logs --build 7 --worker gw1").stdout.lines()
      == crash_lives.lines()[5..]
    expect run_command("lives logs --test b").stdout.lines() == crash_lives.lines()[..3]
    expect run_command("lives logs --build 8") == refusal("no process matches those options")
    expect run_command("lives logs --test z") == refusal("the logs have no test named z")
  })
}

test "lives keeps each build's processes together" with scenarios {
  with_tool(() => {
    log = "@ranbefore 1 w 5 boot\n@ranbefore 2 w 5 boot\n@ranbefore 1 x 5 boot\n"
    expect run_command("lives -", input: log).stdout.lines().map(line => "{line.cut(':').0}")
      == ["build 1, worker w, pid 5", "build 1, worker x, pid 5", "build 2, worker w, pid 5"]
  })
}

test "lives shows a worker's processes in the order they ran, if an ID comes back" with scenarios {
  with_tool(() => {
    log = [(5, "a"), (6, "b"), (5, "c")].map(
      ((pid, name)) => "@ranbefore 1 w {pid} boot\n@ranbefore 1 w {pid} start {name}\n"
    )
    shown = run_command("lives -", input: log.join("")).stdout
    expect shown.lines().filter_map(line => line.strip_prefix("  no ending  ")) == ["a", "b", "c"]
  })
}

test "a log can't send control codes to the terminal" with scenarios {
  with_tool(() => {
    shown = run_command("lives -", input: "@ranbefore 7\u{1b} w 1 start \u{1b}[2J\n").stdout
    expect shown.contains("[2J") and not shown.contains("\u{1b}")
  })
}

test "lives says how each life ended" with scenarios {
  log = """
    collecting tests
    12:00:01 @ranbefore 7 w0 41 boot
    @ranbefore 7 w1 42 start c
    @ranbefore 7 w0 41 start a
    @ranbefore 7 w0 41 pass a
    @ranbefore 8 w0 41 start a
    @ranbefore 7 w0 41 start b
    @ranbefore 7 w1 42 fail c
    @ranbefore 7 w0 41 crash SIGSEGV
    @ranbefore 7 w0 43 start d
    @ranbefore 7 w0 43 skip d
    @ranbefore 7 w0 43 exit
    @ranbefore 7 w1 42 boot
    @ranbefore 7 w1 42 start e
    @ranbefore 8 w0 41 pass a
    @ranbefore 8 w0 41 bo
    @ranbefore 8 w0 41 start b
    @ranbefore 8 w0 41 pass b
    @ranbefore 8 w0 41 exit

    """
  with_tool(() => {
    write_file("ci.log", log)
    ran = run_command("lives ci.log")
    expect ran.exit_code == 1 and ran.stderr.starts_with("ranbefore: ci.log:16: ")
    expect ran.stdout == """
      build 7, worker w0, pid 41: started 2 tests, then crashed
        passed     a
        no ending  b
      build 7, worker w0, pid 43: started 1 test, then exited
        skipped    d
      build 7, worker w1, pid 42: started 1 test, then was restarted
        failed     c
      build 7, worker w1, pid 42: started 1 test, then was never heard from again
        no ending  e
      build 8, worker w0, pid 41: started 1 test, then lost some lines
        passed     a
      build 8, worker w0, pid 41: started 1 test, then exited
        passed     b

      """
  })
}

test "a life has to match every option" with scenarios {
  lines: List<Str> = [
    "1 w0 5 start v", "1 w0 5 pass v", "1 w0 5 exit",
    "2 w1 6 start v", "2 w1 6 pass v", "2 w1 6 exit",
    "2 w0 5 boot", "2 w0 5 start p", "2 w0 5 pass p", "2 w0 5 start v", "2 w0 5 crash",
    "2 w0 6 boot", "2 w0 6 start v", "2 w0 6 fail v", "2 w0 6 exit",
    "2 w0 7 boot", "2 w0 7 start q", "2 w0 7 pass q", "2 w0 7 exit",
    "2 w0 5 boot", "2 w0 5 start v", "2 w0 5 pass v", "2 w0 5 exit",
  ]

  log = lines.map(line => "@ranbefore {line}\r\n").join("")
  with_tool(() => {
    expect run_command("lives - --build 2 --worker w0 --test v", input: log) == CommandResult {
      stdout: """
        build 2, worker w0, pid 5: started 2 tests, then crashed
          passed     p
          no ending  v
        build 2, worker w0, pid 6: started 1 test, then exited
          failed     v
        build 2, worker w0, pid 5: started 1 test, then exited
          passed     v

        """,
    }

    expect run_command("lives - --build 2 --test p", input: log_of(["p v!", "v"]))
      == refusal("no process matches those options")
  })
}
