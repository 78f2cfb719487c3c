// These tests run the real main on a simulated machine.
import server/scenarios { CommandResult, run_command, write_file }

const crash_log = """
  collecting tests
  12:00:01 @ranbefore 7 gw0 41 boot
  12:00:01 @ranbefore 7 gw1 42 start c
  12:00:02 @ranbefore 7 gw0 41 start a
  12:00:02 @ranbefore 7 gw0 41 pass a
  12:00:03 @ranbefore 7 gw0 41 start b
  12:00:03 @ranbefore 7 gw1 42 fail c
  12:00:04 @ranbefore 7 gw0 41 crash SIGSEGV
  12:00:05 @ranbefore 7 gw0 43 start d
  12:00:05 @ranbefore 7 gw0 43 skip d
  12:00:06 @ranbefore 7 gw0 43 exit
  """

const crash_lives = """
  build 7, worker gw0, pid 41: started 2 tests, then crashed
    passed     a
    no ending  b
  build 7, worker gw0, pid 43: started 1 test, then exited
    skipped    d
  build 7, worker gw1, pid 42: started 1 test, then was never heard from again
    failed     c

  """

fn with_tool(scene: fn()) {
  files = [("logs/ci/7.log", crash_log), ("empty.log", "")]
  scenarios.run(main, autostart: false, files: files.map(x => (x.0, x.1.bytes)), scene)
}

fn refusal(message: Str) -> CommandResult {
  CommandResult { exit_code: 2, stderr: "ranbefore: {message}\n" }
}

test "lives reads a file, a folder or standard input" with scenarios {
  with_tool(() => {
    expected = CommandResult { stdout: crash_lives }
    expect run_command("lives logs/ci/7.log") == expected
    expect run_command("lives logs") == expected
    expect run_command("lives -", input: crash_log.replace("\n", "\r\n")) == expected
  })
}

test "lives can be narrowed to a build, a worker or a test" with scenarios {
  with_tool(() => {
    expect run_command("lives logs --build 7 --worker gw1").stdout.lines()
      == crash_lives.lines()[5..]
    expect run_command("lives logs --test b").stdout.lines() == crash_lives.lines()[..3]
    expect run_command("lives logs --build 8") == refusal("no process matches those options")
    expect run_command("lives logs --test z") == refusal("the logs have no test named z")
  })
}

test "damage is located, the rest is still shown, and the exit code is 1" with scenarios {
  with_tool(() => {
    write_file("logs/more.log", "hello\n@ranbefore 8 gw0 41 start\n")
    expect run_command("lives logs/ empty.log") == CommandResult {
      exit_code: 1,
      stdout: crash_lives,
      stderr: "ranbefore: logs/more.log:2: the event names no test\n"
        + "ranbefore: no events in 1 of the 3 logs\n",
    }
  })
}

test "warnings after the first 20 are counted" with scenarios {
  with_tool(() => {
    warnings = run_command("lives logs -", input: "@ranbefore ?\n".repeat(23)).stderr
    expect warnings.lines()[20..] == ["ranbefore: and 3 more damaged lines"]
  })
}

test "a log can't send control codes to the terminal" with scenarios {
  with_tool(() => {
    shown = run_command("lives -", input: "@ranbefore 7\u{1b} w 1 start \u{1b}[2J").stdout
    expect shown.contains("[2J") and not shown.contains("\u{1b}")
  })
}

test "input that can't be used is refused" with scenarios {
  with_tool(() => {
    expect run_command("lives logs gone") == refusal("gone: no such file or folder")
    expect run_command("lives empty.log")
      == refusal("the logs show no worker process (--help says which lines are read)")
    expect run_command("lives").exit_code == 2
  })
}
