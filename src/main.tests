// Tests how every command reads its logs, and has the helpers for the tests in end_to_end/.
import server/scenarios { CommandResult, run_command, write_file }
import ./end_to_end/fake_shell
import ./shorthand { log_of }

const crash_log = """
  collecting tests
  12:00:01 @ranbefore 7 gw0 41 boot
  12:00:01 @ranbefore 7 gw1 42 start c
  12:00:02 @ranbefore 7 gw0 41 start a
  12:00:02 @ranbefore 7 gw0 41 pass a
  12:00:03 @ranbefore 7 gw0 41 start b
  12:00:03 @ranbefore 7 gw1 42 fail c
  12:00:04 @ranbefore 7 gw0 41 crash SIGSEGV
  12:00:05 @ranbefore 7 gw0 43 start d
  12:00:05 @ranbefore 7 gw0 43 skip d
  12:00:06 @ranbefore 7 gw0 43 exit
  """

// What `lives` prints for that log.
pub const crash_lives = """
  build 7, worker gw0, pid 41: started 2 tests, then crashed
    passed     a
    no ending  b
  build 7, worker gw0, pid 43: started 1 test, then exited
    skipped    d
  build 7, worker gw1, pid 42: started 1 test, then was never heard from again
    failed     c

  """

// Runs the scene on a simulated machine, with the real main installed and that log in logs/.
pub fn with_tool(scene: fn()) {
  files = [("logs/ci/7.log", crash_log), ("empty.log", "")]
  scenarios.run(
    main,
    autostart: false,
    files: files.map(x => (x.0, x.1.bytes)),
    other_programs: _ => fake_shell.run(),
    scene,
  )
}

pub fn refusal(message: Str) -> CommandResult {
  CommandResult { exit_code: 2, stderr: "ranbefore: {message}\n" }
}

// Returns the lines of the report after its summary.
pub fn suspects(builds: [Str], options: Str = "") -> Text {
  ran = run_command("suspects - {options}", input: log_of(builds))
  expect ran.exit_code == 0 and ran.stderr == ""
  ran.stdout.lines()[2..].join("\n")
}

pub fn report_on_damage(builds: [Str], options: Str = "") -> Text {
  write_file("ci.log", log_of(builds))
  ran = run_command("suspects ci.log {options}")
  expect ran.exit_code == 1 and ran.stderr.contains("ci.log")
  ran.stdout
}

test "lives reads a file, a folder or standard input" with scenarios {
  with_tool(() => {
    expected = CommandResult { stdout: crash_lives }
    expect run_command("lives logs/ci/7.log") == expected
    expect run_command("lives logs") == expected
    expect run_command("lives -", input: crash_log.replace("\n", "\r\n")) == expected
  })
}

test "damage is located, the rest is still shown, and the exit code is 1" with scenarios {
  with_tool(() => {
    write_file("logs/more.log", "hello\n@ranbefore 8 gw0 41 start\n")
    expect run_command("lives logs/ empty.log") == CommandResult {
      exit_code: 1,
      stdout: crash_lives,
      stderr: "ranbefore: logs/more.log:2: the event names no test\n"
        + "ranbefore: no events in 1 of the 3 logs\n",
    }
  })
}

test "warnings after the first 20 are counted" with scenarios {
  with_tool(() => {
    warnings = run_command("lives logs -", input: "@ranbefore ?\n".repeat(23)).stderr
    expect warnings.lines()[20..] == ["ranbefore: and 3 more damaged lines"]
    for count in [20, 21] {
      expect run_command("lives logs -", input: "@ranbefore ?\n".repeat(count)).stderr.lines().size
        == count
    }
  })
}

test "input that can't be used is refused" with scenarios {
  with_tool(() => {
    expect run_command("lives logs gone") == refusal("gone: no such file or folder")
    expect run_command("lives empty.log")
      == refusal("the logs show no worker process (--help says which lines are read)")
    expect run_command("lives").exit_code == 2
  })
}

test "a copy of a log doesn't add to the counts" with scenarios {
  with_tool(() => {
    twice = run_command("suspects logs logs")
    expect twice.stdout == run_command("suspects logs").stdout and twice.exit_code == 1
  })
}

test "a process whose log is rotated loses its later runs, with a warning" with scenarios {
  with_tool(() => {
    write_file("rotated/a.log", log_of(["p"]))
    write_file("rotated/b.log", log_of(["v!", "v"]))
    expect run_command("suspects rotated") == CommandResult {
      exit_code: 1,
      stdout: "Read 2 builds, 2 worker processes and 2 test runs.\n"
        + "No test failed or was left without an ending.\n",
      stderr: "ranbefore: rotated/b.log:1: "
        + "this process was in an earlier log, so its lines here aren't counted\n",
    }
  })
}
