// Tests `confirm` with ./fake_shell. The scripts in test/ try it with real runners.
import server/scenarios { CommandResult, run_command }
import ../main { refusal, with_tool }
import ../shorthand { log_of, times }

fn run_confirm(builds: [Str], options: Str = "--runner !") -> CommandResult {
  run_command("confirm - --test v {options}", input: log_of(builds))
}

test "confirm prints what the trials showed, and logs each of them" with scenarios {
  with_tool(() => {
    expect run_confirm(["a p b v!"], "--runner ! --tries 1") == CommandResult {
      stdout: """
        v alone: 0 failed, 1 passed
        from run 4 of build 1, worker w, pid 5:
          confirmed: p v
          in full: 1 failed, 0 passed
          without p: 0 failed, 1 passed

        """,
      stderr: """
        ranbefore: trial 1, alone: passed
        ranbefore: trial 2, after 3 tests: failed
        ranbefore: trial 3, after 1 test: passed
        ranbefore: trial 4, after 2 tests: failed
        ranbefore: trial 5, after 1 test: failed
        ranbefore: trial 6, alone: passed

        """,
    }
  })
}

test "a failure with nothing before it takes no more trials than the test alone" with scenarios {
  with_tool(() => {
    ran = run_confirm(["v v!"])
    expect ran.stdout.ends_with("  not reproduced: 0 failed, 3 passed\n")
    expect ran.stderr.lines().size == 3
  })
}

test "a trial that's skipped or has no ending hasn't failed" with scenarios {
  with_tool(() => {
    expect run_confirm(["p v!"], "--runner ~").stdout
      .ends_with("  not reproduced: 0 failed, 0 passed, 3 skipped\n")
    expect run_confirm(["p v!"], "--runner ?").stdout
      .ends_with("  not reproduced: 0 failed, 0 passed, 3 no ending\n")
  })
}

test "a trial is stopped after 600 seconds, or as --timeout says" with scenarios {
  (option, timeout) = each(("", 600s), ("--timeout 7", 7s))
  with_tool(() => {
    began = Clock.now()
    ran = run_confirm(["p v?"], "--runner hang --no-ending-fails {option}")
    expect ran.stdout.contains("  confirmed: p v\n  in full: 0 failed, 0 passed, 3 no ending\n")
    expect ran.stderr.lines()[5..] == [
      "ranbefore: trial 6, after 1 test, stopped at the timeout: no ending",
      "ranbefore: trial 7, alone: passed",
      "ranbefore: trial 8, alone: passed",
      "ranbefore: trial 9, alone: passed",
    ]
    expect timeout * 3 <= Clock.now() - began < timeout * 3 + 1s
  })
}

test "confirm shows hostile names as the report does" with scenarios {
  with_tool(() => {
    expect run_confirm(["p\u{1b} v!"]).stdout.lines()[2..] == [
      `  confirmed: p"$(printf '\033')" v`,
      "  in full: 3 failed, 0 passed",
      "  without p\u{fffd}: 0 failed, 3 passed",
    ]
  })
}

test "confirm refuses what it can't try, before it runs anything" with scenarios {
  with_tool(() => {
    expect run_confirm(["p"]) == refusal("the logs have no test named v")
    expect run_confirm(["p v?", "v"]) == refusal("v never failed in the logs")
    expect run_confirm(["p v?", "p v?", "v p", "v p"]) == refusal("v never failed in the logs")
    expect run_confirm(["-p v!", "v"]) == refusal("the runner could take the test -p as an option")
    expect run_command("confirm - --test=-v --runner !", input: log_of(["-v!"]))
      == refusal("the runner could take the test -v as an option")

    two_causes = times(10, "p v!") + times(6, "-q v!") + times(20, "v")
    expect run_confirm(two_causes) == refusal("the runner could take the test -q as an option")
    for options in ["", "--runner ! --tries 0", "--runner ! --timeout 0"] {
      expect run_confirm(["p v!"], options).exit_code == 2
    }

    expect Exec.calls.all(words => words[0] != "/bin/sh")
    expect run_confirm(["p v! -x", "-x p v!"]).exit_code == 0
  })
}

test "confirm refuses if the very first trial is void" with scenarios {
  with_tool(() => {
    ran = run_confirm(["p v!"], "--runner broken")
    expect ran.exit_code == 2 and ran.stdout == ""
    expect ran.stderr.lines() == [
      "broken: not found",
      "ranbefore: trial 1, alone: void: its output shows no test starting",
      "ranbefore: the first trial was void, so check --runner",
    ]
  })
}
