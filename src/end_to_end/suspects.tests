// Tests what `suspects` prints for logs with no damage.
import server/scenarios { CommandResult, run_command }
import ../main { suspects, with_tool }
import ../shorthand { log_of, times }

test "a report shows each suspect's counts" with scenarios {
  with_tool(() => {
    log = log_of(["p q v!", "p q v?", "v | v~", "v p"])
    expect run_command("suspects - --alternatives 0", input: log).stdout == """
      Read 4 builds, 5 worker processes and 10 test runs.

      v: 1 failed, 2 passed, 1 no ending, 1 skipped
        suspect 1: p
          weak evidence, may be chance: 3 for, 0 against
          after it    1 failed  0 passed  1 no ending  0 skipped
          without it  0 failed  2 passed  0 no ending  1 skipped
        or else 1 more test with much the same evidence (see --alternatives)
        orderings to try, each in a new process:
          passes alone?       v
          fails?              p v
          or only with help?  p q v
        shortest failure after suspect 1: run 3 of build 1, worker w, pid 5

      """
  })
}

test "separate causes are numbered, and alternatives follow them" with scenarios {
  with_tool(() => {
    builds = times(10, "p v!") + times(6, "q r v!") + times(20, "v")
    expect suspects(builds) == """
      v: 16 failed, 20 passed
        suspect 1: p
          strong evidence: 30 for, 6 against
          after it    10 failed   0 passed
          without it   6 failed  20 passed
        suspect 2: q
          strong evidence: 26 for, 10 against
          after it     6 failed   0 passed
          without it  10 failed  20 passed
        or else: r
          strong evidence: 26 for, 10 against
          after it     6 failed   0 passed
          without it  10 failed  20 passed
        without any numbered suspect: 0 failed, 20 passed
        orderings to try, each in a new process:
          passes alone?       v
          fails?              p v
          fails?              q v
          fails?              r v
          or only with help?  q r v
        shortest failure after suspect 1: run 2 of build 1, worker w, pid 5
        shortest failure after suspect 2: run 3 of build 11, worker w, pid 5
      """
  })
}

test "a report says why a test has no suspect" with scenarios {
  with_tool(() => {
    expect suspects(["p v!"])
      .ends_with("no suspect: it never passed, so there's nothing to compare")
    expect suspects(["v!", "p v"])
      .ends_with("no suspect: no earlier test is linked to its failures")
    expect suspects(["p v!"], "--test p") == "p: 0 failed, 1 passed\n  no suspect: it never failed"
    expect suspects(["p v?", "v"]).ends_with("add --no-ending-fails)")
    expect suspects(["p v?", "v"], "--no-ending-fails").contains("suspect 1: p")
    expect run_command("suspects -", input: log_of(["v"])).stdout
      .ends_with("No test failed or was left without an ending.\n")
  })
}

test "a report on hostile names has no control codes" with scenarios {
  with_tool(() => {
    expect not suspects(["p\u{1b} v\u{1b}!", "v\u{1b}"]).contains("\u{1b}")
  })
}

test "a cleaner is shown under its suspect" with scenarios {
  with_tool(() => {
    expect suspects(["p v!", "c p v!", "p c v", "c v", "v"]) == """
      v: 2 failed, 3 passed
        suspect 1: p
          weak evidence, may be chance: 4 for, 1 against
          after it    2 failed  1 passed
          without it  0 failed  2 passed
          cleaner 1.1: c
            weak evidence, may be chance: 3 for, 0 against
            with it between     0 failed  1 passed
            without it between  2 failed  0 passed
        orderings to try, each in a new process:
          passes alone?  v
          fails?         p v
          passes again?  p c v
        shortest failure after suspect 1: run 2 of build 1, worker w, pid 5
      """
  })
}

test "cleaners are numbered within their suspect" with scenarios {
  with_tool(() => {
    round: List<Str> = ["p v!", "p v!", "p v!", "p v!", "q v!", "q v!", "q c v", "q d v"]
    builds = (round + times(9, "c d v")).repeat(12)
    expect suspects(builds).lines().filter(line => line.starts_with("    cleaner"))
      == ["    cleaner 2.1: c", "    cleaner 2.2: d"]
  })
}

test "more alternatives can be asked for" with scenarios {
  with_tool(() => {
    expect suspects(["a b c d e v!", "v"]).count("or else:") == 2
    expect suspects(["a b c d e v!", "v"], "--alternatives 4").count("or else:") == 4
  })
}

test "an ordering is safe to paste into a shell" with scenarios {
  with_tool(() => {
    expect suspects(["$(p) v[1]!", "v[1]"]).contains("  '$(p)' 'v[1]'\n")
  })
}

test "a cleaner comes before its suspect's alternatives" with scenarios {
  with_tool(() => {
    shown = suspects(["p q v!", "p q c v", "v"])
    expect (try shown.find_bytes("cleaner 1.1: c")) < (try shown.find_bytes("or else: q"))
  })
}

test "alternatives past the limit get no pair to try, but are still offered as help"
    with scenarios {
  log = log_of(times(7, "c a b v!") + times(7, "v c a b"))
  with_tool(() => {
    expect run_command("suspects - --alternatives 1", input: log) == CommandResult {
      stdout: """
        Read 14 builds, 14 worker processes and 56 test runs.

        v: 7 failed, 7 passed
          suspect 1: a
            strong evidence: 14 for, 0 against
            after it    7 failed  0 passed
            without it  0 failed  7 passed
          or else: b
            strong evidence: 14 for, 0 against
            after it    7 failed  0 passed
            without it  0 failed  7 passed
          or else 1 more test with much the same evidence (see --alternatives)
          orderings to try, each in a new process:
            passes alone?       v
            fails?              a v
            fails?              b v
            or only with help?  c a b v
          shortest failure after suspect 1: run 4 of build 1, worker w, pid 5

        """,
    }
  })
}

test "a test that only lacked endings is reported, with no suspect" with scenarios {
  with_tool(() => {
    expect run_command("suspects -", input: log_of(["p v?", "p v?", "v p", "v p"]))
      == CommandResult {
        stdout: """
          Read 4 builds, 4 worker processes and 8 test runs.

          v: 0 failed, 2 passed, 2 no ending
            no suspect: it never failed (to count a run with no ending as a failure, add --no-ending-fails)

          """,
      }
  })
}
