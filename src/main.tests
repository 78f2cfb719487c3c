// These tests run the real main on a simulated machine.
import io
import tasks
import server/scenarios { CommandResult, run_command, write_file }
import ./shorthand { log_of, times }
import ./model { Source, Step, Variant }

const crash_log = """
  collecting tests
  12:00:01 @ranbefore 7 gw0 41 boot
  12:00:01 @ranbefore 7 gw1 42 start c
  12:00:02 @ranbefore 7 gw0 41 start a
  12:00:02 @ranbefore 7 gw0 41 pass a
  12:00:03 @ranbefore 7 gw0 41 start b
  12:00:03 @ranbefore 7 gw1 42 fail c
  12:00:04 @ranbefore 7 gw0 41 crash SIGSEGV
  12:00:05 @ranbefore 7 gw0 43 start d
  12:00:05 @ranbefore 7 gw0 43 skip d
  12:00:06 @ranbefore 7 gw0 43 exit
  """

const crash_lives = """
  build 7, worker gw0, pid 41: started 2 tests, then crashed
    passed     a
    no ending  b
  build 7, worker gw0, pid 43: started 1 test, then exited
    skipped    d
  build 7, worker gw1, pid 42: started 1 test, then was never heard from again
    failed     c

  """

fn with_tool(scene: fn()) {
  files = [("logs/ci/7.log", crash_log), ("empty.log", "")]
  scenarios.run(
    main,
    autostart: false,
    files: files.map(x => (x.0, x.1.bytes)),
    other_programs: _ => fake_shell(),
    scene,
  )
}

fn refusal(message: Str) -> CommandResult {
  CommandResult { exit_code: 2, stderr: "ranbefore: {message}\n" }
}

test "lives reads a file, a folder or standard input" with scenarios {
  with_tool(() => {
    expected = CommandResult { stdout: crash_lives }
    expect run_command("lives logs/ci/7.log") == expected
    expect run_command("lives logs") == expected
    expect run_command("lives -", input: crash_log.replace("\n", "\r\n")) == expected
  })
}

test "lives can be narrowed to a build, a worker or a test" with scenarios {
  with_tool(() => {
    expect run_command("lives logs --build 7 --worker gw1").stdout.lines()
      == crash_lives.lines()[5..]
    expect run_command("lives logs --test b").stdout.lines() == crash_lives.lines()[..3]
    expect run_command("lives logs --build 8") == refusal("no process matches those options")
    expect run_command("lives logs --test z") == refusal("the logs have no test named z")
  })
}

test "lives keeps each build's processes together" with scenarios {
  with_tool(() => {
    log = "@ranbefore 1 w 5 boot\n@ranbefore 2 w 5 boot\n@ranbefore 1 x 5 boot\n"
    expect run_command("lives -", input: log).stdout.lines().map(line => "{line.cut(':').0}")
      == ["build 1, worker w, pid 5", "build 1, worker x, pid 5", "build 2, worker w, pid 5"]
  })
}

test "lives shows a worker's processes in the order they ran, if an ID comes back" with scenarios {
  with_tool(() => {
    log = [(5, "a"), (6, "b"), (5, "c")].map(
      ((pid, name)) => "@ranbefore 1 w {pid} boot\n@ranbefore 1 w {pid} start {name}\n"
    )
    shown = run_command("lives -", input: log.join("")).stdout
    expect shown.lines().filter_map(line => line.strip_prefix("  no ending  ")) == ["a", "b", "c"]
  })
}

test "damage is located, the rest is still shown, and the exit code is 1" with scenarios {
  with_tool(() => {
    write_file("logs/more.log", "hello\n@ranbefore 8 gw0 41 start\n")
    expect run_command("lives logs/ empty.log") == CommandResult {
      exit_code: 1,
      stdout: crash_lives,
      stderr: "ranbefore: logs/more.log:2: the event names no test\n"
        + "ranbefore: no events in 1 of the 3 logs\n",
    }
  })
}

test "warnings after the first 20 are counted" with scenarios {
  with_tool(() => {
    warnings = run_command("lives logs -", input: "@ranbefore ?\n".repeat(23)).stderr
    expect warnings.lines()[20..] == ["ranbefore: and 3 more damaged lines"]
    for count in [20, 21] {
      expect run_command("lives logs -", input: "@ranbefore ?\n".repeat(count)).stderr.lines().size
        == count
    }
  })
}

test "a log can't send control codes to the terminal" with scenarios {
  with_tool(() => {
    shown = run_command("lives -", input: "@ranbefore 7\u{1b} w 1 start \u{1b}[2J\n").stdout
    expect shown.contains("[2J") and not shown.contains("\u{1b}")
  })
}

test "input that can't be used is refused" with scenarios {
  with_tool(() => {
    expect run_command("lives logs gone") == refusal("gone: no such file or folder")
    expect run_command("lives empty.log")
      == refusal("the logs show no worker process (--help says which lines are read)")
    expect run_command("lives").exit_code == 2
  })
}

// Returns the lines of the report after its summary.
fn suspects(builds: [Str], options: Str = "") -> Text {
  ran = run_command("suspects - {options}", input: log_of(builds))
  expect ran.exit_code == 0 and ran.stderr == ""
  ran.stdout.lines()[2..].join("\n")
}

test "a report shows each suspect's counts" with scenarios {
  with_tool(() => {
    log = log_of(["p q v!", "p q v?", "v | v~", "v p"])
    expect run_command("suspects - --alternatives 0", input: log).stdout == """
      Read 4 builds, 5 worker processes and 10 test runs.

      v: 1 failed, 2 passed, 1 no ending, 1 skipped
        suspect 1: p
          weak evidence, may be chance: 3 for, 0 against
          after it    1 failed  0 passed  1 no ending  0 skipped
          without it  0 failed  2 passed  0 no ending  1 skipped
        or else 1 more test with much the same evidence (see --alternatives)
        orderings to try, each in a new process:
          passes alone?       v
          fails?              p v
          or only with help?  p q v
        shortest failure after suspect 1: run 3 of build 1, worker w, pid 5

      """
  })
}

test "separate causes are numbered, and alternatives follow them" with scenarios {
  with_tool(() => {
    builds = times(10, "p v!") + times(6, "q r v!") + times(20, "v")
    expect suspects(builds) == """
      v: 16 failed, 20 passed
        suspect 1: p
          strong evidence: 30 for, 6 against
          after it    10 failed   0 passed
          without it   6 failed  20 passed
        suspect 2: q
          strong evidence: 26 for, 10 against
          after it     6 failed   0 passed
          without it  10 failed  20 passed
        or else: r
          strong evidence: 26 for, 10 against
          after it     6 failed   0 passed
          without it  10 failed  20 passed
        without any numbered suspect: 0 failed, 20 passed
        orderings to try, each in a new process:
          passes alone?       v
          fails?              p v
          fails?              q v
          fails?              r v
          or only with help?  q r v
        shortest failure after suspect 1: run 2 of build 1, worker w, pid 5
        shortest failure after suspect 2: run 3 of build 11, worker w, pid 5
      """
  })
}

test "a report says why a test has no suspect" with scenarios {
  with_tool(() => {
    expect suspects(["p v!"])
      .ends_with("no suspect: it never passed, so there's nothing to compare")
    expect suspects(["v!", "p v"])
      .ends_with("no suspect: no earlier test is linked to its failures")
    expect suspects(["p v!"], "--test p") == "p: 0 failed, 1 passed\n  no suspect: it never failed"
    expect suspects(["p v?", "v"]).ends_with("add --no-ending-fails)")
    expect suspects(["p v?", "v"], "--no-ending-fails").contains("suspect 1: p")
    expect run_command("suspects -", input: log_of(["v"])).stdout
      .ends_with("No test failed or was left without an ending.\n")
  })
}

test "a report on hostile names has no control codes" with scenarios {
  with_tool(() => {
    expect not suspects(["p\u{1b} v\u{1b}!", "v\u{1b}"]).contains("\u{1b}")
  })
}

test "a copy of a log doesn't add to the counts" with scenarios {
  with_tool(() => {
    twice = run_command("suspects logs logs")
    expect twice.stdout == run_command("suspects logs").stdout and twice.exit_code == 1
  })
}

test "a cleaner is shown under its suspect" with scenarios {
  with_tool(() => {
    expect suspects(["p v!", "c p v!", "p c v", "c v", "v"]) == """
      v: 2 failed, 3 passed
        suspect 1: p
          weak evidence, may be chance: 4 for, 1 against
          after it    2 failed  1 passed
          without it  0 failed  2 passed
          cleaner 1.1: c
            weak evidence, may be chance: 3 for, 0 against
            with it between     0 failed  1 passed
            without it between  2 failed  0 passed
        orderings to try, each in a new process:
          passes alone?  v
          fails?         p v
          passes again?  p c v
        shortest failure after suspect 1: run 2 of build 1, worker w, pid 5
      """
  })
}

test "cleaners are numbered within their suspect" with scenarios {
  with_tool(() => {
    round: List<Str> = ["p v!", "p v!", "p v!", "p v!", "q v!", "q v!", "q c v", "q d v"]
    builds = (round + times(9, "c d v")).repeat(12)
    expect suspects(builds).lines().filter(line => line.starts_with("    cleaner"))
      == ["    cleaner 2.1: c", "    cleaner 2.2: d"]
  })
}

test "more alternatives can be asked for" with scenarios {
  with_tool(() => {
    expect suspects(["a b c d e v!", "v"]).count("or else:") == 2
    expect suspects(["a b c d e v!", "v"], "--alternatives 4").count("or else:") == 4
  })
}

test "an ordering is safe to paste into a shell" with scenarios {
  with_tool(() => {
    expect suspects(["$(p) v[1]!", "v[1]"]).contains("  '$(p)' 'v[1]'\n")
  })
}

test "a cleaner comes before its suspect's alternatives" with scenarios {
  with_tool(() => {
    shown = suspects(["p q v!", "p q c v", "v"])
    expect (try shown.find_bytes("cleaner 1.1: c")) < (try shown.find_bytes("or else: q"))
  })
}

test "no test is accused across a restart whose line is damaged" with scenarios {
  restart = each("boot@ranbefore 1 x 6 boot", "boot.")
  with_tool(() => {
    events: List<Str> = ["start a", "pass a", restart, "start v", "fail v"]
    log = events.map(event => "@ranbefore 1 w 5 {event}\n").join("") + log_of(["v"])
    ran = run_command("suspects -", input: log)
    expect ran.exit_code == 1 and ran.stderr.lines().size == 1 and ran.stderr.contains(":3: ")
    expect ran.stdout.lines()[2..]
      == ["v: 1 failed, 1 passed", "  no suspect: no earlier test is linked to its failures"]
  })
}

test "no test is accused across a restart whose marker is torn" with scenarios {
  with_tool(() => {
    log = """
      @ranbefore 1 w 5 start a
      @ranbefore 1 w 5 pass a
      @ranbefore@ranbefore 1 x 6 boot
       1 w 5 boot
      @ranbefore 1 w 5 start v
      @ranbefore 1 w 5 fail v

      """
    ran = run_command("suspects -", input: log + log_of(["v"]))
    expect ran.stdout.lines()[2..]
      == ["v: 1 failed, 1 passed", "  no suspect: no earlier test is linked to its failures"]
    expect ran.exit_code == 1 and ran.stderr.lines().size == 1 and ran.stderr.contains(":4: ")
  })
}

test "a log that stops in the middle of a name doesn't charge another test" with scenarios {
  with_tool(() => {
    ran = run_command("suspects -", input: log_of(["t1"]) + "@ranbefore 1 gw0 41 start t1")
    expect ran.stdout.ends_with("No test failed or was left without an ending.\n")
    expect ran.exit_code == 1 and ran.stderr.lines().size == 1 and ran.stderr.contains(":3: ")
  })
}

test "a log that stops at any byte shows just what really ran" with scenarios {
  log = log_of(["t1 t12! t123~"]).replace("\n", each("\n", "\r\n"))
  whole: List<Str> = ["passed     t1", "failed     t12", "skipped    t123"]
  with_tool(() => {
    for size in 0..=log.size {
      shown = run_command("lives -", input: log[..size]).stdout
      runs = shown.lines().filter(line => line.starts_with("  "))
      expect runs.size == (log[..size].count("\n") + 1) / 2
      for at, run in runs {
        has_ended = log[..size].lines().get(2 * at + 1)?.trim() == log.lines()[2 * at + 1]
        name = whole[at].last_bytes(at + 2)
        expect run.trim() == if has_ended { whole[at] } else { "no ending  {name}" }
      }
    }
  })
}

fn report_on_damage(builds: [Str], options: Str = "") -> Text {
  write_file("ci.log", log_of(builds))
  ran = run_command("suspects ci.log {options}")
  expect ran.exit_code == 1 and ran.stderr.contains("ci.log")
  ran.stdout
}

test "a stray line doesn't make a suspect of a test that ran before every run" with scenarios {
  builds = times(20, "p v! exit") + times(20, "p stray v exit")

  with_tool(() => {
    expect report_on_damage(builds) == """
      Read 40 builds, 60 worker processes and 80 test runs.

      v: 20 failed, 20 passed
        no suspect: no earlier test is linked to its failures

      """
  })
}

test "a failure after a suspect and a cut is in a row of its own" with scenarios {
  builds = times(6, "p v! exit") + times(6, "v p exit") + times(2, "p stray v! exit")

  with_tool(() => {
    expect report_on_damage(builds) == """
      Read 14 builds, 16 worker processes and 28 test runs.

      v: 8 failed, 6 passed
        suspect 1: p
          strong evidence: 12 for, 0 against
          after it    6 failed  0 passed
          without it  0 failed  6 passed
          not known   2 failed  0 passed
        orderings to try, each in a new process:
          passes alone?  v
          fails?         p v
        shortest failure after suspect 1: run 2 of build 1, worker w, pid 5

      """
  })
}

test "a cut costs nothing before a restart, or for a test that's named after it" with scenarios {
  builds = times(6, "p v! exit")
    + times(3, "v p exit")
    + times(1, "p stray | v exit")
    + times(1, "p # crash v exit")
    + times(1, "| stray v p exit")
    + times(1, "p stray p v! exit")

  with_tool(() => {
    expect report_on_damage(builds) == """
      Read 13 builds, 17 worker processes and 27 test runs.

      v: 7 failed, 6 passed
        suspect 1: p
          strong evidence: 13 for, 0 against
          after it    7 failed  0 passed
          without it  0 failed  6 passed
        orderings to try, each in a new process:
          passes alone?  v
          fails?         p v
        shortest failure after suspect 1: run 2 of build 1, worker w, pid 5

      """
  })
}

test "every kind of cut leaves a run not known, however it ended" with scenarios {
  builds = times(6, "p v! exit")
    + times(6, "v p exit")
    + times(1, "| # pass:p v! exit")
    + times(1, "p stray a stray v exit")
    + times(1, "p? v~ exit")
    + times(1, "p # v? crash")

  with_tool(() => {
    expect report_on_damage(builds, "--test v") == """
      Read 16 builds, 21 worker processes and 32 test runs.

      v: 7 failed, 7 passed, 1 no ending, 1 skipped
        suspect 1: p
          strong evidence: 12 for, 0 against
          after it    6 failed  0 passed  0 no ending  0 skipped
          without it  0 failed  6 passed  0 no ending  0 skipped
          not known   1 failed  1 passed  1 no ending  1 skipped
        orderings to try, each in a new process:
          passes alone?  v
          fails?         p v
        shortest failure after suspect 1: run 2 of build 1, worker w, pid 5

      """
  })
}

test "failures that a suspect may explain don't make a second suspect" with scenarios {
  builds = times(12, "p v! exit") + times(12, "v p q exit") + times(6, "p stray q v! exit")

  with_tool(() => {
    expect report_on_damage(builds) == """
      Read 30 builds, 36 worker processes and 78 test runs.

      v: 18 failed, 12 passed
        suspect 1: p
          strong evidence: 24 for, 0 against
          after it    12 failed   0 passed
          without it   0 failed  12 passed
          not known    6 failed   0 passed
        orderings to try, each in a new process:
          passes alone?  v
          fails?         p v
        shortest failure after suspect 1: run 2 of build 1, worker w, pid 5

      """
  })
}

test "a run that's not known for one suspect can be without another" with scenarios {
  builds = times(12, "p v! exit")
    + times(6, "q v! exit")
    + times(12, "v p q exit")
    + times(2, "p stray v! exit")
    + times(1, "q stray v! exit")

  with_tool(() => {
    expect report_on_damage(builds) == """
      Read 33 builds, 36 worker processes and 78 test runs.

      v: 21 failed, 12 passed
        suspect 1: p
          strong evidence: 24 for, 7 against
          after it    12 failed   0 passed
          without it   7 failed  12 passed
          not known    2 failed   0 passed
        suspect 2: q
          strong evidence: 18 for, 14 against
          after it     6 failed   0 passed
          without it  14 failed  12 passed
          not known    1 failed   0 passed
        without any numbered suspect: 0 failed, 12 passed
        orderings to try, each in a new process:
          passes alone?  v
          fails?         p v
          fails?         q v
        shortest failure after suspect 1: run 2 of build 1, worker w, pid 5
        shortest failure after suspect 2: run 2 of build 13, worker w, pid 5

      """
  })
}

test "a cleaner's rows add up to the runs that are known to be after its suspect" with scenarios {
  builds = times(10, "p v? crash")
    + times(3, "p c v exit")
    + times(10, "v p exit")
    + times(1, "p stray c v exit")
    + times(1, "p c stray v exit")
    + times(1, "p stray v? crash")

  with_tool(() => {
    expect report_on_damage(builds, "--no-ending-fails") == """
      Read 26 builds, 29 worker processes and 57 test runs.

      v: 0 failed, 15 passed, 11 no ending
        suspect 1: p
          strong evidence: 20 for, 3 against
          after it    0 failed   3 passed  10 no ending
          without it  0 failed  10 passed   0 no ending
          not known   0 failed   2 passed   1 no ending
          cleaner 1.1: c
            strong evidence: 13 for, 0 against
            with it between     0 failed  3 passed   0 no ending
            without it between  0 failed  0 passed  10 no ending
        orderings to try, each in a new process:
          passes alone?  v
          fails?         p v
          passes again?  p c v
        shortest failure after suspect 1: run 2 of build 1, worker w, pid 5

      """
  })
}

// Any of three variants of price breaks both of receipt.
fn price_and_receipt() -> Text {
  var polluted = List<Text>(), clean = List<Text>()
  for receipt in ["receipt[1]", "receipt[2]"] {
    for price in ["price[eur]", "price[usd]", "price[gbp]"] {
      polluted.push("{price} {receipt}!")
      clean.push("{receipt} {price}")
    }
  }

  log_of((polluted + clean).map(build => build[..]))
}

test "--merge-params makes one finding of a test's variants" with scenarios {
  with_tool(() => {
    expect run_command("suspects - --merge-params", input: price_and_receipt()) == CommandResult {
      stdout: """
        Read 12 builds, 12 worker processes and 24 test runs.

        receipt: 6 failed, 6 passed
          suspect 1: price
            strong evidence: 12 for, 0 against
            after it    6 failed  0 passed
            without it  0 failed  6 passed
          orderings to try, each in a new process:
            passes alone?  receipt
            fails?         price receipt
          shortest failure after suspect 1: run 2 of build 1, worker w, pid 5

        """,
    }
  })
}

test "without --merge-params, each variant is a test of its own" with scenarios {
  with_tool(() => {
    expect run_command("suspects - --test receipt[1]", input: price_and_receipt()).stdout == """
      Read 12 builds, 12 worker processes and 24 test runs.

      receipt[1]: 3 failed, 3 passed
        suspect 1: price[eur]
          weak evidence, may be chance: 4 for, 2 against
          after it    1 failed  0 passed
          without it  2 failed  3 passed
        or else: price[gbp]
          weak evidence, may be chance: 4 for, 2 against
          after it    1 failed  0 passed
          without it  2 failed  3 passed
        or else: price[usd]
          weak evidence, may be chance: 4 for, 2 against
          after it    1 failed  0 passed
          without it  2 failed  3 passed
        orderings to try, each in a new process:
          passes alone?  'receipt[1]'
          fails?         'price[eur]' 'receipt[1]'
          fails?         'price[gbp]' 'receipt[1]'
          fails?         'price[usd]' 'receipt[1]'
        shortest failure after suspect 1: run 2 of build 1, worker w, pid 5

      """
  })
}

// Each test fails in a build of its own. `totals` begin the findings, in order.
fn expect_merged_failures(names: [Str], totals: [Str]) {
  var log = ""
  for build, name in names {
    log.add("@ranbefore {build} w 5 start {name}\n@ranbefore {build} w 5 fail {name}\n")
  }

  summary = "Read {names.size.with_noun("build", "builds")}, "
    + "{names.size.with_noun("worker process", "worker processes")} "
    + "and {names.size.with_noun("test run", "test runs")}.\n"
  why = "  no suspect: it never passed, so there's nothing to compare"
  with_tool(() => {
    expect run_command("suspects - --merge-params", input: log).stdout
      == summary + totals.map(total => "\n{total} failed, 0 passed\n{why}\n").join("")
  })
}

test "a merged report has only short names, and is in their order" with scenarios {
  expect_merged_failures(
    ["t[eur]", "t  [a[0]]", "t[]", "t", "[slow] t[a]", "t[a]x", "t]", "m.py::T::u[a b][c]"],
    ["t: 4", "[slow] t[a]: 1", "m.py::T::u: 1", "t[a]x: 1", "t]: 1"],
  )
}

test "tests with brackets in their paths aren't merged with each other" with scenarios {
  var log = ""
  for build in 1..=12 {
    page = "app/[id]/page > renders [{if build % 2 == 1 { "dark" } else { "light" }}]"
    cart = "app/[slug]/cart > totals [{if build % 2 == 1 { "eur" } else { "usd" }}]"
    (first, second, ending) = if build <= 6 { (page, cart, "fail") } else { (cart, page, "pass") }
    for event in ["start {first}", "pass {first}", "start {second}", "{ending} {second}"] {
      log.add("@ranbefore {build} w 5 {event}\n")
    }
  }

  command = "suspects - --merge-params --test 'app/[slug]/cart > totals [eur]'"
  with_tool(() => {
    expect run_command(command, input: log) == CommandResult {
      stdout: """
        Read 12 builds, 12 worker processes and 24 test runs.

        app/[slug]/cart > totals: 6 failed, 6 passed
          suspect 1: app/[id]/page > renders
            strong evidence: 12 for, 0 against
            after it    6 failed  0 passed
            without it  0 failed  6 passed
          orderings to try, each in a new process:
            passes alone?  'app/[slug]/cart > totals'
            fails?         'app/[id]/page > renders' 'app/[slug]/cart > totals'
          shortest failure after suspect 1: run 2 of build 1, worker w, pid 5

        """,
    }
  })
}

test "only the pairs at a name's end are dropped, if its brackets pair up" with scenarios {
  expect_merged_failures(
    ["t[a] [b[0]]", "t[a][b]", "t[[]", "t[a]b]", "u[1]x[a]", "u[1]x", "u[2]x [a]", "[id]/page [a]"],
    ["t: 4", "u[1]x: 2", "[id]/page [a]: 1", "u[2]x: 1"],
  )
}

test "--merge-params shortens the name given to --test" with scenarios {
  builds: List<Str> = [
    "p[0] v[0]!", "p[1] v[1]!", "p[2] v[2]!", "p[3] v[3]!",
    "v[0]", "v[1]", "v[2]", "v[3]", "other[1]!",
  ]

  with_tool(() => {
    expect suspects(builds, "--merge-params --test {each("v", "v[0]", "'v[not in the logs]'")}")
      == """
        v: 4 failed, 4 passed
          suspect 1: p
            weak evidence, may be chance: 8 for, 0 against
            after it    4 failed  0 passed
            without it  0 failed  4 passed
          orderings to try, each in a new process:
            passes alone?  v
            fails?         p v
          shortest failure after suspect 1: run 2 of build 1, worker w, pid 5
        """
    expect run_command("suspects - --merge-params --test refund[1]", input: price_and_receipt())
      == refusal("the logs have no test named refund")
  })
}

test "a merged cleaner has to follow the last of its suspect's variants" with scenarios {
  builds: List<Str> = [
    "p[0] v[0]!",
    "p[1] v[1]!",
    "p[2] v[2]!",
    "p[3] v[3]!",
    "p[4] v[4]!",
    "p[0] reset[a] p[1] v[0]!",
    "p[0] reset[a] v[0]",
    "p[1] reset[b] v[1]",
    "p[2] reset[c] v[2]",
    "v[0]",
    "v[1]",
    "v[2]",
    "v[3]",
    "v[4]",
    "v[5]",
    "v[6]",
    "v[7]",
    "v[8]",
  ]

  with_tool(() => {
    expect suspects(builds, "--merge-params") == """
      v: 6 failed, 12 passed
        suspect 1: p
          strong evidence: 15 for, 3 against
          after it    6 failed  3 passed
          without it  0 failed  9 passed
          cleaner 1.1: reset
            weak evidence, may be chance: 9 for, 0 against
            with it between     0 failed  3 passed
            without it between  6 failed  0 passed
        orderings to try, each in a new process:
          passes alone?  v
          fails?         p v
          passes again?  p reset v
        shortest failure after suspect 1: run 2 of build 1, worker w, pid 5
      """
  })
}

test "a merged test isn't its own suspect" with scenarios {
  builds = times(5, "v[a] v[b]!") + times(5, "v[b] v[a]")
  with_tool(() => {
    expect suspects(builds, "--merge-params")
      == "v: 5 failed, 15 passed\n  no suspect: no earlier test is linked to its failures"
  })
}

test "a merged test has its variants' runs, however they ended" with scenarios {
  builds: List<Str> = [
    "p[0] v[0]?", "p[1] v[1]?", "p[2] v[2]?", "p v[0]!", "p[0] v[9]~",
    "v[0]", "v[1]", "v[2]", "v[3]", "v[4]",
  ]

  with_tool(() => {
    expect suspects(builds, "--merge-params --no-ending-fails") == """
      v: 1 failed, 5 passed, 3 no ending, 1 skipped
        suspect 1: p
          strong evidence: 9 for, 0 against
          after it    1 failed  0 passed  3 no ending  1 skipped
          without it  0 failed  5 passed  0 no ending  0 skipped
        orderings to try, each in a new process:
          passes alone?  v
          fails?         p v
        shortest failure after suspect 1: run 2 of build 1, worker w, pid 5
      """
  })
}

test "variants that fail in a row are one streak" with scenarios {
  builds = ["p[0] {"v[1]! v[2]! v[3]! ".repeat(4)}"[..]] + times(12, "v[1]")
  with_tool(() => {
    expect suspects(builds, "--merge-params").lines()[1..3]
      == ["  suspect 1: p", "    weak evidence, may be chance: 24 for, 0 against"]
  })
}

test "one variant's ending doesn't end another's run, or hide the cut there" with scenarios {
  builds = times(6, "p[1] v[1]! exit")
    + times(6, "v[2] p[2] exit")
    + times(1, "v[1]? pass:v[2] exit")
    + times(1, "p[1]? pass:p[2] v[1]! exit")

  with_tool(() => {
    expect report_on_damage(builds, "--merge-params --test v") == """
      Read 14 builds, 15 worker processes and 27 test runs.

      v: 7 failed, 6 passed, 1 no ending
        suspect 1: p
          strong evidence: 12 for, 0 against
          after it    6 failed  0 passed  0 no ending
          without it  0 failed  6 passed  1 no ending
          not known   1 failed  0 passed  0 no ending
        orderings to try, each in a new process:
          passes alone?  v
          fails?         p v
        shortest failure after suspect 1: run 2 of build 1, worker w, pid 5

      """
  })
}

test "lives and confirm don't take --merge-params" with scenarios {
  command = each("lives logs", "confirm logs --test c --runner !")
  with_tool(() => {
    ran = run_command("{command} --merge-params")
    expect ran.exit_code == 2 and ran.stdout == "" and ran.stderr.contains("--merge-params")
  })
}

// If there are variants, they're merged. Returns the report.
fn expect_model_agrees(
  steps: [(Source, Step)],
  no_ending_fails: Bool,
  variants: [Variant] = [],
) -> Text {
  for at, log in model.logs_of(steps, variants) { write_file("model/{at}.log", log) }
  var command = "suspects model --test v"
  if no_ending_fails { command += " --no-ending-fails" }
  if not variants.is_empty() { command += " --merge-params" }
  ran = run_command(command)
  model.expect_report(ran.stdout, steps, variants, no_ending_fails)

  damaged = model.damaged_lines(steps, variants)
  named = ran.stderr.lines().filter_map(line => line.strip_prefix("ranbefore: model/"))
  expect named.map(warning => "{warning.cut(' ').0}")
    == damaged.first_items(20).map(((log, number)) => "{log}.log:{number}:")
  expect ran.exit_code == if ran.stdout.is_empty() { 2 } else { u8(damaged.size > 0) }
  ran.stdout
}

test "a report and its warnings agree with a model" (steps: List<(Source, Step)>) with scenarios {
  with_tool(() => {
    for no_ending_fails in [false, true] { _ = expect_model_agrees(steps, no_ending_fails) }
  })
}

test "a merged report agrees with the model, and ranks as if the logs had short names" (
  steps: List<(Source, Step)>,
  variants: [Variant; 5],
  no_ending_fails: Bool,
) with scenarios {
  with_tool(() => {
    merged = expect_model_agrees(steps, no_ending_fails, variants)

    // Where an ending is another variant's, the logs would say something else with short names.
    if model.damaged_lines(steps, variants) == model.damaged_lines(steps, []) {
      expect merged == expect_model_agrees(steps, no_ending_fails)
    }
  })
}

test "a report with every kind of line agrees with the model" with scenarios {
  steps: List<(Source, Step)> = [
    (:first, :pollutes(:a)),
    (:other_worker, :passes(:c)),
    (:first, :stray),
    (:other_worker, :passes(:a)),
    (:other_worker, :die_after(:b)),
    (:first, :pass_after(:a, :c)),
    (:other_build, :pollutes(:b)),
    (:other_build, :pollutes(:b)),
    (:copy_of_first, :fail_after(:c)),
    (:other_build, :fails_once(:v)),
    (:other_build, :pass_after_cut(:a)),
  ]

  with_tool(() => {
    no_ending_fails = each(false, true)
    plain = expect_model_agrees(steps, no_ending_fails)
    report = run_command("suspects model").stdout
    expect report.contains("suspect 2")
      and report.contains("cleaner")
      and report.contains("not known")
    expect expect_model_agrees(steps, no_ending_fails, [:simple, :nested, :plain]) == plain
  })
}

// Stands for the shell and a runner. The command is "broken", "verbose", or how v ends after a test
// whose name begins with p, which is "hang" or a mark from ./shorthand, such as "!".
fn fake_shell() -> u8 {
  words = Env.args().map(word => "{word}")
  if words[1].contains("set -n") {
    return if words[1].ends_with(")") { 2 } else { 0 }
  }

  effect = words[2].cut(' ').0
  earlier = words[4..words.size - 1]
  mark = if earlier.any(name => name.starts_with("p")) { effect } else { "" }
  if effect == "broken" { return io.report(127, "broken: not found") }
  if effect == "verbose" { io.print_error("running {words[4..].join("")}") }

  io.write_stdout(log_of(["{earlier.join(" ")} v{mark.replace("hang", "?")}"])) catch _ { return 1 }
  if mark == "hang" { _ = tasks.sleep(24h) }
  3
}

fn run_confirm(builds: [Str], options: Str = "--runner !") -> CommandResult {
  run_command("confirm - --test v {options}", input: log_of(builds))
}

test "confirm prints what the trials showed, and logs each of them" with scenarios {
  with_tool(() => {
    expect run_confirm(["a p b v!"], "--runner ! --tries 1") == CommandResult {
      stdout: """
        v alone: 0 failed, 1 passed
        from run 4 of build 1, worker w, pid 5:
          confirmed: p v
          in full: 1 failed, 0 passed
          without p: 0 failed, 1 passed

        """,
      stderr: """
        ranbefore: trial 1, alone: passed
        ranbefore: trial 2, after 3 tests: failed
        ranbefore: trial 3, after 1 test: passed
        ranbefore: trial 4, after 2 tests: failed
        ranbefore: trial 5, after 1 test: failed
        ranbefore: trial 6, alone: passed

        """,
    }
  })
}

test "a failure with nothing before it takes no more trials than the test alone" with scenarios {
  with_tool(() => {
    ran = run_confirm(["v v!"])
    expect ran.stdout.ends_with("  not reproduced: 0 failed, 3 passed\n")
    expect ran.stderr.lines().size == 3
  })
}

test "a trial that's skipped or has no ending hasn't failed" with scenarios {
  with_tool(() => {
    expect run_confirm(["p v!"], "--runner ~").stdout
      .ends_with("  not reproduced: 0 failed, 0 passed, 3 skipped\n")
    expect run_confirm(["p v!"], "--runner ?").stdout
      .ends_with("  not reproduced: 0 failed, 0 passed, 3 no ending\n")
  })
}

test "a trial is stopped after 600 seconds, or as --timeout says" with scenarios {
  (option, timeout) = each(("", 600s), ("--timeout 7", 7s))
  with_tool(() => {
    began = Clock.now()
    ran = run_confirm(["p v?"], "--runner hang --no-ending-fails {option}")
    expect ran.stdout.contains("  confirmed: p v\n  in full: 0 failed, 0 passed, 3 no ending\n")
    expect ran.stderr.lines()[5..] == [
      "ranbefore: trial 6, after 1 test, stopped at the timeout: no ending",
      "ranbefore: trial 7, alone: passed",
      "ranbefore: trial 8, alone: passed",
      "ranbefore: trial 9, alone: passed",
    ]
    expect timeout * 3 <= Clock.now() - began < timeout * 3 + 1s
  })
}

test "confirm shows hostile names as the report does" with scenarios {
  with_tool(() => {
    expect run_confirm(["p\u{1b} v!"]).stdout.lines()[2..] == [
      `  confirmed: p"$(printf '\033')" v`,
      "  in full: 3 failed, 0 passed",
      "  without p\u{fffd}: 0 failed, 3 passed",
    ]
  })
}

test "confirm refuses what it can't try, before it runs anything" with scenarios {
  with_tool(() => {
    expect run_confirm(["p"]) == refusal("the logs have no test named v")
    expect run_confirm(["p v?", "v"]) == refusal("v never failed in the logs")
    expect run_command("confirm - --test=-v --runner !", input: log_of(["-v!"]))
      == refusal("the runner could take the test -v as an option")

    two_causes = times(10, "p v!") + times(6, "-q v!") + times(20, "v")
    expect run_confirm(two_causes) == refusal("the runner could take the test -q as an option")
    for options in ["", "--runner ! --tries 0", "--runner ! --timeout 0"] {
      expect run_confirm(["p v!"], options).exit_code == 2
    }

    expect Exec.calls.all(words => words[0] != "/bin/sh")
    expect run_confirm(["p v! -x", "-x p v!"]).exit_code == 0
  })
}

test "confirm refuses if the very first trial is void" with scenarios {
  with_tool(() => {
    ran = run_confirm(["p v!"], "--runner broken")
    expect ran.exit_code == 2 and ran.stdout == ""
    expect ran.stderr.lines() == [
      "broken: not found",
      "ranbefore: trial 1, alone: void: its output shows no test starting",
      "ranbefore: the first trial was void, so check --runner",
    ]
  })
}

fn expect_confirm_agrees(steps: [(Source, Step)], no_ending_fails: Bool) {
  for at, log in model.logs_of(steps) { write_file("model/{at}.log", log) }
  options = "model --test v {if no_ending_fails { "--no-ending-fails" } else { "" }}"
  report = run_command("suspects {options}")
  ran = run_command("confirm {options} --runner verbose --tries 1")
  tried: List<Text> = ran.stderr.lines().filter_map(line => line.strip_prefix("running "))

  expect model.Confirmation { printed: ran.stdout, tried }
    == model.confirmation(report.stdout, steps, no_ending_fails)
  expect ran.exit_code == if tried.is_empty() { 2 } else { report.exit_code }
  expect ran.stderr.starts_with(report.stderr)
}

test "confirm replays the failures that a model does" (steps: List<(Source, Step)>) with scenarios {
  with_tool(() => {
    for no_ending_fails in [false, true] { expect_confirm_agrees(steps, no_ending_fails) }
  })
}
