// Tests `suspects --merge-params`.
import server/scenarios { CommandResult, run_command }
import ../main { refusal, report_on_damage, suspects, with_tool }
import ../shorthand { log_of, times }

// Any of three variants of price breaks both of receipt.
fn price_and_receipt() -> Text {
  var polluted = List<Text>(), clean = List<Text>()
  for receipt in ["receipt[1]", "receipt[2]"] {
    for price in ["price[eur]", "price[usd]", "price[gbp]"] {
      polluted.push("{price} {receipt}!")
      clean.push("{receipt} {price}")
    }
  }

  log_of((polluted + clean).map(build => build[..]))
}

test "--merge-params makes one finding of a test's variants" with scenarios {
  with_tool(() => {
    expect run_command("suspects - --merge-params", input: price_and_receipt()) == CommandResult {
      stdout: """
        Read 12 builds, 12 worker processes and 24 test runs.

        receipt: 6 failed, 6 passed
          suspect 1: price
            strong evidence: 12 for, 0 against
            after it    6 failed  0 passed
            without it  0 failed  6 passed
          orderings to try, each in a new process:
            passes alone?  receipt
            fails?         price receipt
          shortest failure after suspect 1: run 2 of build 1, worker w, pid 5

        """,
    }
  })
}

test "without --merge-params, each variant is a test of its own" with scenarios {
  with_tool(() => {
    expect run_command("suspects - --test receipt[1]", input: price_and_receipt()).stdout == """
      Read 12 builds, 12 worker processes and 24 test runs.

      receipt[1]: 3 failed, 3 passed
        suspect 1: price[eur]
          weak evidence, may be chance: 4 for, 2 against
          after it    1 failed  0 passed
          without it  2 failed  3 passed
        or else: price[gbp]
          weak evidence, may be chance: 4 for, 2 against
          after it    1 failed  0 passed
          without it  2 failed  3 passed
        or else: price[usd]
          weak evidence, may be chance: 4 for, 2 against
          after it    1 failed  0 passed
          without it  2 failed  3 passed
        orderings to try, each in a new process:
          passes alone?  'receipt[1]'
          fails?         'price[eur]' 'receipt[1]'
          fails?         'price[gbp]' 'receipt[1]'
          fails?         'price[usd]' 'receipt[1]'
        shortest failure after suspect 1: run 2 of build 1, worker w, pid 5

      """
  })
}

// Each test fails in a build of its own. `totals` begin the findings, in order.
fn expect_merged_failures(names: [Str], totals: [Str]) {
  var log = ""
  for build, name in names {
    log.add("@ranbefore {build} w 5 start {name}\n@ranbefore {build} w 5 fail {name}\n")
  }

  summary = "Read {names.size.with_noun("build", "builds")}, "
    + "{names.size.with_noun("worker process", "worker processes")} "
    + "and {names.size.with_noun("test run", "test runs")}.\n"
  why = "  no suspect: it never passed, so there's nothing to compare"
  with_tool(() => {
    expect run_command("suspects - --merge-params", input: log).stdout
      == summary + totals.map(total => "\n{total} failed, 0 passed\n{why}\n").join("")
  })
}

test "a merged report has only short names, and is in their order" with scenarios {
  expect_merged_failures(
    ["t[eur]", "t  [a[0]]", "t[]", "t", "[slow] t[a]", "t[a]x", "t]", "m.py::T::u[a b][c]"],
    ["t: 4", "[slow] t[a]: 1", "m.py::T::u: 1", "t[a]x: 1", "t]: 1"],
  )
}

test "tests with brackets in their paths aren't merged with each other" with scenarios {
  var log = ""
  for build in 1..=12 {
    page = "app/[id]/page > renders [{if build % 2 == 1 { "dark" } else { "light" }}]"
    cart = "app/[slug]/cart > totals [{if build % 2 == 1 { "eur" } else { "usd" }}]"
    (first, second, ending) = if build <= 6 { (page, cart, "fail") } else { (cart, page, "pass") }
    for event in ["start {first}", "pass {first}", "start {second}", "{ending} {second}"] {
      log.add("@ranbefore {build} w 5 {event}\n")
    }
  }

  command = "suspects - --merge-params --test 'app/[slug]/cart > totals [eur]'"
  with_tool(() => {
    expect run_command(command, input: log) == CommandResult {
      stdout: """
        Read 12 builds, 12 worker processes and 24 test runs.

        app/[slug]/cart > totals: 6 failed, 6 passed
          suspect 1: app/[id]/page > renders
            strong evidence: 12 for, 0 against
            after it    6 failed  0 passed
            without it  0 failed  6 passed
          orderings to try, each in a new process:
            passes alone?  'app/[slug]/cart > totals'
            fails?         'app/[id]/page > renders' 'app/[slug]/cart > totals'
          shortest failure after suspect 1: run 2 of build 1, worker w, pid 5

        """,
    }
  })
}

test "only the pairs at a name's end are dropped, if its brackets pair up" with scenarios {
  expect_merged_failures(
    ["t[a] [b[0]]", "t[a][b]", "t[[]", "t[a]b]", "u[1]x[a]", "u[1]x", "u[2]x [a]", "[id]/page [a]"],
    ["t: 4", "u[1]x: 2", "[id]/page [a]: 1", "u[2]x: 1"],
  )
}

test "--merge-params shortens the name given to --test" with scenarios {
  builds: List<Str> = [
    "p[0] v[0]!", "p[1] v[1]!", "p[2] v[2]!", "p[3] v[3]!",
    "v[0]", "v[1]", "v[2]", "v[3]", "other[1]!",
  ]

  with_tool(() => {
    expect suspects(builds, "--merge-params --test {each("v", "v[0]", "'v[not in the logs]'")}")
      == """
        v: 4 failed, 4 passed
          suspect 1: p
            weak evidence, may be chance: 8 for, 0 against
            after it    4 failed  0 passed
            without it  0 failed  4 passed
          orderings to try, each in a new process:
            passes alone?  v
            fails?         p v
          shortest failure after suspect 1: run 2 of build 1, worker w, pid 5
        """
    expect run_command("suspects - --merge-params --test refund[1]", input: price_and_receipt())
      == refusal("the logs have no test named refund")
  })
}

test "a merged cleaner has to follow the last of its suspect's variants" with scenarios {
  builds: List<Str> = [
    "p[0] v[0]!",
    "p[1] v[1]!",
    "p[2] v[2]!",
    "p[3] v[3]!",
    "p[4] v[4]!",
    "p[0] reset[a] p[1] v[0]!",
    "p[0] reset[a] v[0]",
    "p[1] reset[b] v[1]",
    "p[2] reset[c] v[2]",
    "v[0]",
    "v[1]",
    "v[2]",
    "v[3]",
    "v[4]",
    "v[5]",
    "v[6]",
    "v[7]",
    "v[8]",
  ]

  with_tool(() => {
    expect suspects(builds, "--merge-params") == """
      v: 6 failed, 12 passed
        suspect 1: p
          strong evidence: 15 for, 3 against
          after it    6 failed  3 passed
          without it  0 failed  9 passed
          cleaner 1.1: reset
            weak evidence, may be chance: 9 for, 0 against
            with it between     0 failed  3 passed
            without it between  6 failed  0 passed
        orderings to try, each in a new process:
          passes alone?  v
          fails?         p v
          passes again?  p reset v
        shortest failure after suspect 1: run 2 of build 1, worker w, pid 5
      """
  })
}

test "a merged test isn't its own suspect" with scenarios {
  builds = times(5, "v[a] v[b]!") + times(5, "v[b] v[a]")
  with_tool(() => {
    expect suspects(builds, "--merge-params")
      == "v: 5 failed, 15 passed\n  no suspect: no earlier test is linked to its failures"
  })
}

test "a merged test has its variants' runs, however they ended" with scenarios {
  builds: List<Str> = [
    "p[0] v[0]?", "p[1] v[1]?", "p[2] v[2]?", "p v[0]!", "p[0] v[9]~",
    "v[0]", "v[1]", "v[2]", "v[3]", "v[4]",
  ]

  with_tool(() => {
    expect suspects(builds, "--merge-params --no-ending-fails") == """
      v: 1 failed, 5 passed, 3 no ending, 1 skipped
        suspect 1: p
          strong evidence: 9 for, 0 against
          after it    1 failed  0 passed  3 no ending  1 skipped
          without it  0 failed  5 passed  0 no ending  0 skipped
        orderings to try, each in a new process:
          passes alone?  v
          fails?         p v
        shortest failure after suspect 1: run 2 of build 1, worker w, pid 5
      """
  })
}

test "variants that fail in a row are one streak" with scenarios {
  builds = ["p[0] {"v[1]! v[2]! v[3]! ".repeat(4)}"[..]] + times(12, "v[1]")
  with_tool(() => {
    expect suspects(builds, "--merge-params").lines()[1..3]
      == ["  suspect 1: p", "    weak evidence, may be chance: 24 for, 0 against"]
  })
}

test "one variant's ending doesn't end another's run, or hide the cut there" with scenarios {
  builds = times(6, "p[1] v[1]! exit")
    + times(6, "v[2] p[2] exit")
    + times(1, "v[1]? pass:v[2] exit")
    + times(1, "p[1]? pass:p[2] v[1]! exit")

  with_tool(() => {
    expect report_on_damage(builds, "--merge-params --test v") == """
      Read 14 builds, 15 worker processes and 27 test runs.

      v: 7 failed, 6 passed, 1 no ending
        suspect 1: p
          strong evidence: 12 for, 0 against
          after it    6 failed  0 passed  0 no ending
          without it  0 failed  6 passed  1 no ending
          not known   1 failed  0 passed  0 no ending
        orderings to try, each in a new process:
          passes alone?  v
          fails?         p v
        shortest failure after suspect 1: run 2 of build 1, worker w, pid 5

      """
  })
}

test "lives and confirm don't take --merge-params" with scenarios {
  command = each("lives logs", "confirm logs --test c --runner !")
  with_tool(() => {
    ran = run_command("{command} --merge-params")
    expect ran.exit_code == 2 and ran.stdout == "" and ran.stderr.contains("--merge-params")
  })
}
