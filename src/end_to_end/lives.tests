// Tests what `lives` lists, and in what order.
import server/scenarios { run_command }
import ../main { crash_lives, refusal, with_tool }

test "lives can be narrowed to a build, a worker or a test" with scenarios {
  with_tool(() => {
    expect run_command("lives logs --build 7 --worker gw1").stdout.lines()
      == crash_lives.lines()[5..]
    expect run_command("lives logs --test b").stdout.lines() == crash_lives.lines()[..3]
    expect run_command("lives logs --build 8") == refusal("no process matches those options")
    expect run_command("lives logs --test z") == refusal("the logs have no test named z")
  })
}

test "lives keeps each build's processes together" with scenarios {
  with_tool(() => {
    log = "@ranbefore 1 w 5 boot\n@ranbefore 2 w 5 boot\n@ranbefore 1 x 5 boot\n"
    expect run_command("lives -", input: log).stdout.lines().map(line => "{line.cut(':').0}")
      == ["build 1, worker w, pid 5", "build 1, worker x, pid 5", "build 2, worker w, pid 5"]
  })
}

test "lives shows a worker's processes in the order they ran, if an ID comes back" with scenarios {
  with_tool(() => {
    log = [(5, "a"), (6, "b"), (5, "c")].map(
      ((pid, name)) => "@ranbefore 1 w {pid} boot\n@ranbefore 1 w {pid} start {name}\n"
    )
    shown = run_command("lives -", input: log.join("")).stdout
    expect shown.lines().filter_map(line => line.strip_prefix("  no ending  ")) == ["a", "b", "c"]
  })
}

test "a log can't send control codes to the terminal" with scenarios {
  with_tool(() => {
    shown = run_command("lives -", input: "@ranbefore 7\u{1b} w 1 start \u{1b}[2J\n").stdout
    expect shown.contains("[2J") and not shown.contains("\u{1b}")
  })
}
