// Compares `suspects` and `confirm` with ./model, mostly on generated logs.
import server/scenarios { run_command, write_file }
import ../main { with_tool }
import ./model { Source, Step, Variant }

// If there are variants, they're merged. Returns the report.
fn expect_model_agrees(
  steps: [(Source, Step)],
  no_ending_fails: Bool,
  variants: [Variant] = [],
) -> Text {
  for at, log in model.logs_of(steps, variants) { write_file("model/{at}.log", log) }
  var command = "suspects model --test v"
  if no_ending_fails { command += " --no-ending-fails" }
  if not variants.is_empty() { command += " --merge-params" }
  ran = run_command(command)
  model.expect_report(ran.stdout, steps, variants, no_ending_fails)

  damaged = model.damaged_lines(steps, variants)
  named = ran.stderr.lines().filter_map(line => line.strip_prefix("ranbefore: model/"))
  expect named.map(warning => "{warning.cut(' ').0}")
    == damaged.first_items(20).map(((log, number)) => "{log}.log:{number}:")
  expect ran.exit_code == if ran.stdout.is_empty() { 2 } else { u8(damaged.size > 0) }
  ran.stdout
}

test "a report and its warnings agree with a model" (steps: List<(Source, Step)>) with scenarios {
  with_tool(() => {
    for no_ending_fails in [false, true] { _ = expect_model_agrees(steps, no_ending_fails) }
  })
}

test "a merged report agrees with the model, and ranks as if the logs had short names" (
  steps: List<(Source, Step)>,
  variants: [Variant; 5],
  no_ending_fails: Bool,
) with scenarios {
  with_tool(() => {
    merged = expect_model_agrees(steps, no_ending_fails, variants)

    // Where an ending is another variant's, the logs would say something else with short names.
    if model.damaged_lines(steps, variants) == model.damaged_lines(steps, []) {
      expect merged == expect_model_agrees(steps, no_ending_fails)
    }
  })
}

test "a report with every kind of line agrees with the model" with scenarios {
  steps: List<(Source, Step)> = [
    (:first, :pollutes(:a)),
    (:other_worker, :passes(:c)),
    (:first, :stray),
    (:other_worker, :passes(:a)),
    (:other_worker, :die_after(:b)),
    (:first, :pass_after(:a, :c)),
    (:other_build, :pollutes(:b)),
    (:other_build, :pollutes(:b)),
    (:copy_of_first, :fail_after(:c)),
    (:other_build, :fails_once(:v)),
    (:other_build, :pass_after_cut(:a)),
  ]

  with_tool(() => {
    no_ending_fails = each(false, true)
    plain = expect_model_agrees(steps, no_ending_fails)
    report = run_command("suspects model").stdout
    expect report.contains("suspect 2")
      and report.contains("cleaner")
      and report.contains("not known")
    expect expect_model_agrees(steps, no_ending_fails, [:simple, :nested, :plain]) == plain
  })
}

fn expect_confirm_agrees(steps: [(Source, Step)], no_ending_fails: Bool) {
  for at, log in model.logs_of(steps) { write_file("model/{at}.log", log) }
  options = "model --test v {if no_ending_fails { "--no-ending-fails" } else { "" }}"
  report = run_command("suspects {options}")
  ran = run_command("confirm {options} --runner verbose --tries 1")
  tried: List<Text> = ran.stderr.lines().filter_map(line => line.strip_prefix("running "))

  expect model.Confirmation { printed: ran.stdout, tried }
    == model.confirmation(report.stdout, steps, no_ending_fails)
  expect ran.exit_code == if tried.is_empty() { 2 } else { report.exit_code }
  expect ran.stderr.starts_with(report.stderr)
}

test "confirm replays the failures that a model does" (steps: List<(Source, Step)>) with scenarios {
  with_tool(() => {
    for no_ending_fails in [false, true] { expect_confirm_agrees(steps, no_ending_fails) }
  })
}
