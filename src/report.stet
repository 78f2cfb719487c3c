// Writes the findings as text for people, for the `suspects` command.
import unicode
import ./accusations { Accusation, Ranking }
import ./causes { Cause }
import ./evidence { Tally }
import ./findings { Finding }
import ./history { History }
import ./verdicts { Policy }
import ./wording { cells, place_text, shell_words }

pub fn summary(history: History) -> Text {
  builds = Set.of(history.lives.map(each => each.process.build[..])).size
  runs = history.lives.sum(each => each.life.runs.size)
  "Read {builds.with_noun("build", "builds")}, "
    + "{history.lives.size.with_noun("worker process", "worker processes")} "
    + "and {runs.with_noun("test run", "test runs")}.\n"
}

fn indented(text: Str, width: Size) -> Text {
  text.lines().map(line => "{" ".repeat(width)}{line}\n").join("")
}

// The words for each kind of accusation.
table Role | after: Str        | without: Str {
  suspect  | "after it"        | "without it"
  cleaner  | "with it between" | "without it between"
}

fn evidence_text(accusation: Accusation, role: Role, total: Tally) -> Text {
  strength = if accusation.is_strong { "strong evidence" } else { "weak evidence, may be chance" }
  var rows: List<List<Text>> = [
    ["{role.after}"] + cells(accusation.evidence.after, total),
    ["{role.without}"] + cells(accusation.evidence.without, total),
  ]

  not_known = accusation.evidence.not_known
  if not_known != Tally {} { rows.push(["not known"] + cells(not_known, total)) }

  "{strength}: {accusation.runs_for} for, {accusation.runs_against} against\n"
    + unicode.format_table(rows, [:left, :right, :right, :right, :right])
}

// `details` are about the best test, so they go under it and before its alternatives.
fn ranking_text(
  history: History,
  ranking: Ranking,
  number: Str,
  role: Role,
  total: Tally,
  details: Str = "",
) -> Text {
  var text = ""
  for at, accusation in ranking.listed {
    heading = if at == 0 { "{role.name} {number}" } else { "or else" }
    text.add("{heading}: {history.safe_name(accusation.test)}\n")
    text.add(indented(evidence_text(accusation, role, total), 2))
    if at == 0 { text.add(indented(details, 2)) }
  }

  if ranking.unlisted > 0 {
    more = ranking.unlisted.with_noun("more test", "more tests")
    text.add("or else {more} with much the same evidence (see --alternatives)\n")
  }

  text
}

fn cause_text(history: History, cause: Cause, number: Int, total: Tally) -> Text {
  var cleaners = ""
  for at, ranking in cause.cleaners {
    cleaners.add(ranking_text(history, ranking, "{number}.{at + 1}", :cleaner, total))
  }

  ranking_text(history, cause.suspects, "{number}", :suspect, total, details: cleaners)
}

fn why_no_suspect(total: Tally, policy: Policy) -> Str {
  if policy.failures(total) == 0 and total.no_ending > 0 {
    "it never failed (to count a run with no ending as a failure, add --no-ending-fails)"
  } else if policy.failures(total) == 0 {
    "it never failed"
  } else if total.passed == 0 {
    "it never passed, so there's nothing to compare"
  } else {
    "no earlier test is linked to its failures"
  }
}

fn orderings_text(history: History, finding: Finding) -> Text {
  rows: List<List<Text>> = finding.orderings().map(ordering => {
    ["{ordering.purpose.question}", shell_words(history, ordering.tests)]
  })

  "orderings to try, each in a new process:\n" + indented(unicode.format_table(rows, []), 2)
}

pub fn describe(history: History, finding: Finding, policy: Policy) -> Text {
  total = finding.total
  var text = "\n{history.safe_name(finding.test)}: {cells(total, total).join(", ")}\n"
  if finding.causes.is_empty() {
    return text + "  no suspect: {why_no_suspect(total, policy)}\n"
  }

  for at, cause in finding.causes {
    text.add(indented(cause_text(history, cause, at + 1, total), 2))
  }

  // With one cause, this would repeat its second row.
  if finding.causes.size > 1 {
    text.add("  without any numbered suspect: {cells(finding.unexplained, total).join(", ")}\n")
  }

  text.add(indented(orderings_text(history, finding), 2))
  for at, cause in finding.causes {
    text.add(
      "  shortest failure after suspect {at + 1}: {place_text(history, cause.shortest_failure)}\n"
    )
  }

  text
}
