// Writes what the trials showed as text for people, for the `confirm` command.
import ./bench { Row }
import ./evidence { Place }
import ./history { History }
import ./lives { TestId }
import ./shrink { Conclusion }
import ./wording { cells, place_text, shell_words }

fn row_text(row: Row) -> Text {
  counts = cells(row.ran, row.ran).join(", ")
  if row.void > 0 { "{counts}, {row.void} void" } else { counts }
}

pub fn alone_text(history: History, victim: TestId, row: Row) -> Text {
  "{history.safe_name(victim)} alone: {row_text(row)}\n"
}

pub fn conclusion_text(
  history: History,
  victim: TestId,
  failure: Place,
  conclusion: Conclusion,
) -> Text {
  var text = "from {place_text(history, failure)}:\n"
  match conclusion {
    :not_reproduced(row) => text.add("  not reproduced: {row_text(row)}\n")
    :reproduced(shrunk) => {
      verdict = if shrunk.is_confirmed { "confirmed" } else { "not confirmed" }
      text.add("  {verdict}: {shell_words(history, shrunk.earlier + [victim])}\n")
      text.add("  in full: {row_text(shrunk.in_full)}\n")
      for at, test in shrunk.earlier {
        text.add("  without {history.safe_name(test)}: {row_text(shrunk.without[at])}\n")
      }
    }
    :inconclusive(alone_again) => {
      text.add("  alone again: {row_text(alone_again)}\n")
      text.add("  no conclusion: the runner may have to reset what tests leave behind\n")
    }
  }

  text
}
