// Writes the counts, orderings and places that both `suspects` and `confirm` print.
import shlex
import ./evidence { Place, Tally }
import ./history { History }
import ./lives { TestId }

// A column that's 0 for all of a test's runs is left out, apart from failed and passed.
pub fn cells(tally: Tally, total: Tally) -> List<Text> {
  var row: List<Text> = ["{tally.failed} failed", "{tally.passed} passed"]
  if total.no_ending > 0 { row.push("{tally.no_ending} no ending") }
  if total.skipped > 0 { row.push("{tally.skipped} skipped") }
  row
}

// A character that isn't safe to show is left for the shell to make from its bytes.
fn shell_word(name: Str) -> Text {
  var word = "", plain = ""
  for char in name.chars {
    if char.is_unsafe_to_print() {
      if not plain.is_empty() { word.add(shlex.quote(plain)) }
      plain = ""
      escapes = "{char}".bytes.map(byte => "\\{byte.to_radix(8, 3)}").join("")
      word.add("\"$(printf '{escapes}')\"")
    } else {
      plain.push_char(char)
    }
  }

  if plain.is_empty() { word } else { word + shlex.quote(plain) }
}

// The names are quoted for a shell, so that a line can be pasted after a test runner's command.
pub fn shell_words(history: History, tests: [TestId]) -> Text {
  tests.map(test => shell_word(history.name(test))).join(" ")
}

pub fn place_text(history: History, place: Place) -> Text {
  "run {place.at + 1} of {history.lives[place.life].process.label()}"
}
