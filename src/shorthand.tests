// Writes logs and histories for tests in a short form. Each text is the life of one process, in
// a build of its own, and each word is a test: "a" passes, "a!" fails, "a~" is skipped and "a?" has
// no ending. A "|" restarts the process, and a "#" is a damaged line, which cuts its life.
import ./history { History }
import ./lives { TestId }

pub fn log_of(builds: [Str]) -> Text {
  var log = ""
  for build, words in builds {
    prefix = "@ranbefore {build + 1} gw0 41"
    for word in words.words() {
      if word == "#" {
        log.add("{prefix} garbled\n")
        continue
      }

      name = word.trim_suffix("!").trim_suffix("~").trim_suffix("?")
      log.add(if word == "|" { "{prefix} boot\n" } else { "{prefix} start {name}\n" })
      match word[name.size..] {
        "!" => log.add("{prefix} fail {name}\n")
        "~" => log.add("{prefix} skip {name}\n")
        "" if word != "|" => log.add("{prefix} pass {name}\n")
        else => {}
      }
    }
  }

  log
}

pub fn times(count: Size, build: Str) -> List<Str> { List.filled(count, build) }

pub fn history_of(builds: [Str]) -> History {
  var reader = history.Reader()
  log = log_of(builds)
  for line in log.lines() { _ = reader.add_line(line) }
  reader.finish()
}

pub fn id(history: History, name: Str) -> TestId {
  history.find_test(name) else panic("the example has no test {name}")
}
