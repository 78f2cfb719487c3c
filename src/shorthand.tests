// Writes logs and histories for tests in a short form. Each text is what one process logs, in a
// build of its own, and each word is one of these:
//
//     a   a!   a~   a?    the test a passes, fails, is skipped or has no ending
//     pass:a              its pass, with no start
//     |   exit   crash    a restart, where | is a boot
//     #                   a damaged line of this process's, which cuts its life
//     stray               a damaged line that could be any process's
import ./history { History }
import ./lives { TestId }

fn events_of(word: Str) -> List<Text> {
  if word.strip_prefix("pass:") is some(name) { return ["pass {name}"] }
  if word.strip_suffix("!") is some(name) { return ["start {name}", "fail {name}"] }
  if word.strip_suffix("~") is some(name) { return ["start {name}", "skip {name}"] }
  if word.strip_suffix("?") is some(name) { return ["start {name}"] }
  match word {
    "|" => ["boot"]
    "exit" | "crash" => [word]
    "#" => ["garbled"]
    else => ["start {word}", "pass {word}"]
  }
}

pub fn log_of(builds: [Str]) -> Text {
  var log = ""
  for build, words in builds {
    for word in words.words() {
      if word == "stray" {
        log.add("@ranbefore oops\n")
      } else {
        for event in events_of(word) { log.add("@ranbefore {build + 1} w 5 {event}\n") }
      }
    }
  }

  log
}

pub fn times(count: Size, build: Str) -> List<Str> { List.filled(count, build) }

pub fn history_of(builds: [Str]) -> History {
  var reader = history.Reader()
  log = log_of(builds)
  for line in log.lines() { _ = reader.add_line(line) }
  reader.finish()
}

pub fn id(history: History, name: Str) -> TestId {
  history.find_test(name) else panic("the example has no test {name}")
}
