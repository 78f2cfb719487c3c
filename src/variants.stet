// Treats the variants of a parametrized test, such as test_price[eur], as one test.
//
// This comes after the lives are rebuilt. If names were shortened as they're read, one variant's
// ending could end another's run, and hide the cut between them.
import ./history { History, WorkerLife }
import ./lives { Life, Run, TestId }

pub fn short_name(name: Str) -> Str {
  if name.starts_with("[") or not name.ends_with("]") { return name }
  (before, some(_)) = name.cut('[') else return name
  before.trim_end_chars(" ")
}

// Returns each short name once, and for each of `names` the position of its short name.
fn shorten(names: [Text]) -> (List<Text>, List<TestId>) {
  var ids = Map<Text, TestId>(), short_ids = List<TestId>()
  for name in names {
    next = TestId(ids.size)
    short_ids.push(ids.get_or_insert(short_name(name), next))
  }

  (ids.keys(), short_ids)
}

// Returns the same lives, with every test under its short name.
pub fn merge(history: History) -> History {
  (names, short_ids) = shorten(history.names)
  var merged = List<WorkerLife>()
  for each in history.lives {
    runs = each.life.runs.map(run => Run { ..run, test: short_ids[run.test] })
    cut = each.life.cut.map(cut => cut.renamed(short_ids, merged.last()?.life.cut))
    life = Life { ..each.life, runs, cut }
    merged.push(WorkerLife { process: each.process, life, time: each.time })
  }

  History { names, lives: merged }
}
