// Treats the variants of a parametrized test, such as test_price[eur], as one test.
//
// This comes after the lives are rebuilt. If names were shortened as they're read, one variant's
// ending could end another's run, and hide the cut between them.
import ./cuts
import ./history { History, WorkerLife, keeps_stretches_together }
import ./lives { Life, Run, TestId }

// How many brackets are open before this position.
spec fn depth(name: [u8], at: Int) -> Int {
  name[..at].count(byte => byte == '[') - name[..at].count(byte => byte == ']')
}

spec fn pairs_up(name: [u8]) -> Bool {
  depth(name, name.size) == 0 and every at in 0..=name.size { depth(name, at) >= 0 }
}

// The byte is outside every pair of brackets, and isn't a space.
spec fn is_own_text(name: [u8], at: Int) -> Bool {
  depth(name, at) == 0 and name[at] is not '[' | ' '
}

// Returns none if the name's brackets don't pair up.
fn end_of_own_text(name: [u8]) -> Size? {
  claim (result is not none) == pairs_up(name)
  claim if result is some(end) {
    end <= name.size
      and (end == 0 or is_own_text(name, end - 1))
      and every at in end..name.size { not is_own_text(name, at) }
  }

  var open = 0, end: Size = 0
  for at, byte in name {
    // `open` is the depth here, and no bracket so far has closed too early.
    invariant open == depth(name, at) and every done in 0..=at { depth(name, done) >= 0 }

    match byte {
      '[' => open += 1
      ']' => open -= 1
      else => if open == 0 and byte != ' ' { end = at + 1 }
    }

    prove open == depth(name, at + 1)
    if open < 0 { return none }
  }

  if open == 0 { end } else { none }
}

pub fn short_name(name: Str) -> Str {
  // Nothing outside the brackets is lost, so tests that differ there are never merged.
  claim result.bytes.is_prefix_of(name.bytes)
  claim if pairs_up(name.bytes) {
    every at in result.size..name.size { not is_own_text(name.bytes, at) }
  }

  claim if name.bytes.find('[') is some(bracket) and bracket > 0 and name.bytes.last() == ']' {
    if pairs_up(name.bytes) {
      result.is_empty() or is_own_text(name.bytes, result.size - 1)
    } else {
      result.size <= bracket
        and result.bytes.last() != ' '
        and every at in result.size..bracket { name[at] == ' ' }
    }
  } else {
    result == name
  }

  if name.starts_with("[") or not name.ends_with("]") { return name }
  if end_of_own_text(name) is some(end) { return name[..end] }
  (before, some(_)) = name.cut('[') else return name
  before.trim_end_chars(" ")
}

spec fn has_no_repeats(names: [Text]) -> Bool {
  every i in 0..names.size {
    every j in 0..i { names[i] != names[j] }
  }
}

// Returns each short name once, and for each of `names` the position of its short name.
fn shorten(names: [Text]) -> (List<Text>, List<TestId>) {
  claim result.1.size == names.size and has_no_repeats(result.0)
  claim every test, name in names { result.0.get(result.1[test]) == short_name(name) }

  var ids = Map<Text, TestId>(), short_ids = List<TestId>()
  for done, name in names {
    invariant every at, entry in ids.entry_list() { entry.value == at }
    invariant short_ids.size == done
      and every test in 0..done { ids.keys().get(short_ids[test]) == short_name(names[test]) }

    next = TestId(ids.size)
    short_ids.push(ids.get_or_insert(short_name(name), next))
  }

  (ids.keys(), short_ids)
}

// The two are the same life, with each run in its place, and the tests have their new IDs.
spec fn has_same_runs(new: WorkerLife, was: WorkerLife, new_ids: [TestId]) -> Bool {
  new.process == was.process
    and new.life.runs.size == was.life.runs.size
    and every at, run in was.life.runs {
      new_ids.get(run.test) == new.life.runs[at].test and new.life.runs[at].outcome == run.outcome
    }
}

fn rename(all: [WorkerLife], new_ids: [TestId]) -> List<WorkerLife> {
  claim result.size == all.size
    and every at, each in all { has_same_runs(result[at], each, new_ids) }
  claim if keeps_stretches_together(all) {
    every at, each in all { cuts.is_renamed(result[at].life.cut, each.life.cut, new_ids) }
  }

  var renamed = List<WorkerLife>()
  for each in all {
    runs = each.life.runs.map(run => Run { ..run, test: new_ids[run.test] })
    cut = each.life.cut.map(cut => cut.renamed(new_ids, renamed.last()?.life.cut))
    life = Life { ..each.life, runs, cut }
    renamed.push(WorkerLife { process: each.process, life, time: each.time })
  }

  renamed
}

// The merged history's `test` is what the logged one's `variant` goes by.
spec fn is_variant(logged: History, variant: TestId, merged: History, test: TestId) -> Bool {
  variant < logged.names.size and merged.names.get(test) == short_name(logged.names[variant])
}

// Returns the same lives, with every test under its short name.
pub fn merge(history: History) -> History {
  // Each run is kept once, in its place and with its outcome, under its short name.
  claim has_no_repeats(result.names) and result.lives.size == history.lives.size
  claim every i, each in history.lives {
    runs = result.lives[i].life.runs
    result.lives[i].process == each.process
      and runs.size == each.life.runs.size
      and every at, run in each.life.runs {
        runs[at].outcome == run.outcome and is_variant(history, run.test, result, runs[at].test)
      }
  }

  // A cut hides a test just if it hid one of its variants.
  claim if keeps_stretches_together(history.lives) {
    every i, each in history.lives {
      every test: TestId {
        cuts.is_hidden(result.lives[i].life.cut, test) == any variant: TestId {
          cuts.is_hidden(each.life.cut, variant) and is_variant(history, variant, result, test)
        }
      }
    }
  }

  (names, short_ids) = shorten(history.names)
  History { names, lives: rename(history.lives, short_ids) }
}
