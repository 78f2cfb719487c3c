// Lists what each worker ran, for the `lives` command.
import ./history { History, WorkerLife }
import ./lives { TestId }

// Which lives to list. A field that's none allows them all.
pub data Filter { build: Text?, worker: Text?, test: TestId? }

fn Filter.allows(self, each: WorkerLife) -> Bool {
  (@build is none or @build == each.process.build)
    and (@worker is none or @worker == each.process.worker)
    and (@test is none or each.life.runs.any(run => @test == run.test))
}

// Returns the positions of the lives to list, with each build's together, and each worker's in
// the order in which they began.
pub fn select(history: History, filter: Filter) -> List<Int> {
  var builds = Map<Str, Map<Str, List<Int>>>()
  for at, each in history.lives {
    if not filter.allows(each) { continue }
    edit workers = builds.get_or_insert(each.process.build, Map())
    workers.get_or_insert(each.process.worker, []).push(at)
  }

  var selected = List<Int>()
  for _, workers in builds {
    for _, positions in workers {
      selected.append(positions.sorted_by(at => history.lives[at].time))
    }
  }

  selected
}

pub fn describe(history: History, each: WorkerLife) -> Text {
  count = each.life.runs.size.with_noun("test", "tests")
  var text = "{each.process.label()}: started {count}, then {each.life.end.label}\n"
  for run in each.life.runs {
    text.add("  {run.outcome.label.pad_end(9)}  {history.safe_name(run.test)}\n")
  }

  text
}
