import ./shorthand { history_of, id }

test "a short name has no pairs of brackets or spaces at its end" {
  expect short_name(each("t[eur]", "t [a[0]]", "t  [a]", "t[]", "t[a b][c]", "t[[]", "t")) == "t"
  expect short_name("m.py::T::a b[é]") == "m.py::T::a b"
  expect short_name("t]é[a]") == "t]é"
  expect short_name("t\t [a]") == "t\t"
}

test "pairs that aren't at the end are kept" {
  expect short_name("app/[id]/page > renders [dark]") == "app/[id]/page > renders"
  expect short_name("app/[[...all]]/é[a] [b[0]]") == "app/[[...all]]/é"
  expect short_name("t[a]\t[b]") == "t[a]\t"
}

test "a name whose brackets don't pair up stops at its first" {
  expect short_name(each("t[a]b]", "t[a]b[[]", "t [a]b][[c]")) == "t"
}

test "a name stays whole if it begins with a bracket, or doesn't end in a pair" {
  name = each("[slow] t[a]", "[]", "t[a]x", "t[a", "t]", "t ]", "]", "")
  expect short_name(name) == name
}

test "a run keeps its life, its place and its outcome" {
  merged = merge(history_of(["a[1] b a[2]! | a~ b[1]?", "b[2]"]))
  expect merged.names == ["a", "b"]
  expect merged.lives.map(each => each.life)
    == history_of(["a b a! | a~ b?", "b"]).lives.map(each => each.life)
}

// Returns the tests that are hidden from each life by a cut.
fn hidden(history: History) -> List<Text> {
  history.lives.map(each => {
    history.names
      .filter(name => each.life.cut is some(cut) and cut.hides(id(history, name)))
      .join(" ")
  })
}

test "a cut hides a test once any of its variants has been named" {
  history = history_of(["b[1] a[2]", "a[1] # b[2] a[2] # b[1] | c[1] # a[1]", "b[1] # c[2]"])
  expect hidden(merge(history)) == ["", "", "a", "b a", "", "c", "", "b"]
}
