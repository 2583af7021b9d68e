import ./samples { Place, Sample, file, folder, generated, tree }

fn summary(before: [(Str, Entry)], after: [(Str, Entry)]) -> Text {
  lines = classify(tree(before), tree(after)).filter_map((path, change) => match change {
    :added(_) => some("+{path}")
    :edited(_, _) => some("~{path}")
    :deleted(_) => some("-{path}")
    :renamed_to(to, _) => some("{path}>{to}")
    :renamed_from(_, _) => none
  })

  lines.sorted().join(" ")
}

test "the four classes" {
  before = [("kept", file("k")), ("edited", file("1")), ("old", file("o")), ("gone", file("g"))]
  after = [("kept", file("k")), ("edited", file("2")), ("new", file("o")), ("made", file("m"))]
  expect summary(before, after) == "+made -gone old>new ~edited"
  expect summary(before, before) == "" and summary([], []) == ""
}

test "a new mode, time or kind is an edit" {
  after = each(file("x", mode: 0o600), file("x", time: 1), folder())
  expect summary([("a", file("x"))], [("a", after)]) == "~a"
}

test "a folder's own time isn't an edit" {
  expect summary([("d", folder())], [("d", folder(time: 1))]) == ""
}

test "a file that's moved and changed is a deletion and an addition" {
  after = each(file("y"), file("x", mode: 0o600), file("x", time: 1))
  expect summary([("a", file("x"))], [("b", after)]) == "+b -a"
}

test "a new empty folder isn't taken for an old one that was removed" {
  expect summary([("2025", folder())], [("2027", folder(time: 1))]) == "+2027 -2025"
}

test "a move over another file is a deletion and an edit, and a swap is two edits" {
  before = [("a", file("1")), ("b", file("2"))]
  expect summary(before, [("b", file("1"))]) == "-a ~b"
  expect summary(before, [("a", file("2")), ("b", file("1"))]) == "~a ~b"
}

test "one new path can't excuse two deletions, nor one old path two additions" {
  twins = [("a", file("x")), ("b", file("x"))]
  expect summary(twins, [("c", file("x"))]) == "-b a>c"
  expect summary([("c", file("x"))], twins) == "+b c>a"
}

test "identical files are paired by name first" {
  twins = [("a", file("x")), ("b", file("x"))]
  expect summary(twins, [("old/b", file("x"))]) == "-a b>old/b"
}

test "no rename is left as a deletion and an addition" (
  first: List<(Place, Sample)>,
  second: List<(Place, Sample)>,
) {
  (before, after) = (generated(first), generated(second))
  changes = classify(before, after)
  for from, one in changes {
    for to, other in changes {
      if one is :deleted(_) and other is :added(_) { expect before[from] != after[to] }
    }
  }
}
