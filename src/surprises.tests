import ./changes { classify }
import ./samples { Place, Sample, file, generated, tree }
import ./snapshots { Entry }

fn surprising_paths(rehearsed: [(Str, Entry)], real: [(Str, Entry)]) -> Text {
  start = tree([("a", file("a"))])
  compare(classify(start, tree(rehearsed)), classify(start, tree(real)))
    .map(surprise => surprise.path)
    .join(" ")
}

test "the same results at different times are no surprise" {
  rehearsed = [("a", file("new", time: 1)), ("b", file("b", time: 1))]
  real = [("a", file("new", time: 2)), ("b", file("b", time: 2))]
  expect surprising_paths(rehearsed, real) == ""
}

test "a change that only one run made is a surprise" {
  expect surprising_paths([("a", file("a"))], []) == "a"
  expect surprising_paths([], [("a", file("a"))]) == "a"
}

test "an edit with other contents or another mode is a surprise" {
  real = each(file("2"), file("1", mode: 0o600))
  expect surprising_paths([("a", file("1"))], [("a", real)]) == "a"
}

test "a rename to another name is a surprise" {
  expect surprising_paths([("b", file("a"))], [("c", file("a"))]) == "a b c"
}

test "with no surprise, the two runs left the same folder" (
  start: List<(Place, Sample)>,
  both: List<(Place, Sample)>,
  only_real: (Place, Sample),
) {
  (before, rehearsed, real) = (generated(start), generated(both), generated(both + [only_real]))
  if compare(classify(before, rehearsed), classify(before, real)).is_empty() {
    for place in Place.all {
      expect rehearsed.get(place.path)?.state == real.get(place.path)?.state
    }
  }
}
