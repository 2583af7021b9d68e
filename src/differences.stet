// Compares two maps by path: the changes of two runs, or two looks at one folder.

// Returns each path that only one of the maps has, or that they have different values for.
pub fn between<T: Equal>(first: Map<Text, T>, second: Map<Text, T>) -> List<Text> {
  claim every path: Text { result.has(path) == (first.get(path) != second.get(path)) }

  paths = first.keys().filter(path => first.get(path) != second.get(path))
    + second.keys().filter(path => not first.has(path))
  paths.sorted()
}

test "a path is listed once, whichever side has it" {
  first = Map<Text, Int>.of_pairs([("same", 1), ("other", 1), ("only first", 1)])
  second = Map<Text, Int>.of_pairs([("only second", 1), ("other", 2), ("same", 1)])
  expect between(first, second) == ["only first", "only second", "other"]
  expect between(first, first) == []
}
