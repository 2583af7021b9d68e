import ./changes { classify }
import ./samples { file, tree }

// One change of each class, and a second deletion.
fn sample_changes() -> Changes {
  before = [("in/edited", file("1")), ("in/old", file("o")), ("in/x", file("x")), ("y", file("y"))]
  after = [("in/edited", file("2")), ("new", file("o")), ("in/made", file("m"))]
  classify(tree(before), tree(after))
}

fn exact(scope: [Text]) -> Limits {
  parsed = Scope.parse(scope) catch e { panic("{e}") }
  Limits { scope: parsed, additions: 1, edits: 1, renames: 1, deletions: 2 }
}

test "a count may reach its limit, and not pass it" {
  (limits, changes) = (exact(["."]), sample_changes())
  expect limits.breaches(changes) == []
  expect Limits { ..limits, additions: 0 }.breaches(changes) == [:over_limit(:additions, 1, 0)]
  expect Limits { ..limits, edits: 0 }.breaches(changes) == [:over_limit(:edits, 1, 0)]
  expect Limits { ..limits, renames: 0 }.breaches(changes) == [:over_limit(:renames, 1, 0)]
  expect Limits { ..limits, deletions: 1 }.breaches(changes) == [:over_limit(:deletions, 2, 1)]
}

test "both ends of a rename have to be in the scope" {
  expect exact(["in"]).breaches(sample_changes()) == [:out_of_scope("new"), :out_of_scope("y")]
  expect exact(["in/[emx]*", "new", "y"]).breaches(sample_changes()) == [:out_of_scope("in/old")]
}

test "doing nothing fits any limits" {
  expect Limits { scope: Scope.parse([]) }.breaches(Changes()) == []
}
