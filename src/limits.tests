import ./changes { classify }
import ./samples { entry, file, folder, tree }

// One change of each class, and a second deletion.
fn sample_changes() -> Changes {
  before = [("in/edited", file("1")), ("in/old", file("o")), ("in/x", file("x")), ("y", file("y"))]
  after = [("in/edited", file("2")), ("new", file("o")), ("in/made", file("m"))]
  classify(tree(before), tree(after))
}

fn exact(scope: [Text]) -> Limits {
  parsed = Scope.parse(scope) catch e { panic("{e}") }
  Limits { scope: parsed, additions: 1, edits: 1, renames: 1, deletions: 2 }
}

test "a count may reach its limit, and not pass it" {
  (limits, changes) = (exact(["."]), sample_changes())
  expect limits.breaches(changes) == []
  expect Limits { ..limits, additions: 0 }.breaches(changes) == [:over_limit(:additions, 1, 0)]
  expect Limits { ..limits, edits: 0 }.breaches(changes) == [:over_limit(:edits, 1, 0)]
  expect Limits { ..limits, renames: 0 }.breaches(changes) == [:over_limit(:renames, 1, 0)]
  expect Limits { ..limits, deletions: 1 }.breaches(changes) == [:over_limit(:deletions, 2, 1)]
}

test "both ends of a rename have to be in the scope" {
  expect exact(["in"]).breaches(sample_changes()) == [:out_of_scope("new"), :out_of_scope("y")]
  expect exact(["in/[emx]*", "new", "y"]).breaches(sample_changes()) == [:out_of_scope("in/old")]
}

test "doing nothing fits any limits" {
  expect Limits { scope: Scope.parse([]) }.breaches(Changes()) == []
}

type Thing = nothing | file | link | folder | private_folder | full_folder

// The same thing under another name is a rename.
fn tree_of(a: Thing, b: Thing) -> Entries {
  var entries = Entries()
  for (name, thing) in [("a", a), ("b", b)] {
    entries[name] = match thing {
      :nothing => continue
      :file => file("1")
      :link => entry(:link("."))
      :folder | :full_folder => folder()
      :private_folder => entry(:folder, mode: 0o700)
    }

    if thing is :full_folder { entries["{name}/file"] = file("1") }
  }

  entries
}

test "a pattern that ends in a slash allows any change but one to a file or a link at the top" {
  before = tree_of(each(Thing.all), each(Thing.all))
  after = tree_of(each(Thing.all), each(Thing.all))
  changes = classify(before, after)
  outside = ["a", "b"].filter(name => {
    changes.has(name)
      and [before, after].any(
        entries => entries.get(name)?.state.contents is some(:file(_) | :link(_))
      )
  })

  for pattern in ["*/", "**/", "./?/", `{a,b}/`] {
    limits = Limits { ..exact([copy pattern]), additions: 4, edits: 4, renames: 4, deletions: 4 }
    expect limits.breaches(changes) == outside.map(name => Breach.out_of_scope(name))
    expect Limits { ..limits, scope: Scope.parse([pattern.trim_suffix("/")]) }.breaches(changes)
      == []
  }
}
