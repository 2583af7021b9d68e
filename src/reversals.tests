import system { FileTime }
import ./changes { classify }
import ./samples { entry, file, folder, tree }
import ./snapshots { FileId, Stamp }

fn before_run() -> Entries {
  tree([
    ("", folder()),
    ("gone", file("gone")),
    ("logs", folder()),
    ("logs/old", folder()),
    ("logs/old/a", file("a")),
    ("rates", file("1")),
    ("same", file("same")),
  ])
}

fn after_run() -> Entries {
  tree([
    ("", folder(time: 1)),
    ("logs", folder()),
    ("logs/old", folder(time: 1)),
    ("new", folder()),
    ("new/b", file("b")),
    ("rates", file("2")),
    ("same", file("same")),
  ])
}

fn sample_reversal() -> Reversal {
  time = FileTime.from_seconds(1)
  stamp = Stamp { id: FileId { device: 1, inode: 1 }, hard_links: 1, changed: time }
  stamps = Map.of(after_run().keys(), path => (path, stamp))
  timeline = Timeline { at_start: Map(), script_ended: time, at_last: stamps }
  of(classify(before_run(), after_run()), before_run(), after_run(), timeline)
}

// Returns the obstacles after some later work, in which none removes a path.
fn obstacles_after(work: [(Str, Entry?)]) -> List<Text> {
  var now = after_run()
  for (path, left) in work {
    if left is some(found) { now[path] = found } else { _ = now.swap_remove(path) }
  }

  obstacles(sample_reversal(), now)
}

test "only the paths that aren't back are pending" {
  expect not_back(sample_reversal(), after_run()) == ["gone", "logs/old/a", "new", "new/b", "rates"]
  expect not_back(sample_reversal(), before_run()) == []
}

test "later work elsewhere, and a path that's already back, aren't in the way" {
  expect obstacles(sample_reversal(), before_run()) == []
  expect obstacles_after([]) == []
  expect obstacles_after([("same", none), ("logs/c", file("c")), ("newer", file("n"))]) == []
  expect obstacles_after([("rates", file("1")), ("new/b", none), ("new", folder(time: 9))]) == []
}

test "a path that's neither as it was nor as it was left is in the way" {
  later: Entry? = each(file("3"), file("2", time: 1), file("1", mode: 0o600), folder(), none)
  expect obstacles_after([("rates", later)]) == ["rates"]
}

test "a path that was written late is in the way until it's back" {
  var reversal = sample_reversal()
  for path in ["rates", "new/b"] { reversal[path].is_late = true }
  expect obstacles(reversal, after_run()) == ["new/b", "rates"]
  expect obstacles(reversal, before_run()) == []
}

test "each later path in a folder that would have to go is in the way" {
  expect obstacles_after([("new/c", folder()), ("new/c/d", file("d"))]) == ["new/c", "new/c/d"]
  expect obstacles_after([("gone", folder()), ("gone/c", file("c"))]) == ["gone", "gone/c"]
}

test "each folder that's needed and isn't there is in the way" {
  later: Entry? = each(none, file("x"), entry(:link("new")))
  expect obstacles_after([("logs/old", later)]) == ["logs/old"]
  expect obstacles_after([("logs/old", none), ("logs", later)]) == ["logs", "logs/old"]
}

test "a folder isn't needed for an added path that has gone with it" {
  reversal = Reversal.of_pairs([("logs/done", Sides { before: none, left: file("ran") })])
  expect obstacles(reversal, tree([("", folder())])) == []
}

test "a folder that's part way back is only let by where an undo had begun on it" {
  var left = entry(:folder, mode: 0o700)
  left.state.user = 7
  reversal = Reversal.of_pairs([("logs", Sides { before: folder(), left })])
  (mixed, newer) = (entry(:folder, mode: 0o700), entry(:folder, mode: 0o750))
  expect obstacles(reversal, tree([("logs", mixed)])) == ["logs"]
  expect obstacles(reversal, tree([("logs", mixed)]), Set<Text>.of(["logs"])) == []
  expect obstacles(reversal, tree([("logs", newer)]), Set<Text>.of(["logs"])) == ["logs"]
}
