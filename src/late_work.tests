import ./samples { file, folder, tree }
import ./snapshots { FileId }

const script_ended = 10

fn stamps(paths: [Text], times: [(Str, Int)]) -> Map<Text, Stamp> {
  var found = Map<Text, Stamp>()
  for inode, path in paths {
    time = times.first_where(((changed, _)) => changed == path)?.1 else 0
    id = FileId { device: 1, inode }
    found[path] = Stamp { id, hard_links: 1, changed: FileTime.from_seconds(time) }
  }

  found
}

// The folder had logs and logs/a, and now has new and new/b too. Some have these change times.
fn late_paths(times: [(Str, Int)]) -> List<Text> {
  left = tree([
    ("", folder()),
    ("logs", folder()),
    ("logs/a", file("a")),
    ("new", folder()),
    ("new/b", file("b", time: 99)),
  ])
  timeline = Timeline {
    at_start: stamps(["", "logs", "logs/a"], []),
    script_ended: FileTime.from_seconds(script_ended),
    at_last: stamps(left.keys(), times),
  }

  (left.keys() + ["deleted"]).filter(path => timeline.is_late(path, left))
}

test "what the script wrote isn't late, even at its last moment or with a date to come" {
  expect late_paths([("", 10), ("logs/a", 10), ("new", 10), ("new/b", 10)]) == []
}

test "a file that has changed since is late, and doesn't make its neighbors so" {
  expect late_paths([("", 11), ("logs", 11), ("logs/a", 11)]) == ["logs/a"]
  expect late_paths([("new", 11), ("new/b", 11)]) == ["new/b"]
  expect late_paths([("", 11), ("logs", 11)]) == []
}

test "a folder that may have been moved in since is late, with all that's in it" {
  expect late_paths([("", 11), ("new", 11)]) == ["new", "new/b"]
}
