// Entries for the tests of the rules, and disks for the tests that need one.
import sha256
import system { FakeDisk, FileTime }
import ./snapshots { Contents, Entries, Entry, State }

pub fn entry(contents: Contents, mode: Int = 0o644, time: Int = 0) -> Entry {
  state = State { contents, mode, user: 1, group: 1 }
  Entry { state, modified: FileTime.from_seconds(time) }
}

pub fn file(text: Str, mode: Int = 0o644, time: Int = 0) -> Entry {
  entry(:file(sha256.sha256(text)), mode, time)
}

pub fn folder(time: Int = 0) -> Entry { entry(:folder, 0o755, time) }

pub fn tree(pairs: [(Str, Entry)]) -> Entries {
  Map.of(pairs, ((path, found)) => (copy path, found))
}

// Each file holds its own path.
pub fn disk_with(paths: [Text]) -> FakeDisk {
  var disk = FakeDisk.new()
  for path in paths { disk.files[path] = path.bytes }
  disk
}

// There are few of these, so that generated trees often share paths and entries.
pub table Place | path: Str {
  a             | "a"
  b             | "b"
  logs_a        | "logs/a"
  logs_b        | "logs/b"
}

pub type Sample = one | two | touched | private | folder | later_folder

pub fn generated(items: [(Place, Sample)]) -> Entries {
  var entries = Entries()
  for (place, sample) in items {
    entries[place.path] = match sample {
      :one => file("one")
      :two => file("two")
      :touched => file("one", time: 1)
      :private => file("one", mode: 0o600)
      :folder => folder()
      :later_folder => folder(time: 1)
    }
  }

  entries
}
