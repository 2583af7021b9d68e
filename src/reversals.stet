// What it takes to reverse a run.
import ./changes { Changes }
import ./snapshots { Entries, Entry, folders_above }

// What was at a path before the run, and what the run left there. None means that nothing was.
pub data Sides { before: Entry?, left: Entry? }

// The paths that the run changed.
pub type Reversal = Map<Text, Sides>

pub fn of(changes: Changes, before: Entries, left: Entries) -> Reversal {
  claim every path: Text {
    result.get(path) == if changes.has(path) { some(sides_at(path, before, left)) } else { none }
  }

  var reversal = Reversal()
  for path, _ in changes { reversal[path] = sides_at(path, before, left) }
  reversal
}

fn sides_at(path: Str, before: Entries, left: Entries) -> Sides {
  Sides { before: before.get(path), left: left.get(path) }
}

// Returns the paths that were edited, renamed or deleted, and the folders above them.
pub fn paths_to_keep(reversal: Reversal) -> Set<Text> {
  var kept = Set<Text>.of([""])
  for path, sides in reversal {
    if sides.before is none { continue }
    kept.add(path)
    kept.extend(folders_above(path))
  }

  kept
}
