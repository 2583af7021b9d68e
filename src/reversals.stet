// What it takes to reverse a run.
import ./changes { Changes, describes }
import ./late_work { Timeline }
import ./snapshots { Entries, Entry, folders_above, is_below, is_folder }

// What was at a path before the run, and what the run left there. None means that nothing was.
// With `is_late`, what's in `left` came after the script had ended, and so isn't the run's to undo.
pub data Sides { before: Entry?, left: Entry?, is_late: Bool = false }

// The paths that the run changed.
pub type Reversal = Map<Text, Sides>

// Whether it has each changed path and no other, with the truth about each.
pub spec fn reverses(reversal: Reversal, before: Entries, left: Entries) -> Bool {
  every path: Text {
    match reversal.get(path) {
      some(sides) => sides.before == before.get(path)
        and sides.left == left.get(path)
        and not are_alike(sides.before, sides.left)
      none => are_alike(before.get(path), left.get(path))
    }
  }
}

pub fn of(changes: Changes, before: Entries, left: Entries, timeline: Timeline) -> Reversal {
  claim if describes(changes, before, left) { reverses(result, before, left) }
  claim every path, sides in result { sides.is_late == timeline.is_late(path, left) }

  var reversal = Reversal()
  for path, _ in changes {
    invariant every key: Text {
      reversal.get(key)
        == if changes.has(key) and not _rest.has(key) {
          some(sides_of(key, before, left, timeline))
        } else {
          none
        }
    }

    reversal[path] = sides_of(path, before, left, timeline)
  }

  reversal
}

fn sides_of(path: Str, before: Entries, left: Entries, timeline: Timeline) -> Sides {
  Sides { before: before.get(path), left: left.get(path), is_late: timeline.is_late(path, left) }
}

// Returns the paths that were edited, renamed or deleted, and the folders above them.
pub fn paths_to_keep(reversal: Reversal) -> Set<Text> {
  claim every path, sides in reversal { sides.before is none or result.has(path) }

  var kept = Set<Text>.of([""])
  for path, sides in reversal {
    if sides.before is none { continue }
    kept.add(path)
    kept.extend(folders_above(path))
  }

  kept
}

// Whether going from one to the other would be no change.
pub spec fn are_alike(first: Entry?, second: Entry?) -> Bool {
  first?.state == second?.state
    and (first?.state.contents is some(:folder) or first?.modified == second?.modified)
}

// This goes by the entries alone. The gate's last look is stricter, and compares stamps too.
pub fn is_unedited(was: Entry?, now: Entry?) -> Bool {
  claim result == are_alike(was, now)

  entry = was else return now is none
  now is some(later) and not entry.is_edited_in(later)
}

// Returns the run's paths that aren't as they were before it, with each folder before what's in it.
pub fn not_back(reversal: Reversal, now: Entries) -> List<Text> {
  claim every path: Text {
    result.has(path)
      == (reversal.get(path) is some(sides) and not are_alike(sides.before, now.get(path)))
  }

  reversal.keys().filter(path => not is_unedited(reversal[path].before, now.get(path))).sorted()
}

// A folder's owner, attributes and mode can't be put back in one step. This says whether a folder
// has a mix of what it had and what the run left, and nothing newer.
pub fn Sides.is_part_way(self, now: Entry?) -> Bool {
  (some(before), some(left), some(mixed)) =
    (@before?.state, @left?.state, now?.state) else return false
  [before, left, mixed].all(state => state.is_folder())
    and mixed != before
    and mixed != left
    and [before, left].any(side => side.user == mixed.user and side.group == mixed.group)
    and [before, left].any(side => side.mode % 0o1000 == mixed.mode % 0o1000)
    and [before, left].any(side => side.mode / 0o1000 == mixed.mode / 0o1000)
    and mixed.attributes.all(found => before.attributes.has(found) or left.attributes.has(found))
}

// Whether the run changed this path, and something newer is there now.
spec fn has_later_work(path: Text, reversal: Reversal, now: Entries, begun: Set<Text>) -> Bool {
  reversal.get(path) is some(sides)
    and not are_alike(sides.before, now.get(path))
    and (sides.is_late or not is_as_left(path, sides, now, begun))
}

spec fn is_as_left(path: Text, sides: Sides, now: Entries, begun: Set<Text>) -> Bool {
  are_alike(sides.left, now.get(path)) or (begun.has(path) and sides.is_part_way(now.get(path)))
}

// Whether it isn't the run's, and is below a path that wasn't a folder before the run.
spec fn would_go_with_its_folder(path: Text, reversal: Reversal, now: Entries) -> Bool {
  now.has(path) and not reversal.has(path) and any above, sides in reversal {
    is_below(path, above) and sides.before?.state.contents is not some(:folder)
  }
}

// Whether something has to be put back below this path.
spec fn is_needed(path: Text, reversal: Reversal, now: Entries) -> Bool {
  any below, sides in reversal {
    sides.before is not none
      and not are_alike(sides.before, now.get(below))
      and is_below(below, path)
  }
}

spec fn is_missing_folder(path: Text, reversal: Reversal, now: Entries) -> Bool {
  is_needed(path, reversal, now)
    and not reversal.has(path)
    and now.get(path)?.state.contents is not some(:folder)
}

pub spec fn is_in_the_way(path: Text, reversal: Reversal, now: Entries, begun: Set<Text>) -> Bool {
  has_later_work(path, reversal, now, begun)
    or would_go_with_its_folder(path, reversal, now)
    or is_missing_folder(path, reversal, now)
}

// Returns the paths that stop an undo, in order. `begun` has those that an earlier undo was at work
// on when it stopped.
pub fn obstacles(reversal: Reversal, now: Entries, begun: Set<Text> = Set()) -> List<Text> {
  claim every path: Text {
    result.has(path) == is_in_the_way(path, reversal, now, begun)
  }

  var paths = with_later_work(reversal, now, begun)
    + in_folders_that_go(reversal, now)
    + missing_folders(reversal, now)
  paths.sort()
  paths.dedup()
  paths
}

fn with_later_work(reversal: Reversal, now: Entries, begun: Set<Text>) -> List<Text> {
  claim every path: Text {
    result.has(path) == has_later_work(path, reversal, now, begun)
  }

  not_back(reversal, now).filter(path => {
    sides = reversal[path]
    if sides.is_late { return true }
    not is_unedited(sides.left, now.get(path))
      and not (begun.has(path) and sides.is_part_way(now.get(path)))
  })
}

fn in_folders_that_go(reversal: Reversal, now: Entries) -> List<Text> {
  claim every path: Text {
    result.has(path) == would_go_with_its_folder(path, reversal, now)
  }

  now.keys().filter(path => {
    not reversal.has(path) and folders_above(path).any(above => has_to_go(above, reversal))
  })
}

fn missing_folders(reversal: Reversal, now: Entries) -> List<Text> {
  claim every path: Text { result.has(path) == is_missing_folder(path, reversal, now) }

  needed_folders(reversal, now)
    .keys()
    .filter(path => not reversal.has(path) and not is_folder(now.get(path)))
}

fn needed_folders(reversal: Reversal, now: Entries) -> Set<Text> {
  claim every path: Text { result.has(path) == is_needed(path, reversal, now) }

  var needed = Set<Text>()
  for path, sides in reversal {
    if sides.before is not none and not is_unedited(sides.before, now.get(path)) {
      needed.extend(folders_above(path))
    }
  }

  needed
}

// Whether an undo would have to remove a folder that's at this path.
fn has_to_go(path: Str, reversal: Reversal) -> Bool {
  reversal.get(path) is some(sides) and not is_folder(sides.before)
}
