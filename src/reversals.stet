// What it takes to reverse a run.
import ./changes { Changes }
import ./snapshots { Entries, Entry, folders_above }

// What was at a path before the run, and what the run left there. None means that nothing was.
pub data Sides { before: Entry?, left: Entry? }

// The paths that the run changed.
pub type Reversal = Map<Text, Sides>

pub fn of(changes: Changes, before: Entries, left: Entries) -> Reversal {
  claim every path: Text {
    result.get(path) == if changes.has(path) { some(sides_at(path, before, left)) } else { none }
  }

  var reversal = Reversal()
  for path, _ in changes { reversal[path] = sides_at(path, before, left) }
  reversal
}

fn sides_at(path: Str, before: Entries, left: Entries) -> Sides {
  Sides { before: before.get(path), left: left.get(path) }
}

// Returns the paths that were edited, renamed or deleted, and the folders above them.
pub fn paths_to_keep(reversal: Reversal) -> Set<Text> {
  var kept = Set<Text>.of([""])
  for path, sides in reversal {
    if sides.before is none { continue }
    kept.add(path)
    kept.extend(folders_above(path))
  }

  kept
}

// Whether going from one to the other would be no change.
pub spec fn are_alike(first: Entry?, second: Entry?) -> Bool {
  first?.state == second?.state
    and (first?.state.contents is some(:folder) or first?.modified == second?.modified)
}

pub fn is_unchanged(was: Entry?, now: Entry?) -> Bool {
  claim result == are_alike(was, now)

  entry = was else return now is none
  now is some(later) and not entry.is_edited_in(later)
}

// Returns the run's paths that aren't as they were before it, with each folder before what's in it.
pub fn not_back(reversal: Reversal, now: Entries) -> List<Text> {
  claim every path: Text {
    result.has(path)
      == (reversal.get(path) is some(sides) and not are_alike(sides.before, now.get(path)))
  }

  reversal.keys().filter(path => not is_unchanged(reversal[path].before, now.get(path))).sorted()
}

// A folder's owner, attributes and mode can't be put back in one step. This says whether a folder
// has a mix of what it had and what the run left, and nothing newer.
pub fn Sides.is_part_way(self, now: Entry?) -> Bool {
  (some(before), some(left), some(mixed)) =
    (@before?.state, @left?.state, now?.state) else return false
  [before, left, mixed].all(state => state.contents is :folder)
    and mixed != before
    and mixed != left
    and [before, left].any(side => side.user == mixed.user and side.group == mixed.group)
    and [before, left].any(side => side.mode % 0o1000 == mixed.mode % 0o1000)
    and [before, left].any(side => side.mode / 0o1000 == mixed.mode / 0o1000)
    and mixed.attributes.all(found => before.attributes.has(found) or left.attributes.has(found))
}

// Returns the paths that stop an undo, in order. `begun` has those that an earlier undo was at work
// on when it stopped.
pub fn obstacles(reversal: Reversal, now: Entries, begun: Set<Text> = Set()) -> List<Text> {
  pending = not_back(reversal, now)
  edited = pending.filter(path => {
    not is_unchanged(reversal[path].left, now.get(path))
      and not (begun.has(path) and reversal[path].is_part_way(now.get(path)))
  })

  later = now.keys().filter(path => {
    not reversal.has(path) and folders_above(path).any(above => has_to_go(above, reversal))
  })

  missing = pending
    .filter(path => reversal[path].before is not none)
    .flat_map(path => folders_above(path))
    .filter(above => not reversal.has(above) and not is_folder(now.get(above)))

  var paths = edited + later + missing
  paths.sort()
  paths.dedup()
  paths
}

// Whether an undo would have to remove a folder that's at this path.
fn has_to_go(path: Str, reversal: Reversal) -> Bool {
  reversal.get(path) is some(sides) and not is_folder(sides.before)
}

pub fn is_folder(entry: Entry?) -> Bool { entry?.state.contents is some(:folder) }
