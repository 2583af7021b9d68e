// Classifies what a run did, from a folder's entries before and after it.
import ./snapshots { Entries, Entry, State, name_of }

// What became of one path. A rename has two paths, and so two of these.
pub type Change =
  | added(State)
  | edited(was: State, now: State)
  | deleted(State)
  | renamed_to(Text, State)
  | renamed_from(Text, State)

// A path is a key, so it can't be in two classes.
pub type Changes = Map<Text, Change>

// Whether the path is a folder wherever it exists, before the run and after it.
pub fn Change.is_of_folder(self) -> Bool {
  match self {
    :edited(was, now) => was.is_folder() and now.is_folder()
    :added(state) | :deleted(state) | :renamed_to(_, state) | :renamed_from(_, state) =>
      state.is_folder()
  }
}

spec fn is_changed(path: Text, before: Entries, after: Entries) -> Bool {
  match (before.get(path), after.get(path)) {
    (some(was), some(now)) =>
      was.state != now.state or (was.state.contents is not :folder and was.modified != now.modified)
    (none, none) => false
    else => true
  }
}

// Whether `from` is gone, and all that it held is at the new path `to`.
spec fn has_moved(from: Text, to: Text, before: Entries, after: Entries) -> Bool {
  before.has(from)
    and not after.has(from)
    and not before.has(to)
    and after.get(to) == before.get(from)
}

spec fn is_true_of(change: Change, path: Text, before: Entries, after: Entries) -> Bool {
  match change {
    :added(now) => not before.has(path) and after.get(path)?.state == now
    :edited(was, now) => before.get(path)?.state == was and after.get(path)?.state == now
    :deleted(was) => before.get(path)?.state == was and not after.has(path)
    :renamed_to(to, was) => has_moved(path, to, before, after) and before.get(path)?.state == was
    :renamed_from(from, now) =>
      has_moved(from, path, before, after) and after.get(path)?.state == now
  }
}

// Whether each end of a rename names the other, so that no path is in two renames.
spec fn are_renames_paired(changes: Changes) -> Bool {
  every path, change in changes {
    match change {
      :renamed_to(to, _) => changes.get(to) is some(:renamed_from(back, _)) and back == path
      :renamed_from(from, _) => changes.get(from) is some(:renamed_to(back, _)) and back == path
      else => true
    }
  }
}

// Whether `changes` has each changed path and no other, with the truth about each.
pub spec fn describes(changes: Changes, before: Entries, after: Entries) -> Bool {
  (every path: Text { changes.has(path) == is_changed(path, before, after) })
    and (every path, change in changes { is_true_of(change, path, before, after) })
    and are_renames_paired(changes)
}

pub fn classify(before: Entries, after: Entries) -> Changes {
  claim describes(result, before, after)

  var changes = classify_without_renames(before, after)

  // Among identical entries, one that kept its name is the likeliest to be the one that moved.
  pair_renames(edit changes, before, after, keeps_name: true)
  pair_renames(edit changes, before, after, keeps_name: false)
  changes
}

fn classify_without_renames(before: Entries, after: Entries) -> Changes {
  claim every path: Text { result.get(path) == change_at(path, before, after) }

  var changes = Changes()
  for path, _ in before {
    invariant every key: Text {
      changes.get(key)
        == if before.has(key) and not _rest.has(key) { change_at(key, before, after) } else { none }
    }

    if change_at(path, before, after) is some(change) { changes[path] = change }
  }

  for path, now in after {
    invariant every key: Text {
      changes.get(key)
        == if before.has(key) or not _rest.has(key) { change_at(key, before, after) } else { none }
    }

    if not before.has(path) { changes[path] = :added(now.state) }
  }

  changes
}

fn change_at(path: Str, before: Entries, after: Entries) -> Change? {
  was = before.get(path) else return :added((try after.get(path)).state)
  now = after.get(path) else return :deleted(was.state)
  if was.is_edited_in(now) { :edited(was.state, now.state) } else { none }
}

// Turns each deletion and addition of identical entries into a rename. Inode numbers play no part,
// since a disk reuses them, and would do so differently in the two runs.
fn pair_renames(edit changes: Changes, before: Entries, after: Entries, keeps_name: Bool) {
  proved require describes(changes, before, after)
  claim describes(changes, before, after)

  var gone = Map<(Entry, Text), Deque<Text>>()
  for path, was in before {
    if changes.get(path) is some(:deleted(_)) {
      gone.get_or_insert(likeness(path, was, keeps_name), Deque()).push_back(path)
    }
  }

  for to, now in after {
    invariant describes(changes, before, after)

    if changes.get(to) is not some(:added(_)) { continue }
    edit sources = gone.get(likeness(to, now, keeps_name)) else continue
    from = sources.pop_front() else continue
    if changes.get(from) is not some(:deleted(_)) or before.get(from) != now {
      panic("a rename's source is a deleted path with the same entry")
    }

    changes[from] = :renamed_to(to, now.state)
    changes[to] = :renamed_from(from, now.state)
  }
}

fn likeness(path: Str, entry: Entry, keeps_name: Bool) -> (Entry, Text) {
  (entry, if keeps_name { name_of(path) } else { "" })
}
