// Tells what other programs wrote after the script had ended from what the script left.
//
// Reading the folder takes time, so a reading has both. This goes by change times, which unlike
// modification times can't be set.
import system { FileTime }
import ./snapshots { Entries, Stamp, folders_above }

// `at_start` are the stamps of the starting state. `at_last` are from after the reading, so they
// show any write that it may have seen.
pub data Timeline { at_start: Map<Text, Stamp>, script_ended: FileTime, at_last: Map<Text, Stamp> }

// Whether what the reading `left` found at this path may have come after the script had ended.
pub fn Timeline.is_late(self, path: Str, left: Entries) -> Bool {
  claim if left.get(path) is some(found) and found.state.contents is not :folder {
    result or (@at_last.get(path) is some(stamp) and not (@script_ended < stamp.changed))
  }

  entry = left.get(path) else return false
  if not entry.state.is_folder() and @has_moved_on(path) { return true }

  // What's in a folder keeps its old stamps when that folder is moved in.
  (folders_above(path) + ["", copy path]).any(place => @may_have_arrived_late(place))
}

// A folder's stamp also moves whenever a name in it does. Its arrival moves its parent's too.
fn Timeline.may_have_arrived_late(self, path: Str) -> Bool {
  parent = copy (folders_above(path).last() else "")
  @has_moved_on(path)
    and @has_moved_on(parent)
    and @at_last.get(path)?.id != @at_start.get(path)?.id
}

// A path that has gone since the reading can't be dated, so it counts too.
fn Timeline.has_moved_on(self, path: Str) -> Bool {
  stamp = @at_last.get(path) else return true
  @script_ended < stamp.changed
}
