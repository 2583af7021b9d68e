// A run on a fake disk that makes every kind of change, for the tests of an undo.
import file_details
import io
import system { FileTime }
import tasks
import ./backups
import ./changes { classify }
import ./copying
import ./late_work { Timeline }
import ./reversals { Reversal }
import ./scan
import ./snapshots { Entries, Snapshot }

pub const files_before_run: List<Text> = [
  "data/a", "data/b", "data/same", "data/logs/c", "data/old/d", "data/noted/e",
]

// Returns what it takes to reverse all that has been done to data, as if a script had just ended.
pub fn reversal_since(start: Snapshot) -> Reversal {
  left = scan.snapshot("data")
  script_ended = FileTime.of(Clock.now())
  timeline = Timeline { at_start: start.stamps, script_ended, at_last: left.stamps }
  reversals.of(classify(start.entries, left.entries), start.entries, left.entries, timeline)
}

// Calls `script` between a backup of data in saved and its settling. Returns the starting state.
pub fn with_backup(script: fn(io.Folder) fails io.Error) -> Entries {
  start = scan.snapshot("data")
  backup = backups.make("saved", "data", start)
  _ = tasks.sleep(1s)
  script(io.Folder.open_to_edit("data"))
  backup.settle(reversal_since(start), start.entries)
  copying.sync(io.Folder.open_to_edit("."))
  _ = tasks.sleep(1s)
  start.entries
}

pub fn set_note(handle: system.OpenFile, note: Str) {
  expect FileControl.set_attribute(handle, "user.note", note) == :done
}

pub fn run_with_every_change() -> Entries {
  file_details.make_symlink("a", "data/link")
  file_details.make_hard_link("data/a", "data/twin")
  set_note(io.open_to_write("data/a").handle, "of a")
  set_note(io.Folder.open_to_edit("data/noted").handle, "old")
  file_details.set_metadata(io.open_to_write("data/b"), mode: 0o4750, user: 7, group: 8)
  with_backup(data => {
    data.open_to_write("a").add("more")
    data.remove("b")
    data.make_folders("b/new")
    data.remove_tree("old")
    data.save("old", "now a file")
    data.rename("logs", "moved")
    data.remove("link")
    file_details.make_symlink("../saved", "data/link")
    file_details.make_pipe("data/pipe", 0o600)
    set_note(data.subfolder("noted").handle, "new")
    file_details.set_metadata(data, "noted", mode: 0o700, group: 8)
    file_details.set_metadata(data, "noted/e", modified: FileTime.from_seconds(5))
    file_details.set_metadata(data, mode: 0o750)
  })
}

pub fn changes_since(before: Entries) -> List<Text> {
  classify(before, scan.snapshot("data").entries).keys().sorted()
}
