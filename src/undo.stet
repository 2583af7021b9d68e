// Undoes a real run from its backup, and checks that it has.
import io
import tasks
import ./backups
import ./changes { Changes, classify }
import ./report
import ./restoring
import ./reversals
import ./scan
import ./workflow

// `troubles` are the reasons for a failure.
pub type UndoOutcome =
  | refused(obstacles: List<Text>)
  | undone(Changes)
  | unfinished(Changes, not_back: List<Text>, troubles: List<io.Error>)
  | unchecked(pending: List<Text>, troubles: List<io.Error>)

pub fn run(folder: Path, backup: Path) -> UndoOutcome {
  _lock = workflow.lock(folder)
  saved = backups.open(backup, io.real_path(folder))
  now = scan.snapshot(folder)
  obstacles = reversals.obstacles(saved.reversal, now.entries, restoring.begun(saved, now))
  if not obstacles.is_empty() { return :refused(obstacles) }

  io.write_stdout(report.undo_heading)
  pending = reversals.not_back(saved.reversal, now.entries)
  troubles = restoring.put_back(folder, saved, now, pending)

  // After Ctrl-C, it matters most to know what isn't back.
  left = tasks.uncanceled(forever, () => scan.snapshot(folder)) catch e {
    return :unchecked(pending, troubles + [e])
  }

  changes = classify(now.entries, left.entries)
  not_back = reversals.not_back(saved.reversal, left.entries)
  if not_back.is_empty() and troubles.is_empty() { return :undone(changes) }
  :unfinished(changes, not_back, troubles)
}
