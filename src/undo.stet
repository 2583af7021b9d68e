// Undoes a real run from its backup, and checks that it has.
import io
import tasks
import ./backups
import ./changes { Changes, classify, describes }
import ./locks
import ./report
import ./restoring
import ./reversals { are_alike }
import ./scan

// `troubles` are the reasons for a failure.
pub type UndoOutcome =
  | refused(obstacles: List<Text>)
  | undone(Changes)
  | unfinished(Changes, not_back: List<Text>, troubles: List<io.Error>)
  | unchecked(pending: List<Text>, troubles: List<io.Error>)

spec fn tells_the_truth(folder: Path, changes: Changes, not_back: [Text]) -> Bool {
  last restoring.put_back(_, saved, now, _) returned _
    and after restoring.put_back returned _ { scan.snapshot returned _ }
    and last scan.snapshot(folder) returned left
    and describes(changes, now.entries, left.entries)
    and every path: Text {
      not_back.has(path)
        == (saved.reversal.get(path) is some(sides)
          and not are_alike(sides.before, left.entries.get(path)))
    }
}

pub fn run(folder: Path, backup: Path) -> UndoOutcome {
  // Nothing is changed until the folder is locked, and a reading of it has nothing in the way.
  claim before scan.snapshot(_) { locks.lock(folder) returned _ }
  claim before restoring.put_back(changed, saved, now, _) {
    changed == folder
      and last io.real_path(folder) returned real
      and (any backups.open(place, of_folder) returned opened {
        place == backup and of_folder == real and identical(saved.reversal, opened.reversal)
      })
      and last scan.snapshot(folder) returned found
      and identical(now, found)
      and last restoring.begun returned begun
      and every path: Text {
        not reversals.is_in_the_way(path, saved.reversal, now.entries, begun)
      }
  }

  // It's only asked to change the run's own paths, and none that's already back or was written
  // late.
  claim before restoring.put_back(_, saved, now, paths) {
    every path in paths {
      saved.reversal.get(path) is some(sides)
        and not are_alike(sides.before, now.entries.get(path))
        and not sides.is_late
    }
  }

  // Whoever is told that nothing was undone can rely on it.
  claim (fails or result is :refused(_)) == (restoring.put_back never called)
  claim never uses files except [files.read, locks.lock, restoring.put_back]

  // A refusal names the paths that are in the way, and there is one.
  claim if succeeds and result is :refused(listed) {
    not listed.is_empty()
      and last scan.snapshot(folder) returned now
      and last restoring.begun returned begun
      and any backups.open returned saved {
        every path: Text {
          listed.has(path) == reversals.is_in_the_way(path, saved.reversal, now.entries, begun)
        }
      }
  }

  // The verdict comes from a later reading. OK means that every path of the run's is back.
  claim if succeeds and result is :undone(changes) { tells_the_truth(folder, changes, []) }
  claim if succeeds and result is :unfinished(changes, not_back, _) {
    tells_the_truth(folder, changes, not_back)
  }

  _lock = locks.lock(folder)
  saved = backups.open(backup, io.real_path(folder))
  now = scan.snapshot(folder)
  obstacles = reversals.obstacles(saved.reversal, now.entries, restoring.begun(saved, now))
  if not obstacles.is_empty() { return :refused(obstacles) }

  io.write_stdout(report.undo_heading)
  pending = reversals.not_back(saved.reversal, now.entries)
  troubles = restoring.put_back(folder, saved, now, pending)

  // After Ctrl-C, it matters most to know what isn't back.
  left = tasks.uncanceled(forever, () => scan.snapshot(folder)) catch e {
    return :unchecked(pending, troubles + [e])
  }

  changes = classify(now.entries, left.entries)
  not_back = reversals.not_back(saved.reversal, left.entries)
  if not_back.is_empty() and troubles.is_empty() { return :undone(changes) }
  :unfinished(changes, not_back, troubles)
}
