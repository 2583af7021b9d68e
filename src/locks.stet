// Keeps two runs, or a run and an undo, from working on one folder at once.
import io

pub data FolderInUse {}

// The folder stays locked until the result is dropped.
pub fn lock(folder: Path) -> io.Lock {
  io.Folder.open_to_edit(folder).lock(wait: 0s) catch io.Error { reason: :busy, .. } {
    fail FolderInUse {}
  }
}
