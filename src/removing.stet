// Removes paths, even from folders that are read-only.
import file_details
import file_trees
import io

const owner_write = 0o200

// Removes a file, a link or an empty folder, if there is one.
pub fn remove(top: io.Folder, path: Str) {
  top.with_parent(path, (parent, name) => {
    allowing_writes(parent, () => parent.remove(name, durable: false))
  })
}

// Calls `work`. If that's denied in a read-only folder, it's called again with the folder writable.
pub fn allowing_writes<E>(folder: io.Folder, work: fn() fails E | io.Error) {
  work() catch io.Error(cause) {
    if cause.reason is not :denied { fail cause }
    mode = file_details.metadata_of(folder).mode
    if (mode & owner_write) != 0 { fail cause }

    file_details.set_metadata(folder, mode: mode | owner_write)
    work() catch e {
      file_details.set_metadata(folder, mode: mode)
      fail e
    }

    file_details.set_metadata(folder, mode: mode)
  }
}

// Removes a whole copy that this program has made.
pub fn remove_tree(root: Path) {
  allow_removal(root)
  io.remove_tree(root, durable: false)
}

// A read-only folder can't be emptied, and a copy mustn't be left behind.
fn allow_removal(root: Path) {
  file_trees.walk_to_edit(root, entry => {
    if entry.event is :found(:folder) { _ = FileControl.chmod_in(entry.folder, entry.name, 0o700) }

    :enter
  }) catch _ {}  // The removal reports whatever it has to leave.
}
