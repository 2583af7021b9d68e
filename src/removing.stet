// Removes what this program has made, even from folders that are read-only.
import file_trees
import io

pub fn remove_tree(root: Path) {
  allow_removal(root)
  io.remove_tree(root, durable: false)
}

// A read-only folder can't be emptied, and a copy mustn't be left behind.
fn allow_removal(root: Path) {
  file_trees.walk_to_edit(root, entry => {
    if entry.event is :found(:folder) { _ = FileControl.chmod_in(entry.folder, entry.name, 0o700) }

    :enter
  }) catch _ {}  // The removal reports whatever it has to leave.
}
