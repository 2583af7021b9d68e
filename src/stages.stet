// The private place where a script is rehearsed.
//
// The copies of the folder and the script have their full paths below a temporary folder. So a
// script that finds its way by `..` or by its own location reaches the copy, and not the original.
import file_details
import io
import system { FileTime }
import tasks
import uuid
import ./copying
import ./differences
import ./removing
import ./scan
import ./scripts { Script }
import ./snapshots { Details, Snapshot }

pub type Stage {
  root: Path,
  below_root: Text,  // Where the folder's copy is.
  surroundings: Map<Text, Details>,
  pub readonly folder: Path,
  pub readonly program: Text,
}
  claim identical(some(@folder), @root.inside(@below_root))

pub data TempFolderInside {}

// A stage that was inside the folder would be a change to it, and a part of its own copy.
pub fn check_apart_from(original: Path) {
  claim if succeeds { io.is_within(_, original) returned false }

  if io.is_within(io.temp_folder(), original) { fail TempFolderInside {} }
}

// Sets a stage up, calls `work`, and removes the stage.
pub fn with_stage<T: Owned, E>(
  original: Path,
  snapshot: Snapshot,
  script: Script,
  work: fn(Stage) -> T fails E | io.Error,
) -> T {
  claim before remove(removed) { last make_root returned made and removed == made } except [work]

  root = make_root()
  outcome = work(set_up(root, original, snapshot, script)) catch e {
    remove(root)
    fail e
  }

  remove(root)
  outcome
}

// `io.with_temp_folder` gives up on its removal 5 seconds after a signal. The script alone may take
// longer than that to end, and so may removing a large copy.
fn make_root() -> Path {
  name = "rehearse-{uuid.v4(Random.bytes(16))}"
  io.Folder.open_to_edit(io.temp_folder()).make_folders(name, mode: 0o700, durable: false)
  "{io.temp_folder()}/{name}"
}

fn set_up(root: Path, original: Path, snapshot: Snapshot, script: Script) -> Stage {
  // The original is only opened to read.
  claim before io.Folder.open_to_edit(path) { path == root }
  claim if succeeds { result.root == root }

  top = io.Folder.open_to_edit(root)
  below_root = copy io.real_path(original).trim_prefix("/")
  top.make_folders(below_root, durable: false)
  copying.copy_folder(io.Folder.open_to_read(original), top.subfolder(below_root), snapshot)

  // What's in the folder has been copied with it.
  if not script.file.path.starts_with("/{below_root}/") {
    copying.copy_script(make_parent(root, script.file.path), script)
  }

  // This link is absolute, so that its text leads to the stage from any working folder.
  real_root = io.real_path(root)
  if script.is_named_by_link() and not script.named.path.starts_with("/{below_root}/") {
    parent = make_parent(root, script.named.path)
    copying.copy_link_to_script(parent, script.named, "{real_root}{script.file.path}")
  }

  backdate_folders_around(top, below_root)
  Stage {
    root,
    folder: root.inside(below_root) else panic("a real path other than / has only plain names"),
    program: "{real_root}{script.named.path}",
    surroundings: surroundings_of(top, below_root),
    below_root,
  }
}

// Makes the folder on the stage that's to hold the copy of an absolute path.
fn make_parent(root: Path, path: Str) -> io.Folder {
  top = io.Folder.open_to_edit(root)
  (parent, some(_)) = path.trim_prefix("/").cut_last('/') else return top
  top.make_folders(parent, durable: false)
  top.subfolder(parent)
}

// Reads through any link, as starting the program will.
pub fn Stage.read_program(self) -> List<u8> { io.read(system.any_path(@program)) }

// Returns all that's below the top of the stage, apart from the folder's copy.
fn entries_around(top: io.Folder, below_root: Str) -> List<io.Entry> {
  top.walk("", below => below != below_root).filter(entry => entry.name != below_root)
}

// With an old time, a folder shows even a change that comes in this tick of the clock.
fn backdate_folders_around(top: io.Folder, below_root: Str) {
  folders = entries_around(top, below_root).filter(entry => entry.stat.kind is :folder)
  for path in [""] + folders.map(entry => entry.name) {
    file_details.set_metadata(top, path, modified: FileTime.from_seconds(0))
  }
}

fn surroundings_of(top: io.Folder, below_root: Str) -> Map<Text, Details> {
  var found = Map<Text, Details>()
  for path in [""] + entries_around(top, below_root).map(entry => entry.name) {
    metadata = file_details.metadata_in(top, path) else fail top.error(path, :missing)
    found[path] = scan.details_of(metadata)
  }

  found
}

// Returns the absolute paths outside the folder that the script would have changed in a real run.
pub fn Stage.stray_changes(self) -> List<Text> {
  now = surroundings_of(io.Folder.open_to_read(@root), @below_root)
  differences.between(@surroundings, now).map(path => "/{path}")
}

fn remove(root: Path) {
  tasks.uncanceled(forever, () => removing.remove_tree(root)) catch e {
    Log.line("rehearse: the copy couldn't be removed: {e}")
  }
}
