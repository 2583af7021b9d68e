// The private place where a script is rehearsed.
//
// The copies of the folder and the script have their full paths below a temporary folder. So a
// script that finds its way by `..` or by its own location reaches the copy, and not the original.
import file_details
import io
import system { FileTime }
import tasks
import uuid
import ./copying
import ./differences
import ./removing
import ./scan
import ./scripts { Details, Script }
import ./snapshots { Snapshot, Stamp, name_of }

// What shows that a path beside the copy has changed. Any change moves the stamp, unless it comes
// in the same tick of the clock.
data Marks { stamp: Stamp, modified: FileTime, mode: Int, owner: (Int, Int) }

pub type Stage {
  root: Path,
  below_root: Text,  // Where the folder's copy is.
  surroundings: Map<Text, Marks>,
  pub readonly folder: Path,
  pub readonly program: Text,
}
  claim identical(some(@folder), @root.inside(@below_root))

pub data TempFolderInside {}

const owner_read_and_run = 0o500

// A stage that was inside the folder would be a change to it, and a part of its own copy.
pub fn check_apart_from(original: Path) {
  claim if succeeds { io.is_within(_, original) returned false }

  if io.is_within(io.temp_folder(), original) { fail TempFolderInside {} }
}

// Sets a stage up, calls `work`, and removes the stage.
pub fn with_stage<T: Owned, E>(
  original: Path,
  snapshot: Snapshot,
  script: Script,
  work: fn(Stage) -> T fails E | io.Error,
) -> T {
  claim before remove(removed) { last make_root returned made and removed == made } except [work]

  root = make_root()
  outcome = work(set_up(root, original, snapshot, script)) catch e {
    remove(root)
    fail e
  }

  remove(root)
  outcome
}

// `io.with_temp_folder` gives up on its removal 5 seconds after a signal. The script alone may take
// longer than that to stop, and so may removing a large copy.
fn make_root() -> Path {
  name = "rehearse-{uuid.v4(Random.bytes(16))}"
  io.Folder.open_to_edit(io.temp_folder()).make_folders(name, mode: 0o700, durable: false)
  "{io.temp_folder()}/{name}"
}

fn set_up(root: Path, original: Path, snapshot: Snapshot, script: Script) -> Stage {
  // The original is only opened to read.
  claim before io.Folder.open_to_edit(path) { path == root }
  claim if succeeds { result.root == root }

  top = io.Folder.open_to_edit(root)
  below_root = copy io.real_path(original).trim_prefix("/")
  top.make_folders(below_root, durable: false)
  copying.copy_folder(io.Folder.open_to_read(original), top.subfolder(below_root), snapshot)

  // What's in the folder has been copied with it.
  if not script.target.starts_with("/{below_root}/") {
    copy_script(make_parent(root, script.target), script)
  }

  // This link is absolute, so that its text leads to the stage from any working folder.
  real_root = io.real_path(root)
  if script.location != script.target and not script.location.starts_with("/{below_root}/") {
    (parent, name) = (make_parent(root, script.location), name_of(script.location))
    copying.make_link(parent, name, "{real_root}{script.target}")
    _ = try_to_keep_owner(parent, name, script.location_details)
  }

  // With old times, even a change in this tick of the clock shows. The script may go by its own.
  for path, _ in surroundings_of(top, below_root) {
    modified = if "/{path}" == script.target {
      script.target_details.modified
    } else if "/{path}" == script.location {
      script.location_details.modified
    } else {
      FileTime.from_seconds(0)
    }

    file_details.set_metadata(top, path, modified: modified)
  }

  Stage {
    root,
    folder: root.inside(below_root) else panic("a real path other than / has only plain names"),
    program: "{real_root}{script.location}",
    surroundings: surroundings_of(top, below_root),
    below_root,
  }
}

// Unlike the folder's copy, this one does without an owner or an access list that it can't have,
// since anyone may run someone else's script. The mode comes last, as either of those changes it.
fn copy_script(parent: io.Folder, script: Script) {
  name = name_of(script.target)
  parent.save_new(name, script.bytes, mode: 0o700, durable: false)
  if script.access_list is some(list) {
    file = parent.open_to_write(name)
    if FileControl.set_attribute(file.handle, scripts.access_list_name, list) is :failed(reason) {
      if reason is not :unsupported | :invalid { fail file.error(reason) }
    }

    file.close()
  }

  // If the copy has become ours, its owner's permissions are the ones that have to let it run.
  details = script.target_details
  is_ours = not try_to_keep_owner(parent, name, details)
  mode = if is_ours { details.mode | owner_read_and_run } else { details.mode }
  file_details.set_metadata(parent, name, mode: mode)
}

// Sets the group and the user, as far as that's allowed. Returns whether the user was set.
fn try_to_keep_owner(parent: io.Folder, name: Str, details: Details) -> Bool {
  _ = is_allowed(() => file_details.set_metadata(parent, name, group: details.group))
  is_allowed(() => file_details.set_metadata(parent, name, user: details.user))
}

// An ID that a container doesn't know is invalid there.
fn is_allowed(set_id: fn() fails io.Error) -> Bool {
  set_id() catch io.Error { reason: :denied | :invalid, .. } { return false }
  true
}

// Makes the folder on the stage that's to hold the copy of an absolute path.
fn make_parent(root: Path, path: Str) -> io.Folder {
  top = io.Folder.open_to_edit(root)
  (parent, some(_)) = path.trim_prefix("/").cut_last('/') else return top
  top.make_folders(parent, durable: false)
  top.subfolder(parent)
}

// Reads through any link, as starting the program will.
pub fn Stage.read_program(self) -> List<u8> { io.read(system.any_path(@program)) }

// Returns all that's on the stage, apart from the folder's copy.
fn surroundings_of(top: io.Folder, below_root: Str) -> Map<Text, Marks> {
  paths = top.walk("", below => below != below_root).map(entry => entry.name)
  var found = Map<Text, Marks>()
  for path in [""] + paths.filter(name => name != below_root) {
    metadata = file_details.metadata_in(top, path) else fail top.error(path, :missing)
    found[path] = Marks {
      stamp: scan.stamp_of(metadata),
      modified: metadata.modified,
      mode: metadata.mode,
      owner: (metadata.user, metadata.group),
    }
  }

  found
}

// Returns the absolute paths outside the folder that the script would have changed in a real run.
pub fn Stage.stray_changes(self) -> List<Text> {
  now = surroundings_of(io.Folder.open_to_read(@root), @below_root)
  differences.between(@surroundings, now).map(path => "/{path}")
}

fn remove(root: Path) {
  tasks.uncanceled(forever, () => removing.remove_tree(root)) catch e {
    Log.line("rehearse: the copy couldn't be removed: {e}")
  }
}
