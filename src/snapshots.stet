// What a folder holds at one moment.
import system { FileTime }

// The SHA-256 of a file's bytes.
pub type Digest = [u8; 32]

pub type Contents =
  | file(Digest)
  | folder
  | link(target: Text)
  | special  // A pipe, a socket or a device.

// An extended attribute. Linux keeps access lists in these.
pub data Attribute { name: Text, value: List<u8> }

pub const access_list_name = "system.posix_acl_access"
pub const default_access_list_name = "system.posix_acl_default"

// All that two runs of a script should agree on about a path. It has no times, since the runs
// happen at different ones.
pub data State {
  contents: Contents,
  mode: Int,
  user: Int,
  group: Int,
  attributes: List<Attribute> = [],  // Sorted by name.
}

// All that a move or a faithful copy keeps.
pub data Entry { state: State, modified: FileTime }

// The entries by their paths below the folder, such as "a/b.txt". The folder itself is "".
pub type Entries = Map<Text, Entry>

// Which file on which disk a path names. Hard links share one.
pub data FileId { device: Int, inode: Int }

// What a copy can't keep. The kernel sets `changed` at every change, and nobody can put it back.
pub data Stamp { id: FileId, hard_links: Int, changed: FileTime }

// What can be learned of a path without reading it. Two are compared whole to see whether it has
// changed, since the stamp alone misses a change that comes in the same tick of the clock.
pub data Details { stamp: Stamp, mode: Int, user: Int, group: Int, modified: FileTime }

// Both maps have the same paths, with each folder before what's in it.
pub data Snapshot { entries: Entries = Map(), stamps: Map<Text, Stamp> = Map() }

pub fn State.is_folder(self) -> Bool { @contents is :folder }

// Whether anything is there, and it's a folder.
pub fn is_folder(entry: Entry?) -> Bool { entry is some(found) and found.state.is_folder() }

// A folder's own time moves whenever a name in it does, so it isn't a change in itself.
pub fn Entry.is_edited_in(self, later: Entry) -> Bool {
  @state != later.state or (not @state.is_folder() and @modified != later.modified)
}

// Returns the last name in a path.
pub fn name_of(path: Str) -> Str {
  claim not result.has('/') and (path == result or path.ends_with("/{result}"))

  path.cut_last('/').1 else path
}

pub fn path_of(folder_path: Str, name: Str) -> Text {
  if folder_path.is_empty() { name } else { "{folder_path}/{name}" }
}

pub spec fn is_below(path: Str, folder: Str) -> Bool {
  path.starts_with(folder) and path.get(folder.size) == '/'
}

// Returns a and a/b for a/b/c. The top folder isn't listed.
pub fn folders_above(path: Str) -> List<Text> {
  claim every folder: Text { result.has(folder) == is_below(path, folder) }

  var folders = List<Text>()
  for at, byte in path.bytes {
    if byte == '/' { folders.push(path[..at]) }
  }

  folders
}
