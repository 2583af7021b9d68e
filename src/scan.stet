// Reads a folder from the disk. No link below it is followed.
import file_details
import file_trees
import io
import sha256 { Sha256 }
import system
import unix { Metadata }
import ./snapshots { Attribute, Contents, Digest, Entry, FileId, Snapshot, Stamp, State }

// The system labels a file by where it is, so a copy's label would never match.
const selinux_label = "security.selinux"

pub fn snapshot(folder: Path) -> Snapshot {
  top = io.Folder.open_to_read(folder)
  var found = Snapshot {}

  // The stamp is from before the contents are read, so a write during the read outdates it.
  each_path(top, (path, metadata) => {
    found.stamps[path] = stamp_of(metadata)
    found.entries[path] = read_entry(top, path, metadata)
  })

  found
}

// This reads no file's contents, so it's far quicker than a snapshot.
pub fn stamps(folder: Path) -> Map<Text, Stamp> {
  top = io.Folder.open_to_read(folder)
  var found = Map<Text, Stamp>()
  each_path(top, (path, metadata) => { found[path] = stamp_of(metadata) })
  found
}

pub fn stamp_of(metadata: Metadata) -> Stamp {
  id = FileId { device: metadata.device, inode: metadata.inode }
  Stamp { id, hard_links: metadata.links, changed: metadata.changed }
}

// Visits the folder itself, and then all that's below it.
fn each_path(top: io.Folder, visit: fn(Str, Metadata) fails io.Error) {
  visit("", file_details.metadata_of(top))
  file_trees.walk_in(top, entry => {
    if entry.event is :failed(reason) { fail file_trees.error_at(entry, reason) }
    if entry.event is :found(_) and file_trees.metadata_of(entry) is some(metadata) {
      visit(system.decode_file_name(entry.relative_path), metadata)
    }

    :enter
  })
}

fn read_entry(top: io.Folder, path: Str, metadata: Metadata) -> Entry {
  var attributes = List<Attribute>()
  contents: Contents = match metadata.kind {
    :file => {
      file = top.open(path)
      attributes = attributes_of(file.handle, file.name)
      :file(digest_of(file))
    }
    :folder => {
      attributes = if path.is_empty() {
        attributes_of(top.handle, top.name)
      } else {
        attributes_of(top.subfolder(path).handle, top.name_of(path))
      }

      :folder
    }
    :link => :link(system.decode_file_name(file_details.link_target_in(top, path)))
    :pipe | :socket | :char_device | :block_device | :unknown => :special
  }

  state = State {
    contents,
    mode: metadata.mode,
    user: metadata.user,
    group: metadata.group,
    attributes,
  }

  Entry { state, modified: metadata.modified }
}

fn digest_of(file: io.File) -> Digest {
  var hash = Sha256.new()
  file.read_with(chunk => hash.add(chunk))
  hash.digest()
}

fn attributes_of(handle: system.OpenFile, path: Str) -> List<Attribute> {
  names = match FileInfo.read_attributes(handle) {
    :ok(listed) => listed
    :failed(:unsupported) => return []
    :failed(reason) => fail io.Error { path, reason }
  }

  var attributes = List<Attribute>()
  for bytes in names.sorted() {
    name = bytes.utf8() else fail io.Error { path, reason: :not_utf8 }
    if name == selinux_label { continue }
    match FileInfo.get_attribute(handle, name) {
      :ok(value) => attributes.push(Attribute { name, value })
      :failed(reason) => fail io.Error { path, reason }
    }
  }

  attributes
}
