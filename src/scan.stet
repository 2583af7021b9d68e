// Reads a folder from the disk. No link below it is followed.
import file_details
import io
import sha256 { Sha256 }
import system
import unix { Metadata }
import ./snapshots {
  Attribute, Contents, Details, Digest, Entry, FileId, Snapshot, Stamp, State, path_of,
}

// The system labels a file by where it is, so a copy's label would never match.
const selinux_label = "security.selinux"

pub fn snapshot(folder: Path) -> Snapshot {
  top = io.Folder.open_to_read(folder)
  var found = Snapshot {}

  // The stamp is from before the contents are read, so a write during the read outdates it.
  each_path(top, (parent, name, path, metadata) => {
    found.stamps[path] = stamp_of(metadata)
    found.entries[path] = read_entry(parent, name, metadata)
  })

  found
}

// This reads no file's contents, so it's far quicker than a snapshot.
pub fn stamps(folder: Path) -> Map<Text, Stamp> {
  top = io.Folder.open_to_read(folder)
  var found = Map<Text, Stamp>()
  each_path(top, (_, _, path, metadata) => { found[path] = stamp_of(metadata) })
  found
}

// Reads one path below `top`, or `top` itself.
pub fn entry_in(top: io.Folder, path: Str) -> Entry? {
  metadata = try file_details.metadata_in(top, path)
  read_entry(top, path, metadata)
}

pub fn stamp_of(metadata: Metadata) -> Stamp {
  id = FileId { device: metadata.device, inode: metadata.inode }
  Stamp { id, hard_links: metadata.links, changed: metadata.changed }
}

pub fn details_of(metadata: Metadata) -> Details {
  Details {
    stamp: stamp_of(metadata),
    mode: metadata.mode,
    user: metadata.user,
    group: metadata.group,
    modified: metadata.modified,
  }
}

// Calls `visit` with the folder that holds an entry, its name there, its path and its metadata.
// The top folder comes first, with "" for both its name and its path.
fn each_path(top: io.Folder, visit: fn(io.Folder, Str, Str, Metadata) fails io.Error) {
  visit(top, "", "", file_details.metadata_of(top))
  each_path_below(top, "", visit)
}

fn each_path_below(
  folder: io.Folder,
  folder_path: Str,
  visit: fn(io.Folder, Str, Str, Metadata) fails io.Error,
) {
  for name in folder.list_names() {
    metadata = file_details.metadata_in(folder, name) else continue  // It has just been removed.
    path = path_of(folder_path, name)
    visit(folder, name, path, metadata)
    if metadata.kind is :folder { each_path_below(folder.subfolder(name), path, visit) }
  }
}

fn read_entry(parent: io.Folder, name: Str, metadata: Metadata) -> Entry {
  var attributes = List<Attribute>()
  contents: Contents = match metadata.kind {
    :file => {
      file = parent.open(name)
      attributes = attributes_of(file.handle, file.name)
      :file(digest_of(file))
    }
    :folder => {
      attributes = if name.is_empty() {
        attributes_of(parent.handle, parent.name)
      } else {
        attributes_of(parent.subfolder(name).handle, parent.name_of(name))
      }

      :folder
    }
    :link => :link(system.decode_file_name(file_details.link_target_in(parent, name)))
    :pipe | :socket | :char_device | :block_device | :unknown => :special
  }

  state = State {
    contents,
    mode: metadata.mode,
    user: metadata.user,
    group: metadata.group,
    attributes,
  }

  Entry { state, modified: metadata.modified }
}

fn digest_of(file: io.File) -> Digest {
  var hash = Sha256.new()
  file.read_with(chunk => hash.add(chunk))
  hash.digest()
}

pub fn attributes_of(handle: system.OpenFile, path: Str) -> List<Attribute> {
  names = match FileInfo.read_attributes(handle) {
    :ok(listed) => listed
    :failed(:unsupported) => return []
    :failed(reason) => fail io.Error { path, reason }
  }

  var attributes = List<Attribute>()
  for bytes in names.sorted() {
    name = bytes.utf8() else fail io.Error { path, reason: :not_utf8 }
    if name == selinux_label { continue }
    match FileInfo.get_attribute(handle, name) {
      :ok(value) => attributes.push(Attribute { name, value })
      :failed(reason) => fail io.Error { path, reason }
    }
  }

  attributes
}
