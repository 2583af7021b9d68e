// Copies a folder with all that a script could notice: modes, owners, times, attributes and links.
import file_details
import io
import system
import ./snapshots { Entry, FileId, Snapshot }

// Only root may give a file to another user, or to a group that it isn't in.
pub data OwnerNotKept { path: Text }

// Fills the empty folder `to` with what `snapshot` lists of `from`. It has to list no special file.
pub fn copy_folder(from: io.Folder, to: io.Folder, snapshot: Snapshot) {
  var first_names = Map<FileId, Text>()
  for path, entry in snapshot.entries {
    stamp = snapshot.stamps[path]
    if entry.state.contents is not :folder and stamp.hard_links > 1 {
      first_name = first_names.get_or_insert(stamp.id, path)
      if first_name != path {
        file_details.make_hard_link_in(to, first_name, path)
        continue
      }
    }

    match entry.state.contents {
      :folder => if not path.is_empty() { to.make_folders(path, mode: 0o700, durable: false) }
      :file(_) => copy_file(from, to, path, entry)
      :link(target) => make_link(to, path, target, entry)
      :special => panic("a folder with a special file is refused before it's copied")
    }
  }

  // Folders are finished last, and from the inside out. Filling one moves its time, its mode may
  // keep us out, and its default access list would spread to what's made in it.
  for path in reverse snapshot.entries.keys() {
    entry = snapshot.entries[path]
    if entry.state.contents is not :folder { continue }
    if path.is_empty() {
      finish(to, path, to.handle, entry)
    } else {
      finish(to, path, to.subfolder(path).handle, entry)
    }
  }
}

fn copy_file(from: io.Folder, to: io.Folder, path: Str, entry: Entry) {
  file = to.create_new(path, replacing: none, mode: 0o600)
  from.open(path).read_with(chunk => file.add(chunk))
  finish(to, path, file.handle, entry)
  file.close()
}

// The target is kept byte for byte, which `file_details.make_symlink_below` wouldn't do for a/../b.
fn make_link(to: io.Folder, path: Str, target: Str, entry: Entry) {
  to.with_parent(path, (parent, name) => {
    (target_bytes, name_bytes) = (system.raw_name_bytes(target), system.raw_name_bytes(name))
    if FileControl.any_link_in(target_bytes, parent.handle, name_bytes) is :failed(reason) {
      fail parent.error(name, reason)
    }
  })

  set_owner(to, path, entry)
  file_details.set_metadata(to, path, modified: entry.modified)
}

// The owner comes first, since setting it clears set-ID bits and capabilities. The mode comes after
// the attributes, since it may forbid writing them.
fn finish(to: io.Folder, path: Str, handle: system.OpenFile, entry: Entry) {
  set_owner(to, path, entry)
  for attribute in entry.state.attributes {
    if FileControl.set_attribute(handle, attribute.name, attribute.value) is :failed(reason) {
      fail to.error(path, reason)
    }
  }

  file_details.set_metadata(to, path, mode: entry.state.mode, modified: entry.modified)
}

fn set_owner(to: io.Folder, path: Str, entry: Entry) {
  file_details.set_metadata(
    to,
    path,
    user: entry.state.user,
    group: entry.state.group,
  ) catch io.Error { reason: :denied, .. } {
    fail OwnerNotKept { path }
  }
}
