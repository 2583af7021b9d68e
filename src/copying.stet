// Copies a folder or a script, with all that a script could notice: modes, owners, times,
// attributes and links.
import file_details
import io
import system
import ./scan
import ./scripts { Place, Script }
import ./snapshots { Attribute, Details, Entry, FileId, Snapshot, name_of, path_of }

const access_lists: List<Text> = [snapshots.access_list_name, snapshots.default_access_list_name]
const owner_read_and_run = 0o500

// Only a version number. Linux removes an access list that's set to this.
const empty_access_list: [u8; 4] = [2, 0, 0, 0]

// Only root may give a file to another user, or to a group that it isn't in.
pub data OwnerNotKept { path: Text }

// `first_names` has the path at which each file with several names was copied.
type Copier { top: read io.Folder, snapshot: read Snapshot, first_names: Map<FileId, Text> = Map() }

// Fills the empty folder `to` from `from`, whose snapshot has to list no special file.
pub fn copy_folder(from: io.Folder, to: io.Folder, snapshot: Snapshot) {
  var copier = Copier { top: to, snapshot }
  copier.fill(from, to, "")
}

fn Copier.fill(edit self, from: io.Folder, to: io.Folder, folder_path: Str) {
  for name in from.list_names() {
    path = path_of(folder_path, name)
    entry = @snapshot.entries.get(path) else fail from.error("", :changed)
    stamp = @snapshot.stamps[path]
    if not entry.state.is_folder() and stamp.hard_links > 1 {
      first_name = @first_names.get_or_insert(stamp.id, path)
      if first_name != path {
        file_details.make_hard_link_in(@top, first_name, path)
        continue
      }
    }

    match entry.state.contents {
      :folder => {
        to.make_folders(name, mode: 0o700, durable: false)
        @fill(from.subfolder(name), to.subfolder(name), path)
      }
      :file(_) => {
        file = to.create_new(name, replacing: none, mode: 0o600)
        from.open(name).read_with(chunk => file.add(chunk))
        finish(file, file.handle, path, entry)
        file.close()
      }
      :link(target) => copy_link(to, name, target, path, entry)
      :special => panic("a folder with a special file is refused before it's copied")
    }
  }

  // A folder is finished last. Filling it moves its time, its mode may keep us out, and its default
  // access list would spread to what's made in it.
  finish(to, to.handle, folder_path, @snapshot.entries[folder_path])
}

pub fn copy_link(to: io.Folder, name: Str, target: Str, path: Str, entry: Entry) {
  make_link(to, name, target)
  set_owner(to, name, path, entry)
  file_details.set_metadata(to, name, modified: entry.modified)
}

// The target is kept byte for byte, which `file_details.make_symlink_below` wouldn't do for a/../b.
fn make_link(parent: io.Folder, name: Str, target: Str) {
  (target_bytes, name_bytes) = (system.raw_name_bytes(target), system.raw_name_bytes(name))
  if FileControl.any_link_in(target_bytes, parent.handle, name_bytes) is :failed(reason) {
    fail parent.error(name, reason)
  }
}

// The owner comes first, since setting it clears set-ID bits and capabilities. The mode comes after
// the attributes, since it may forbid writing them.
pub fn finish(opened: any file_details.Opened, handle: system.OpenFile, path: Str, entry: Entry) {
  set_owner(opened, "", path, entry)
  set_attributes(handle, path, entry.state.attributes)
  file_details.set_metadata(opened, mode: entry.state.mode, modified: entry.modified)
}

pub fn set_attributes(handle: system.OpenFile, path: Str, attributes: [Attribute]) {
  for attribute in attributes {
    if FileControl.set_attribute(handle, attribute.name, attribute.value) is :failed(reason) {
      fail io.Error { path: "{path} (copying its attribute {attribute.name})", reason }
    }
  }
}

// Removes the access lists that aren't in `keep`, such as those inherited from the folder above.
pub fn drop_access_lists(handle: system.OpenFile, path: Str, keep: [Attribute]) {
  for attribute in scan.attributes_of(handle, path) {
    name = attribute.name
    if not access_lists.has(name) or keep.any(kept => kept.name == name) { continue }
    if FileControl.set_attribute(handle, name, empty_access_list) is :failed(reason) {
      fail io.Error { path: "{path} (removing its attribute {name})", reason }
    }
  }
}

fn set_owner(opened: any file_details.Opened, name: Str, path: Str, entry: Entry) {
  (user, group) = (entry.state.user, entry.state.group)
  file_details.set_metadata(
    opened,
    name,
    user: user,
    group: group,
  ) catch io.Error { reason: :denied, .. } {
    fail OwnerNotKept { path }
  }
}

// Unlike a folder's copy, this one does without an owner or an access list that it can't have,
// since anyone may run someone else's script. The mode comes last, as either of those changes it.
pub fn copy_script(to: io.Folder, script: Script) {
  (name, details) = (name_of(script.file.path), script.file.details)
  to.save_new(name, script.bytes, mode: 0o700, durable: false)
  if script.access_list is some(list) {
    file = to.open_to_write(name)
    if FileControl.set_attribute(file.handle, snapshots.access_list_name, list) is :failed(reason) {
      if reason is not :unsupported | :invalid { fail file.error(reason) }
    }

    file.close()
  }

  // If the copy has become ours, its owner's permissions are the ones that have to let it run.
  is_ours = not try_to_keep_owner(to, name, details)
  mode = if is_ours { details.mode | owner_read_and_run } else { details.mode }
  file_details.set_metadata(to, name, mode: mode, modified: details.modified)
}

// Copies the link that a script was named by, and points the copy at `target`.
pub fn copy_link_to_script(to: io.Folder, link: Place, target: Str) {
  name = name_of(link.path)
  make_link(to, name, target)
  _ = try_to_keep_owner(to, name, link.details)
  file_details.set_metadata(to, name, modified: link.details.modified)
}

// Sets the group and the user, as far as that's allowed. Returns whether the user was set.
fn try_to_keep_owner(to: io.Folder, name: Str, details: Details) -> Bool {
  _ = is_allowed(() => file_details.set_metadata(to, name, group: details.group))
  is_allowed(() => file_details.set_metadata(to, name, user: details.user))
}

// An ID that a container doesn't know is invalid there.
fn is_allowed(set_id: fn() fails io.Error) -> Bool {
  set_id() catch io.Error { reason: :denied | :invalid, .. } { return false }
  true
}

// Makes all that's below `top` durable. A link can't be synced by itself, so its owner and time are
// only safe once its whole disk has been. Some kinds of disk can't do that.
pub fn sync(top: io.Folder) {
  top.sync_tree()
  match FileControl.sync_filesystem(top.handle) {
    :done | :failed(:invalid) => {}
    :failed(reason) => fail top.error("", reason)
    :timed_out | :canceled | :malformed => fail top.error("", :canceled)
  }
}
