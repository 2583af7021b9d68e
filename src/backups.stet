// The backup of a real run's starting state. DIR/before has the old files, at their own paths.
import file_details
import io
import sha256
import system
import tasks
import ./copying { OwnerNotKept }
import ./differences
import ./links
import ./records { Record }
import ./removing
import ./reversals { Reversal }
import ./scan
import ./snapshots { Digest, Entries, Entry, Snapshot, Stamp, is_folder }

const old_files = "before"
const record_name = "record"

// Why there's no backup.
pub type NoBackup =
  | exists
  | no_parent
  | inside_folder
  | differs(path: Text)
  | owner_not_kept(path: Text)
  | disk(io.Error)

// Why a backup can't be undone.
pub type Unusable =
  | not_a_backup
  | bad_record
  | damaged(path: Text)
  | other_folder(real_path: Text)
  | unsettled
  | disk(io.Error)

// A backup that has been opened to read, and checked. `seal` is its record's digest.
pub type Saved {
  pub readonly reversal: Reversal,
  pub readonly files: io.Folder,
  pub readonly stamps: Map<Text, Stamp>,
  pub readonly seal: Digest,
}

// `top` stays open, so that nothing the script does can point its trimming at another folder.
pub type Backup { place: Path, top: io.Folder, real_folder: Text }

// Returns where `given` leads, with no link on the way. Fails unless that's new, is in a folder
// that exists, and is outside `folder`.
pub fn check_place(given: Path, folder: Path) -> Path {
  claim if succeeds { io.is_within(result, folder) returned false }

  // With a last slash, a link that dangles would be followed, and seem not to be there.
  path = copy given.display().trim_end_chars("/")
  if path.is_empty() { fail NoBackup.exists }

  {
    place = system.any_path(links.resolve_all_but_last(path))
    if file_details.metadata(place, follow: false) is not none { fail NoBackup.exists }
    if io.is_within(place, folder) { fail NoBackup.inside_folder }
    place
  } catch io.Error(cause) {
    fail if cause.reason is :missing | :not_folder { NoBackup.no_parent } else { :disk(cause) }
  }
}

// Whether the backup was synced after it was filled, and was then read and found to match `start`.
pub spec fn is_whole(backup: Backup, start: Snapshot) -> Bool {
  after copying.copy_folder returned _ { io.Folder.sync_tree returned _ }
    and io.sync_parent(backup.place) returned _
    and any scan.snapshot(read) returned copied {
      read == old_files_in(backup.place)
        and every path: Text { copied.entries.get(path) == start.entries.get(path) }
    }
}

fn old_files_in(place: Path) -> Path { "{place}/{old_files}" }

// Copies `folder` to the new folder `given`. If that fails, nothing is left there.
pub fn make(given: Path, folder: Path, start: Snapshot) -> Backup {
  claim before file_details.make_folder(made, mode) {
    last check_place(given, folder) returned place and made == place and mode == 0o700
  }

  // Only the folder that this call has made is ever removed.
  claim before remove(removed) { file_details.make_folder(removed) returned _ }
  claim if succeeds { file_details.make_folder(result.place) returned _ }
  claim if fails {
    after file_details.make_folder returned _ { remove called }
  }

  claim if succeeds { is_whole(result, start) and remove never called }

  place = check_place(given, folder)  // A link on the way may have changed during the rehearsal.
  file_details.make_folder(place, 0o700, durable: false) catch cause { fail NoBackup.disk(cause) }

  fill(place, folder, start) catch e {
    remove(place)
    fail match e {
      NoBackup(reason) => reason
      OwnerNotKept(lost) => NoBackup.owner_not_kept(lost.path)
      io.Error(cause) => NoBackup.disk(cause)
    }
  }
}

fn fill(place: Path, folder: Path, start: Snapshot) -> Backup {
  top = io.Folder.open_to_edit(place)
  copying.drop_access_lists(top.handle, place.display(), keep: [])
  file_details.set_metadata(top, mode: 0o700)
  top.make_folders(old_files, mode: 0o700, durable: false)
  copying.copy_folder(io.Folder.open_to_read(folder), top.subfolder(old_files), start)
  copying.sync(top)
  io.sync_parent(place)

  copied = scan.snapshot(old_files_in(place))
  if differences.between(start.entries, copied.entries).first() is some(path) {
    fail NoBackup.differs(path)
  }

  backup = Backup { place, top, real_folder: io.real_path(folder) }
  backup.save_record(none)
  backup
}

fn Backup.save_record(self, reversal: Reversal?) {
  @top.save(record_name, Record { folder: @real_folder, reversal }.encode(), mode: 0o600)
}

// Records what the real run changed, and then keeps only what an undo needs. The run has happened,
// so a failure here doesn't change its verdict.
pub fn Backup.settle(self, reversal: Reversal, start: Entries) {
  claim before Backup.trim(_, _, _) { Backup.save_record returned _ }

  @save_record(reversal) catch e {
    Log.line("rehearse: the backup keeps everything, and --undo may not be able to use it: {e}")
    return
  }

  @trim(reversals.paths_to_keep(reversal), start) catch e {
    Log.line("rehearse: the backup keeps more than it needs: {e}")
  }
}

fn Backup.trim(self, kept: Set<Text>, start: Entries) {
  claim before removing.remove(_, path) { not kept.has(path) }

  files = @top.subfolder(old_files)
  for path in reverse start.keys() {
    if not kept.has(path) {
      removing.remove(files, path)
    } else if start[path].state.is_folder() {
      file_details.set_metadata(files, path, modified: start[path].modified)
    }
  }
}

// Removes a backup that no real run followed.
pub fn Backup.discard(self) {
  claim before remove(removed) { removed == @place }

  remove(@place)
}

fn remove(place: Path) {
  tasks.uncanceled(forever, () => removing.remove_tree(place)) catch e {
    Log.line("rehearse: the unused backup couldn't be removed: {e}")
  }
}

// Opens the backup at `place`, which has to be of the folder whose real path is `real_folder`.
pub fn open(place: Path, real_folder: Str) -> Saved {
  // It's of this folder, knows the run's changes, and has each old file as it was.
  claim if succeeds {
    last records.decode returned some(record)
      and record.folder == real_folder
      and identical(record.reversal, some(result.reversal))
      and last scan.snapshot(old_files_in(place)) returned found
      and every path, sides in result.reversal { has_copy(sides.before, found.entries.get(path)) }
  }

  {
    top = io.Folder.open_to_read(place)
    if not top.exists(record_name) { fail Unusable.not_a_backup }

    encoded = top.read(record_name)
    record = records.decode(encoded) else fail Unusable.bad_record
    if record.folder != real_folder { fail Unusable.other_folder(record.folder) }
    reversal = record.reversal else fail Unusable.unsettled

    files = top.subfolder(old_files)
    found = scan.snapshot(old_files_in(place))
    for path, sides in reversal {
      if not has_copy(sides.before, found.entries.get(path)) { fail Unusable.damaged(path) }
    }

    Saved { reversal, files, stamps: found.stamps, seal: sha256.sha256(encoded) }
  } catch io.Error(cause) {
    fail Unusable.disk(cause)
  }
}

// A folder is put back from the record, so its copy only has to be there.
fn has_copy(before: Entry?, copied: Entry?) -> Bool {
  if is_folder(before) { return is_folder(copied) }
  before is none or before == copied
}
