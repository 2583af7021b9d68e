// Puts paths back from a backup, following no link.
//
// Whatever is put back is first made as a draft beside its place, and then renamed. So wherever
// this stops, a path is as the run left it or as it was before, and a second undo can finish the
// job. Nothing is written into a file that's there, since it may have another name by now.
import codec
import file_details
import io
import sha256
import tasks
import ./backups { Saved }
import ./copying { OwnerNotKept }
import ./removing { allowing_writes }
import ./reversals { is_unedited }
import ./scan
import ./snapshots { Entry, FileId, Snapshot, is_folder, name_of }

// `now` is the reading of the folder in which nothing was in the way.
type Restorer { top: read io.Folder, saved: read Saved, now: read Snapshot }

// `paths` has each folder before what's in it. Returns what went wrong, having done all that it
// could, unless it was canceled.
pub fn put_back(folder: Path, saved: Saved, now: Snapshot, paths: [Text]) -> List<io.Error> {
  // Apart from its own drafts, it removes, replaces or mends only the paths that it's given.
  claim before Restorer.remove(_, path) { paths.has(path) }
  claim before Restorer.install(_, path) { paths.has(path) }
  claim before Restorer.mend(_, _, path) { paths.has(path) }

  top = io.Folder.open_to_edit(folder) catch e { return [e] }
  restorer = Restorer { top, saved, now }
  var troubles = List<io.Error>()

  _ = try_each(begun(saved, now).keys(), edit troubles, path => restorer.remove_draft(path))

  added = paths.filter(path => saved.reversal[path].before is none)
  _ = try_each(added.reversed(), edit troubles, path => restorer.remove(path))

  wanted = paths.filter(path => saved.reversal[path].before is not none)
  folders = wanted.filter(path => is_folder(saved.reversal[path].before))
  restored = try_each(folders, edit troubles, path => restorer.restore_folder(path))

  // One sync for all the drafts is far quicker than one for each.
  files = wanted.filter(path => not is_folder(saved.reversal[path].before))
  var first_drafts = Map<FileId, Text>()
  drafted = try_each(files, edit troubles, path => restorer.draft_file(path, edit first_drafts))
  if attempt(edit troubles, () => copying.sync(top)) {
    _ = try_each(drafted, edit troubles, path => restorer.install(path))
  }

  tasks.uncanceled(forever, () => {
    _ = try_each(wanted, edit troubles, path => restorer.remove_draft(path))
    _ = try_each(restored, edit troubles, path => restorer.set_time_if_new(path))
    _ = attempt(edit troubles, () => copying.sync(top))
  })

  troubles
}

// Returns the paths whose drafts an earlier undo has left.
pub fn begun(saved: Saved, now: Snapshot) -> Set<Text> {
  Set.of(saved.reversal.keys().filter(path => now.entries.has(draft_of(saved, path))))
}

// Returns the paths for which `work` succeeded. A cancel stops it between two of them.
fn try_each(
  paths: [Text],
  edit troubles: List<io.Error>,
  work: fn(Str) fails io.Error | OwnerNotKept,
) -> List<Text> {
  claim every path in result { paths.has(path) }

  var done = List<Text>()
  for path in paths {
    if not tasks.yield_now() { break }
    if attempt(edit troubles, () => work(path)) { done.push(path) }
  }

  done
}

fn attempt(edit troubles: List<io.Error>, work: fn() fails io.Error | OwnerNotKept) -> Bool {
  tasks.uncanceled(forever, work) catch e {
    troubles.push(match e {
      io.Error(cause) => cause
      OwnerNotKept(lost) => io.Error { path: "{lost.path} (setting its owner)", reason: :denied }
    })

    return false
  }

  true
}

// Only an undo of this backup makes this name, and it's the same each time.
fn draft_of(saved: Saved, path: Str) -> Text {
  digest = sha256.sha256(concat([saved.seal, path]))
  "{path.trim_suffix(name_of(path))}.rehearse-{codec.hex(digest[..16])}"
}

fn Restorer.before(self, path: Str) -> Entry {
  @saved.reversal[path].before else panic("only a path that was there is put back")
}

// Fails if another program has changed the path since the folder was read. Removing a name moves
// the stamp of its folder and of its hard links, so a new stamp isn't enough to tell.
fn Restorer.check_as_read(self, path: Str) {
  stamp = file_details.metadata_in(@top, path).map(metadata => scan.stamp_of(metadata))
  if stamp == @now.stamps.get(path) { return }
  if not is_unedited(@now.entries.get(path), scan.entry_in(@top, path)) {
    fail @top.error(path, :changed)
  }
}

fn Restorer.remove(self, path: Str) {
  @check_as_read(path)
  removing.remove(@top, path)
}

fn Restorer.remove_draft(self, path: Str) {
  sides = @saved.reversal[path]
  {
    if is_folder(sides.left) and sides.is_part_way(scan.entry_in(@top, path)) { return }
    removing.remove(@top, draft_of(@saved, path))
  } catch e {
    if e.reason is not :missing | :not_folder | :link { fail e }  // Or its folder isn't back.
  }
}

fn Restorer.restore_folder(self, path: Str) {
  if is_folder(@now.entries.get(path)) {
    @check_as_read(path)
    if path.is_empty() { @mend(@top, path) } else { @mend(@top.subfolder(path), path) }
    return
  }

  draft_path = draft_of(@saved, path)
  @top.with_parent(draft_path, (parent, name) => {
    allowing_writes(parent, () => parent.make_folders(name, mode: 0o700, durable: false))
  })

  draft = @top.subfolder(draft_path)
  copying.drop_access_lists(draft.handle, path, keep: [])
  copying.finish(draft, draft.handle, path, @before(path))
  draft.sync()
  @check_draft(path)
  @install(path)

  // Or a power cut could leave what's put in it under the draft's name.
  @top.with_parent(path, (parent, _) => parent.sync())
}

// A folder that's still there may hold later work, so it's changed where it is, in several steps.
// Until they're done, an empty draft tells a second undo that it may be part way back.
fn Restorer.mend(self, folder: io.Folder, path: Str) {
  @top.with_parent(draft_of(@saved, path), (parent, name) => {
    allowing_writes(parent, () => parent.open_to_write(name, mode: 0o600).close())
  })

  wanted = @before(path).state
  file_details.set_metadata(folder, user: wanted.user, group: wanted.group)
  copying.drop_access_lists(folder.handle, path, keep: wanted.attributes)
  allowing_writes(folder, () => copying.set_attributes(folder.handle, path, wanted.attributes))
  file_details.set_metadata(folder, mode: wanted.mode)

  for attribute in scan.attributes_of(folder.handle, path) {
    if not wanted.attributes.has(attribute) {
      note = "remove its attribute {attribute.name} by hand, with setfattr -x"
      fail io.Error { path: "{folder.name} ({note})", reason: :unsupported }
    }
  }
}

// Makes the draft of a file or a link. Those that are hard links in the backup stay so.
fn Restorer.draft_file(self, path: Str, edit first_drafts: Map<FileId, Text>) {
  (entry, id, draft_path) = (@before(path), @saved.stamps[path].id, draft_of(@saved, path))
  @top.with_parent(draft_path, (parent, name) => allowing_writes(parent, () => {
    if first_drafts.get(id) is some(first) {
      file_details.make_hard_link_in(@top, first, draft_path)
    } else if entry.state.contents is :link(target) {
      copying.copy_link(parent, name, target, path, entry)
    } else {
      file = parent.create_new(name, replacing: none, mode: 0o600)
      copying.drop_access_lists(file.handle, path, keep: [])
      @saved.files.open(path).read_with(chunk => file.add(chunk))
      copying.finish(file, file.handle, path, entry)
      file.close()
    }
  }))

  @check_draft(path)
  _ = first_drafts.get_or_insert(id, draft_path)
}

fn Restorer.check_draft(self, path: Str) {
  if not is_unedited(@before(path), scan.entry_in(@top, draft_of(@saved, path))) {
    fail io.Error { path: "{path} (its copy isn't as it was)", reason: :changed }
  }
}

// Renames the draft to `path`. What was there may be left under the draft's name.
fn Restorer.install(self, path: Str) {
  draft = copy name_of(draft_of(@saved, path))
  replaces_folder = is_folder(@now.entries.get(path))
  @top.with_parent(path, (parent, name) => allowing_writes(parent, () => {
    @check_as_read(path)
    if replaces_folder and not parent.list_names(name).is_empty() {
      fail parent.error(name, :not_empty)
    }

    if not @now.entries.has(path) {
      parent.rename_new(draft, name, durable: false)
    } else if not replaces_folder and not is_folder(@before(path)) {
      parent.rename(draft, name, durable: false)
    } else if not parent.swap(draft, name, durable: false) {
      parent.remove(name, durable: false)
      parent.rename_new(draft, name, durable: false)
    }
  }))
}

// Filling a folder moves its time. With its old one, a folder that's moved back is a rename.
fn Restorer.set_time_if_new(self, path: Str) {
  if is_folder(@now.entries.get(path)) { return }
  file_details.set_metadata(@top, path, modified: @before(path).modified)
}
