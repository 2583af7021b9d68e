import system { FileTime }
import tasks
import ./hazards
import ./samples { disk_with }
import ./scan

with Fs, Disk, FileInfo, FileControl = disk_with(["data/a", "data/logs/b", "data/logs/old/c"])

fn copy_data() -> Snapshot {
  _ = tasks.sleep(1s)
  io.make_folders("copy")
  copy_folder(io.Folder.open_to_read("data"), io.Folder.open_to_edit("copy"), scan.snapshot("data"))
  scan.snapshot("copy")
}

test "a copy has the same contents, modes, owners, times and attributes" {
  data = io.Folder.open_to_edit("data")
  expect FileControl.set_attribute(data.open_to_write("a").handle, "user.note", "x") == :done
  expect FileControl.set_attribute(data.handle, "user.note", "y") == :done
  file_details.set_metadata(data, "a", mode: 0o4444, modified: FileTime.from_seconds(5, 6))
  file_details.set_metadata(data, "logs/b", user: 7, group: 8)
  file_details.set_metadata(data, "logs", mode: 0o555)
  data.save(system.decode_file_name([0xff, '\n']), "")
  file_details.make_symlink("logs/../a", "data/link")
  expect copy_data().entries == scan.snapshot("data").entries
}

test "hard links stay linked to each other, and not to the original" {
  file_details.make_hard_link("data/a", "data/logs/twin")
  copied = copy_data()
  expect copied.stamps["a"].id == copied.stamps["logs/twin"].id
  expect hazards.find(copied) == [] and hazards.find(scan.snapshot("data")) == []
}

test "copying leaves the original as it was" {
  before = scan.snapshot("data")
  _ = copy_data()
  expect scan.snapshot("data") == before
}

test "an owner that can't be kept is named" {
  FileControl.chown_in.answer_next(:failed(:denied))
  expect copy_data() fails OwnerNotKept { path: "a" }
}

test "a full disk is a failure" {
  Fs.free_bytes = 10
  expect copy_data() fails io.Error { reason: :full, .. }
}

test "someone else's script is copied with its mode, and with what more it takes to run it" {
  (mode, mode_of_copy) = each((0o755, 0o755), (0o555, 0o555), (0o050, 0o550), (0o205, 0o705))
  file_details.chmod("data/a", 0o755)
  var script = scripts.load("data/a")
  modified = FileTime.from_seconds(5, 6)
  script.file.details = Details { ..script.file.details, mode, user: 7, group: 8, modified }
  for _ in 0..2 {
    FileControl.chown_in.answer_next(:failed(each(:denied, :invalid)))
  }

  bin = io.Folder.open_or_create("copy")
  copy_script(bin, script)
  copied = file_details.metadata_in(bin, "a")
  expect copied?.mode == mode_of_copy and copied?.modified == modified
}
