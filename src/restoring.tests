import clock { FakeRandom }
import system { FakeLog }
import ./sample_runs {
  changes_since, files_before_run, run_with_every_change, set_note, with_backup,
}
import ./samples { disk_with }

with Fs, Disk, FileInfo, FileControl = disk_with(files_before_run),
  Random = FakeRandom.new(),
  Log = FakeLog.new()

// Calls `meanwhile` between reading the folder and putting it back.
fn restore(meanwhile: fn() fails io.Error) -> List<io.Error> {
  (saved, now) = (backups.open("saved", "/here/data"), scan.snapshot("data"))
  _ = tasks.sleep(1s)
  meanwhile()
  put_back("data", saved, now, reversals.not_back(saved.reversal, now.entries))
}

test "every kind of change is put back, and the backup is left as it is" {
  Fs.supports_swaps = each(true, false)
  before = run_with_every_change()
  backup = scan.snapshot("saved")
  expect restore(() => {}) == [] and changes_since(before) == []

  now = scan.snapshot("data")
  expect now.stamps["a"].id == now.stamps["twin"].id and now.entries["logs"] == before["logs"]
  expect scan.snapshot("saved") == backup
}

test "read-only folders are emptied and filled, and keep their modes" {
  file_details.chmod("data/logs", 0o555)
  file_details.chmod("data/old", 0o555)
  before = with_backup(data => {
    for name in ["logs", "old"] { file_details.set_metadata(data, name, mode: 0o755) }
    data.make_folders("archive")
    data.rename("logs/c", "archive/c")
    data.remove_tree("old")
    for name in ["logs", "archive", ""] { file_details.set_metadata(data, name, mode: 0o555) }
  })

  expect restore(() => {}) == [] and changes_since(before) == []
}

test "a file that has gained another name isn't written into" {
  before = with_backup(data => data.save("a", "edited"))
  file_details.make_hard_link("data/a", "kept")
  expect restore(() => {}) == [] and changes_since(before) == []
  expect io.read_text("kept") == "edited"
}

test "what's written after the folder was read isn't lost" {
  _ = run_with_every_change()
  path = system.any_path(
    each("data/a", "data/old", "data/moved/c", "data/moved/x", "data/b/x", "data/logs")
  )
  troubles = restore(() => io.open_to_write(path).write_at(0, "later"))
  expect not troubles.is_empty() and io.read(path).starts_with("later")
  expect not scan.snapshot("data").entries.any((name, _) => name.contains(".rehearse-"))
}

test "a link that has replaced a folder after the reading isn't followed" {
  _ = with_backup(data => { data.rename("logs/c", "logs/new") })

  io.make_folders("outside")
  troubles = restore(() => {
    io.rename("data/logs", "outside/logs")
    file_details.make_symlink("../outside/logs", "data/logs")
  })

  expect not troubles.is_empty() and io.list_names("outside/logs") == ["new"]
}

test "an attribute that was added to a file goes, and one on a folder is named" {
  before = with_backup(data => {
    set_note(data.open_to_write("a").handle, "new")
    set_note(data.subfolder("logs").handle, "new")
  })

  expect restore(() => {}) is [trouble] and trouble.path.contains("user.note")
  expect changes_since(before) == ["logs"]
}
