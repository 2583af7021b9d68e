import clock { FakeRandom }
import system { FakeLog }
import ./sample_runs { reversal_since }
import ./samples { disk_with }

with Fs, Disk, FileInfo, FileControl = disk_with(["data/a", "data/logs/b"]),
  Random = FakeRandom.new(),
  Log = FakeLog.new()

// Backs data up around a run that deletes logs.
fn back_up_a_run() -> Reversal {
  start = scan.snapshot("data")
  backup = make("saved", "data", start)
  io.remove_tree("data/logs")
  reversal = reversal_since(start)
  backup.settle(reversal, start.entries)
  reversal
}

test "a backup opens with what the run changed, whatever else is put in it" {
  reversal = back_up_a_run()
  io.save("saved/before/note", "")
  expect open("saved", "/here/data").reversal == reversal
}

test "a backup doesn't open for another folder, or before it knows the run's changes" {
  _ = make("early", "data", scan.snapshot("data"))
  _ = back_up_a_run()
  expect open("early", "/here/data") fails :unsettled
  expect open("saved", "/here/other") fails :other_folder("/here/data")
  expect open("data", "/here/data") fails :not_a_backup
  expect open("nowhere", "/here/data") fails :disk(_)
}

type Damage = contents | mode | time | removed | linked

test "a backup doesn't open if an old file is damaged" {
  _ = back_up_a_run()
  path: Path = "saved/before/logs/b"
  match each(Damage.all) {
    :contents => Fs.files["saved/before/logs/b"][0] ^= 1
    :mode => file_details.chmod(path, 0o777)
    :time =>
      file_details.set_times(path, system.FileTime.from_seconds(1), system.FileTime.from_seconds(1))
    :removed => io.remove(path)
    :linked => {
      io.rename(path, "saved/before/logs/c")
      file_details.make_symlink("c", path)
    }
  }

  expect open("saved", "/here/data") fails :damaged("logs/b")
}

test "a backup doesn't open if its record is damaged" {
  _ = back_up_a_run()
  _ = Fs.files["saved/record"].pop()
  expect open("saved", "/here/data") fails :bad_record
}
