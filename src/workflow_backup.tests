// Tries whole runs with --backup.
import file_details
import io
import system
import ./backups { NoBackup }
import ./launcher { Ending }
import ./records
import ./scan
import ./wording
import ./workflow { Job, Move, job_with_backup, real_runs, run_script, sample_job, verdict }

with workflow

test "a backup has the starting state, and only its owner may enter it" {
  before = scan.snapshot("data").entries
  expect run_script(job_with_backup(), [], [:remove("a"), :lock_out("b")]) is :unchecked(_, _)
  expect scan.snapshot("saved/before").entries == before
  expect file_details.metadata("saved", follow: false)?.mode == 0o700
}

test "nothing is rehearsed unless the backup's place is new, and outside the folder" {
  file_details.make_symlink("data/logs", "shortcut")
  file_details.make_symlink("nowhere", "dangling")
  for (place, reason) in [
    ("tidy.sh", NoBackup.exists),
    ("/", :exists),
    ("dangling", :exists),
    ("dangling/", :exists),
    ("nowhere/saved", :no_parent),
    ("tidy.sh/saved", :no_parent),
    ("data/saved", :inside_folder),
    ("shortcut/saved", :inside_folder),
    ("shortcut/../saved", :inside_folder),
  ] {
    job = Job { ..sample_job(), backup: system.any_path(place), rehearse_only: each(false, true) }
    told = verdict(job, []) catch NoBackup(found) { wording.of_no_backup(found) }
    expect told == wording.of_no_backup(reason) and Stdout.out.is_empty()
  }
}

test "no backup is left where no real run starts" {
  job = job_with_backup()
  expect run_script(Job { ..job, rehearse_only: true }, [], []) is :only_rehearsed
  for move in [Move.end(:exited(1)), :write_elsewhere("data/a"), :write_elsewhere("tidy.sh")] {
    expect run_script(job, [move], []) is :refused(_)
    expect not io.exists("saved")
  }

  expect run_script(job, [:remove_elsewhere("tidy.sh")], []) fails io.Error { .. }
  expect not io.exists("saved") and real_runs() == 0
}

test "a file that has taken the backup's place during the rehearsal is left alone" {
  expect run_script(job_with_backup(), [:write_elsewhere("saved")], []) fails NoBackup.exists
  expect io.read_text("saved") == "changed" and real_runs() == 0
}

const most_calls_with_backup = 700

test "whichever disk call fails, a real run has a backup that outlasts a power cut" {
  set_time_limit(120s)
  file_details.make_symlink("a", "data/link")
  (job, before) = (job_with_backup(), scan.snapshot("data").entries)
  io.sync_tree(".")
  failing_call = each(0..=most_calls_with_backup)
  Fs.failing_calls = [failing_call]
  _ = run_script(job, [], [:lock_out("a")]) catch _ { :only_rehearsed }
  if failing_call == most_calls_with_backup { expect not Fs.failing_calls.is_empty() }

  Fs.failing_calls = []
  expect io.exists("saved") == (real_runs() == 1)
  Disk.restart(failing_call)
  if real_runs() == 0 { return }

  // If it was the script's own call that failed, it's known to have changed nothing.
  record = records.decode(io.read("saved/record")) else panic("it has a record")
  if record.reversal is some(reversal) {
    expect reversal.is_empty()
  } else {
    expect scan.snapshot("saved/before").entries == before
  }
}

test "once the real run's changes are known, its backup keeps only what it needs" {
  for path in ["data/logs/d", "data/old/e", "data/old/deep/f"] { Fs.files[path] = path.bytes }
  for path in ["data/old/deep", "data/old"] { file_details.chmod(system.any_path(path), 0o555) }
  (job, before) = (job_with_backup(), scan.snapshot("data").entries)
  ending: Ending = each(:succeeded, :exited(4), :interrupted)
  moves: List<Move> = [:write("a", "2"), :rename("logs/c", "c"), :write("new", ""), :end(ending)]
  expect run_script(job, [], moves) is :surprised(_, _)

  kept = scan.snapshot("saved/before").entries
  expect kept.keys() == ["", "a", "logs", "logs/c"]
  expect kept.all((path, entry) => entry == before[path])
  expect Log.lines == ["real run"]
}

test "whichever disk call fails, a backup keeps everything until it knows the changes" {
  set_time_limit(120s)
  (job, before) = (job_with_backup(), scan.snapshot("data").entries)
  Fs.failing_calls = [each(0..most_calls_with_backup)]
  outcome = run_script(job, [], [:remove("a")]) catch _ { return }
  Fs.failing_calls = []
  if outcome is :refused(_) { return }

  record = records.decode(io.read("saved/record")) else panic("it has a record")
  kept = scan.snapshot("saved/before").entries
  if not Fs.files.has("data/a") { expect kept["a"] == before["a"] }
  if record.reversal is none { expect kept == before }
  if outcome is :surprised(_, _) and not Log.lines.any(line => line.contains("backup")) {
    expect record.reversal is not none
    expect kept.keys() == if Fs.files.has("data/a") { [""] } else { ["", "a"] }
  }
}
