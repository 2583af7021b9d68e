// Tries whole runs, with a fake disk and a fake script. The files beside this one whose names begin
// with workflow_ do so for the search of a script, the backup and the question.
import file_details
import ./backups { NoBackup }
import ./locks { FolderInUse }

with workflow

test "a script that fits is rehearsed, and then run once" {
  moves: List<Move> = [
    :write("new", "n"),
    :write("a", "2"),
    :rename("b", "logs/b"),
    :remove("logs/c"),
  ]
  expect run_script(sample_job(), moves, moves) is :matched
  expect Stdout.out.utf8() == """
    == Rehearsal
    The rehearsal made 1 addition, 1 edit, 1 rename, 1 deletion:
      a: edited (contents)
      b: renamed to logs/b
      logs/c: deleted file
      new: added file
    == Real run, if nothing has changed meanwhile

    """
  expect scan.snapshot("data").entries.keys() == ["", "a", "logs", "logs/b", "new"]
  expect real_runs() == 1 and io.list_names("/tmp") == []
}

test "a rehearsal alone leaves the original as it was" {
  (job, before) = (Job { ..sample_job(), rehearse_only: true }, scan.snapshot("data"))
  expect run_script(job, [:remove("a")], []) is :only_rehearsed
  expect real_runs() == 0 and scan.snapshot("data") == before
}

test "a rehearsal that fails is refused" {
  ending: Ending = each(:exited(1), :killed(9), :left_processes, :interrupted, :broke("why"))
  expect run_script(sample_job(), [:end(ending)], []) is :refused([:rehearsal_failed(_)])
  expect real_runs() == 0
}

test "a rehearsal that goes over a limit or outside the scope is refused" {
  expect_refusal(
    sample_job(),
    [:remove("a"), :remove("b")],
    "! 2 deletions, but --max-deletions is 1",
  )
  expect_refusal(sample_job("logs"), [:rename("logs/c", "c")], "! c is outside the scope")
}

test "a folder that changes during the rehearsal is refused" {
  expect_refusal(sample_job(), [:write_elsewhere("data/logs/c")], """
    ! logs has changed in the original since the rehearsal began
    ! logs/c has changed in the original since the rehearsal began
    """)
}

test "a script that changes during the rehearsal is refused" {
  expect_refusal(
    sample_job(),
    [:write_elsewhere("tidy.sh")],
    "! the script has changed since the rehearsal began",
  )
}

test "a link that leads outside is refused, whether it was there or the script makes it" {
  reason = "out is a link to ../x, which leads outside the folder"
  expect_refusal(sample_job(), [:link("out", "../x")], "! after the rehearsal, {reason}")

  Stdout.out.clear()
  file_details.make_symlink("../x", "data/out")
  expect_refusal(sample_job(), [], "! {reason}")
  expect Stdout.out.is_empty()  // It wasn't even rehearsed.
}

test "the real run doesn't start if the rehearsal's report is lost" {
  Stdout.write_unbuffered.answer_next(:done)
  Stdout.write_unbuffered.answer_next(:failed(:full))
  expect run_script(sample_job(), [], []) fails io.Error { reason: :full, .. }
  expect real_runs() == 0
}

test "every surprise is flagged" {
  rehearsal: List<Move> = [:write("a", "1"), :remove("b"), :write("same", "s")]
  real: List<Move> = [:write("a", "2"), :write("same", "s"), :link("out", "/etc"), :end(:exited(4))]
  expect report.of_outcome(run_script(sample_job(), rehearsal, real)) == """
    The real run made 2 additions, 1 edit, 0 renames, 0 deletions:
      a: edited (contents)
      out: added link to /etc
      same: added file
    SURPRISE. The real run was not like the rehearsal.
    ! the real run exited with code 4
    ! a: edited both times, but differently (contents)
    ! b: deleted file in the rehearsal, but untouched in the real run
    ! out: untouched in the rehearsal, but added link to /etc in the real run
    ! after the real run, out is a link to the absolute path /etc, which leads out of any copy

    """
}

test "a real run that can't be checked isn't reported as one that never started" {
  expect run_script(sample_job(), [], [:lock_out("a")]) is :unchecked(:succeeded, _)
}

test "of several runs at once on one folder, only one goes ahead" {
  job = sample_job()
  verdicts = tasks.map_index(3, _ => verdict(job, [:remove("a")]) catch FolderInUse(_) { "in use" })
  expect verdicts.count(text => text == "in use") == 2 and real_runs() == 1
  expect verdicts.any(text => text.starts_with("OK."))
}

// Each run of the fake script takes a second.
test "the folder is locked through the rehearsal and the real run, and no longer" {
  (delay, expected) = each((500ms, "in use"), (1500ms, "in use"), (2500ms, "ran"))
  job = sample_job()
  results = tasks.map([0s, delay], wait => {
    _ = tasks.sleep(wait)
    _ = verdict(job, []) catch FolderInUse(_) { return "in use" }
    "ran"
  })

  expect results == ["ran", expected]
}

test "whenever a signal comes, and however long the script takes to stop, no copy is left" {
  (job, signal_time, stop_time) = (sample_job(), each(0..=6) * 500ms, each(0..=10) * 1s)
  file_details.chmod("data/logs", each(0o555, 0o755))
  tasks.cancel_when(
    () => {
      _ = verdict(job, [:linger(stop_time)]) catch _ { "" }
    },
    () => { _ = tasks.sleep(signal_time) },
  )

  expect io.list_names("/tmp") == [] and Log.lines.all(line => line == "real run")
}

// Each call that reaches the disk fails in turn. The script only ever deletes a.
test "whichever disk call fails, no run starts that shouldn't, and none is misreported" {
  set_time_limit(120s)
  deletions: Int = each(0, 1)
  job = sample_job()
  Fs.failing_calls = [each(0..most_disk_calls)]
  outcome: Outcome? = run_script(
    Job { ..job, limits: Limits { ..job.limits, deletions } },
    [:remove("a")],
    [:remove("a")],
  ) catch _ {
    none
  }

  has_run = outcome is some(:matched | :surprised(_, _) | :unchecked(_, _))
  expect real_runs() == if has_run { 1 } else { 0 }
  if not has_run { expect Fs.files.has("data/a") }
  if deletions == 0 { expect not has_run }
  if outcome is some(:matched) { expect not Fs.files.has("data/a") }
}

test "a run makes fewer disk calls than the tests fail in turn" {
  job = sample_job()
  Fs.failing_calls = [most_disk_calls]
  expect run_script(job, [:remove("a")], [:remove("a")]) is :matched
  expect not Fs.failing_calls.is_empty()
}

// The rehearsal reaches the original, and then `moves` follow.
fn expect_damage_is_told(job: Job, moves: [Move]) {
  last_words = verdict(job, [Move.write_elsewhere("data/a")] + copy moves) catch _ { "" }
  told = last_words + Stderr.bytes.utf8_lossy()
  is_damaged = Fs.files.get("data/a") is not some(bytes) or bytes != "data/a"
  expect told.contains("! a has changed in the original") == is_damaged
}

test "whichever disk call fails, what a rehearsal did to the original is told" {
  set_time_limit(120s)
  job = sample_job()
  Fs.failing_calls = [each(0..most_disk_calls)]
  expect_damage_is_told(job, [])
}

test "whatever else a rehearsal breaks, what it did to the original is told" {
  if each(false, true) {
    Stdout.write_unbuffered.answer_next(:done)
    Stdout.write_unbuffered.answer_next(:failed(:full))
  }

  move: Move = each(
    :end(:exited(1)),
    :lock_out("b"),
    :remove_elsewhere("tidy.sh"),
    :remove_elsewhere("data"),
    :remove_elsewhere("/tmp"),
  )
  expect_damage_is_told(sample_job(), [move])
}

test "an original that can't be looked at afterward isn't passed over in silence" {
  job = sample_job()
  start = Start { script: scripts.load(job.script), folder: scan.snapshot(job.folder) }
  file_details.chmod("data/logs", 0)
  warn_of_changes(job.folder, start)
  expect Stderr.bytes.starts_with("! the original may have changed")
}

test "a rehearsal that can't be checked isn't followed by a real run" {
  expect run_script(sample_job(), [:lock_out("a")], []) fails CopyUnreadable { .. }
  expect real_runs() == 0 and io.list_names("/tmp") == []
}

test "a folder that holds the temporary one is turned down before any of it is read" {
  Env.vars["TMPDIR"] = "/here/data/logs"
  expect run_script(sample_job(), [], []) fails stages.TempFolderInside {}
  expect Disk.open never called
}

test "nothing is rehearsed in a copy that's the original, or that shares a file with it" {
  (job, path) = (sample_job(), each("", "logs/c"))
  var start = Start { script: scripts.load(job.script), folder: scan.snapshot(job.folder) }
  with Launcher = FakeScript { rehearsal: [:remove("a")], real: [] } {
    stages.with_stage(job.folder, copy start.folder, copy start.script, stage => {
      start.folder.stamps[path] = scan.stamps(stage.folder)[path]
      expect rehearse_on(stage, job, start) fails CopyIsOriginal { path }
      expect io.exists("{stage.folder}/a")
    })
  }
}

test "a link in the folder isn't rehearsed if it was pointed elsewhere after the search" {
  job = Job { ..sample_job(), script: "data/job" }
  file_details.chmod("data/a", 0o755)
  file_details.make_symlink("a", job.script)
  script = scripts.load(job.script)
  io.remove(job.script)
  file_details.make_symlink("b", job.script)
  start = Start { script, folder: scan.snapshot(job.folder) }
  with Launcher = FakeScript { rehearsal: [], real: [] } {
    expect rehearse(job, start) fails Refusal { objections: [:script_changed] }
  }
}

test "nothing is rehearsed in a copy that has lost something without a word" {
  job = sample_job()
  expect FileControl.set_attribute(io.open_to_write("data/b").handle, "user.note", "x") == :done
  FileControl.set_attribute.answer_next(:done)
  expect run_script(job, [], []) fails CopyDiffers { path: "b" }
  expect real_runs() == 0 and io.list_names("/tmp") == []
}

test "the real run doesn't start on a backup that has lost something without a word" {
  job = job_with_backup()
  start = Start { script: scripts.load(job.script), folder: scan.snapshot(job.folder) }
  Fs.files["data/b"] = "not what was rehearsed".bytes
  expect back_up(job, start) fails NoBackup.differs("b")
  expect not io.exists("saved")
}
