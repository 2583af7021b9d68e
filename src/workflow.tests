// These tests have a fake disk, and a fake script that makes the moves that each test lists.
import clock { FakeRandom }
import file_details
import system { FakeEnv, FakeLog, FakeStdin, FakeStdout }
import unix { FakeProcess, FakeStderr, FakeTerminal }
import ./backups { NoBackup }
import ./locks { FolderInUse }
import ./records
import ./samples { disk_with }
import ./scopes { Scope }
import ./wording

type Move =
  | write(path: Text, contents: Text)
  | remove(path: Text)
  | rename(from: Text, to: Text)
  | link(path: Text, target: Path)
  | write_elsewhere(path: Path)  // As another program would, or a script with an absolute path.
  | remove_elsewhere(path: Path)
  | lock_out(path: Text)
  | linger(Duration)  // As a script does that cleans up after a signal.
  | end(Ending)

data FakeScript { rehearsal: List<Move>, real: List<Move> }

FakeScript is Launcher {
  fn run(self, _program: Str, _arguments: [Text], folder: Path) -> Launcher.run {
    is_real = folder.display() == "data"
    if is_real { Log.line("real run") }
    _ = tasks.sleep(1s)
    :ended(play(if is_real { @real } else { @rehearsal }, folder) catch _ { :exited(1) })
  }
}

fn play(moves: [Move], path: Path) -> Ending {
  folder = tasks.uncanceled(forever, () => io.Folder.open_to_edit(path))
  for move in moves {
    match move {
      :write(name, contents) => folder.save(name, contents)
      :remove(name) => folder.remove(name)
      :rename(from, to) => folder.rename(from, to)
      :link(name, target) => file_details.make_symlink(target, "{path}/{name}")
      :write_elsewhere(other) => io.save(other, "changed")
      :remove_elsewhere(other) => io.remove_tree(other)
      :lock_out(name) => file_details.set_metadata(folder, name, mode: 0)
      :linger(time) => { _ = tasks.uncanceled(forever, () => tasks.sleep(time)) }
      :end(ending) => return ending
    }
  }

  :succeeded
}

with Fs, Disk, FileInfo, FileControl = disk_with(["data/a", "data/b", "data/logs/c", "tidy.sh"]),
  Env = FakeEnv { vars: Map(), arguments: [] },
  Process = FakeProcess.new(),
  Random = FakeRandom.new(),
  Log = FakeLog.new(),
  Stdin = FakeStdin.new(""),
  Stdout = FakeStdout {},
  Stderr = FakeStderr {},
  Terminal = FakeTerminal { has_piped_input: true }

fn sample_job(scope: Str = ".") -> Job {
  file_details.chmod("tidy.sh", 0o755)
  limits = Limits {
    scope: Scope.parse([copy scope]),
    additions: 1,
    edits: 1,
    renames: 1,
    deletions: 1,
  }

  Job { folder: "data", script: "tidy.sh", limits }
}

fn run_script(job: Job, rehearsal: [Move], real: [Move]) -> Outcome {
  with Launcher = FakeScript { rehearsal, real } { run(job) }
}

fn verdict(job: Job, moves: [Move]) -> Text { report.of_outcome(run_script(job, moves, moves)) }

fn real_runs() -> Int { Log.lines.count(line => line == "real run") }

fn expect_refusal(job: Job, moves: [Move], reasons: Str) {
  expect verdict(job, moves) == "REFUSED. The real run was not started.\n{reasons}\n"
  expect real_runs() == 0 and io.list_names("/tmp") == []
}

test "a script that fits is rehearsed, and then run once" {
  moves: List<Move> = [
    :write("new", "n"),
    :write("a", "2"),
    :rename("b", "logs/b"),
    :remove("logs/c"),
  ]
  expect run_script(sample_job(), moves, moves) is :matched
  expect Stdout.out.utf8() == """
    == Rehearsal
    The rehearsal made 1 addition, 1 edit, 1 rename, 1 deletion:
      a: edited (contents)
      b: renamed to logs/b
      logs/c: deleted file
      new: added file
    == Real run, if nothing has changed meanwhile

    """
  expect scan.snapshot("data").entries.keys() == ["", "a", "logs", "logs/b", "new"]
  expect real_runs() == 1 and io.list_names("/tmp") == []
}

test "a rehearsal alone leaves the original as it was" {
  (job, before) = (Job { ..sample_job(), rehearse_only: true }, scan.snapshot("data"))
  expect run_script(job, [:remove("a")], []) is :only_rehearsed
  expect real_runs() == 0 and scan.snapshot("data") == before
}

test "a rehearsal that fails is refused" {
  ending: Ending = each(:exited(1), :killed(9), :left_processes, :interrupted, :broke("why"))
  expect run_script(sample_job(), [:end(ending)], []) is :refused([:rehearsal_failed(_)])
  expect real_runs() == 0
}

test "a rehearsal that goes over a limit or outside the scope is refused" {
  expect_refusal(
    sample_job(),
    [:remove("a"), :remove("b")],
    "! 2 deletions, but --max-deletions is 1",
  )
  expect_refusal(sample_job("logs"), [:rename("logs/c", "c")], "! c is outside the scope")
}

test "a folder that changes during the rehearsal is refused" {
  expect_refusal(sample_job(), [:write_elsewhere("data/logs/c")], """
    ! logs has changed in the original since the rehearsal began
    ! logs/c has changed in the original since the rehearsal began
    """)
}

test "a script that changes during the rehearsal is refused" {
  expect_refusal(
    sample_job(),
    [:write_elsewhere("tidy.sh")],
    "! the script has changed since the rehearsal began",
  )
}

test "a link that leads outside is refused, whether it was there or the script makes it" {
  reason = "out is a link to ../x, which leads outside the folder"
  expect_refusal(sample_job(), [:link("out", "../x")], "! after the rehearsal, {reason}")

  Stdout.out.clear()
  file_details.make_symlink("../x", "data/out")
  expect_refusal(sample_job(), [], "! {reason}")
  expect Stdout.out.is_empty()  // It wasn't even rehearsed.
}

// Generated texts are made of these, so that dots meet every kind of neighbor.
table Piece  | text: Str {
  two_dots   | ".."
  dot        | "."
  slash      | "/"
  space      | " "
  newline    | "\n"
  dash       | "-"
  letter     | "x"
  digit      | "7"
  underscore | "_"
  accented   | "é"
}

// A model of the rule: two dots count if they're a whole word, where dots are part of words.
fn has_word_of_two_dots(text: Str) -> Bool {
  word_bytes = "abcdefghijklmnopqrstuvwxyzABCDEFGHIJKLMNOPQRSTUVWXYZ0123456789_.".bytes
  text.bytes.split_where(byte => not word_bytes.has(byte)).any(word => word == "..")
}

test "two dots are refused wherever they count, and nowhere else" (
  has_shebang: Bool,
  body: List<Piece>,
  words: List<List<Piece>>,
  rehearse_only: Bool,
) {
  script = (if has_shebang { "#!" } else { "" }) + body.map(piece => piece.text).join("")
  arguments = words.map(word => word.map(piece => piece.text).join(""))
  Fs.files["tidy.sh"] = script.bytes

  var places = List<Text>()
  for index, line in script.lines() {
    if has_shebang and has_word_of_two_dots(line) { places.push("line {index + 1} of the script") }
  }

  for argument in arguments {
    if has_word_of_two_dots(argument) { places.push("the argument {wording.of_path(argument)}") }
  }

  job = Job { ..sample_job(), arguments, rehearse_only }
  if places.is_empty() {
    expect verdict(job, [:remove("a")]).starts_with("OK.")
  } else {
    reasons = places.map(place => "! {place} has .., which could lead outside the folder")
    expect_refusal(job, [:remove("a")], reasons.join("\n"))
    expect Stdout.out.is_empty()  // It wasn't even rehearsed.
  }
}

const no_access_times = "a rehearsal would reset the access times"
const no_change_times = "a copy can't keep the change times"

// Words that ask for a time or look as if they might, and why each is refused.
table Word      | text: Str     | reason: Str? {
  atime         | "-atime"      | no_access_times
  st_atime      | "st_atime"    | no_access_times
  newerac       | "-newerac"    | no_access_times
  newerca       | "-newerca"    | no_access_times
  ctime         | "-ctime"      | no_change_times
  cmin          | "-cmin"       | no_change_times
  cnewer        | "-cnewer"     | no_change_times
  newerct       | "-newerct"    | no_change_times
  newermc       | "-newermc"    | no_change_times
  st_ctime      | "st_ctime"    | no_change_times
  st_ctime_ns   | "st_ctime_ns" | no_change_times
  getctime      | "getctime"    | no_change_times
  mtime         | "-mtime"      | none
  newermt       | "-newermt"    | none
  newerc        | "-newerc"     | none
  bare_ctime    | "ctime"       | none
  long_option   | "--ctime"     | none
  longer_before | "my_st_ctime" | none
  longer_after  | "getctime2"   | none
}

test "each word for a time that a rehearsal can't keep is refused once, in order" (
  has_shebang: Bool,
  body: List<Word>,
  lines: List<List<Word>>,
  rehearse_only: Bool,
) {
  script = (if has_shebang { "#!" } else { "" }) + body.map(word => word.text).join("\n")
  arguments = lines.map(line => line.map(word => word.text).join("."))
  Fs.files["tidy.sh"] = script.bytes

  var reasons = List<Text>()
  for word in (if has_shebang { copy body } else { [] }) + lines.flat_map(line => line) {
    reason = word.reason else continue
    _ = reasons.push_unique("! the script or an argument has {word.text}, but {reason}")
  }

  job = Job { ..sample_job(), arguments, rehearse_only }
  if reasons.is_empty() {
    expect verdict(job, [:remove("a")]).starts_with("OK.")
  } else {
    file_details.chmod("data/logs", 0)  // Reading the folder would now fail.
    expect_refusal(job, [:remove("a")], reasons.join("\n"))
    expect Stdout.out.is_empty()  // It wasn't even rehearsed.
  }
}

test "the real run doesn't start if the rehearsal's report is lost" {
  Stdout.write_unbuffered.answer_next(:done)
  Stdout.write_unbuffered.answer_next(:failed(:full))
  expect run_script(sample_job(), [], []) fails io.Error { reason: :full, .. }
  expect real_runs() == 0
}

test "every surprise is flagged" {
  rehearsal: List<Move> = [:write("a", "1"), :remove("b"), :write("same", "s")]
  real: List<Move> = [:write("a", "2"), :write("same", "s"), :link("out", "/etc"), :end(:exited(4))]
  expect report.of_outcome(run_script(sample_job(), rehearsal, real)) == """
    The real run made 2 additions, 1 edit, 0 renames, 0 deletions:
      a: edited (contents)
      out: added link to /etc
      same: added file
    SURPRISE. The real run was not like the rehearsal.
    ! the real run exited with code 4
    ! a: edited both times, but differently (contents)
    ! b: deleted file in the rehearsal, but untouched in the real run
    ! out: untouched in the rehearsal, but added link to /etc in the real run
    ! after the real run, out is a link to the absolute path /etc, which leads out of any copy

    """
}

test "a real run that can't be checked isn't reported as one that never started" {
  expect run_script(sample_job(), [], [:lock_out("a")]) is :unchecked(:succeeded, _)
}

test "of several runs at once on one folder, only one goes ahead" {
  job = sample_job()
  verdicts = tasks.map_index(3, _ => verdict(job, [:remove("a")]) catch FolderInUse(_) { "in use" })
  expect verdicts.count(text => text == "in use") == 2 and real_runs() == 1
  expect verdicts.any(text => text.starts_with("OK."))
}

// Each run of the fake script takes a second.
test "the folder is locked through the rehearsal and the real run, and no longer" {
  (delay, expected) = each((500ms, "in use"), (1500ms, "in use"), (2500ms, "ran"))
  job = sample_job()
  results = tasks.map([0s, delay], wait => {
    _ = tasks.sleep(wait)
    _ = verdict(job, []) catch FolderInUse(_) { return "in use" }
    "ran"
  })

  expect results == ["ran", expected]
}

test "whenever a signal comes, and however long the script takes to stop, no copy is left" {
  (job, signal_time, stop_time) = (sample_job(), each(0..=6) * 500ms, each(0..=10) * 1s)
  file_details.chmod("data/logs", each(0o555, 0o755))
  tasks.cancel_when(
    () => {
      _ = verdict(job, [:linger(stop_time)]) catch _ { "" }
    },
    () => { _ = tasks.sleep(signal_time) },
  )

  expect io.list_names("/tmp") == [] and Log.lines.all(line => line == "real run")
}

// Each call that reaches the disk fails in turn. The script only ever deletes a.
test "whichever disk call fails, no run starts that shouldn't, and none is misreported" {
  set_time_limit(120s)
  deletions: Int = each(0, 1)
  job = sample_job()
  Fs.failing_calls = [each(0..most_disk_calls)]
  outcome: Outcome? = run_script(
    Job { ..job, limits: Limits { ..job.limits, deletions } },
    [:remove("a")],
    [:remove("a")],
  ) catch _ {
    none
  }

  has_run = outcome is some(:matched | :surprised(_, _) | :unchecked(_, _))
  expect real_runs() == if has_run { 1 } else { 0 }
  if not has_run { expect Fs.files.has("data/a") }
  if deletions == 0 { expect not has_run }
  if outcome is some(:matched) { expect not Fs.files.has("data/a") }
}

// The rehearsal reaches the original, and then `moves` follow.
fn expect_damage_is_told(job: Job, moves: [Move]) {
  last_words = verdict(job, [Move.write_elsewhere("data/a")] + copy moves) catch _ { "" }
  told = last_words + Stderr.bytes.utf8_lossy()
  is_damaged = Fs.files.get("data/a") is not some(bytes) or bytes != "data/a"
  expect told.contains("! a has changed in the original") == is_damaged
}

test "whichever disk call fails, what a rehearsal did to the original is told" {
  set_time_limit(120s)
  job = sample_job()
  Fs.failing_calls = [each(0..most_disk_calls)]
  expect_damage_is_told(job, [])
}

test "whatever else a rehearsal breaks, what it did to the original is told" {
  if each(false, true) {
    Stdout.write_unbuffered.answer_next(:done)
    Stdout.write_unbuffered.answer_next(:failed(:full))
  }

  move: Move = each(
    :end(:exited(1)),
    :lock_out("b"),
    :remove_elsewhere("tidy.sh"),
    :remove_elsewhere("data"),
    :remove_elsewhere("/tmp"),
  )
  expect_damage_is_told(sample_job(), [move])
}

test "an original that can't be looked at afterward isn't passed over in silence" {
  job = sample_job()
  start = Start { script: scripts.load(job.script), folder: scan.snapshot(job.folder) }
  file_details.chmod("data/logs", 0)
  warn_of_changes(job.folder, start)
  expect Stderr.bytes.starts_with("! the original may have changed")
}

const most_disk_calls = 400

test "that test reaches the last disk call" {
  job = sample_job()
  Fs.failing_calls = [most_disk_calls]
  expect run_script(job, [:remove("a")], [:remove("a")]) is :matched
  expect not Fs.failing_calls.is_empty()
}

test "a rehearsal that can't be checked isn't followed by a real run" {
  expect run_script(sample_job(), [:lock_out("a")], []) fails CopyUnreadable { .. }
  expect real_runs() == 0 and io.list_names("/tmp") == []
}

test "a folder that holds the temporary one is turned down before any of it is read" {
  Env.vars["TMPDIR"] = "/here/data/logs"
  expect run_script(sample_job(), [], []) fails stages.TempFolderInside {}
  expect Disk.open never called
}

test "nothing is rehearsed in a copy that's the original, or that shares a file with it" {
  (job, path) = (sample_job(), each("", "logs/c"))
  var start = Start { script: scripts.load(job.script), folder: scan.snapshot(job.folder) }
  with Launcher = FakeScript { rehearsal: [:remove("a")], real: [] } {
    stages.with_stage(job.folder, copy start.folder, copy start.script, stage => {
      start.folder.stamps[path] = scan.stamps(stage.folder)[path]
      expect rehearse_on(stage, job, start) fails CopyIsOriginal { path }
      expect io.exists("{stage.folder}/a")
    })
  }
}

test "a link in the folder isn't rehearsed if it was pointed elsewhere after the search" {
  job = Job { ..sample_job(), script: "data/job" }
  file_details.chmod("data/a", 0o755)
  file_details.make_symlink("a", job.script)
  script = scripts.load(job.script)
  io.remove(job.script)
  file_details.make_symlink("b", job.script)
  start = Start { script, folder: scan.snapshot(job.folder) }
  with Launcher = FakeScript { rehearsal: [], real: [] } {
    expect rehearse(job, start) fails Refusal { objections: [:script_changed] }
  }
}

test "nothing is rehearsed in a copy that has lost something without a word" {
  job = sample_job()
  expect FileControl.set_attribute(io.open_to_write("data/b").handle, "user.note", "x") == :done
  FileControl.set_attribute.answer_next(:done)
  expect run_script(job, [], []) fails CopyDiffers { path: "b" }
  expect real_runs() == 0 and io.list_names("/tmp") == []
}

fn job_with_backup() -> Job { Job { ..sample_job(), backup: "saved" } }

test "a backup has the starting state, and only its owner may enter it" {
  before = scan.snapshot("data").entries
  expect run_script(job_with_backup(), [], [:remove("a"), :lock_out("b")]) is :unchecked(_, _)
  expect scan.snapshot("saved/before").entries == before
  expect file_details.metadata("saved", follow: false)?.mode == 0o700
}

test "nothing is rehearsed unless the backup's place is new, and outside the folder" {
  file_details.make_symlink("data/logs", "shortcut")
  file_details.make_symlink("nowhere", "dangling")
  for (place, reason) in [
    ("tidy.sh", NoBackup.exists),
    ("/", :exists),
    ("dangling", :exists),
    ("dangling/", :exists),
    ("nowhere/saved", :no_parent),
    ("tidy.sh/saved", :no_parent),
    ("data/saved", :inside_folder),
    ("shortcut/saved", :inside_folder),
    ("shortcut/../saved", :inside_folder),
  ] {
    job = Job { ..sample_job(), backup: system.any_path(place), rehearse_only: each(false, true) }
    told = verdict(job, []) catch NoBackup(found) { wording.of_no_backup(found) }
    expect told == wording.of_no_backup(reason) and Stdout.out.is_empty()
  }
}

test "no backup is left where no real run starts" {
  job = job_with_backup()
  expect run_script(Job { ..job, rehearse_only: true }, [], []) is :only_rehearsed
  for move in [Move.end(:exited(1)), :write_elsewhere("data/a"), :write_elsewhere("tidy.sh")] {
    expect run_script(job, [move], []) is :refused(_)
    expect not io.exists("saved")
  }

  expect run_script(job, [:remove_elsewhere("tidy.sh")], []) fails io.Error { .. }
  expect not io.exists("saved") and real_runs() == 0
}

test "a file that has taken the backup's place during the rehearsal is left alone" {
  expect run_script(job_with_backup(), [:write_elsewhere("saved")], []) fails NoBackup.exists
  expect io.read_text("saved") == "changed" and real_runs() == 0
}

test "the real run doesn't start on a backup that has lost something without a word" {
  job = job_with_backup()
  start = Start { script: scripts.load(job.script), folder: scan.snapshot(job.folder) }
  Fs.files["data/b"] = "not what was rehearsed".bytes
  expect back_up(job, start) fails NoBackup.differs("b")
  expect not io.exists("saved")
}

const most_calls_with_backup = 700

test "whichever disk call fails, a real run has a backup that outlasts a power cut" {
  set_time_limit(120s)
  file_details.make_symlink("a", "data/link")
  (job, before) = (job_with_backup(), scan.snapshot("data").entries)
  io.sync_tree(".")
  failing_call = each(0..=most_calls_with_backup)
  Fs.failing_calls = [failing_call]
  _ = run_script(job, [], [:lock_out("a")]) catch _ { :only_rehearsed }
  if failing_call == most_calls_with_backup { expect not Fs.failing_calls.is_empty() }

  Fs.failing_calls = []
  expect io.exists("saved") == (real_runs() == 1)
  Disk.restart(failing_call)
  if real_runs() == 0 { return }

  // If it was the script's own call that failed, it's known to have changed nothing.
  record = records.decode(io.read("saved/record")) else panic("it has a record")
  if record.reversal is some(reversal) {
    expect reversal.is_empty()
  } else {
    expect scan.snapshot("saved/before").entries == before
  }
}

test "once the real run's changes are known, its backup keeps only what it needs" {
  for path in ["data/logs/d", "data/old/e", "data/old/deep/f"] { Fs.files[path] = path.bytes }
  for path in ["data/old/deep", "data/old"] { file_details.chmod(system.any_path(path), 0o555) }
  (job, before) = (job_with_backup(), scan.snapshot("data").entries)
  ending: Ending = each(:succeeded, :exited(4), :interrupted)
  moves: List<Move> = [:write("a", "2"), :rename("logs/c", "c"), :write("new", ""), :end(ending)]
  expect run_script(job, [], moves) is :surprised(_, _)

  kept = scan.snapshot("saved/before").entries
  expect kept.keys() == ["", "a", "logs", "logs/c"]
  expect kept.all((path, entry) => entry == before[path])
  expect Log.lines == ["real run"]
}

test "whichever disk call fails, a backup keeps everything until it knows the changes" {
  set_time_limit(120s)
  (job, before) = (job_with_backup(), scan.snapshot("data").entries)
  Fs.failing_calls = [each(0..most_calls_with_backup)]
  outcome = run_script(job, [], [:remove("a")]) catch _ { return }
  Fs.failing_calls = []
  if outcome is :refused(_) { return }

  record = records.decode(io.read("saved/record")) else panic("it has a record")
  kept = scan.snapshot("saved/before").entries
  if not Fs.files.has("data/a") { expect kept["a"] == before["a"] }
  if record.reversal is none { expect kept == before }
  if outcome is :surprised(_, _) and not Log.lines.any(line => line.contains("backup")) {
    expect record.reversal is not none
    expect kept.keys() == if Fs.files.has("data/a") { [""] } else { ["", "a"] }
  }
}

fn job_that_asks(input: Str) -> Job {
  Stdin.input = input.bytes
  Job { ..job_with_backup(), ask: true }
}

fn questions() -> Int { Stdout.out.utf8_lossy().count("Go ahead") }

test "without --ask, nothing is asked or read" {
  expect run_script(Job { ..job_that_asks("no\n"), ask: false }, [], []) is :matched
  expect questions() == 0 and Stdin.read never called
}

test "after a yes, the real run follows, with its backup" {
  expect run_script(job_that_asks("yes\n"), [:remove("a")], [:remove("a")]) is :matched
  expect Stdout.out.utf8() == """
    == Rehearsal
    The rehearsal made 0 additions, 0 edits, 0 renames, 1 deletion:
      a: deleted file
    Go ahead with the real run? Type yes or no.
    == Real run, if nothing has changed meanwhile

    """
  expect real_runs() == 1 and io.exists("saved/before/a")
}

test "any other answer is a refusal, which leaves no backup" {
  job = job_that_asks(each("no\n", "\n", "", "yes please\nyes\n"))
  expect_refusal(job, [], "! the answer was not yes")
  expect Stdout.out.ends_with("changed nothing.\nGo ahead with the real run? Type yes or no.\n")
  expect questions() == 1 and not io.exists("saved")
}

test "nothing is asked about a rehearsal that's refused" {
  moves: List<Move> = each(
    [:end(:exited(1))],
    [:remove("a"), :remove("b")],
    [:link("out", "../x")],
    [:write_elsewhere("data/a")],
    [:write_elsewhere("tidy.sh")],
  )
  expect run_script(job_that_asks("yes\n"), moves, []) is :refused(_)
  expect questions() == 0 and Stdin.read never called and real_runs() == 0
}

// Returns the job's verdict, if `meanwhile` is called while it waits for its answer.
fn verdict_after_wait<E>(answer: Str, meanwhile: fn() fails E) -> Text {
  job = job_that_asks("")
  Stdin.after(2h, answer)
  (told, _) = tasks.all(
    () => verdict(job, []),
    () => {
      _ = tasks.sleep(1h)
      expect questions() == 1 and not io.exists("saved") and io.list_names("/tmp") == []
      meanwhile()
    },
  )

  told
}

test "a change during the wait is refused and listed, whatever the answer" {
  (answer, first_reason) = each(("yes\n", ""), ("no\n", "! the answer was not yes\n"))
  (path, reason) =
    each(("data/a", "a has changed in the original"), ("tidy.sh", "the script has changed"))
  told = verdict_after_wait(answer, () => io.open_to_write(system.any_path(path)).add("more"))
  expect told
    == "REFUSED. The real run was not started.\n{first_reason}! {reason} since the rehearsal began\n"
  expect real_runs() == 0 and not io.exists("saved")
}

test "a second run is kept out during the wait" {
  other = Job { ..sample_job(), rehearse_only: true }
  told = verdict_after_wait("yes\n", () => { expect verdict(other, []) fails FolderInUse {} })
  expect told.starts_with("OK.") and real_runs() == 1
}

test "an answer that can't be read is a failure, with no real run" {
  Stdin.read.answer_next(each(:failed(:other), :canceled))
  expect run_script(job_that_asks("yes\n"), [], []) fails io.Error { path: "standard input", .. }
  expect real_runs() == 0 and not io.exists("saved")
}

test "whichever disk call fails, no real run follows a no" {
  set_time_limit(120s)
  job = job_that_asks("no\n")
  failing_call = each(0..=most_disk_calls)
  Fs.failing_calls = [failing_call]
  _ = verdict(job, []) catch _ { "" }
  if failing_call == most_disk_calls { expect not Fs.failing_calls.is_empty() }

  Fs.failing_calls = []
  expect real_runs() == 0 and not io.exists("saved")
}
