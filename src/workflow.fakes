// Jobs for the tests of the workflow. Each has a fake disk, and a fake script that makes the moves
// that the test lists.
import clock { FakeRandom }
import file_details
import system { FakeEnv, FakeLog, FakeStdin, FakeStdout }
import unix { FakeProcess, FakeStderr, FakeTerminal }
import ./samples { disk_with }
import ./scopes { Scope }

with Fs, Disk, FileInfo, FileControl = disk_with(["data/a", "data/b", "data/logs/c", "tidy.sh"]),
  Env = FakeEnv { vars: Map(), arguments: [] },
  Process = FakeProcess.new(),
  Random = FakeRandom.new(),
  Log = FakeLog.new(),
  Stdin = FakeStdin.new(""),
  Stdout = FakeStdout {},
  Stderr = FakeStderr {},
  Terminal = FakeTerminal { has_piped_input: true }

// A run without a backup makes fewer calls to the disk than this.
pub const most_disk_calls = 400

pub type Move =
  | write(path: Text, contents: Text)
  | remove(path: Text)
  | rename(from: Text, to: Text)
  | link(path: Text, target: Path)
  | write_elsewhere(path: Path)  // As another program would, or a script with an absolute path.
  | remove_elsewhere(path: Path)
  | lock_out(path: Text)
  | linger(Duration)  // As a script does that cleans up after a signal.
  | end(Ending)

pub data FakeScript { rehearsal: List<Move>, real: List<Move> }

pub FakeScript is Launcher {
  fn run(self, _program: Str, _arguments: [Text], folder: Path) -> Launcher.run {
    is_real = folder.display() == "data"
    if is_real { Log.line("real run") }
    _ = tasks.sleep(1s)
    :ended(play(if is_real { @real } else { @rehearsal }, folder) catch _ { :exited(1) })
  }
}

fn play(moves: [Move], path: Path) -> Ending {
  folder = tasks.uncanceled(forever, () => io.Folder.open_to_edit(path))
  for move in moves {
    match move {
      :write(name, contents) => folder.save(name, contents)
      :remove(name) => folder.remove(name)
      :rename(from, to) => folder.rename(from, to)
      :link(name, target) => file_details.make_symlink(target, "{path}/{name}")
      :write_elsewhere(other) => io.save(other, "changed")
      :remove_elsewhere(other) => io.remove_tree(other)
      :lock_out(name) => file_details.set_metadata(folder, name, mode: 0)
      :linger(time) => { _ = tasks.uncanceled(forever, () => tasks.sleep(time)) }
      :end(ending) => return ending
    }
  }

  :succeeded
}

pub fn sample_job(scope: Str = ".") -> Job {
  file_details.chmod("tidy.sh", 0o755)
  limits = Limits {
    scope: Scope.parse([copy scope]),
    additions: 1,
    edits: 1,
    renames: 1,
    deletions: 1,
  }

  Job { folder: "data", script: "tidy.sh", limits }
}

pub fn run_script(job: Job, rehearsal: [Move], real: [Move]) -> Outcome {
  with Launcher = FakeScript { rehearsal, real } { run(job) }
}

pub fn verdict(job: Job, moves: [Move]) -> Text { report.of_outcome(run_script(job, moves, moves)) }

pub fn real_runs() -> Int { Log.lines.count(line => line == "real run") }

pub fn expect_refusal(job: Job, moves: [Move], reasons: Str) {
  expect verdict(job, moves) == "REFUSED. The real run was not started.\n{reasons}\n"
  expect real_runs() == 0 and io.list_names("/tmp") == []
}

pub fn job_with_backup() -> Job { Job { ..sample_job(), backup: "saved" } }
