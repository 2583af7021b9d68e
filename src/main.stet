// rehearse FOLDER SCRIPT [ARGUMENT...] --scope PATTERN [--max-deletions N ...]
// rehearse FOLDER --undo DIR
import cli
import io
import system
import tasks
import ./backups { NoBackup, Unusable }
import ./copying { OwnerNotKept }
import ./launcher { Launcher, Processes }
import ./limits { Limit, Limits }
import ./locks { FolderInUse }
import ./question
import ./report
import ./restoring
import ./scopes { Scope }
import ./scripts { LinkThroughSelf }
import ./signals
import ./stages { TempFolderInside }
import ./undo { UndoOutcome }
import ./wording
import ./workflow { CopyDiffers, CopyIsOriginal, CopyUnreadable, Job, Outcome }

// Nothing is started except by the workflow, whose claims say when.
claim never uses Launcher except [workflow.run]
claim never uses programs except [Launcher]

// Nor is anything put back, except by an undo.
claim never uses restoring.put_back except [undo.run]

// Standard input is only read for the answer to --ask.
claim never uses Stdin except [question.ask]

// Apart from the script's runs, the lock, the stage, the backup and an undo, files are only read.
claim never uses files except [
  files.read,
  Launcher,
  locks.lock,
  stages.with_stage,
  backups.make,
  backups.Backup.settle,
  backups.Backup.discard,
  restoring.put_back,
]

// Tries SCRIPT on a private copy of FOLDER. If its changes fit the scope and limits, runs it on
// FOLDER and checks that it does the same. Put -- before any ARGUMENT that begins with a dash.
data Options {
  folder: cli.File,
  script: cli.File?,
  arguments: List<Text>,
  scope: List<Text>,      // allow changes to matching paths and all below them; . is everything
  max_additions: Limit?,  // how many paths may be added (0 by default)
  max_edits: Limit?,      // how many paths may be edited (0 by default)
  max_renames: Limit?,    // how many paths may be renamed (0 by default)
  max_deletions: Limit?,  // how many paths may be deleted (0 by default)
  rehearse_only: Bool,    // judge the rehearsal, and never start the real run
  ask: Bool,              // wait for a yes on standard input before the real run
  backup: cli.File?,      // save the starting state in the new folder DIR before the real run
  // take back the real run whose backup is in DIR; takes no SCRIPT or other option
  undo: cli.File?,
}

Options is cli.Cli {
  folder as "FOLDER"
  script as "SCRIPT"
  arguments as "ARGUMENT"
  scope as "--scope PATTERN"
  backup as "--backup DIR"
  undo as "--undo DIR"
}

fn Options.has_any_for_a_run(self) -> Bool {
  @script is not none
    or not @scope.is_empty()
    or [@max_additions, @max_edits, @max_renames, @max_deletions].any(limit => limit is not none)
    or @rehearse_only
    or @ask
    or @backup is not none
}

// After 1 or 2, the real run wasn't started, or the undo changed nothing.
const refused_code: u8 = 1
const trouble_code: u8 = 2
const surprise_code: u8 = 3

table exit_code_of(outcome: Outcome) -> u8 {
  :matched or :only_rehearsed          => 0
  :refused(_)                          => refused_code
  :surprised(_, _) or :unchecked(_, _) => surprise_code
}

table undo_exit_code_of(outcome: UndoOutcome) -> u8 {
  :undone(_)                               => 0
  :refused(_)                              => refused_code
  :unfinished(_, _, _) or :unchecked(_, _) => surprise_code
}

const in_use = "another run has locked the folder"

fn report_trouble(message: Str) -> u8 {
  io.report(trouble_code, "rehearse: {system.unquoted_line(message)}")
}

// The exit code says what became of the folder, even if the report has to go elsewhere.
fn print_verdict(text: Str) {
  tasks.uncanceled(forever, () => io.write_stdout(text)) catch e {
    io.print_error("rehearse: {e}, so the rest of the report is here:\n{text.trim_end()}")
  }
}

fn run(job: Job, backup_name: Text?) -> u8 {
  // The exit codes mean what README.md says. They're spelled out so that a constant can't drift.
  claim (result == 0) == (workflow.run returned :matched or workflow.run returned :only_rehearsed)
  claim (result == 1) == any workflow.run returned outcome { outcome is :refused(_) }
  claim (result == 2) == (workflow.run failed _)
  claim result <= 3

  outcome = workflow.run(job) catch e {
    reason = match e {
      io.Error(cause) => "{cause}"
      CopyUnreadable(left) => "the rehearsal {wording.of_ending(left.ending)}, and its copy couldn't be read afterward: {left.cause}"
      NoBackup(cause) => wording.of_no_backup(cause)
      FolderInUse(_) => in_use
      LinkThroughSelf(_) => "the real run couldn't start a script through /dev/stdin or another link into /proc/self, so name the script by its own path"
      TempFolderInside(_) => "the temporary folder is inside the folder, so set TMPDIR to another"
      OwnerNotKept(lost) => "a copy of {wording.of_path(lost.path)} can't have its owner and group, so run this as its owner or as root"
      CopyDiffers(copied) => "the copy of {wording.of_path(copied.path)} isn't like the original, which is changing or needs TMPDIR on the same kind of disk"
      CopyIsOriginal(shared) => "the copy of {wording.of_path(shared.path)} can't be told apart from the original, so set TMPDIR to a folder on another disk"
    }

    return report_trouble("{reason}. The real run was not started.")
  }

  print_verdict(report.of_outcome(outcome) + report.of_backup(outcome, backup_name))
  exit_code_of(outcome)
}

fn run_undo(folder: Path, backup: Path) -> u8 {
  claim (result == 0) == any undo.run returned outcome { outcome is :undone(_) }
  claim (result == 1) == any undo.run returned outcome { outcome is :refused(_) }
  claim (result == 2) == (undo.run failed _)
  claim result <= 3

  outcome = undo.run(folder, backup) catch e {
    reason = match e {
      io.Error(cause) => "{cause}"
      FolderInUse(_) => in_use
      Unusable(cause) => wording.of_unusable(cause)
    }

    return report_trouble("{reason}. Nothing was undone.")
  }

  if outcome is :unfinished(_, _, troubles) | :unchecked(_, troubles) {
    for trouble in troubles { io.print_error("rehearse: {trouble}") }
  }

  print_verdict(report.of_undo(outcome))
  undo_exit_code_of(outcome)
}

fn main() -> u8 {
  // The job is what the command line says, with each limit in its own place.
  claim before workflow.run(job) {
    last cli.read<Options> returned options
      and job.folder == options.folder.path()
      and job.script == options.script?.path()
      and job.arguments == options.arguments
      and last Scope.parse(options.scope) returned scope
      and identical(job.limits.scope, scope)
      and job.limits.additions == (options.max_additions else 0)
      and job.limits.edits == (options.max_edits else 0)
      and job.limits.renames == (options.max_renames else 0)
      and job.limits.deletions == (options.max_deletions else 0)
      and job.rehearse_only == options.rehearse_only
      and job.ask == options.ask
      and not (job.ask and job.rehearse_only)
      and options.undo is none
      and job.backup == options.backup?.path()
  }

  // An undo is of the folder and the backup that were named, and never goes with a run.
  claim before undo.run(folder, backup) {
    last cli.read<Options> returned options
      and folder == options.folder.path()
      and backup == options.undo?.path()
  }

  claim workflow.run.calls.size + undo.run.calls.size <= 1
  claim if result == 1 or result == 2 {
    workflow.run_for_real never called and restoring.put_back never called
  }

  claim if result == 3 { workflow.run_for_real called or restoring.put_back called }
  claim if result == 0 {
    workflow.run_for_real never called or workflow.run returned :matched
  }

  claim if result == 0 {
    restoring.put_back never called or any undo.run returned outcome { outcome is :undone(_) }
  }

  options = cli.read<Options>("rehearse", reject_repeats: true) catch e { return cli.report(e) }
  if options.undo is some(backup) {
    if options.has_any_for_a_run() {
      return cli.report(cli.invalid("rehearse", "--undo takes no script and no other option"))
    }

    folder = options.folder.path()
    return signals.until_interrupted(_ => run_undo(folder, backup.path()))
  }

  if options.ask and options.rehearse_only {
    return cli.report(cli.invalid("rehearse", "--ask can't go with --rehearse-only"))
  }

  script = options.script else return cli.report(
    cli.invalid(
      "rehearse",
      "too few arguments for FOLDER SCRIPT [ARGUMENT...]: expected at least 2",
    )
  )
  scope = Scope.parse(options.scope) catch e {
    return cli.report(
      cli.invalid("rehearse", "--scope {e.pattern}: {system.unquoted_line(e.reason)}")
    )
  }

  job = Job {
    folder: options.folder.path(),
    script: script.path(),
    arguments: options.arguments,
    limits: Limits {
      scope,
      additions: options.max_additions else 0,
      edits: options.max_edits else 0,
      renames: options.max_renames else 0,
      deletions: options.max_deletions else 0,
    },
    rehearse_only: options.rehearse_only,
    ask: options.ask,
    backup: options.backup?.path(),
  }

  signals.until_interrupted(interrupts => {
    with Launcher = Processes { interrupts } { run(job, options.backup?.text()) }
  })
}
