// rehearse FOLDER SCRIPT [ARGUMENT...] --scope PATTERN [--max-deletions N ...]
import cli
import io
import sockets
import system
import tasks
import ./backups { NoBackup }
import ./copying { OwnerNotKept }
import ./launcher { Launcher, Processes }
import ./limits { Limit, Limits }
import ./report
import ./scopes { Scope }
import ./stages { TempFolderInside }
import ./wording
import ./workflow { CopyDiffers, CopyIsOriginal, CopyUnreadable, FolderInUse, Job, Outcome }

// Nothing is started except by the workflow, whose claims say when.
claim never uses Launcher except [workflow.run]
claim never uses programs except [Launcher]

// Apart from the script's runs, the lock, the stage and the backup, files are only read.
claim never uses files except [
  files.read,
  Launcher,
  workflow.lock,
  stages.with_stage,
  backups.make,
  backups.Backup.settle,
  backups.Backup.discard,
]

// Tries SCRIPT on a private copy of FOLDER. If its changes fit the scope and limits, runs it on
// FOLDER and checks that it does the same. Put -- before any ARGUMENT that begins with a dash.
data Options {
  folder: cli.File,
  script: cli.File,
  arguments: List<Text>,
  scope: List<Text>,         // allow changes to matching paths and all below them; . is everything
  max_additions: Limit = 0,  // how many paths may be added
  max_edits: Limit = 0,      // how many paths may be edited
  max_renames: Limit = 0,    // how many paths may be renamed
  max_deletions: Limit = 0,  // how many paths may be deleted
  rehearse_only: Bool,       // judge the rehearsal, and never start the real run
  backup: cli.File?,         // save the starting state in the new folder DIR before the real run
}

Options is cli.Cli {
  folder as "FOLDER"
  script as "SCRIPT"
  arguments as "ARGUMENT"
  scope as "--scope PATTERN"
  backup as "--backup DIR"
}

// After 1 or 2, the real run wasn't started.
const refused_code: u8 = 1
const trouble_code: u8 = 2
const surprise_code: u8 = 3

table exit_code_of(outcome: Outcome) -> u8 {
  :matched or :only_rehearsed          => 0
  :refused(_)                          => refused_code
  :surprised(_, _) or :unchecked(_, _) => surprise_code
}

fn report_trouble(message: Str) -> u8 {
  io.report(
    trouble_code,
    "rehearse: {system.unquoted_line(message)}. The real run was not started.",
  )
}

fn run(job: Job, backup_name: Text?) -> u8 {
  // The exit codes mean what README.md says. They're spelled out so that a constant can't drift.
  claim (result == 0) == (workflow.run returned :matched or workflow.run returned :only_rehearsed)
  claim (result == 1) == any workflow.run returned outcome { outcome is :refused(_) }
  claim (result == 2) == (workflow.run failed _)
  claim result <= 3

  outcome = workflow.run(job) catch e {
    return report_trouble(match e {
      io.Error(cause) => "{cause}"
      CopyUnreadable(left) => "the rehearsal {wording.of_ending(left.ending)}, and its copy couldn't be read afterward: {left.cause}"
      NoBackup(reason) => wording.of_no_backup(reason)
      FolderInUse(_) => "another run has locked the folder"
      TempFolderInside(_) => "the temporary folder is inside the folder, so set TMPDIR to another"
      OwnerNotKept(lost) => "a copy of {wording.of_path(lost.path)} can't have its owner and group, so run this as its owner or as root"
      CopyDiffers(copied) => "the copy of {wording.of_path(copied.path)} isn't like the original, which is changing or needs TMPDIR on the same kind of disk"
      CopyIsOriginal(shared) => "the copy of {wording.of_path(shared.path)} can't be told apart from the original, so set TMPDIR to a folder on another disk"
    })
  }

  // The exit code says what became of the folder, even if the report has to go elsewhere.
  text = report.of_outcome(outcome) + report.of_backup(outcome, backup_name)
  tasks.uncanceled(forever, () => io.write_stdout(text)) catch e {
    io.print_error("rehearse: {e}, so the rest of the report is here:\n{text.trim_end()}")
  }

  exit_code_of(outcome)
}

fn main() -> u8 {
  // The job is what the command line says, with each limit in its own place.
  claim before workflow.run(job) {
    last cli.read<Options> returned options
      and job.folder == options.folder.path()
      and job.script == options.script.path()
      and job.arguments == options.arguments
      and last Scope.parse(options.scope) returned scope
      and identical(job.limits.scope, scope)
      and job.limits.additions == options.max_additions
      and job.limits.edits == options.max_edits
      and job.limits.renames == options.max_renames
      and job.limits.deletions == options.max_deletions
      and job.rehearse_only == options.rehearse_only
      and job.backup == options.backup?.path()
  }

  claim workflow.run.calls.size <= 1
  claim if result == 1 or result == 2 { workflow.run_for_real never called }
  claim if result == 3 { workflow.run_for_real called }
  claim if result == 0 {
    workflow.run_for_real never called or workflow.run returned :matched
  }

  options = cli.read<Options>("rehearse", reject_repeats: true) catch e { return cli.report(e) }
  scope = Scope.parse(options.scope) catch e {
    return cli.report(
      cli.invalid("rehearse", "--scope {e.pattern}: {system.unquoted_line(e.reason)}")
    )
  }

  job = Job {
    folder: options.folder.path(),
    script: options.script.path(),
    arguments: options.arguments,
    limits: Limits {
      scope,
      additions: options.max_additions,
      edits: options.max_edits,
      renames: options.max_renames,
      deletions: options.max_deletions,
    },
    rehearse_only: options.rehearse_only,
    backup: options.backup?.path(),
  }

  // Reporting on a real run that was cut short takes as long as reading the folder does.
  (exit_code, received) = sockets.until_signal([:int, :term, :hup], forever, () => {
    with Launcher = Processes {} { run(job, options.backup?.text()) }
  })

  if received is some(signal) { Signals.exit_with_signal(signal) }
  exit_code
}
