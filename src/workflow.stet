// Rehearses a script, judges it, runs it for real and compares the two runs.
import io
import system { FileTime }
import tasks
import unix
import ./backups { Backup }
import ./changes { Changes, classify, describes }
import ./differences
import ./gate { Objection, Present, Rehearsal, Run, Start }
import ./hazards
import ./late_work { Timeline }
import ./launcher { Ending, Launcher }
import ./limits { Limits }
import ./locks { lock }
import ./question
import ./report
import ./reversals
import ./scan
import ./scripts
import ./search
import ./snapshots { Snapshot, Stamp }
import ./stages { Stage }
import ./surprises { Surprise }

pub data Job {
  folder: Path,
  script: Path,
  arguments: List<Text> = [],
  limits: Limits,
  rehearse_only: Bool = false,
  ask: Bool = false,
  backup: Path? = none,
}

pub type Outcome =
  | refused(List<Objection>)
  | only_rehearsed
  | matched
  | surprised(real: Run, List<Surprise>)
  | unchecked(Ending, io.Error)

pub data CopyDiffers { path: Text }
pub data CopyIsOriginal { path: Text }
pub data CopyUnreadable { ending: Ending, cause: io.Error }

// How a step before the real run turns the job away.
data Refusal { objections: List<Objection> }

// What a job has in hand once nothing stands in the way of its real run.
data Clearance { rehearsed: Changes, backup: Backup? }

// Whether `start` is the latest reading of the job's script and folder.
spec fn is_read_from(job: Job, start: Start) -> Bool {
  last scripts.load(job.script) returned script
    and script == start.script
    and last scan.snapshot(job.folder) returned found
    and identical(found, start.folder)
}

// Whether no way out of a copy was found: neither a link, nor an absolute path that leads into the
// folder from the root or from the home folder.
spec fn has_no_way_out(job: Job, start: Start) -> Bool {
  hazards.is_enclosed(start.folder)
    and last search.for_spellings(
      start.script.bytes, job.arguments, job.folder, contents,
    ) returned spellings
    and identical(contents, start.folder)
    and not search.names_folder(start.script.bytes, job.arguments, spellings)
}

spec fn are_places_checked(job: Job) -> Bool {
  stages.check_apart_from(job.folder) returned _
    and if job.backup is some(place) { backups.check_place(place, job.folder) returned _ }
}

// Whether a rehearsal has passed, and the last look found its starting state unchanged.
spec fn is_cleared(job: Job) -> Bool {
  last rehearse(_, start) returned rehearsal
    and gate.has_passed(rehearsal, job.limits)
    and last look_again returned present
    and gate.is_unchanged(start, present)
}

// Whether the last look came after the rehearsal, after any answer, and after all that was printed.
spec fn has_just_looked() -> Bool {
  after rehearse returned _ { look_again returned _ }
    and after question.ask returned _ { look_again returned _ }
    and after io.write_stdout returned _ { look_again returned _ }
    and io.write_stdout never failed
    and io.print_error never called
}

spec fn has_consent(job: Job) -> Bool { not job.ask or last question.ask returned true }

// Whether a backup of `start` has been made, checked and kept, if and only if one was asked for.
spec fn is_backed_up_as_asked(job: Job, start: Start, kept: Backup?) -> Bool {
  if job.backup is some(place) {
    last backups.make(place, job.folder, saved_state) returned _
      and identical(saved_state, start.folder)
      and kept is not none
      and Backup.discard never called
  } else {
    backups.make never called
  }
}

// The claims follow a job from its first reading to its outcome, and cover the steps below too.
pub fn run(job: Job) -> Outcome {
  // Nothing is read until the folder is locked. A script that's found to go by access or change
  // times is turned away before the folder is read.
  claim before scripts.load(_) { lock(job.folder) returned _ }
  claim before scan.snapshot(_) {
    lock(job.folder) returned _
      and last scripts.load(job.script) returned script
      and search.for_times(script.bytes, job.arguments).is_empty()
  }

  // The rehearsal is of this job, and of a starting state that's safe to rehearse.
  claim rehearse.calls.size <= 1
  claim before rehearse(given, start) {
    identical(given, job)
      and are_places_checked(job)
      and is_read_from(job, start)
      and has_no_way_out(job, start)
  }

  // However it ends, it's followed by a look at the original, which it may have reached.
  claim before look_again(given) { identical(given, job) }
  claim if fails {
    after launcher.run returned _ { warn_of_changes(job.folder, _) called }
  } else if run_for_real never called {
    after launcher.run returned _ { look_again returned _ }
  }

  // The question is only asked if the job says so, once, about a rehearsal that's cleared and whose
  // changes have been listed.
  claim before question.ask {
    job.ask
      and question.ask never called
      and is_cleared(job)
      and last rehearse returned rehearsal
      and last report.of_changes(_, listed) returned text
      and identical(listed, rehearsal.run.changes)
      and io.write_stdout(text.bytes) returned _
  }

  // A backup waits for the answer, and is only left for a real run.
  claim before backups.make(_, _, _) { has_consent(job) }
  claim if run_for_real never called {
    after backups.make returned _ { Backup.discard called }
  }

  // This is all that has to hold when the real run starts.
  claim run_for_real.calls.size <= 1
  claim before run_for_real(given, start, rehearsed, kept) {
    identical(given, job)
      and not job.rehearse_only
      and last rehearse(_, start) returned rehearsal
      and identical(rehearsed, rehearsal.run.changes)
      and is_cleared(job)
      and has_consent(job)
      and is_backed_up_as_asked(job, start, kept)
      and has_just_looked()
  }

  // Both runs get the job's arguments, and start the script under the name that the job gives it.
  claim before launcher.run(program, arguments, _) {
    arguments == job.arguments and program.ends_with("/{snapshots.name_of(job.script.display())}")
  }

  // Neither has two dots, or goes by a time that a rehearsal can't keep, in its arguments or in the
  // script as it was last read.
  claim before launcher.run(_, arguments, _) {
    last scripts.load returned script and search.has_no_dots(script.bytes, arguments)
  }

  claim before launcher.run(_, _, _) {
    last scripts.load(job.script) returned script
      and search.for_times(script.bytes, job.arguments).is_empty()
  }

  // The rehearsal is one run, in a copy. The only other is of the script that was last read, in the
  // job's folder.
  claim before launcher.run(program, _, folder) {
    if rehearse returned _ {
      last scripts.load(job.script) returned script
        and program == script.named.path
        and folder == job.folder
    } else {
      launcher.run never called
        and last scripts.load(job.script) returned script
        and last Stage.read_program returned bytes
        and bytes == script.bytes
        and last scan.snapshot(folder) returned copied
        and any scan.snapshot(read) returned original {
          read == job.folder and gate.are_apart(copied, original)
        }
    }
  }

  // Nothing is started or printed in a way that the claims above wouldn't see.
  claim never uses Launcher except [rehearse, run_for_real]
  claim never uses Launcher except [launcher.run]
  claim never uses Stdout except [io.write_stdout, Launcher]

  // Whoever is told that the real run wasn't started can rely on it.
  claim if fails or result is :refused(_) | :only_rehearsed { run_for_real never called }

  // A rehearsal alone is only told OK if the real run could have followed it.
  claim if succeeds and result is :only_rehearsed { job.rehearse_only and is_cleared(job) }

  // A refusal has a reason, and a job that's cleared is only turned away by the user's answer.
  claim if succeeds and result is :refused(reasons) {
    not reasons.is_empty() and (not is_cleared(job) or last question.ask returned false)
  }

  // Any other outcome is the real run's own.
  claim if succeeds and result is not :refused(_) | :only_rehearsed {
    last run_for_real returned outcome and identical(result, outcome)
  }

  // Whoever is told OK has a folder whose real changes kept to the scope and limits.
  claim if succeeds and result is :matched {
    last rehearse(_, start) returned _ and has_kept_to_limits(job, start)
  }

  if job.backup is some(place) { _ = backups.check_place(place, job.folder) }
  stages.check_apart_from(job.folder)
  _lock = lock(job.folder)
  start = read_start(job) catch Refusal(refusal) { return :refused(refusal.objections) }

  io.write_stdout(report.rehearsal_heading)
  clearance = clear(job, start) catch e {
    match e {
      Refusal(refusal) => return :refused(refusal.objections)
      else => {
        warn_of_changes(job.folder, start)
        fail e
      }
    }
  }

  if job.rehearse_only { return :only_rehearsed }
  run_for_real(job, start, clearance.rehearsed, clearance.backup)
}

fn refuse_if_any(take objections: List<Objection>) {
  if not objections.is_empty() { fail Refusal { objections } }
}

// Reads the script and the folder, and refuses them if they aren't safe to rehearse.
fn read_start(job: Job) -> Start {
  script = scripts.load(job.script)
  refuse_if_any(gate.objections_to_reading(script, job.arguments))

  start = Start { script, folder: scan.snapshot(job.folder) }
  spellings = search.for_spellings(start.script.bytes, job.arguments, job.folder, start.folder)
  refuse_if_any(gate.objections_to_start(start, job.arguments, spellings))
  start
}

// Takes the job from its rehearsal through its last look. It only returns if every step has passed.
fn clear(job: Job, start: Start) -> Clearance {
  rehearsal = rehearse(job, start)
  io.write_stdout(report.of_changes("rehearsal", rehearsal.run.changes))
  objections = gate.objections_to_rehearsal(rehearsal, job.limits)
  if not objections.is_empty() { fail refusal_with_changes(job, start, objections) }

  if job.ask {
    check_unchanged(job, start)  // If the rehearsal has reached the original, that news can't wait.
    if not question.ask() { fail refusal_with_changes(job, start, [:not_yes]) }
  }

  if job.rehearse_only {
    check_unchanged(job, start)
    return Clearance { rehearsed: rehearsal.run.changes, backup: none }
  }

  // Nothing may be printed after the last look, since a print can wait for any time.
  io.write_stdout(report.real_run_heading)
  Clearance { rehearsed: rehearsal.run.changes, backup: back_up_and_look_again(job, start) }
}

// Even a job that's refused may have reached the original, so its reasons end with what has
// changed.
fn refusal_with_changes(job: Job, start: Start, objections: [Objection]) -> Refusal {
  Refusal { objections: objections + gate.objections_to_present(start, look_again(job)) }
}

fn check_unchanged(job: Job, start: Start) {
  refuse_if_any(gate.objections_to_present(start, look_again(job)))
}

// A backup takes time, so the last look follows it. If this fails, no backup is left.
fn back_up_and_look_again(job: Job, start: Start) -> Backup? {
  backup = back_up(job, start) catch e {
    // A folder that has changed spoils its backup too, but is refused as it would be without one.
    check_unchanged(job, start)
    fail e
  }

  check_unchanged(job, start) catch e {
    if backup is some(unused) { unused.discard() }
    fail e
  }

  backup
}

fn back_up(job: Job, start: Start) -> Backup? {
  backups.make(try job.backup, job.folder, start.folder)
}

// Whether `run` has the latest run's ending, and tells the truth of a later look at its folder.
spec fn describes_last_run(run: Run, start: Start) -> Bool {
  last launcher.run(_, _, folder) returned ending
    and run.ending == ending
    and after launcher.run returned _ { scan.snapshot returned _ }
    and last scan.snapshot(folder) returned left
    and describes(run.changes, start.folder.entries, left.entries)
    and run.hazards.is_empty() == hazards.is_enclosed(left)
}

// Whether the latest run succeeded, and left the job's folder within the scope and limits.
spec fn has_kept_to_limits(job: Job, start: Start) -> Bool {
  last launcher.run(_, _, job.folder) returned :succeeded
    and last examine returned real
    and describes_last_run(real, start)
    and job.limits.allows(real.changes)
}

fn rehearse(job: Job, start: Start) -> Rehearsal {
  claim if fails Refusal { objections } { not objections.is_empty() and launcher.run never called }

  claim if succeeds {
    last rehearse_on returned rehearsal and identical(result, rehearsal)
  }

  claim before rehearse_on(_, given_job, given_start) {
    identical(given_job, job) and identical(given_start, start)
  }

  stages.with_stage(job.folder, start.folder, start.script, stage => rehearse_on(stage, job, start))
}

fn rehearse_on(stage: Stage, job: Job, start: Start) -> Rehearsal {
  // The rehearsal really begins from the starting state.
  claim before launcher.run(_, _, folder) {
    last scan.snapshot(folder) returned copied
      and every path: Text { copied.entries.get(path) == start.folder.entries.get(path) }
  }

  // It's run on the stage, where no path is the same file or folder as it is in the original.
  claim before launcher.run(_, _, folder) {
    folder == stage.folder
      and last scan.snapshot(folder) returned copied
      and gate.are_apart(copied, start.folder)
  }

  // The copy of the script that's rehearsed is the script, byte for byte, and has no two dots.
  claim before launcher.run(program, _, _) {
    program == stage.program
      and last Stage.read_program(stage) returned bytes
      and bytes == start.script.bytes
      and search.has_no_dots(bytes, [])
  }

  // What's judged is its own ending, and what it left in the copy and around it.
  claim if succeeds { describes_last_run(result.run, start) }
  claim if succeeds {
    after launcher.run returned _ { Stage.stray_changes(stage) returned _ }
      and last Stage.stray_changes(stage) returned strays
      and result.strays == strays
  }

  copied = scan.snapshot(stage.folder)
  if differences.between(start.folder.entries, copied.entries).first() is some(path) {
    fail CopyDiffers { path }
  }

  if gate.shared_path(copied, start.folder) is some(path) { fail CopyIsOriginal { path } }

  refuse_if_any(gate.objections_to_copy(stage.read_program(), start.script))

  // The original is locked during the real run, so a script that minds that has to mind it now.
  _lock = lock(stage.folder)
  ending = launcher.run(stage.program, job.arguments, stage.folder)
  left = scan.snapshot(stage.folder) catch cause { fail CopyUnreadable { ending, cause } }

  Rehearsal { run: examine(start, ending, left), strays: stage.stray_changes() }
}

// Reading the contents can take minutes, so the stamps follow, to catch what changed meanwhile.
// Those can take seconds, so the script comes last.
fn look_again(job: Job) -> Present {
  claim if succeeds {
    last scan.snapshot(job.folder) returned found
      and identical(result.entries, found.entries)
      and last scripts.load(job.script) returned script
      and result.script == script
      and last scan.stamps(job.folder) returned stamps
      and identical(result.stamps, stamps)
  }

  claim before scan.snapshot(_) { scan.stamps never called }
  claim before scan.stamps(_) { scripts.load never called }

  entries = scan.snapshot(job.folder).entries
  stamps = scan.stamps(job.folder)
  Present { entries, stamps, script: scripts.load(job.script) }
}

// Stands in for the last look when a failure or a signal ends the job. It reads no contents, so
// it's quick, and it doesn't need the script or even the folder to be there.
fn warn_of_changes(folder: Path, start: Start) {
  stamps = tasks.uncanceled(forever, () => stamps_if_any(folder)) catch e {
    io.print_error(report.of_unchecked_original(e))
    return
  }

  for path in differences.between(start.folder.stamps, stamps) {
    io.print_error(report.of_changed_original(path))
  }
}

fn stamps_if_any(folder: Path) -> Map<Text, Stamp> {
  if io.exists(folder) { scan.stamps(folder) } else { Map() }
}

fn run_for_real(job: Job, start: Start, rehearsed: Changes, backup: Backup?) -> Outcome {
  claim launcher.run.calls.size == 1
  claim result is :matched | :surprised(_, _) | :unchecked(_, _)

  // The rehearsal's changes are compared with what this run did to the job's folder.
  claim before conclude(expected, real) {
    identical(expected, rehearsed)
      and last launcher.run(_, _, job.folder) returned _
      and describes_last_run(real, start)
  }

  // The backup learns of each path that this run changed, with what was there before and after.
  claim before Backup.settle(_, reversal, _) {
    last scan.snapshot(job.folder) returned left
      and after launcher.run returned _ { scan.snapshot returned _ }
      and reversals.reverses(reversal, start.folder.entries, left.entries)
  }

  // It also learns which of them came late, by a time from between the script's end and that
  // reading, and by stamps from after the reading.
  claim before Process.read_clock(_) { launcher.run returned _ and scan.snapshot never called }
  claim before scan.stamps(_) { scan.snapshot returned _ }
  claim before Backup.settle(_, reversal, _) {
    last scan.snapshot(job.folder) returned left
      and last Process.read_clock(:wall) returned nanos
      and last scan.stamps(job.folder) returned at_last
      and every path, sides in reversal {
        sides.is_late
          == Timeline {
            at_start: start.folder.stamps,
            script_ended: FileTime.from_nanos(nanos),
            at_last,
          }.is_late(path, left.entries)
      }
  }

  claim if backup is not none and result is not :unchecked(_, _) { Backup.settle called }
  claim if result is :matched and job.limits.allows(rehearsed) { has_kept_to_limits(job, start) }

  // That's the outcome, unless the folder couldn't be read.
  claim if result is :unchecked(ending, _) {
    last launcher.run returned ending
      and (scan.snapshot(job.folder) failed _ or scan.stamps(job.folder) failed _)
  } else {
    last conclude returned outcome and identical(result, outcome)
  }

  ending = launcher.run(start.script.named.path, job.arguments, job.folder)
  script_ended = FileTime.from_nanos(Process.read_clock(:wall))

  // After Ctrl-C, it matters most to know how far the script got.
  left = tasks.uncanceled(forever, () => scan.snapshot(job.folder)) catch e {
    return :unchecked(ending, e)
  }

  real = examine(start, ending, left)
  if backup is some(made) {
    at_last = tasks.uncanceled(forever, () => scan.stamps(job.folder)) catch e {
      return :unchecked(ending, e)
    }

    timeline = Timeline { at_start: start.folder.stamps, script_ended, at_last }
    reversal = reversals.of(real.changes, start.folder.entries, left.entries, timeline)
    tasks.uncanceled(forever, () => made.settle(reversal, start.folder.entries))
  }

  proof limits.same_changes_fit_alike(job.limits, rehearsed, real.changes)
  conclude(rehearsed, real)
}

fn examine(start: Start, ending: Ending, left: Snapshot) -> Run {
  claim result.ending == ending
    and describes(result.changes, start.folder.entries, left.entries)
    and result.hazards.is_empty() == hazards.is_enclosed(left)

  Run { ending, changes: classify(start.folder.entries, left.entries), hazards: hazards.find(left) }
}

fn conclude(rehearsed: Changes, real: Run) -> Outcome {
  claim (result is :matched)
    == (real.ending is :succeeded
      and real.hazards.is_empty()
      and every path: Text { rehearsed.get(path) == real.changes.get(path) })
  claim result is :matched | :surprised(_, _)
  claim if result is :surprised(_, listed) {
    every path: Text {
      listed.any(surprise => surprise.path == path)
        == (rehearsed.get(path) != real.changes.get(path))
    }
  }

  claim if result is :surprised(reported, listed) {
    identical(reported, real) and every surprise in listed {
      surprise.rehearsed == rehearsed.get(surprise.path)
        and surprise.real == real.changes.get(surprise.path)
    }
  }

  found = surprises.compare(rehearsed, real.changes)
  if real.ending is :succeeded and real.hazards.is_empty() and found.is_empty() { return :matched }
  :surprised(real, found)
}
