// Lays out the report. A line that needs attention begins with "!".
import io
import ./changes { Changes }
import ./gate { Run }
import ./limits { Class, count_of }
import ./surprises { Surprise }
import ./undo { UndoOutcome }
import ./wording
import ./workflow { Outcome }

pub const rehearsal_heading = "== Rehearsal\n"
pub const real_run_heading = "== Real run, if nothing has changed meanwhile\n"
pub const undo_heading = "== Undo\n"

pub fn of_changes(run_name: Str, changes: Changes) -> Text {
  if changes.is_empty() { return "The {run_name} changed nothing.\n" }

  counts = Class.all.map(class => wording.of_count(count_of(changes, class), class))
  var text = "The {run_name} made {counts.join(", ")}:\n"
  for path in changes.keys().sorted() {
    change = changes[path]
    if change is :renamed_from(_, _) { continue }  // It's on the line of its old path.
    text.add("  {wording.of_path(path)}: {wording.of_change(change)}\n")
  }

  text
}

pub fn of_outcome(outcome: Outcome) -> Text {
  match outcome {
    :refused(objections) => "REFUSED. The real run was not started.\n"
      + flagged(objections.map(objection => wording.of_objection(objection)))
    :only_rehearsed =>
      "OK. The rehearsal fits the scope and limits. The real run was not asked for.\n"
    :matched => "OK. The real run made the same changes as the rehearsal.\n"
    :surprised(real, surprises) => of_changes("real run", real.changes)
      + "SURPRISE. The real run was not like the rehearsal.\n"
      + flagged(surprise_lines(real, surprises))
    :unchecked(ending, cause) => "SURPRISE. The real run's changes are unknown.\n" + flagged([
      "the real run {wording.of_ending(ending)}",
      "the folder couldn't be read afterward: {cause}",
    ])
  }
}

// `backup` is its name as it was typed.
pub fn of_backup(outcome: Outcome, backup: Text?) -> Text {
  name = backup else return ""
  if outcome is :refused(_) | :only_rehearsed { return "" }
  "The backup is in {wording.of_path(name)}.\n"
}

pub fn of_undo(outcome: UndoOutcome) -> Text {
  match outcome {
    :refused(paths) =>
      "REFUSED. Nothing was undone.\n" + flagged_paths(paths, "has changed since the real run")
    :undone(changes) => of_changes("undo", changes) + "OK. The real run has been undone.\n"
    :unfinished(changes, paths, _) => of_changes("undo", changes)
      + "FAILED. The undo didn't finish. Run it again to finish it.\n"
      + flagged_paths(paths, "isn't back")
    :unchecked(paths, _) =>
      "FAILED. The folder couldn't be read after the undo. Run it again to finish it.\n"
        + flagged_paths(paths, "may not be back")
  }
}

pub fn of_changed_original(path: Text) -> Text { "! {wording.of_objection(:folder_changed(path))}" }

pub fn of_unchecked_original(cause: io.Error) -> Text {
  "! the original may have changed since the rehearsal began, and couldn't be read: {cause}"
}

fn surprise_lines(real: Run, surprises: [Surprise]) -> List<Text> {
  var lines = List<Text>()
  if real.ending is not :succeeded { lines.push("the real run {wording.of_ending(real.ending)}") }
  for surprise in surprises { lines.push(wording.of_surprise(surprise)) }
  for hazard in real.hazards {
    lines.push("after the real run, {wording.of_hazard(hazard)}")
  }

  lines
}

fn flagged_paths(paths: [Text], finding: Str) -> Text {
  flagged(paths.map(path => "{wording.of_path(path)} {finding}"))
}

fn flagged(lines: [Text]) -> Text { lines.map(line => "! {line}\n").join("") }
