// Decides whether a script may be rehearsed, and whether it may then run for real.
import ./absolute_paths { Spellings }
import ./changes { Changes }
import ./differences
import ./hazards { Hazard }
import ./launcher { Ending }
import ./limits { Breach, Limits }
import ./scripts { Script }
import ./search { Finding }
import ./snapshots { Entries, Snapshot, Stamp }

// The starting state that a rehearsal stands on.
pub data Start { folder: Snapshot, script: Script }

// What a run did. `hazards` are those that it left in its folder.
pub data Run { ending: Ending, changes: Changes, hazards: List<Hazard> }

// `strays` are the paths outside the folder that it was seen to change.
pub data Rehearsal { run: Run, strays: List<Text> }

// The folder and the script, as they are after the rehearsal.
pub data Present { entries: Entries, script: Script, stamps: Map<Text, Stamp> }

pub type Objection =
  | hazard(Hazard)
  | in_text(Finding)
  | rehearsal_failed(Ending)
  | breach(Breach)
  | made_hazard(Hazard)
  | stray(path: Text)
  | folder_changed(path: Text)
  | script_changed
  | not_yes

fn objections_to_text(findings: [Finding]) -> List<Objection> {
  findings.map(finding => Objection.in_text(finding))
}

// These can't wait for the starting state, since reading the folder resets its access times.
pub fn objections_to_reading(script: Script, arguments: [Text]) -> List<Objection> {
  objections_to_text(search.for_times(script.bytes, arguments))
}

pub fn objections_to_start(
  start: Start,
  arguments: [Text],
  spellings: Spellings,
) -> List<Objection> {
  claim result.is_empty()
    == (hazards.is_enclosed(start.folder)
      and not search.names_folder(start.script.bytes, arguments, spellings)
      and search.has_no_dots(start.script.bytes, arguments))
  claim result.any(objection => objection is :in_text(:script_has_dots(_) | :argument_has_dots(_)))
    == not search.has_no_dots(start.script.bytes, arguments)

  hazards.find(start.folder).map(hazard => Objection.hazard(hazard))
    + objections_to_text(search.for_folder(start.script.bytes, arguments, spellings))
    + objections_to_text(search.for_dots(start.script.bytes, arguments))
}

// A script in the folder is copied with it, and may have been edited since it was searched. If it's
// a link, it may have been pointed elsewhere.
pub fn objections_to_copy(copied: [u8], script: Script) -> List<Objection> {
  claim result.is_empty() == (copied == script.bytes and search.has_no_dots(copied, []))

  with_dots = objections_to_text(search.for_dots(copied, []))
  if with_dots.is_empty() and copied != script.bytes { [:script_changed] } else { with_dots }
}

pub spec fn are_apart(copied: Snapshot, original: Snapshot) -> Bool {
  every path, stamp in copied.stamps { original.stamps.get(path)?.id != stamp.id }
}

// Returns a path at which a change to the copy would be a change to the original. Two spellings
// can name one folder, so this goes by the disk's own numbers.
pub fn shared_path(copied: Snapshot, original: Snapshot) -> Text? {
  claim (result is none) == are_apart(copied, original)

  for path, stamp in copied.stamps {
    if original.stamps.get(path)?.id == stamp.id { return path }
  }

  none
}

pub spec fn has_passed(rehearsal: Rehearsal, limits: Limits) -> Bool {
  rehearsal.run.ending is :succeeded
    and limits.allows(rehearsal.run.changes)
    and rehearsal.run.hazards.is_empty()
    and rehearsal.strays.is_empty()
}

pub fn objections_to_rehearsal(rehearsal: Rehearsal, limits: Limits) -> List<Objection> {
  claim result.is_empty() == has_passed(rehearsal, limits)

  var found = List<Objection>()
  if rehearsal.run.ending is not :succeeded { found.push(:rehearsal_failed(rehearsal.run.ending)) }

  found
    + limits.breaches(rehearsal.run.changes).map(breach => Objection.breach(breach))
    + rehearsal.run.hazards.map(hazard => Objection.made_hazard(hazard))
    + rehearsal.strays.map(path => Objection.stray(path))
}

pub spec fn is_unchanged(start: Start, present: Present) -> Bool {
  present.script == start.script and every path: Text {
    present.entries.get(path) == start.folder.entries.get(path)
      and present.stamps.get(path) == start.folder.stamps.get(path)
  }
}

pub fn objections_to_present(start: Start, present: Present) -> List<Objection> {
  claim result.is_empty() == is_unchanged(start, present)

  var paths = differences.between(start.folder.entries, present.entries)
    + differences.between(start.folder.stamps, present.stamps)
  paths.sort()
  paths.dedup()

  var found = paths.map(path => Objection.folder_changed(path))
  if present.script != start.script { found.push(:script_changed) }
  found
}
