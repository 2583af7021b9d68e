// Decides whether a script may be rehearsed, and whether it may then run for real.
import system
import ./absolute_paths
import ./changes { Changes }
import ./differences
import ./dots
import ./file_times { TimeWord }
import ./hazards { Hazard }
import ./launcher { Ending }
import ./limits { Breach, Limits }
import ./scripts { Script }
import ./snapshots { Entries, Snapshot, Stamp }

// The starting state that a rehearsal stands on.
pub data Start { folder: Snapshot, script: Script }

// What a run did. `hazards` are those that it left in its folder.
pub data Run { ending: Ending, changes: Changes, hazards: List<Hazard> }

// `strays` are the paths outside the folder that it was seen to change.
pub data Rehearsal { run: Run, strays: List<Text> }

// The folder and the script, as they are after the rehearsal.
pub data Present { entries: Entries, script: Script, stamps: Map<Text, Stamp> }

pub type Objection =
  | hazard(Hazard)
  | script_names_folder(spelling: Text)
  | argument_names_folder(argument: Text)
  | script_has_dots(line: Int)
  | argument_has_dots(argument: Text)
  | asks_for_time(TimeWord)
  | rehearsal_failed(Ending)
  | breach(Breach)
  | made_hazard(Hazard)
  | stray(path: Text)
  | folder_changed(path: Text)
  | script_changed
  | not_yes

pub spec fn names_folder(script: [u8], arguments: [Text], spellings: [Text], home: Text?) -> Bool {
  any spelling in spellings {
    absolute_paths.mentions(script, spelling, home) or any argument in arguments {
      absolute_paths.mentions(system.raw_name_bytes(argument), spelling, home)
    }
  }
}

// `spellings` are absolute paths of the folder, or of what's in it. By one of those, a rehearsal
// would reach the original.
pub fn objections_to_start(
  start: Start,
  arguments: [Text],
  spellings: [Text],
  home: Text?,
) -> List<Objection> {
  claim result.is_empty()
    == (hazards.is_enclosed(start.folder)
      and not names_folder(start.script.bytes, arguments, spellings, home)
      and dots.may_run(start.script.bytes, arguments))
  claim result.any(objection => objection is :script_has_dots(_) | :argument_has_dots(_))
    == not dots.may_run(start.script.bytes, arguments)

  in_script =
    spellings.filter(spelling => absolute_paths.mentions(start.script.bytes, spelling, home))
  in_arguments = arguments.filter(argument => {
    spellings.any(
      spelling => absolute_paths.mentions(system.raw_name_bytes(argument), spelling, home)
    )
  })

  prove names_folder(start.script.bytes, arguments, spellings, home)
    == not (in_script.is_empty() and in_arguments.is_empty())

  dotted_lines = dots.lines_in_script(start.script.bytes)
  dotted_arguments = arguments.filter(argument => dots.are_in_argument(argument))

  hazards.find(start.folder).map(hazard => Objection.hazard(hazard))
    + in_script.map(spelling => Objection.script_names_folder(spelling))
    + in_arguments.map(argument => Objection.argument_names_folder(argument))
    + dotted_lines.map(line => Objection.script_has_dots(line))
    + dotted_arguments.map(argument => Objection.argument_has_dots(argument))
}

pub spec fn are_apart(copied: Snapshot, original: Snapshot) -> Bool {
  every path, stamp in copied.stamps { original.stamps.get(path)?.id != stamp.id }
}

// Returns a path at which a change to the copy would be a change to the original. Two spellings
// can name one folder, so this goes by the disk's own numbers.
pub fn shared_path(copied: Snapshot, original: Snapshot) -> Text? {
  claim (result is none) == are_apart(copied, original)

  for path, stamp in copied.stamps {
    if original.stamps.get(path)?.id == stamp.id { return path }
  }

  none
}

pub spec fn has_passed(rehearsal: Rehearsal, limits: Limits) -> Bool {
  rehearsal.run.ending is :succeeded
    and limits.allows(rehearsal.run.changes)
    and rehearsal.run.hazards.is_empty()
    and rehearsal.strays.is_empty()
}

pub fn objections_to_rehearsal(rehearsal: Rehearsal, limits: Limits) -> List<Objection> {
  claim result.is_empty() == has_passed(rehearsal, limits)

  var found = List<Objection>()
  if rehearsal.run.ending is not :succeeded { found.push(:rehearsal_failed(rehearsal.run.ending)) }

  found
    + limits.breaches(rehearsal.run.changes).map(breach => Objection.breach(breach))
    + rehearsal.run.hazards.map(hazard => Objection.made_hazard(hazard))
    + rehearsal.strays.map(path => Objection.stray(path))
}

pub spec fn is_unchanged(start: Start, present: Present) -> Bool {
  present.script == start.script and every path: Text {
    present.entries.get(path) == start.folder.entries.get(path)
      and present.stamps.get(path) == start.folder.stamps.get(path)
  }
}

pub fn objections_to_present(start: Start, present: Present) -> List<Objection> {
  claim result.is_empty() == is_unchanged(start, present)

  var paths = differences.between(start.folder.entries, present.entries)
    + differences.between(start.folder.stamps, present.stamps)
  paths.sort()
  paths.dedup()

  var found = paths.map(path => Objection.folder_changed(path))
  if present.script != start.script { found.push(:script_changed) }
  found
}
