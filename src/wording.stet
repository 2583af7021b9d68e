// Puts each finding into one line of words.
import system
import ./backups { NoBackup, Unusable }
import ./changes { Change }
import ./file_times
import ./gate { Objection }
import ./hazards { Hazard }
import ./launcher { Ending }
import ./limits { Breach, Class }
import ./search { Finding }
import ./snapshots { State }
import ./surprises { Surprise }

// Quotes a name unless it's one plain word, so that no name can forge a line or hide in one.
pub fn of_path(path: Str) -> Text {
  if path.is_empty() { return "." }

  var escaped = ""
  for char in path.chars {
    bytes = system.raw_name_bytes("{char}")
    if char is '"' | '\\' {
      escaped.add("\\{char}")
    } else if char is '\n' | '\t' or char.is_unsafe_to_print() or bytes.utf8() is none {
      for byte in bytes { escaped.add("\\x{Int(byte).hex(2)}") }
    } else {
      escaped.push_char(char)
    }
  }

  if escaped == path and not path.has(' ') { escaped } else { "\"{escaped}\"" }
}

table noun(class: Class) -> Str {
  :additions => "addition"
  :edits     => "edit"
  :renames   => "rename"
  :deletions => "deletion"
}

pub fn of_count(count: Int, class: Class) -> Text { count.with_noun(noun(class), class.name) }

// Says what became of a path, as in "edited (contents)".
pub fn of_change(change: Change) -> Text {
  match change {
    :added(now) => "added {kind(now)}"
    :edited(was, now) =>
      "edited ({if was == now { "time only" } else { contrast(was, now, "to") }})"
    :deleted(was) => "deleted {kind(was)}"
    :renamed_to(to, _) => "renamed to {of_path(to)}"
    :renamed_from(from, _) => "renamed from {of_path(from)}"
  }
}

fn kind(state: State) -> Text {
  match state.contents {
    :file(_) => "file"
    :folder => "folder"
    :link(target) => "link to {of_path(target)}"
    :special => "special file"
  }
}

// Lists what differs between two states, with `word` between the two values of each.
fn contrast(first: State, second: State, word: Str) -> Text {
  var parts = List<Text>()
  if kind(first) != kind(second) {
    parts.push("{kind(first)} {word} {kind(second)}")
  } else if first.contents != second.contents {
    parts.push("contents")
  }

  if first.mode != second.mode {
    parts.push("mode {first.mode.to_radix(8, 3)} {word} {second.mode.to_radix(8, 3)}")
  }

  if (first.user, first.group) != (second.user, second.group) {
    parts.push("owner {first.user}:{first.group} {word} {second.user}:{second.group}")
  }

  if first.attributes != second.attributes { parts.push("access list or attributes") }
  parts.join(", ")
}

pub fn of_ending(ending: Ending) -> Text {
  match ending {
    :succeeded => "succeeded"
    :exited(code) => "exited with code {code}"
    :killed(signal) => "was killed by signal {signal}"
    :left_processes => "left processes running, which were killed"
    :interrupted => "was interrupted"
    :broke(reason) => "couldn't be run ({reason})"
  }
}

pub fn of_hazard(hazard: Hazard) -> Text {
  match hazard {
    :link_leads_outside(path, target) => if target.starts_with("/") {
      "{of_path(path)} is a link to the absolute path {of_path(target)}, which leads out of any copy"
    } else {
      "{of_path(path)} is a link to {of_path(target)}, which leads outside the folder"
    }
    :link_loops(path, target) => "{of_path(path)} is a link to {of_path(target)}, which never ends"
    :hard_link_outside(path) => "{of_path(path)} has a hard link outside the folder"
    :special_file(path) => "{of_path(path)} is a pipe, a socket or a device, which can't be copied"
  }
}

pub fn of_breach(breach: Breach) -> Text {
  match breach {
    :out_of_scope(path) => "{of_path(path)} is outside the scope"
    :over_limit(class, count, limit) =>
      "{of_count(count, class)}, but --max-{class.name} is {limit}"
  }
}

table why_lost(time: file_times.Kind) -> Str {
  :access => "a rehearsal would reset the access times"
  :change => "a copy can't keep the change times"
}

fn of_finding(finding: Finding) -> Text {
  match finding {
    :script_names_folder(path) => "the script names {of_path(path)}, but has to use relative paths"
    :argument_names_folder(argument) =>
      "the argument {of_path(argument)} has to use a relative path"
    :script_has_dots(line) =>
      "line {line} of the script has .., which could lead outside the folder"
    :argument_has_dots(argument) =>
      "the argument {of_path(argument)} has .., which could lead outside the folder"
    :asks_for_time(word) => "the script or an argument has {word.text}, but {why_lost(word.kind)}"
  }
}

pub fn of_objection(objection: Objection) -> Text {
  match objection {
    :hazard(hazard) => of_hazard(hazard)
    :in_text(finding) => of_finding(finding)
    :rehearsal_failed(ending) => "the rehearsal {of_ending(ending)}"
    :breach(breach) => of_breach(breach)
    :made_hazard(hazard) => "after the rehearsal, {of_hazard(hazard)}"
    :stray(path) => "the script would change {of_path(path)}, which is outside the folder"
    :folder_changed(path) => "{of_path(path)} has changed in the original since the rehearsal began"
    :script_changed => "the script has changed since the rehearsal began"
    :not_yes => "the answer was not yes"
  }
}

pub fn of_no_backup(reason: NoBackup) -> Text {
  match reason {
    :exists => "the backup has to be a new folder, but that name is taken"
    :no_parent => "the backup has to be in a folder that exists"
    :inside_folder => "the backup has to be outside the folder"
    :differs(path) =>
      "the backup of {of_path(path)} isn't like the original, so put it on the same kind of disk"
    :owner_not_kept(path) => "the backup of {of_path(path)} can't have its owner and group"
    :disk(cause) => "the backup couldn't be made: {cause}"
  }
}

pub fn of_unusable(reason: Unusable) -> Text {
  match reason {
    :not_a_backup => "that folder isn't a backup"
    :bad_record => "that folder isn't a backup, or its record is damaged"
    :damaged(path) => "the backup is damaged: its copy of {of_path(path)} is gone or has changed"
    :other_folder(path) => "the backup is of another folder, {of_path(path)}"
    :unsettled => "the backup never learned the real run's changes, so fetch the old files by hand"
    :disk(cause) => "the backup couldn't be read: {cause}"
  }
}

pub fn of_surprise(surprise: Surprise) -> Text {
  path = of_path(surprise.path)
  match (copy surprise.rehearsed, copy surprise.real) {
    (some(:added(rehearsed)), some(:added(real))) =>
      "{path}: added both times, but differently ({contrast(rehearsed, real, "became")})"
    (some(:edited(_, rehearsed)), some(:edited(_, real))) =>
      "{path}: edited both times, but differently ({contrast(rehearsed, real, "became")})"
    (rehearsed, real) =>
      "{path}: {of_side(rehearsed)} in the rehearsal, but {of_side(real)} in the real run"
  }
}

fn of_side(change: Change?) -> Text { of_change(change else return "untouched") }
