// Judges a run's changes against the declared scope and limits.
import ./changes { Change, Changes, describes }
import ./scopes { Scope }
import ./snapshots { Entries }

pub type Class = additions | edits | renames | deletions

pub type Limit = Int where it >= 0

pub data Limits {
  scope: Scope,
  additions: Limit = 0,
  edits: Limit = 0,
  renames: Limit = 0,
  deletions: Limit = 0,
}

pub type Breach = out_of_scope(path: Text) | over_limit(Class, count: Int, limit: Limit)

// A rename is counted once, at its old path.
pub table counts_as(change: Change, class: Class) -> Bool {
  :added(_)         | :additions => true
  :edited(_, _)     | :edits     => true
  :renamed_to(_, _) | :renames   => true
  :deleted(_)       | :deletions => true
  _                 | _          => false
}

pub fn count_of(changes: Changes, class: Class) -> Int {
  changes.count((_, change) => counts_as(change, class))
}

pub spec fn Limits.allows(self, changes: Changes) -> Bool {
  (every path, change in changes { @scope.covers(path, change.is_of_folder()) })
    and changes.count((_, change) => change is :added(_)) <= @additions
    and changes.count((_, change) => change is :edited(_, _)) <= @edits
    and changes.count((_, change) => change is :renamed_to(_, _)) <= @renames
    and changes.count((_, change) => change is :deleted(_)) <= @deletions
}

pub fn Limits.breaches(self, changes: Changes) -> List<Breach> {
  claim result.is_empty() == @allows(changes)

  var found: List<Breach> = changes.keys()
    .sorted()
    .filter(path => not @scope.covers(path, changes[path].is_of_folder()))
    .map(path => Breach.out_of_scope(path))
  check_count(edit found, changes, :additions, @additions)
  check_count(edit found, changes, :edits, @edits)
  check_count(edit found, changes, :renames, @renames)
  check_count(edit found, changes, :deletions, @deletions)
  found
}

fn check_count(edit found: List<Breach>, changes: Changes, class: Class, limit: Limit) {
  count = count_of(changes, class)
  if count > limit { found.push(:over_limit(class, count, limit)) }
}

// The order in which a run's changes were found doesn't matter.
pub proof fn same_changes_fit_alike(limits: Limits, first: Changes, second: Changes) {
  claim if limits.allows(first) and every path: Text { first.get(path) == second.get(path) } {
    limits.allows(second)
  }

  if every path: Text { first.get(path) == second.get(path) } {
    permutation_of_equal_maps(first, second)
  }
}

spec fn is_only_a_folder(path: Text, before: Entries, after: Entries) -> Bool {
  before.get(path)?.state.contents is none | some(:folder)
    and after.get(path)?.state.contents is none | some(:folder)
}

// Whatever is outside the scope is still there as it was, and nothing has appeared there.
pub proof fn nothing_outside_the_scope_changes(
  limits: Limits,
  changes: Changes,
  before: Entries,
  after: Entries,
  path: Text,
) {
  require describes(changes, before, after), limits.allows(changes)
  require not limits.scope.covers(path, is_only_a_folder(path, before, after))
  claim after.get(path)?.state == before.get(path)?.state
}

// Patterns that end in a slash let no file or link change or appear, unless it's below a folder
// that one of them matches.
pub proof fn a_slash_spares_other_files(
  limits: Limits,
  changes: Changes,
  before: Entries,
  after: Entries,
  path: Text,
) {
  require describes(changes, before, after), limits.allows(changes), limits.scope.has_only_slashes()
  require not is_only_a_folder(path, before, after), not limits.scope.matches_folder_above(path)
  claim not changes.has(path)
}

// If no deletion or edit is allowed, all that the folder held is still in it, if under a new name.
pub proof fn nothing_is_lost_by_default(
  limits: Limits,
  changes: Changes,
  before: Entries,
  after: Entries,
  path: Text,
) {
  require describes(changes, before, after), limits.allows(changes), before.has(path)
  require limits.deletions == 0, limits.edits == 0
  claim after.get(if changes.get(path) is some(:renamed_to(to, _)) { to } else { path })?.state
    == before[path].state
}
