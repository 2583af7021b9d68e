// The paths that a script is allowed to change.
import glob
import system

pub type Scope {
  is_everything: Bool,
  patterns: List<glob.Pattern>,
  folder_patterns: List<glob.Pattern>,  // Those that ended in a slash, and so match only folders.
}

pub data BadPattern { pattern: Text, reason: Text }

// Each pattern starts at the top of the folder, and "." is the whole folder.
pub fn Scope.parse(patterns: [Text]) -> Scope {
  var scope = Scope { is_everything: false, patterns: [], folder_patterns: [] }
  for pattern in patterns {
    relative = pattern.trim_suffix("/").trim_prefix("./")
    if relative == "." {
      scope.is_everything = true
      continue
    }

    if relative.split('/').any(name => name is "" | "." | "..") {
      fail BadPattern { pattern, reason: "it has to be a plain relative path, such as logs/*.log" }
    }

    if pattern.starts_with("!") {
      fail BadPattern {
        pattern,
        reason: "a scope can't leave paths out, so list those that it has",
      }
    }

    // Without the ./ a pattern that has no slash would match in every folder.
    options = glob.Options { max_pattern_bytes: system.no_limit }
    edit kept = if pattern.ends_with("/") { scope.folder_patterns } else { scope.patterns }
    kept.push(glob.Pattern.read("./{relative}", options) catch e {
      fail BadPattern { pattern, reason: e.kind.message }
    })
  }

  scope
}

pub spec fn Scope.has_only_slashes(self) -> Bool { not @is_everything and @patterns.is_empty() }

pub spec fn Scope.matches_folder_above(self, path: Str) -> Bool {
  any end in 0..path.size {
    path[end] == '/' and @folder_patterns.any(pattern => pattern.allows(path[..end]))
  }
}

// Whether a pattern matches the path, or a folder above it.
pub fn Scope.covers(self, path: Str, is_folder: Bool) -> Bool {
  claim if @has_only_slashes() and not is_folder { result == @matches_folder_above(path) }

  if @is_everything { return true }
  for end, byte in path.bytes {
    if byte == '/' and @matches(path[..end], is_folder: true) { return true }
  }

  not path.is_empty() and @matches(path, is_folder)
}

fn Scope.matches(self, path: Str, is_folder: Bool) -> Bool {
  @patterns.any(pattern => pattern.allows(path))
    or (is_folder and @folder_patterns.any(pattern => pattern.allows(path)))
}
