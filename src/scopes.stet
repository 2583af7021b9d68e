// The paths that a script is allowed to change.
import glob
import system

pub type Scope { is_everything: Bool, patterns: List<glob.Pattern> }

pub data BadPattern { pattern: Text, reason: Text }

// Each pattern starts at the top of the folder, and "." is the whole folder.
pub fn Scope.parse(patterns: [Text]) -> Scope {
  var scope = Scope { is_everything: false, patterns: [] }
  for pattern in patterns {
    relative = pattern.trim_suffix("/").trim_prefix("./")
    if relative == "." {
      scope.is_everything = true
      continue
    }

    if relative.split('/').any(name => name is "" | "." | "..") {
      fail BadPattern { pattern, reason: "it has to be a plain relative path, such as logs/*.log" }
    }

    if pattern.starts_with("!") {
      fail BadPattern {
        pattern,
        reason: "a scope can't leave paths out, so list those that it has",
      }
    }

    // Without the ./ a pattern that has no slash would match in every folder.
    options = glob.Options { max_pattern_bytes: system.no_limit }
    scope.patterns.push(glob.Pattern.read("./{relative}", options) catch e {
      fail BadPattern { pattern, reason: e.kind.message }
    })
  }

  scope
}

// Whether a pattern matches the path, or a folder above it.
pub fn Scope.covers(self, path: Str) -> Bool {
  if @is_everything { return true }

  var candidate = path
  while not candidate.is_empty() {
    if @patterns.any(pattern => pattern.allows(candidate)) { return true }
    (parent, some(_)) = candidate.cut_last('/') else break
    candidate = parent
  }

  false
}
