// How Linux follows the symbolic links in a path.
import io
import system
import ./snapshots { name_of }

// Linux gives up on a path after following this many links.
pub const max_followed = 40

// Returns the absolute path with every link resolved, apart from one at its last name. That name
// needn't exist, but its folder has to.
pub fn resolve_all_but_last(path: Str) -> Text {
  claim if succeeds { result.ends_with("/{name_of(path)}") }

  // A dot in place of the last name gives its folder, even where that's the root or isn't spelled.
  name = name_of(path)
  parent = io.real_path(system.any_path("{path.trim_suffix(name)}."))
  "{parent.trim_suffix("/")}/{name}"
}
