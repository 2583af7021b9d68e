// The maintenance script, as it was at one moment.
import file_details
import io
import system
import ./scan
import ./snapshots { Stamp, name_of }

// `location` and `target` are absolute, and differ only if the script was named by a link.
pub data Script {
  location: Text,  // What's started. It ends in the name that the user gave.
  location_stamp: Stamp,
  target: Text,  // The file that it leads to, with all links resolved.
  target_stamp: Stamp,
  bytes: List<u8>,
}

pub fn load(path: Path) -> Script {
  claim if succeeds { result.location.ends_with("/{name_of(path.display())}") }

  file = file_details.open_regular_file(path)
  if FileInfo.check_access(path, :execute) is :failed(reason) {
    fail io.Error { path: "{path.display()} (it has to be executable)", reason }
  }

  target_stamp = scan.stamp_of(file_details.metadata_of(file))
  (location, target) = (location_of(path), io.real_path(path))
  bytes = file.read_all()

  // This comes last, so that it shows a link that was pointed elsewhere during the read.
  named = file_details.metadata(path, follow: false) else fail io.error(path, :missing)
  Script { location, location_stamp: scan.stamp_of(named), target, target_stamp, bytes }
}

// Resolves every link in the path but its last name, since a program may go by that.
fn location_of(path: Path) -> Text {
  given = path.display()
  name = name_of(given)
  parent = io.real_path(system.any_path("{given.trim_suffix(name)}."))
  "{parent.trim_suffix("/")}/{name}"
}
