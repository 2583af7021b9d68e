// The maintenance script, as it was at one moment.
import file_details
import io
import ./scan
import ./snapshots { Stamp }

// `location` is its absolute path, with links resolved.
pub data Script { location: Text, bytes: List<u8>, stamp: Stamp }

pub fn load(path: Path) -> Script {
  file = file_details.open_regular_file(path)
  if FileInfo.check_access(path, :execute) is :failed(reason) {
    fail io.Error { path: "{path.display()} (it has to be executable)", reason }
  }

  stamp = scan.stamp_of(file_details.metadata_of(file))
  Script { location: io.real_path(path), bytes: file.read_all(), stamp }
}
