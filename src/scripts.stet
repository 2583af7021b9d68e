// The maintenance script, as it was at one moment.
import file_details
import io
import system
import ./scan
import ./snapshots { Stamp }

// `location` is its absolute path, with links resolved.
pub data Script { location: Text, bytes: List<u8>, stamp: Stamp }

pub fn load(path: Path) -> Script {
  file = file_details.open_regular_file(path)
  if FileInfo.check_access(path, :execute) is :failed(reason) {
    fail io.Error { path: "{path.display()} (it has to be executable)", reason }
  }

  stamp = scan.stamp_of(file_details.metadata_of(file))
  Script { location: io.real_path(path), bytes: file.read_all(), stamp }
}

// Whether the text has the absolute path `folder` in it, other than as part of a longer name or the
// end of another path.
pub fn mentions(text: [u8], folder: Str) -> Bool {
  wanted = system.raw_name_bytes(folder)
  var from = 0
  while from < text.size and text[from..].find_bytes(wanted) is some(offset) {
    start = from + offset
    if not is_in_name(text, start - 1) and not is_in_name(text, start + wanted.size) { return true }
    from = start + 1
  }

  false
}

// The dash in the shell's ${DIR:-/srv/data} is no part of a name.
fn is_in_name(text: [u8], at: Int) -> Bool {
  byte = text.get(at) else return false
  byte.is_letter()
    or byte.is_digit()
    or byte is '.' | '_'
    or (byte == '-' and text.get(at - 1) != ':')
}
