// Finds the absolute paths in a script or an argument by which a rehearsal would reach the
// original.
import file_details
import io
import system
import ./scan
import ./snapshots { FileId, Snapshot }

// Linux takes no longer path.
const max_path_bytes = 4096

// Whether the text has the absolute path `path` in it, other than as part of a longer name or the
// end of another path.
pub fn mentions(text: [u8], path: Str) -> Bool {
  wanted = system.raw_name_bytes(path)
  has_path(text, wanted) or has_path(unquoted(text), wanted)
}

fn has_path(text: [u8], wanted: [u8]) -> Bool {
  var from = 0
  while from < text.size and text[from..].find_bytes(wanted) is some(offset) {
    start = from + offset
    if can_begin_at(text, start) and not is_in_name(text, start + wanted.size) { return true }
    from = start + 1
  }

  false
}

// Returns the text's absolute paths that lead to something in the folder, each cut where it enters.
// A place has endless spellings, so this asks the disk where each one leads.
pub fn leading_into(folder: Snapshot, text: [u8]) -> List<Text> {
  inside = Set.of(folder.stamps.map((_, stamp) => stamp.id))
  var found = Set<Text>()
  for form in [copy text, unquoted(text)] {
    for start, byte in form {
      if byte != '/' or form.get(start - 1) == '/' or not can_begin_at(form, start) { continue }
      if way_in(inside, form[start..].first_items(max_path_bytes)) is some(path) { found.add(path) }
    }
  }

  found.keys()
}

// A name may have spaces and signs in it, so this tries each place where the path could end.
fn way_in(inside: Set<FileId>, text: [u8]) -> Text? {
  for end in 1..=text.size {
    if is_in_name(text, end) { continue }
    path = system.decode_file_name(text[..end])
    reached = file_at(path)
    if reached is some(id) and inside.has(id) { return path }

    next = try text.get(end)
    if next < ' ' or (next == '/' and reached is none) { break }
  }

  none
}

// A path that we can't follow is one that the script can't follow either.
fn file_at(path: Str) -> FileId? {
  metadata = file_details.metadata(system.any_path(path), follow: true) catch e {
    if e.reason is :denied | :invalid { return none }
    fail e
  }

  scan.stamp_of(try metadata).id
}

// The text as a shell would pass it on, where /srv/old\ books is /srv/"old books".
fn unquoted(text: [u8]) -> List<u8> { text.filter(byte => byte is not '\\' | '"' | '\'') }

// A path can't begin right after a name, unless that's an option, as in -o/srv/data, or ends with
// the dash of the shell's ${DIR-/srv/data}.
fn can_begin_at(text: [u8], at: Size) -> Bool {
  var name_start = at
  while is_in_name(text, name_start - 1) { name_start -= 1 }
  name_start == at or text[name_start] == '-' or text[at - 1] == '-'
}

// The dash in the shell's ${DIR:-logs/data} is no part of a name.
fn is_in_name(text: [u8], at: Int) -> Bool {
  byte = text.get(at) else return false
  byte.is_letter()
    or byte.is_digit()
    or byte is '.' | '_'
    or (byte == '-' and text.get(at - 1) != ':')
}
