// Finds the absolute paths in a script or an argument by which a rehearsal would reach the
// original. One that begins with ~/, $HOME/ or ${HOME}/ counts as if HOME's value were written
// there.
import file_details
import io
import system
import ./scan
import ./snapshots { FileId, Snapshot }

// Linux takes no longer path.
const max_path_bytes = 4096

const quotes = ascii_set(`\"'`)

// The absolute paths of a folder, or of what's in it, that a script might use. One that begins with
// the home folder is written out in full, and `home` is the value that was put in.
pub data Spellings { paths: List<Text>, home: Text? }

// Whether they have the folder's real path, and go by the user's own home.
pub spec fn are_spellings_of(spellings: Spellings, folder: Path) -> Bool {
  last io.real_path(folder) returned real
    and spellings.paths.has(real)
    and last home_folder returned home
    and spellings.home == home
}

// Returns the folder's real path, and each path in the text that leads into it.
pub fn Spellings.find(folder: Path, contents: Snapshot, text: [u8]) -> Spellings {
  claim if succeeds { are_spellings_of(result, folder) }

  home = home_folder()
  var paths = leading_into(contents, text, home)
  _ = paths.push_unique(io.real_path(folder))
  Spellings { paths, home }
}

pub fn Spellings.mentioned_in(self, text: [u8]) -> List<Text> {
  @paths.filter(path => mentions(text, path, @home))
}

pub fn Spellings.is_any_mentioned_in(self, text: [u8]) -> Bool {
  @paths.any(path => mentions(text, path, @home))
}

// Returns HOME's value, unless it's unset or isn't absolute.
fn home_folder() -> Text? {
  home = try Env.get("HOME")
  if home.starts_with("/") { "{home}" } else { none }
}

// Whether the text has the absolute path `path` in it, other than as part of a longer name or the
// end of another path.
pub fn mentions(text: [u8], path: Str, home: Text?) -> Bool {
  wanted = system.raw_name_bytes(path)
  has_path(text, wanted, home) or has_path(unquoted(text), wanted, home)
}

fn has_path(text: [u8], wanted: [u8], home: Text?) -> Bool {
  for at, byte in text {
    if byte != '/' { continue }
    for path in paths_at(text, at, home, max_bytes: wanted.size + 1) {
      if path.starts_with(wanted) and not is_in_name(path, wanted.size) { return true }
    }
  }

  false
}

// Returns the text's absolute paths that lead to something in the folder, each cut where it enters.
// A place has endless spellings, so this asks the disk where each one leads.
fn leading_into(folder: Snapshot, text: [u8], home: Text?) -> List<Text> {
  inside = Set.of(folder.stamps.map((_, stamp) => stamp.id))
  var found = Set<Text>()
  for form in [copy text, unquoted(text)] {
    for at, byte in form {
      if byte != '/' or form.get(at - 1) == '/' { continue }
      for path in paths_at(form, at, home, max_bytes: max_path_bytes) {
        if way_in(inside, path) is some(spelling) { found.add(spelling) }
      }
    }
  }

  found.keys()
}

// Returns the absolute paths whose first slash may be the one at `at`, with what follows them, up
// to `max_bytes` from the slash. One that begins with the home folder gets `home` in front.
fn paths_at(text: [u8], at: Size, home: Text?, max_bytes: Int) -> List<List<u8>> {
  rest = text[at..].first_items(max_bytes)
  if home is some(folder) and follows_home(text, at) {
    from_home = concat([system.raw_name_bytes(folder), rest])
    return if follows_delimiter(text, at) { [from_home, copy rest] } else { [from_home] }
  }

  if can_begin_at(text, at) { [copy rest] } else { [] }
}

// Whether a tilde before `at` may just divide a substitution, as in sed's s~^~/srv/data/~.
fn follows_delimiter(text: [u8], at: Size) -> Bool {
  text.get(at - 1) == '~' and text[..at].last_items(max_path_bytes).contains("s~")
}

// Whether a path has only a word for the home folder before `at`. Quotes may follow the word, and
// slashes may lead up to it, as in file://"$HOME"/data.
fn follows_home(text: [u8], at: Size) -> Bool {
  before = text[..at].trim_end_chars(quotes)
  ["~", "$HOME", `${HOME}`].any(word => {
    before.strip_suffix(word) is some(lead) and can_begin_at(text, lead.trim_end_chars("/").size)
  })
}

// A name may have spaces and signs in it, so this tries each place where the path could end.
fn way_in(inside: Set<FileId>, text: [u8]) -> Text? {
  for end in 1..=text.size {
    if is_in_name(text, end) { continue }
    path = system.decode_file_name(text[..end])
    reached = file_at(path)
    if reached is some(id) and inside.has(id) { return path }

    next = try text.get(end)
    if next < ' ' or (next == '/' and reached is none) { break }
  }

  none
}

// A path that we can't follow is one that the script can't follow either.
fn file_at(path: Str) -> FileId? {
  metadata = file_details.metadata(system.any_path(path), follow: true) catch e {
    if e.reason is :denied | :invalid { return none }
    fail e
  }

  scan.stamp_of(try metadata).id
}

// The text as a shell would pass it on, where /srv/old\ books is /srv/"old books".
fn unquoted(text: [u8]) -> List<u8> { text.filter(byte => not quotes.has(byte)) }

// A path can't begin right after a name, unless that's an option, as in -o/srv/data, or ends with
// the dash of the shell's ${DIR-/srv/data}.
fn can_begin_at(text: [u8], at: Size) -> Bool {
  var name_start = at
  while is_in_name(text, name_start - 1) { name_start -= 1 }
  name_start == at or text[name_start] == '-' or text[at - 1] == '-'
}

// The dash in the shell's ${DIR:-logs/data} is no part of a name.
fn is_in_name(text: [u8], at: Int) -> Bool {
  byte = text.get(at) else return false
  byte.is_letter()
    or byte.is_digit()
    or byte is '.' | '_'
    or (byte == '-' and text.get(at - 1) != ':')
}
