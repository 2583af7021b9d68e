// The maintenance script, as it was at one moment.
import file_details
import io
import system
import ./links
import ./scan
import ./snapshots { Details, access_list_name, name_of }

// A file or a link, at its absolute path.
pub data Place { path: Text, details: Details }

// `named` and `file` have the same path, unless the script was named by a link.
pub data Script {
  named: Place,  // What's started. Its path ends in the name that the user gave.
  file: Place,   // What that leads to, with all links resolved.
  access_list: List<u8>?,
  bytes: List<u8>,
}

pub fn Script.is_named_by_link(self) -> Bool { @named.path != @file.path }

// The script was named by a link that leads somewhere else for each process, as /dev/stdin does.
pub data LinkThroughSelf {}

pub fn load(path: Path) -> Script {
  claim if succeeds { result.named.path.ends_with("/{name_of(path.display())}") }

  file = file_details.open_regular_file(path)
  if FileInfo.check_access(path, :execute) is :failed(reason) {
    fail io.Error { path: "{path.display()} (it has to be executable)", reason }
  }

  opened = file_details.metadata_of(file)
  access_list = access_list_of(file)

  // A program may go by the name that it's started under, so a link keeps its own.
  (location, target) = (links.resolve_all_but_last(path.display()), io.real_path(path))
  if location != target and leads_through_self(location, links.max_followed) {
    fail LinkThroughSelf {}
  }

  bytes = file.read_all()

  // This comes last, so that it shows an edit during the read, or a link that was pointed
  // elsewhere.
  named = file_details.metadata(path, follow: false) else fail io.error(path, :missing)
  Script {
    named: Place { path: location, details: scan.details_of(named) },
    file: Place { path: target, details: scan.details_of(opened) },
    access_list,
    bytes,
  }
}

fn access_list_of(file: io.File) -> List<u8>? {
  match FileInfo.get_attribute(file.handle, access_list_name) {
    :ok(value) => value
    :failed(:missing | :unsupported) => none
    :failed(reason) => fail file.error(reason)
  }
}

// Whether following `place` goes through /proc/self. Only its last name may be a link.
fn leads_through_self(place: Str, links_left: Int) -> Bool {
  if place == "/proc/self" or place == "/proc/thread-self" { return true }
  if place.starts_with("/proc/") { return false }  // It's of one process, whichever follows it.

  path = system.any_path(place)
  if file_details.metadata(path, follow: false)?.kind is not some(:link) { return false }
  if links_left == 0 { fail io.error(path, :invalid) }

  text = system.decode_file_name(file_details.link_target(path))
  var folder: Text = if text.starts_with("/") { "/" } else { place.trim_suffix(name_of(place)) }
  for name in text.split('/') {
    step = "{folder.trim_suffix("/")}/{name}"
    if leads_through_self(step, links_left - 1) { return true }
    folder = io.real_path(system.any_path(step))
  }

  false
}
