// Finds what makes a folder unsafe to rehearse in: a way out of it, or something that can't be
// copied.
import ./links
import ./snapshots { Entries, FileId, Snapshot }

pub type Hazard =
  | link_leads_outside(path: Text, target: Text)
  | link_loops(path: Text, target: Text)
  | hard_link_outside(path: Text)
  | special_file(path: Text)

type Destination = inside | outside | endless

// Follows a path as the kernel would. A name that's missing counts as a folder, since the script
// may make it. An absolute target is outside wherever it points, since in a copy it leaves the
// copy.
fn destination(entries: Entries, path: Str) -> Destination {
  var here = List<Text>(), ahead = names_last_first(path), links_followed = 0
  while ahead.pop() is some(name) {
    if name is "" | "." { continue }
    if name == ".." {
      if here.pop() is none { return :outside }
      continue
    }

    here.push(name)
    if entries.get(here.join("/")) is some(entry) and entry.state.contents is :link(target) {
      if target.starts_with("/") { return :outside }
      if links_followed == links.max_followed { return :endless }
      links_followed += 1
      _ = here.pop()
      ahead.append(names_last_first(target))
    }
  }

  :inside
}

fn names_last_first(path: Str) -> List<Text> { path.split('/').map(name => copy name).reversed() }

fn hazard_at(entries: Entries, path: Text) -> Hazard? {
  match (try entries.get(path)).state.contents {
    :file(_) | :folder => none
    :special => :special_file(path)
    :link(target) => match destination(entries, path) {
      :inside => none
      :outside => :link_leads_outside(path, target)
      :endless => :link_loops(path, target)
    }
  }
}

// Returns the paths of the files that have more names than the folder has for them.
fn linked_from_outside(snapshot: Snapshot) -> List<Text> {
  var names = Map<FileId, Int>()
  for _, stamp in snapshot.stamps { names.increment(stamp.id) }

  snapshot.stamps.filter_map((path, stamp) => {
    // A folder's count is of its subfolders.
    is_folder = snapshot.entries[path].state.is_folder()
    if not is_folder and stamp.hard_links > names[stamp.id] { some(copy path) } else { none }
  })
}

pub spec fn is_enclosed(snapshot: Snapshot) -> Bool {
  linked_from_outside(snapshot).is_empty() and every path, entry in snapshot.entries {
    entry.state.contents is not :special
      and (entry.state.contents is not :link(_) or destination(snapshot.entries, path) is :inside)
  }
}

pub fn find(snapshot: Snapshot) -> List<Hazard> {
  claim result.is_empty() == is_enclosed(snapshot)

  snapshot.entries.keys().filter_map(path => hazard_at(snapshot.entries, path))
    + linked_from_outside(snapshot).map(path => Hazard.hard_link_outside(path))
}
