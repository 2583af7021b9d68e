import system { FileTime }
import ./samples { entry, file, folder, tree }
import ./snapshots { Stamp }

fn hazards_of(links: [(Str, Str)]) -> List<Hazard> {
  var entries = tree([("", folder()), ("d", folder()), ("d/e", folder()), ("f", file("f"))])
  for (path, target) in links { entries[path] = entry(:link(target)) }
  find(Snapshot { entries })
}

test "links that stay inside are fine, even if they dangle" {
  target = each(".", "..", "../f", "e/../../f", ".//e/", "missing", "../missing/x")
  expect hazards_of([("d/l", target)]) == []
}

test "a link may not be absolute, or climb out even to come back" {
  target = each("/", "/etc/passwd", "../..", "../../data/f", "e/../../..", "missing/../../..")
  expect hazards_of([("d/l", target)]) == [:link_leads_outside("d/l", target)]
}

test "a .. after a link starts from where that link leads" {
  expect hazards_of([("d/e/top", "../.."), ("l", "d/e/top/..")])
    == [:link_leads_outside("l", "d/e/top/..")]
  expect hazards_of([("deep", "d/e"), ("l", "deep/../..")]) == []
}

test "a link to a link that leads outside does so too" {
  expect hazards_of([("a", "b"), ("b", "/etc")])
    == [:link_leads_outside("a", "b"), :link_leads_outside("b", "/etc")]
}

test "a chain is followed as far as Linux follows it" {
  expect hazards_of([("l", "l/l")]) == [:link_loops("l", "l/l")]

  names = List.filled_by(42, i => "l{i}")
  chain = List.filled_by(41, i => (names[i][..], names[i + 1][..]))
  expect hazards_of(chain[1..]) == []
  expect hazards_of(chain) == [:link_loops("l0", "l1")]
}

test "a special file is a hazard" {
  expect find(Snapshot { entries: tree([("p", entry(:special))]) }) == [:special_file("p")]
}

fn with_hard_links(hard_links: Int, device_of_b: Int = 1) -> List<Hazard> {
  var snapshot = Snapshot { entries: tree([("", folder()), ("a", file("x")), ("b", file("x"))]) }
  for (path, device, inode) in [("", 1, 1), ("a", 1, 2), ("b", device_of_b, 2)] {
    snapshot.stamps[path] = Stamp {
      id: FileId { device, inode },
      hard_links,
      changed: FileTime.from_seconds(0),
    }
  }

  find(snapshot)
}

test "all of a file's names have to be in the folder" {
  both: List<Hazard> = [:hard_link_outside("a"), :hard_link_outside("b")]
  expect with_hard_links(2) == []
  expect with_hard_links(3) == both
  expect with_hard_links(2, device_of_b: 2) == both
}
