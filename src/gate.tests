import system { FileTime }
import ./samples { entry, file, tree }
import ./scopes { Scope }
import ./scripts { Place }
import ./snapshots { Details, FileId }

fn stamp(inode: Int) -> Stamp {
  Stamp { id: FileId { device: 1, inode }, hard_links: 1, changed: FileTime.from_seconds(0) }
}

fn start_with(script: Str) -> Start {
  details = Details {
    stamp: stamp(2),
    mode: 0o755,
    user: 1,
    group: 1,
    modified: FileTime.from_seconds(0),
  }

  place = Place { path: "/bin/tidy", details }
  Start {
    folder: Snapshot { entries: tree([("a", file("a"))]), stamps: Map.of_pairs([("a", stamp(1))]) },
    script: Script { named: place, file: place, access_list: none, bytes: copy script.bytes },
  }
}

test "a script isn't rehearsed if it could reach the original" {
  spellings = Spellings { paths: ["/srv/data", "/data"], home: none }
  expect objections_to_start(start_with("rm a"), ["/usr/bin/gzip"], spellings) == []
  expect objections_to_start(start_with("rm /data/a"), ["/srv/data/a"], spellings)
    == [:in_text(:script_names_folder("/data")), :in_text(:argument_names_folder("/srv/data/a"))]

  var start = start_with("rm a")
  start.folder.entries["a"] = entry(:link("/etc"))
  expect objections_to_start(start, [], spellings) == [:hazard(:link_leads_outside("a", "/etc"))]
}

test "two dots come after the other reasons, by line and then by argument" {
  var start = start_with("#!/bin/sh\nrm /data/a ../b ../c\n\ncd ..")
  start.folder.entries["a"] = entry(:link("/etc"))
  spellings = Spellings { paths: ["/data"], home: none }
  expect objections_to_start(start, ["..", "/data/..", "a", ".."], spellings) == [
    :hazard(:link_leads_outside("a", "/etc")),
    :in_text(:script_names_folder("/data")),
    :in_text(:argument_names_folder("/data/..")),
    :in_text(:script_has_dots(2)),
    :in_text(:script_has_dots(4)),
    :in_text(:argument_has_dots("..")),
    :in_text(:argument_has_dots("/data/..")),
    :in_text(:argument_has_dots("..")),
  ]
}

test "every objection to a rehearsal is listed" {
  deletion = changes.classify(tree([("a", file("a"))]), tree([]))
  run = Run { ending: :exited(1), changes: deletion, hazards: [:special_file("p")] }
  expect objections_to_rehearsal(
    Rehearsal { run, strays: ["/x"] },
    Limits { scope: Scope.parse([]) },
  )
    == [
      :rehearsal_failed(:exited(1)),
      :breach(:out_of_scope("a")),
      :breach(:over_limit(:deletions, 1, 0)),
      :made_hazard(:special_file("p")),
      :stray("/x"),
    ]
}

test "new contents, a new stamp or a new script is a change of the starting state" {
  start = start_with("rm a")
  same = Present {
    entries: start.folder.entries,
    script: start.script,
    stamps: start.folder.stamps,
  }

  expect objections_to_present(start, same) == []

  edited = Present { ..same, entries: tree([("a", file("b"))]) }
  replaced = Present { ..same, stamps: Map.of_pairs([("a", stamp(3))]) }
  present = each(edited, replaced, Present { ..edited, stamps: replaced.stamps })
  expect objections_to_present(start, present) == [:folder_changed("a")]
  expect objections_to_present(start, Present { ..same, script: start_with("rm *").script })
    == [:script_changed]
}
