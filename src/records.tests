import system
import ./reversals { Sides }
import ./samples { entry, file, folder }
import ./snapshots { Attribute }

fn sample_record() -> Record {
  var noted = file("one", mode: 0o4750, time: -5)
  noted.state.attributes.push(Attribute { name: "user.note", value: [0, 0xff] })
  noted.modified.subsecond_nanos = 999_999_999
  reversal = Reversal.of_pairs([
    (system.decode_file_name([0xff, '\n']), Sides { before: noted, left: none }),
    ("logs", Sides { before: folder(), left: entry(:link("../x")) }),
    ("pipe", Sides { before: none, left: entry(:special) }),
  ])
  Record { folder: "/srv/books", reversal }
}

test "a record reads back, and a run that changed nothing isn't one whose changes are unknown" {
  for reversal in [sample_record().reversal, none, Reversal()] {
    record = Record { folder: "/srv/books", reversal }
    expect decode(record.encode()) == record
  }
}

test "a record that has any byte changed, added or cut off doesn't read" {
  saved = sample_record().encode()
  expect decode(saved + [0]) is none
  for at in 0..saved.size {
    var damaged = copy saved
    damaged[at] ^= 1
    expect decode(damaged) is none and decode(saved[..at]) is none
  }
}
