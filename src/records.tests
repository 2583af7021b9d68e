import codec
import system
import ./reversals { Sides }
import ./samples { entry, file, folder }
import ./snapshots { Attribute }

fn sample_record() -> Record {
  var noted = file("one", mode: 0o4750, time: -5)
  noted.state.attributes.push(Attribute { name: "user.note", value: [0, 0xff] })
  noted.modified.subsecond_nanos = 999_999_999
  reversal = Reversal.of_pairs([
    (system.decode_file_name([0xff, '\n']), Sides { before: noted, left: none }),
    ("logs", Sides { before: folder(), left: entry(:link("../x")) }),
    ("pipe", Sides { before: none, left: entry(:special) }),
  ])
  Record { folder: "/srv/books", reversal }
}

test "a record reads back, and a run that changed nothing isn't one whose changes are unknown" {
  for reversal in [sample_record().reversal, none, Reversal()] {
    record = Record { folder: "/srv/books", reversal }
    expect decode(record.encode()) == record
  }
}

test "a record that has any byte changed, added or cut off doesn't read" {
  saved = sample_record().encode()
  expect decode(saved + [0]) is none
  for at in 0..saved.size {
    var damaged = copy saved
    damaged[at] ^= 1
    expect decode(damaged) is none and decode(saved[..at]) is none
  }
}

test "a record from before late writes were marked still reads, with none" {
  saved = [
    "7265686561727365206261636b75700ac8b617c4d08b5a2ee4af26c7c6ff7feba80c8ad21eac5ba4000a4a3d6688",
    "25d482b36cdfb44a2f7372762f626f6f6b736645f48fbbbf0a827bc73afe82c74a77de857c0c6b3a8a3e3541ed82",
    "19e809a102df30949149757365722e6e6f74654200ff0101c1a9fd58207692c3ad3540bb803c020b3aee66cd8887",
    "123234ea0c6e7143c0add73ff431ed62241bffc99a3be0446c6f6773827bc73afe82c74a77de857c0c6b3a8a3e35",
    "41ed8219ed01600101c0b36c62000082c74a77de857c0c6b3a8a3e3541ed8219a401600101c1b20b442e2e2f7862",
    "00004470697065827bc73afee082c74a77de857c0c6b3a8a3e3541ed8219a401600101c0700c620000",
  ]
  expect decode(codec.from_hex(saved.join("")) else panic("it's hex")) == sample_record()
}
