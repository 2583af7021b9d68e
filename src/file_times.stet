// The rule on scripts that go by a time which a rehearsal can't keep.
//
// Reading a folder resets its access times, and Stet can't read without doing so. Both runs of a
// script that goes by those would pick the wrong files, and agree. A copy has new change times, so
// the rehearsal of a script that goes by those says nothing of the real run.
import system

pub type Kind = access | change

pub data TimeWord { text: Text, kind: Kind }

// Returns the words by which a #! script or its arguments ask for such a time.
pub fn asked_for(script: [u8], arguments: [Text]) -> List<TimeWord> {
  var found = if script.starts_with("#!") { words_in(script) } else { [] }
  for argument in arguments { found.append(words_in(system.raw_name_bytes(argument))) }
  Set.of(found).keys()
}

fn words_in(text: [u8]) -> List<TimeWord> {
  text
    .split_where(byte => not (byte.is_letter() or byte.is_digit() or byte is '_' | '-'))
    .filter_map(word => kind_of(word).map(kind => TimeWord { text: word.utf8_lossy(), kind }))
}

// These are find's tests, and Python's names. In find's -newerXY, the letter a is an access time,
// and c is a change time.
fn kind_of(word: [u8]) -> Kind? {
  if word.strip_prefix("-newer") is some(letters) and letters.size == 2 {
    if letters.has('a') { return :access }
    if letters.has('c') { return :change }
  }

  match try word.utf8() {
    "-atime" | "-amin" | "-anewer" | "-used" | "st_atime" | "st_atime_ns" | "getatime" => :access
    "-ctime" | "-cmin" | "-cnewer" | "st_ctime" | "st_ctime_ns" | "getctime" => :change
    else => none
  }
}

test "only whole words count, and each is listed once" {
  script = "#!/bin/sh\nfind . -atime +3 -o -atime 0 -neweram a -newermt b # noatime, un-used"
  expect asked_for(script, ["os.stat(p).st_atime", "--atime-preserve"]).map(word => word.text)
    == ["-atime", "-neweram", "st_atime"]
}

test "a compiled program's own words don't count" {
  expect asked_for("ELF -atime -amin", ["-amin"]) == [TimeWord { text: "-amin", kind: :access }]
}
