// The rule on scripts that go by access times. Reading a folder resets those, and Stet can't read
// without doing so. Both runs of such a script would pick the wrong files, and agree.
import system

// Returns the words by which a #! script or its arguments ask for an access time.
pub fn asked_for(script: [u8], arguments: [Text]) -> List<Text> {
  var found = if script.starts_with("#!") { words_in(script) } else { [] }
  for argument in arguments { found.append(words_in(system.raw_name_bytes(argument))) }
  Set.of(found).keys()
}

fn words_in(text: [u8]) -> List<Text> {
  text
    .split_where(byte => not (byte.is_letter() or byte.is_digit() or byte is '_' | '-'))
    .filter(word => asks_for_one(word))
    .map(word => word.utf8_lossy())
}

// These are find's tests, and Python's names. In find's -newerXY, the letter a is an access time.
fn asks_for_one(word: [u8]) -> Bool {
  if word.strip_prefix("-newer") is some([first, second]) { return first == 'a' or second == 'a' }
  ["-atime", "-amin", "-anewer", "-used", "st_atime", "st_atime_ns", "getatime"].any(
    name => word == name
  )
}

test "only whole words count, and each is listed once" {
  script = "#!/bin/sh\nfind . -atime +3 -o -atime 0 -neweram a -newermt b # noatime, un-used"
  expect asked_for(script, ["os.stat(p).st_atime", "--atime-preserve"])
    == ["-atime", "-neweram", "st_atime"]
}

test "a compiled program's own words don't count" {
  expect asked_for("ELF -atime -amin", ["-amin"]) == ["-amin"]
}
