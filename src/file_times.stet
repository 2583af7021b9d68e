// The rule on scripts that go by a time which a rehearsal can't keep.
//
// Reading a folder resets its access times, and Stet can't read without doing so. Both runs of a
// script that goes by those would pick the wrong files, and agree. A copy has new change times, so
// the rehearsal of a script that goes by those says nothing of the real run.

pub type Kind = access | change

pub data TimeWord { text: Text, kind: Kind }

// Returns the words by which the text asks for such a time.
pub fn words_in(text: [u8]) -> List<TimeWord> {
  text
    .split_where(byte => not (byte.is_letter() or byte.is_digit() or byte is '_' | '-'))
    .filter_map(word => kind_of(word).map(kind => TimeWord { text: word.utf8_lossy(), kind }))
}

// These are find's tests, and Python's names. In find's -newerXY, the letter a is an access time,
// and c is a change time.
fn kind_of(word: [u8]) -> Kind? {
  if word.strip_prefix("-newer") is some(letters) and letters.size == 2 {
    if letters.has('a') { return :access }
    if letters.has('c') { return :change }
  }

  match try word.utf8() {
    "-atime" | "-amin" | "-anewer" | "-used" | "st_atime" | "st_atime_ns" | "getatime" => :access
    "-ctime" | "-cmin" | "-cnewer" | "st_ctime" | "st_ctime_ns" | "getctime" => :change
    else => none
  }
}
