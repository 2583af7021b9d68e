// The rule on two dots, by which a script could climb out of its folder. Nobody can tell from the
// text where they lead, so the rule doesn't try.

// Whether two dots that count begin at `at`.
fn count_at(text: [u8], at: Size) -> Bool {
  text.get(at) == '.'
    and text.get(at + 1) == '.'
    and not is_in_word(text, at - 1)
    and not is_in_word(text, at + 2)
}

fn is_in_word(text: [u8], at: Int) -> Bool {
  byte = text.get(at) else return false
  byte.is_letter() or byte.is_digit() or byte is '_' | '.'
}

pub spec fn has_none(text: [u8]) -> Bool {
  every at in 0..text.size { not count_at(text, at) }
}

// Returns the numbers of the lines that have two dots that count, starting from 1.
pub fn lines_in(text: [u8]) -> List<Int> {
  claim result.is_empty() == has_none(text)

  var found = List<Int>(), line = 1
  for at, byte in text {
    if byte == '\n' { line += 1 }
    if count_at(text, at) and found.last() != line { found.push(line) }
  }

  found
}

// The rule lets no path through that has .. as one of its names.
pub proof fn no_path_climbs(path: [u8], at: Size) {
  require at + 2 <= path.size and path[at] == '.' and path[at + 1] == '.'
  require at == 0 or path[at - 1] == '/'
  require at + 2 == path.size or path[at + 2] == '/'
  claim not has_none(path)
}
