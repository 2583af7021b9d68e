// Tries whole runs of scripts that have two dots or ask for a time, and compares them with models.
import file_details
import ./wording
import ./workflow { Job, expect_refusal, sample_job, verdict }

with workflow

// Generated texts are made of these, so that dots meet every kind of neighbor.
table Piece  | text: Str {
  two_dots   | ".."
  dot        | "."
  slash      | "/"
  space      | " "
  newline    | "\n"
  dash       | "-"
  letter     | "x"
  digit      | "7"
  underscore | "_"
  accented   | "é"
}

// A model of the rule: two dots count if they're a whole word, where dots are part of words.
fn has_word_of_two_dots(text: Str) -> Bool {
  word_bytes = "abcdefghijklmnopqrstuvwxyzABCDEFGHIJKLMNOPQRSTUVWXYZ0123456789_.".bytes
  text.bytes.split_where(byte => not word_bytes.has(byte)).any(word => word == "..")
}

test "two dots are refused wherever they count, and nowhere else" (
  has_shebang: Bool,
  body: List<Piece>,
  words: List<List<Piece>>,
  rehearse_only: Bool,
) {
  script = (if has_shebang { "#!" } else { "" }) + body.map(piece => piece.text).join("")
  arguments = words.map(word => word.map(piece => piece.text).join(""))
  Fs.files["tidy.sh"] = script.bytes

  var places = List<Text>()
  for index, line in script.lines() {
    if has_shebang and has_word_of_two_dots(line) { places.push("line {index + 1} of the script") }
  }

  for argument in arguments {
    if has_word_of_two_dots(argument) { places.push("the argument {wording.of_path(argument)}") }
  }

  job = Job { ..sample_job(), arguments, rehearse_only }
  if places.is_empty() {
    expect verdict(job, [:remove("a")]).starts_with("OK.")
  } else {
    reasons = places.map(place => "! {place} has .., which could lead outside the folder")
    expect_refusal(job, [:remove("a")], reasons.join("\n"))
    expect Stdout.out.is_empty()  // It wasn't even rehearsed.
  }
}

const no_access_times = "a rehearsal would reset the access times"
const no_change_times = "a copy can't keep the change times"

// Words that ask for a time or look as if they might, and why each is refused.
table Word      | text: Str     | reason: Str? {
  atime         | "-atime"      | no_access_times
  st_atime      | "st_atime"    | no_access_times
  newerac       | "-newerac"    | no_access_times
  newerca       | "-newerca"    | no_access_times
  ctime         | "-ctime"      | no_change_times
  cmin          | "-cmin"       | no_change_times
  cnewer        | "-cnewer"     | no_change_times
  newerct       | "-newerct"    | no_change_times
  newermc       | "-newermc"    | no_change_times
  st_ctime      | "st_ctime"    | no_change_times
  st_ctime_ns   | "st_ctime_ns" | no_change_times
  getctime      | "getctime"    | no_change_times
  mtime         | "-mtime"      | none
  newermt       | "-newermt"    | none
  newerc        | "-newerc"     | none
  bare_ctime    | "ctime"       | none
  long_option   | "--ctime"     | none
  longer_before | "my_st_ctime" | none
  longer_after  | "getctime2"   | none
}

test "each word for a time that a rehearsal can't keep is refused once, in order" (
  has_shebang: Bool,
  body: List<Word>,
  lines: List<List<Word>>,
  rehearse_only: Bool,
) {
  script = (if has_shebang { "#!" } else { "" }) + body.map(word => word.text).join("\n")
  arguments = lines.map(line => line.map(word => word.text).join("."))
  Fs.files["tidy.sh"] = script.bytes

  var reasons = List<Text>()
  for word in (if has_shebang { copy body } else { [] }) + lines.flat_map(line => line) {
    reason = word.reason else continue
    _ = reasons.push_unique("! the script or an argument has {word.text}, but {reason}")
  }

  job = Job { ..sample_job(), arguments, rehearse_only }
  if reasons.is_empty() {
    expect verdict(job, [:remove("a")]).starts_with("OK.")
  } else {
    file_details.chmod("data/logs", 0)  // Reading the folder would now fail.
    expect_refusal(job, [:remove("a")], reasons.join("\n"))
    expect Stdout.out.is_empty()  // It wasn't even rehearsed.
  }
}
