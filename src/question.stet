// Asks the user whether the real run may go ahead.
import io
import system { FsError }
import tasks

const prompt = "Go ahead with the real run? Type yes or no.\n"
const blanks = ascii_set(" \t\r")

// Returns whether the answer was yes.
pub fn ask() -> Bool {
  io.write_stdout(prompt)
  is_yes(read_line())
}

fn is_yes(line: [u8]) -> Bool {
  word = line.trim_chars(blanks).lower_ascii()
  word == "yes" or word == "y"
}

// Reads a byte at a time, to leave the next line for whoever reads next. `io.read_stdin_line` does
// too, but it drops a byte-order mark, which isn't one of the blanks.
fn read_line() -> List<u8> {
  var line = List<u8>()
  loop {
    match Stdin.read(1) {
      :ok(['\n']) | :closed => return line
      :ok(bytes) => line.extend(bytes)
      :failed(reason) => fail unreadable(reason)
      :timed_out if not tasks.is_canceled() => continue  // The answer may take days.
      :timed_out | :canceled => fail unreadable(:canceled)
      :malformed => fail unreadable(:other)
    }
  }
}

fn unreadable(reason: FsError) -> io.Error { io.Error { path: "standard input", reason } }
