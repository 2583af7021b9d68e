// Asks the user whether the real run may go ahead.
import io
import system { FsError }
import tasks

const prompt = "Go ahead with the real run? Type yes or no.\n"
const blanks = ascii_set(" \t\r")

// Returns whether the answer was yes.
pub fn ask() -> Bool {
  // The question is printed first, and the answer is the one line that's read after it.
  claim before read_line {
    io.write_stdout(prompt) returned _ and read_line never called
  }

  claim if succeeds { last read_line returned line and result == is_yes(line) }
  claim never uses Stdin except [read_line]

  io.write_stdout(prompt)
  is_yes(read_line())
}

fn is_yes(line: [u8]) -> Bool {
  // Neither an empty line nor one with a "no" anywhere in it is ever taken for a yes.
  claim if result {
    any byte in line { byte is 'y' | 'Y' }
  }

  claim if result {
    every byte in line {
      byte is 'y' | 'Y' | 'e' | 'E' | 's' | 'S' | ' ' | '\t' | '\r'
    }
  }

  word = line.trim_chars(blanks).lower_ascii()
  word == "yes" or word == "y"
}

// Reads a byte at a time, to leave the next line for whoever reads next. `io.read_stdin_line` does
// too, but it drops a byte-order mark, which isn't one of the blanks.
fn read_line() -> List<u8> {
  // A line that was cut short isn't an answer.
  claim if succeeds {
    last Stdin.read returned piece and piece is :ok(['\n']) | :closed
  }

  var line = List<u8>()
  loop {
    match Stdin.read(1) {
      :ok(['\n']) | :closed => return line
      :ok(bytes) => line.extend(bytes)
      :failed(reason) => fail unreadable(reason)
      :timed_out if not tasks.is_canceled() => continue  // The answer may take days.
      :timed_out | :canceled => fail unreadable(:canceled)
      :malformed => fail unreadable(:other)
    }
  }
}

fn unreadable(reason: FsError) -> io.Error { io.Error { path: "standard input", reason } }
