// Asks the user whether the real run may go ahead.
import io
import system { FsError }
import tasks
import unix

const prompt = "Go ahead with the real run? Type yes or no.\n"
const blanks = ascii_set(" \t\r")

// A print that takes longer than this was held up, and someone may have typed meanwhile.
const quick_print = 250ms

// A terminal that gives nothing for this long has nothing more waiting.
const lull = 20ms

// Returns whether the answer was yes.
pub fn ask() -> Bool {
  // The question is printed first, and the answer is the one line that's read after it.
  claim before read_line {
    io.write_stdout(prompt) returned _ and read_line never called
  }

  // Waiting input is dropped before the question at a terminal, and never anywhere else.
  claim before io.write_stdout(_) {
    last Terminal.is_terminal(:input) returned is_typed and is_typed == (drop_typed returned _)
  }

  claim before drop_typed { last Terminal.is_terminal(:input) returned true }
  claim if succeeds { last read_line returned line and result == is_yes(line) }
  claim never uses Stdin except [read_line, drop_typed]

  is_at_terminal = Terminal.is_terminal(:input)
  if is_at_terminal { drop_typed() }

  began = Clock.monotonic()
  io.write_stdout(prompt)
  if is_at_terminal and Clock.monotonic() - began > quick_print { drop_typed() }

  is_yes(read_line())
}

// Only in raw mode does a terminal give up a line that has no Enter yet.
fn drop_typed() {
  mode = set_mode(:raw)
  var piece = read_if_waiting()
  while piece is :ok(_) { piece = read_if_waiting() }
  _ = set_mode(mode)
  if piece is :failed(reason) { fail unreadable(reason) }
  if piece is :malformed { fail unreadable(:other) }
}

// A time limit could run out before the read had even been tried. A cancel only comes at a wait.
fn read_if_waiting() -> Stdin.read {
  tasks.cancel_when(() => Stdin.read(4096), () => { _ = tasks.sleep(lull) })
}

// Returns the mode that the terminal had.
fn set_mode(mode: unix.InputMode) -> unix.InputMode {
  match Terminal.set_input_mode(mode) {
    :done(was) => was
    :failed(reason) => fail unreadable(reason)
  }
}

fn is_yes(line: [u8]) -> Bool {
  // Neither an empty line nor one with a "no" anywhere in it is ever taken for a yes.
  claim if result {
    any byte in line { byte is 'y' | 'Y' }
  }

  claim if result {
    every byte in line {
      byte is 'y' | 'Y' | 'e' | 'E' | 's' | 'S' | ' ' | '\t' | '\r'
    }
  }

  word = line.trim_chars(blanks).lower_ascii()
  word == "yes" or word == "y"
}

// Reads a byte at a time, to leave the next line for whoever reads next. `io.read_stdin_line` does
// too, but it drops a byte-order mark, which isn't one of the blanks.
fn read_line() -> List<u8> {
  // A line that was cut short isn't an answer.
  claim if succeeds {
    last Stdin.read returned piece and piece is :ok(['\n']) | :closed
  }

  var line = List<u8>()
  loop {
    match Stdin.read(1) {
      :ok(['\n']) | :closed => return line
      :ok(bytes) => line.extend(bytes)
      :failed(reason) => fail unreadable(reason)
      :timed_out if not tasks.is_canceled() => continue  // The answer may take days.
      :timed_out | :canceled => fail unreadable(:canceled)
      :malformed => fail unreadable(:other)
    }
  }
}

fn unreadable(reason: FsError) -> io.Error { io.Error { path: "standard input", reason } }
