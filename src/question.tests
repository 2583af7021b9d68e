import system { FakeStdin, FakeStdout }
import unix { FakeTerminal }

with Stdin = FakeStdin.new(""),
  Stdout = FakeStdout {},
  Terminal = FakeTerminal { has_piped_input: true }

fn answer_with(input: [u8]) -> Bool {
  Stdin.input = copy input
  ask()
}

test "yes or y goes ahead, in any capitals and between any blanks" {
  expect answer_with(each("yes\n", "y\n", "YeS\nno\n", " \tY \r\n", "\r yes\r\r\n", "yes", "y\r"))
  expect Stdout.out == "Go ahead with the real run? Type yes or no.\n"
}

test "nothing else does" {
  for input in ["", "\n", "no\n", "\nyes\n", "yes please\nyes\n", "ye\n", "y es", "yes\rno", "yy"] {
    expect not answer_with(input)
  }

  expect not answer_with([0xef, 0xbb, 0xbf, 'y'])
}

test "of all bytes, only a space, a tab or a carriage return may stand beside a yes" {
  byte = u8(each(0..=255))
  is_blank = byte is ' ' | '\t' | '\r'
  expect answer_with([byte, 'y']) == is_blank
  expect answer_with(['y', byte]) == (is_blank or byte == '\n')
}

test "only one line is read, however long it is" {
  padding = " ".repeat(5000)
  expect answer_with("{padding}yes{padding}\nnext\n") and Stdin.input == "next\n"
  expect not answer_with("yes{padding}no\nnext\n") and Stdin.input == "next\n"
}

test "an answer may take days, and come in pieces" {
  Stdin.after(48h, "y")
  Stdin.after(96h, "e")
  Stdin.after(144h, "s\n")
  expect ask()
}

test "a y that's cut short by a failure or a signal isn't a yes" {
  Stdin.read.answer_next(:ok(['y']))
  Stdin.read.answer_next(each(:failed(:other), :canceled, :malformed))
  expect ask() fails io.Error { path: "standard input", .. }
}

test "the wait ends when its task is canceled" {
  Stdin.stays_open = true
  tasks.cancel_when(
    () => {
      expect answer_with("y") fails io.Error { reason: :canceled, .. }
    },
    () => { _ = tasks.sleep(100h) },
  )
}

test "no answer is read to a question that couldn't be printed" {
  Stdout.write_unbuffered.answer_next(:failed(:full))
  expect answer_with("yes\n") fails io.Error { reason: :full, .. }
  expect Stdin.input == "yes\n"
}

test "at a terminal, only what's typed after the question counts" (early: List<u8>) {
  (answer, is_taken) = each(("y\n", true), ("\n", false), ("es\n", false))
  Terminal.has_piped_input = false
  Stdin.after(1s, answer)
  expect answer_with(concat([early, each("", "y", "\nyes\n")])) == is_taken
  expect Terminal.mode == :normal
}

test "nothing is asked at a terminal whose waiting input can't be dropped" {
  Terminal.has_piped_input = false
  if each(false, true) {
    Terminal.set_input_mode.answer_next(:failed(:other))
  } else {
    Stdin.read.answer_next(each(:failed(:other), :malformed))
  }

  expect answer_with("yes\n") fails io.Error { path: "standard input", .. }
  expect Stdout.out.is_empty() and Terminal.mode == :normal
}
