import ./samples { entry, file, folder }

test "a name can't forge a line or drive the terminal" {
  expect of_path("") == "." and of_path("logs/café.txt") == "logs/café.txt"
  expect of_path("a b") == `"a b"` and of_path(`a"\`) == `"a\"\\"`
  expect of_path(system.decode_file_name(['a', '\n', 0x1b, 0xff])) == `"a\x0a\x1b\xff"`
}

test "any name is shown as one line, and unlike any other" (first: List<u8>, second: List<u8>) {
  shown = of_path(system.decode_file_name(first + ['x']))
  expect not shown.bytes.any(byte => byte < ' ')
  expect (shown == of_path(system.decode_file_name(second + ['x']))) == (first == second)
}

test "an edit says what changed" {
  was = file("1").state
  expect of_change(:edited(was, was)) == "edited (time only)"
  expect of_change(:edited(was, file("2", mode: 0o600).state))
    == "edited (contents, mode 644 to 600)"
  expect of_change(:edited(was, State { ..was, group: 2 })) == "edited (owner 1:1 to 1:2)"
  expect of_change(:edited(was, entry(:link("b")).state)) == "edited (file to link to b)"
}

test "a surprise shows both runs" {
  (one, two) = (file("1").state, file("2", mode: 0o600).state)
  expect of_surprise(Surprise { path: "d", rehearsed: none, real: :deleted(folder().state) })
    == "d: untouched in the rehearsal, but deleted folder in the real run"
  expect of_surprise(Surprise { path: "a", rehearsed: :added(one), real: :added(two) })
    == "a: added both times, but differently (contents, mode 644 became 600)"
}

test "a limit names its option" {
  expect of_breach(:over_limit(:edits, 1, 0)) == "1 edit, but --max-edits is 0"
}
