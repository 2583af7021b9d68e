test "only whole words count as asking for a time, and each is listed once" {
  script = "#!/bin/sh\nfind . -atime +3 -o -atime 0 -neweram a -newermt b # noatime, un-used"
  expect for_times(script, ["os.stat(p).st_atime", "--atime-preserve"])
    == ["-atime", "-neweram", "st_atime"].map(text => asks_for_access_time(text))
}

test "a compiled program's own words don't count" {
  expect for_times("ELF -atime -amin", ["-amin"]) == [asks_for_access_time("-amin")]
}

fn asks_for_access_time(text: Str) -> Finding { :asks_for_time(TimeWord { text, kind: :access }) }

test "only an ASCII letter, a digit, an underscore or a dot beside two dots excuses them" {
  excuses = "abcdefghijklmnopqrstuvwxyzABCDEFGHIJKLMNOPQRSTUVWXYZ0123456789_.".bytes
  for number in 0..256 {
    byte = u8(number)
    for text in [[byte, '.', '.'], ['.', '.', byte]] {
      expect for_dots("", [system.decode_file_name(text)]).is_empty() == excuses.has(byte)
    }
  }
}

test "only a line feed ends a line, and the first line and comments count too" {
  expect for_dots("#!../sh\r\n# ..\r..\r\n.\n.\n..", [])
    == [:script_has_dots(1), :script_has_dots(2), :script_has_dots(5)]
}

test "a script is only searched for two dots if it begins with #!" {
  expect for_dots(each("", "#", "..", " #!/bin/sh\ncd ..", "# !\ncd .."), []) == []
}
