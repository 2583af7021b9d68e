test "only an ASCII letter, a digit, an underscore or a dot beside two dots excuses them" {
  excuses = "abcdefghijklmnopqrstuvwxyzABCDEFGHIJKLMNOPQRSTUVWXYZ0123456789_.".bytes
  for number in 0..256 {
    byte = u8(number)
    for text in [[byte, '.', '.'], ['.', '.', byte]] {
      expect are_in_argument(system.decode_file_name(text)) == not excuses.has(byte)
    }
  }
}

test "only a line feed ends a line, and the first line and comments count too" {
  expect lines_in_script("#!../sh\r\n# ..\r..\r\n.\n.\n..") == [1, 2, 5]
}

test "a script is only searched if it begins with #!" {
  expect lines_in_script(each("", "#", "..", " #!/bin/sh\ncd ..", "# !\ncd ..")) == []
}
