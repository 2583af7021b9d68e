import system { FakeDisk }

test "a script has to be an executable file" with Fs, Disk, FileInfo, FileControl = FakeDisk.new() {
  Fs.files["bin/tidy"] = copy "#!/bin/sh".bytes
  expect load("bin/tidy") fails io.Error { reason: :denied, .. }
  expect load("bin") fails io.Error { reason: :is_folder, .. }

  file_details.chmod("bin/tidy", 0o755)
  file_details.make_symlink("bin/tidy", "shortcut")
  script = load("shortcut")
  expect script.named.path == "/here/shortcut"
  expect script.file.path == "/here/bin/tidy" and script.bytes == "#!/bin/sh"
}
