import system { FakeDisk }

test "a mention of the folder is found wherever it stands" {
  text = each(
    "/srv/data",
    "rm /srv/data/*.log",
    "cd '/srv/data'\n",
    "--to=/srv/data",
    `${DIR:-/srv/data}`,
    "/srv/data2 /srv/data",
  )
  expect mentions(text, "/srv/data")
}

test "another path that looks like it isn't a mention" {
  text = each(
    "",
    "/srv/dat",
    "/srv/database",
    "/srv/data-old",
    "/srv/data.bak",
    "./srv/data",
    "/mnt/srv/data",
  )
  expect not mentions(text, "/srv/data")
}

test "a script has to be an executable file" with Fs, Disk, FileInfo, FileControl = FakeDisk.new() {
  Fs.files["bin/tidy"] = copy "#!/bin/sh".bytes
  expect load("bin/tidy") fails io.Error { reason: :denied, .. }
  expect load("bin") fails io.Error { reason: :is_folder, .. }

  file_details.chmod("bin/tidy", 0o755)
  file_details.make_symlink("bin/tidy", "shortcut")
  script = load("shortcut")
  expect script.location == "/here/bin/tidy" and script.bytes == "#!/bin/sh"
}
