import ./samples { disk_with }

test "a mention of the folder is found wherever it stands" {
  text = each(
    "/srv/data",
    "rm /srv/data/*.log",
    "cd '/srv/data'\n",
    "--to=/srv/data",
    `${DIR:-/srv/data}`,
    "/srv/data2 /srv/data",
    `${DIR-/srv/data}`,
    "tar -xC/srv/data",
    `/srv/"data"`,
    `s/x/\/srv\/data/`,
    "sed 's~^~/srv/data/~'",
    `sed 's~\(.*\)~/srv/data/\1~'`,
  )
  expect mentions(text, "/srv/data", each(none, some("/home/me")))
}

test "another path that looks like it isn't a mention" {
  text = each(
    "",
    "/srv/dat",
    "/srv/database",
    "/srv/data-old",
    "/srv/data.bak",
    "./srv/data",
    "/mnt/srv/data",
    "old-logs/srv/data",
    `${DIR:-logs/srv/data}`,
  )
  expect not mentions(text, "/srv/data", each(none, some("/home/me")))
}

test "a path from the home folder is a mention wherever the absolute one would be" {
  place = each("%", "rm %/a", "cd '%'", "--to=%", "sort -o%/a", `${DIR:-%}`, "file://%", "a:%:b")
  word = each("~", "$HOME", `${HOME}`, `"$HOME"`, `"${HOME}"`, `\$HOME`)
  text = place.replace("%", "{word}/{each("data", `"data"`, `da\ta`)}")
  expect mentions(text, "/home/o'brien/data", "/home/o'brien")
  expect mentions(text, "/home", "/home/me")
  expect not mentions(text, "/home/me/data", each(none, some("/home/you")))
}

test "another word or another path isn't one from the home folder" {
  text = each(
    "~/data-old/a",
    "$MYHOME/data",
    "$HOME2/data",
    "HOME/data",
    "~me/data",
    "old~/data",
    "logs/~/data",
    "/backup/$HOME/data",
    "~/home/me/data",
    `"$HOME"/home/me/data`,
  )
  expect not mentions(text, "/home/me/data", "/home/me")
}

test "a substitution doesn't hide a path from the home folder" {
  expect mentions("sed 's~a~b~' ~/data/a", "/home/me/data", "/home/me")
}

test "a tilde in the folder's own path doesn't hide it" {
  expect mentions("rm '/srv/old ~/data/a'", "/srv/old ~/data", "/home/me")
}

with Fs, Disk, FileInfo, FileControl = disk_with(["data/logs/a", "data2/a"])

test "a path is followed on the disk, as far as its way into the folder" {
  file_details.make_symlink("data/logs", "old logs")
  file_details.make_symlink("loop", "loop")
  text = `rm /here//data/logs/a /here/data2/a /here/loop/a /here/old\ logs/a here/data /nowhere/a`
  expect leading_into(scan.snapshot("data"), text, none) == ["/here//data", "/here/old logs"]
}

test "a path isn't taken to lead elsewhere because the disk failed" {
  folder = scan.snapshot("data")
  FileInfo.stat.answer_next(:failed(:other))
  expect leading_into(folder, "/here/data", none) fails io.Error { reason: :other, .. }
}
