import tasks
import ./differences
import ./samples { disk_with }

with Fs, Disk, FileInfo, FileControl = disk_with(["data/a", "data/logs/b", "secret/c"])

test "a snapshot has every path, and follows no link" {
  file_details.make_symlink("../secret", "data/out")
  file_details.make_pipe("data/pipe", 0o600)
  found = snapshot("data")
  expect found.entries.keys() == ["", "a", "logs", "logs/b", "out", "pipe"]
  expect found.entries["logs/b"].state.contents == :file(sha256.sha256("data/logs/b"))
  expect found.entries["out"].state.contents == :link("../secret")
  expect found.entries["pipe"].state.contents == :special
  expect found.stamps == stamps("data") and snapshot("data") == found
}

test "it sees modes, owners and attributes" {
  file = io.open_to_write("data/a")
  file_details.set_metadata(file, mode: 0o4750, user: 7, group: 8)
  for name in ["user.b", "user.a"] {
    expect FileControl.set_attribute(file.handle, name, "x") == :done
  }

  state = snapshot("data").entries["a"].state
  expect (state.mode, state.user, state.group) == (0o4750, 7, 8)
  expect state.attributes.map(attribute => attribute.name) == ["user.a", "user.b"]
}

test "the SELinux label is left out" {
  FileInfo.read_attributes.answer_next(:ok([copy selinux_label.bytes]))
  expect snapshot("data").entries[""].state.attributes == []
}

test "a stamp shows a change that was undone" {
  before = snapshot("data")
  _ = tasks.sleep(1s)
  for mode in [0o600, before.entries["a"].state.mode] { file_details.chmod("data/a", mode) }
  expect snapshot("data").entries == before.entries
  expect differences.between(before.stamps, stamps("data")) == ["a"]
}

test "what can't be read is a failure, and isn't left out" {
  file_details.chmod(each("data/a", "data/logs"), 0)
  expect snapshot("data") fails io.Error { reason: :denied, .. }
}

test "an attribute that can't be read is a failure too, unless the disk has none" {
  FileInfo.read_attributes.answer_next(:failed(:denied))
  expect snapshot("data") fails io.Error { reason: :denied, .. }

  FileInfo.read_attributes.answer_next(:ok([[0xff]]))
  expect snapshot("data") fails io.Error { reason: :not_utf8, .. }

  FileInfo.read_attributes.answer_next(:ok([copy "user.a".bytes]))
  FileInfo.get_attribute.answer_next(:failed(:denied))
  expect snapshot("data") fails io.Error { reason: :denied, .. }

  FileInfo.read_attributes.answer_next(:failed(:unsupported))
  expect snapshot("data").entries[""].state.attributes == []
}

test "a change anywhere in a long file is seen" {
  size = 300_000
  at = each(0, size / 2, size - 1)
  Fs.files["data/a"] = List.filled(size, u8(0))
  before = snapshot("data").entries["a"].state.contents
  Fs.files["data/a"][at] = 1
  expect snapshot("data").entries["a"].state.contents != before
}
