import system { FakeDisk }
import unix { Children, FakeProcess }

type NoChildren {}

NoChildren is Children {
  fn is_running(self, _pid: Int) -> Bool { false }
  fn deliver(self, _pid: Int, _what: unix.SignalKind, _group: Bool) -> Bool { false }
}

with Fs, Disk, FileInfo, FileControl = FakeDisk.new(),
  Children = NoChildren {},
  Process, ProcessControl = FakeProcess.new()

const helper_pid = 10
const script_pid = 11

fn show(pid: Int, parent: Int, state: Str) {
  Fs.files["/proc/{pid}/stat"] = "{pid} (a) R 1 (\n) {state} {parent} {"0 ".repeat(17)}77 0\n".bytes
  _ = Process.live_pids.push_unique(pid)
}

fn signaled(signal: unix.SignalKind) -> List<Int> {
  ProcessControl.signal_exact.calls
    .filter(call => call.args.what == signal)
    .map(call => call.args.pid)
}

test "a script's commands and orphans are stopped from the top, and continued from the bottom" {
  for (pid, parent) in [
    (helper_pid, 9),
    (8, 9),
    (script_pid, helper_pid),
    (5, 12),
    (12, script_pid),
    (13, helper_pid),
  ] {
    show(pid, parent, "D")
  }

  show(14, script_pid, "Z")
  var pause = Pause.new(script_pid)
  expect pause.begin() and signaled(:stop) == [script_pid, 13, 12, 5]
  pause.end()
  expect signaled(:cont) == [5, 12, 13, script_pid]
}

test "a script that has ended isn't paused, but what it has left is" {
  var pause = Pause.new(script_pid)
  show(script_pid, helper_pid, "Z")
  expect not pause.begin()
  show(12, helper_pid, "T")
  expect pause.begin()
}

test "a script isn't paused while one of its commands won't stop, or can't be told to" {
  show(script_pid, helper_pid, "T")
  show(12, script_pid, each("R", "S"))
  if each(false, true) { ProcessControl.signal_exact.answer_next(:failed(:denied)) }
  var pause = Pause.new(script_pid)
  expect pause.begin() fails io.Error { .. }
}

test "a command that stopped just as it left the script's group is continued too" {
  show(script_pid, helper_pid, "T")
  show(12, script_pid, "T")
  var pause = Pause.new(script_pid)
  expect pause.begin() and signaled(:stop) == []
  pause.end()
  expect signaled(:cont) == [12, script_pid]
}
