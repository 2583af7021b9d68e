import exec { FakeChildren, FakeExec, FakeStreams, Script, Scripts }
import net
import sockets { FakeSignals }
import system { FakeDisk, FakeLog }
import tasks
import unix { Children, FakeMachine, FakeProcess }

with Exec, Scripts = FakeExec.new(),
  Children = FakeChildren.new(),
  Net = FakeStreams.new(),
  Signals = FakeSignals.new(),
  Fs, Disk, FileInfo, FileControl = FakeDisk.new(),
  Log = FakeLog.new(),
  Process, ProcessControl = FakeProcess.new(),
  Machine = FakeMachine.new()

fn launch(script: Script) -> Ending {
  Exec.register("/bin/tidy", script)
  signals.until_interrupted(interrupts => {
    with Launcher = Processes { interrupts } { run("/bin/tidy", ["-x", "a b"], "data") }
  })
}

test "only exit code 0 is a success" {
  expect launch(Script {}) == :succeeded
  expect launch(Script { code: 3 }) == :exited(3)
  expect launch(Script { runnable: false }) is :broke(_)
  expect Exec.calls[0] == ["/bin/tidy", "-x", "a b"]
}

test "a cancel ends the script" {
  ending =
    tasks.cancel_when(() => launch(Script { steps: [:sleep(1h)] }), () => { _ = tasks.sleep(1s) })
  expect ending == :interrupted and Exec.signals.has(:term)
}

test "the script gets the signal that the program got, and 10 seconds to clean up" {
  signal: SignalKind = each(:int, :term, :hup)
  Signals.after(1s, signal)
  began = Clock.monotonic()
  expect launch(Script { steps: [:sleep(1h)], ignores_signals: true }) == :interrupted
  expect Exec.signals == [signal, :cont, :kill] and 11s <= Clock.monotonic() - began < 11.2s
}

test "a script that asks at the terminal is ended" {
  Exec.wait.answer_next(:stopped(each(SignalKind.ttin, SignalKind.ttou).number))
  expect launch(Script { steps: [:sleep(1h)] }) is :broke(reason) and reason.contains("terminal")
}

test "whenever a signal comes, a script is either never started or gets that signal first" {
  Signals.after(each(1..20) * 1ms, :int)
  ending = launch(Script { steps: [:sleep(1h)] })
  expect ending == :interrupted and (Exec.calls.is_empty() or Exec.signals.first() == :int)
}

test "if the script can't be paused, the program says so, and doesn't stop either" {
  Signals.after(1s, :tstp)  // This disk has no /proc.
  expect launch(Script { steps: [:sleep(2s)] }) == :succeeded
  expect ProcessControl.signal never called and Log.lines[0].contains("couldn't be paused")
  expect ProcessControl.signal_group.calls.map(call => call.args.what) == [:stop, :cont]
}
