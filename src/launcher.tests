import exec { FakeExec, FakeStreams, Script, Scripts }
import net
import tasks

with Exec, Scripts = FakeExec.new(), Net = FakeStreams.new()

fn launch(script: Script) -> Ending {
  Exec.register("/bin/tidy", script)
  with Launcher = Processes {} { run("/bin/tidy", ["-x", "a b"], "data") }
}

test "only exit code 0 is a success" {
  expect launch(Script {}) == :succeeded
  expect launch(Script { code: 3 }) == :exited(3)
  expect launch(Script { runnable: false }) is :broke(_)
  expect Exec.calls[0] == ["/bin/tidy", "-x", "a b"]
}

test "a cancel stops the script" {
  ending =
    tasks.cancel_when(() => launch(Script { steps: [:sleep(1h)] }), () => { _ = tasks.sleep(1s) })
  expect ending == :interrupted and Exec.signals.has(:term)
}
