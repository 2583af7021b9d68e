// Runs the script. The rehearsal and the real run differ only in the two paths.
import exec
import tasks
import unix { SignalKind }
import ./pausing { Pause, SuspendKey }
import ./signals { Interrupts }

// How long the script's background processes may outlast it, as one that's writing its log might.
const leftover_grace = 2s

// How long an interrupted script has to clean up.
const cleanup_grace = 10s

// How often a running script is looked after. Its end and a signal are seen at once.
const tick = 50ms

pub type Ending =
  | succeeded
  | exited(code: Int)
  | killed(signal: Int)
  | left_processes
  | interrupted
  | broke(reason: Text)

pub port Launcher {
  // Returns once the script and every process that it started have ended.
  run(program: Str, arguments: [Text], folder: Path) keeps within forever -> ended(Ending)
}

pub fn run(program: Str, arguments: [Text], folder: Path) -> Ending {
  claim before Launcher.run(started, given, place) {
    started == program and given == arguments and place == folder
  }

  claim Launcher.run.calls.size == 1
  claim (result is :succeeded) == (Launcher.run returned :ended(:succeeded))

  match Launcher.run(program, arguments, folder) {
    :ended(ending) => ending
    :timed_out | :canceled => :interrupted
    :malformed => :broke("its result was lost")
  }
}

pub data Processes { interrupts: Interrupts }

pub Processes is Launcher {
  fn run(self, program: Str, arguments: [Text], folder: Path) -> Launcher.run {
    // One process is started, as asked, and only its exit code 0 is a success.
    claim before exec.start(command, options) {
      identical(command, exec.any_program(program, arguments))
        and identical(options.folder, some(folder.any_links()))
    }

    claim exec.start.calls.size == 1 or (exec.start never called and result is :ended(:interrupted))
    claim (result is :ended(:succeeded)) == (see_to_end returned :succeeded)

    // The script gets no input, since two runs couldn't both read it.
    options = exec.Start {
      output: :inherit,
      error: :inherit,
      folder: folder.any_links(),
      group: :tree(forever),             // `see_to_end` decides how long its processes have.
      settings: [exec.unset("OLDPWD")],  // Or `cd -` could lead from the copy to the original.
    }

    if @interrupts.received() is not none { return :ended(:interrupted) }

    // A start that's canceled midway kills a script that may already have something to clean up.
    command = exec.any_program(program, arguments)
    var key = SuspendKey.open()
    ending: Ending = match tasks.uncanceled(forever, () => exec.start(command, options)) {
      :started(child) => see_to_end(child, @interrupts, edit key)
      :not_runnable => :broke("{exec.FailureCause.not_runnable}")
      :failed(reason) => :broke("{reason}")
    }

    key.close()
    :ended(ending)
  }
}

// `forced_ending` is set once the script has been told to end, and is then reported in place of its
// exit code. `deadline` is when whatever is left of it will be killed.
type Watch {
  child: read exec.Child,
  forced_ending: Ending? = none,
  deadline: MonotonicTime? = none,
  was_killed: Bool = false,
}

// Returns once the script and every process that it started have ended.
fn see_to_end(child: exec.Child, interrupts: Interrupts, edit key: SuspendKey) -> Ending {
  // It has succeeded if, and only if, it exited with 0 and none of it had to be ended.
  claim (result is :succeeded) == (last Exec.wait returned :exited(0) and Exec.signal never called)

  var watch = Watch { child }
  loop {
    invariant (Exec.signal never called) == (watch.forced_ending is none and not watch.was_killed)

    (status, is_key_pressed) =
      for_a_tick(() => tasks.race(() => Exec.wait(child), () => key.wait()))
    if interrupts.received() is some(signal) { watch.tell_to_end(signal, :interrupted) }

    match status {
      :exited(0) => return watch.forced_ending
        else if watch.was_killed { :left_processes } else { :succeeded }
      :exited(code) => return watch.forced_ending else :exited(code)
      :killed(signal) => return watch.forced_ending else :killed(signal)
      :closed | :malformed => return :broke("its result was lost")

      // The system stops a script that tries to use the terminal, and it would stay so for good.
      :stopped(signal) if SignalKind.of_number(signal) is some(:ttin | :ttou) =>
        watch.tell_to_end(:term, :broke("{exec.FailureCause.needs_terminal}"))
      :stopped(_) | :timed_out | :canceled => {}
    }

    if is_key_pressed {
      tasks.uncanceled(forever, () => watch.pause(interrupts, edit key))
    }

    watch.keep_deadline()
  }
}

// A cancel cuts one tick short, and the later ones go on in spite of it.
fn for_a_tick<T>(wait: fn() -> T) -> T {
  if tasks.is_canceled() { tasks.uncanceled(tick, wait) } else { tasks.limit_waits(tick, wait) }
}

// Only the first call counts. A process that's stopped has to be continued to get its signal.
fn Watch.tell_to_end(edit self, signal: SignalKind, ending: Ending) {
  if @forced_ending is not none { return }
  _ = Exec.signal(@child, signal, group: true)
  _ = Exec.signal(@child, :cont, group: true)
  @forced_ending = ending
  @deadline = Clock.monotonic() + cleanup_grace
}

fn Watch.pause(edit self, interrupts: Interrupts, edit key: SuspendKey) {
  // This program only stops while all of the script is stopped, and that's always continued.
  claim before SuspendKey.suspend(_) { Pause.begin returned true and Pause.end never called }
  claim Pause.end called

  began = Clock.monotonic()
  var pause = Pause.new(Exec.pid(@child))
  is_paused = pause.begin() catch e {
    Log.line("rehearse: the script couldn't be paused, so it goes on: {e}")
    false
  }

  if is_paused { key.suspend() }
  @deadline = @deadline.map(deadline => deadline + (Clock.monotonic() - began))

  // After `kill %1`, the signal has to reach each process before it can take another step.
  if interrupts.received() is some(signal) {
    @tell_to_end(signal, :interrupted)
    _ = tasks.sleep(tick)
  }

  pause.end()
}

fn Watch.keep_deadline(edit self) {
  if @was_killed or Exec.has_ended(@child) { return }
  if @deadline is some(deadline) {
    if Clock.monotonic() < deadline { return }
    _ = Exec.signal(@child, :kill, group: true)
    @was_killed = true
  } else if Machine.process(Exec.pid(@child)) is :failed(:missing) {
    @deadline = Clock.monotonic() + leftover_grace
  }
}
