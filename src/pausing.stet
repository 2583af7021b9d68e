// Pauses a script along with this program, at Ctrl-Z.
//
// The terminal only stops this program's process group, and a script's commands may be in any
// number of others. So they're found through /proc. Here and in the launcher, to stop a process is
// to freeze it until it's continued, as SIGSTOP does, and never to end it.
import io
import sockets
import tasks
import unix

// How long a script's processes have to come to rest.
const patience = 5s

// With no shell to continue it, the system doesn't stop a program. This is how long it waits to
// see.
const time_to_stop = 1s

// While this is open, Ctrl-Z is only noted. `level` is its place among the catchers of signals, as
// in src/signals.stet, and is none if it's closed or Ctrl-Z couldn't be caught.
pub type SuspendKey { level: Int? }

pub fn SuspendKey.open() -> SuspendKey { SuspendKey { level: Signals.open_queue([:tstp]) } }

pub fn SuspendKey.close(edit self) {
  if @level.take() is some(level) { _ = Signals.release(level, failed: false) }
}

// Returns true once it has been pressed, or false if the wait is canceled or runs out of time.
pub fn SuspendKey.wait(self) -> Bool {
  level = @level else {
    // No press can come. Returning at once would cut short the wait that this one is raced with.
    _ = tasks.sleep(forever)
    return false
  }

  Signals.received(level, ms: forever.ms()) is :ok(_)
}

// Lets Ctrl-Z have its usual effect, and returns when this program has been continued.
pub fn SuspendKey.suspend(edit self) {
  @close()
  sockets.receive_signals([:cont], continued => {
    own_pid = Process.pid()
    if own_pid > 1 { _ = ProcessControl.signal(own_pid, :tstp) }
    _ = continued.next(wait: time_to_stop)
  })

  self = SuspendKey.open()
}

// A process, as /proc shows it. `state` is the letter that ps prints.
data Member { pid: Int, parent: Int, start_time: Int, state: u8 }

fn Member.has_ended(self) -> Bool { @state is 'Z' | 'X' }

// The script leads a process group. `members` are its processes at the last look, parents first.
pub type Pause { script_pid: Int, members: List<Member> = [], signaled: Set<Int> = Set() }

pub fn Pause.new(script_pid: Int) -> Pause { Pause { script_pid } }

// Stops all that's left of the script. Returns false if nothing is, and fails if any of it may be
// running still.
pub fn Pause.begin(edit self) -> Bool {
  _ = ProcessControl.signal_group(@script_pid, :stop)
  deadline = Clock.monotonic() + patience

  // One look could miss a process that was started during it, so two in a row have to agree.
  loop {
    last_look = replace(edit @members, living_members(@script_pid, read_processes()))
    running = @members.filter(member => not @is_at_rest(member))
    if running.is_empty() and last_look == @members { return not @members.is_empty() }
    if Clock.monotonic() > deadline { fail io.Error { path: "its processes", reason: :busy } }

    // A shell that saw its command stop would go on to the next one, so parents come first.
    running_pids = Set.of(running.map(member => member.pid))
    for member in running {
      if not running_pids.has(member.parent) { @stop(member) }
    }

    _ = tasks.sleep(1ms)
  }
}

// One that's waiting for a disk stops as soon as that call returns.
fn Pause.is_at_rest(self, member: Member) -> Bool {
  member.state is 'T' | 't' or (member.state == 'D' and @signaled.has(member.pid))
}

fn Pause.stop(edit self, member: Member) {
  match ProcessControl.signal_exact(member.pid, member.start_time, :stop) {
    :done => @signaled.add(member.pid)
    :failed(:missing) => {}
    :failed(reason) => fail io.Error { path: "process {member.pid}", reason }
  }
}

// Parents come last, so that they never see a command that's stopped. Even one that was stopped
// with the group needs a signal of its own, since it may have been leaving the group just then.
pub fn Pause.end(self) {
  for member in reverse @members {
    _ = ProcessControl.signal_exact(member.pid, member.start_time, :cont)
  }

  _ = ProcessControl.signal_group(@script_pid, :cont)
}

// The script's parent is the helper that tracks its tree. That adopts every orphan, and keeps the
// script listed until all of them have ended.
fn living_members(script_pid: Int, processes: [Member]) -> List<Member> {
  helper = processes.first_where(process => process.pid == script_pid)?.parent else return []
  var by_parent = processes.group_by(process => process.parent)
  var members = by_parent.swap_remove(helper) else []
  var at = 0
  while at < members.size {
    members.append(by_parent.swap_remove(members[at].pid) else [])
    at += 1
  }

  members.filter(member => not member.has_ended())
}

fn read_processes() -> List<Member> {
  var found = List<Member>()
  for pid in io.list_names("/proc").filter_map(name => name.to_int()) {
    path: Path = "/proc/{pid}/stat"
    line = io.read(path) catch e {
      if e.reason is :denied or not Process.is_alive(pid) { continue }
      fail e
    }

    found.push(parse_member(pid, line) else fail io.error(path, :invalid))
  }

  found
}

// The fields follow the program's name, which is in parentheses and may have any bytes in it.
fn parse_member(pid: Int, line: [u8]) -> Member? {
  fields = (try line.cut_last(')').1).words().list()
  Member {
    pid,
    parent: try (try fields.get(1)).to_int(),
    start_time: try (try fields.get(19)).to_int(),
    state: try (try fields.get(0)).first(),
  }
}
