// Signals all of some commands' processes. Each command's shell leads a session, and the first
// process group in it. A group is signaled as one where that's possible, since no fork slips past.
import exec
import tasks
import unix
import ./members { Member }

// How long a pause waits for processes to stop in order. One that may not be signaled never does.
const time_to_pause = 500ms

// A session has its shell's number, which can't be reused until the shell is collected.
// `deaf` has the processes that ignored the signal when they were asked, until they're asked again.
pub type Sessions {
  shells: List<exec.ChildId>,
  numbers: List<Int>,
  deaf: List<Member> = [],
  are_empty: Bool,
}
  claim every member in @deaf { @numbers.has(member.session) }

  // Whatever else is in /proc, only a process that was read in one of these sessions is signaled.
  claim every method {
    before Member.signal(member, _) { (old @numbers).has(member.session) }
  }
  claim every method {
    before Member.signal_group(member, _) { (old @numbers).has(member.session) }
  }

pub fn Sessions.new(take shells: List<exec.ChildId>) -> Sessions {
  numbers = shells.map(shell => Exec.pid(shell))
  Sessions { shells, are_empty: numbers.is_empty(), numbers }
}

// Sends each process the signal, once, and continues it so that it can act on that.
pub fn Sessions.ask(edit self, signal: unix.SignalKind) {
  found = members.find(@numbers).members
  @deaf = found.filter(member => member.ignores(signal))

  // These go first, since Linux hangs up on a group that's still paused when its parent dies.
  for member in reverse found {
    if member.state is :paused { ask_if_apart(member, signal) }
  }

  @signal_first_groups(signal)
  @signal_first_groups(:cont)
  for member in found {
    // It may have left its shell's group just before that was signaled.
    if member.state is :busy | :waiting { ask_if_apart(member.read_again() else member, signal) }
  }
}

fn ask_if_apart(member: Member, signal: unix.SignalKind) {
  if not member.is_apart() { return }
  member.signal(signal)
  member.signal(:cont)
}

// Does nothing the second time.
pub fn Sessions.ask_the_deaf(edit self) {
  for member in @deaf {
    if member.read_again() is not none { member.signal(:term) }
  }

  @deaf.clear()
}

pub fn Sessions.kill(edit self) {
  @signal_first_groups(:kill)
  var killed = Set.of(@numbers)
  for member in @remaining() {
    if not killed.has(member.group) and member.signal_group(:kill) { killed.add(member.group) }
  }
}

// A group is paused after its parent and continued before it. Otherwise a shell with job control
// would see its job stop, and carry on without it.
pub fn Sessions.pause(self) {
  @signal_first_groups(:stop)
  deadline = Clock.monotonic() + time_to_pause
  var paused = Set.of(@numbers)
  loop {
    found = members.find(@numbers).members
    if found.all(member => paused.has(member.group)) { return }
    for member in found {
      if not paused.has(member.group) and member.signal_group(:stop) { paused.add(member.group) }
      wait_while_busy(member, deadline)
    }

    if Clock.monotonic() >= deadline { return }
  }
}

fn wait_while_busy(member: Member, deadline: MonotonicTime) {
  while Clock.monotonic() < deadline and member.read_again()?.state is some(:busy) {
    if tasks.sleep(1ms) is not :woke { return }
  }
}

pub fn Sessions.resume(self) {
  for member in reverse members.find(@numbers).members {
    if member.is_apart() { member.signal(:cont) }
  }

  @signal_first_groups(:cont)
}

// The system would only do this for a controlling terminal, which no command has.
pub fn Sessions.announce_resize(self) {
  @signal_first_groups(:winch)
  for member in members.find(@numbers).members {
    if member.is_apart() { member.signal(:winch) }
  }
}

pub fn Sessions.may_be_running(edit self) -> Bool {
  _ = @remaining()
  not @are_empty
}

// Nothing can join an empty session, so /proc isn't read again once they're all known to be empty.
fn Sessions.remaining(edit self) -> List<Member> {
  if @are_empty { return [] }
  census = members.find(@numbers)
  @are_empty = census.is_complete and census.members.all(member => member.state is :dead)
  census.members
}

fn Sessions.signal_first_groups(self, signal: unix.SignalKind) {
  for shell in @shells { _ = Exec.signal(shell, signal, true) }
}
