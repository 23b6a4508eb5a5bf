// Signals all of some commands' processes. Each command's shell leads a session, and the first
// process group in it. A group is signaled as one where that's possible, since no fork slips past.
import exec
import unix
import ./members { Member }

// A session has its shell's number, which can't be reused until the shell is collected.
// `deaf` has the processes that ignored the signal when they were asked, until they're asked again.
pub type Sessions {
  shells: List<exec.ChildId>,
  numbers: List<Int>,
  deaf: List<Member> = [],
  are_empty: Bool,
}

pub fn Sessions.new(take shells: List<exec.ChildId>) -> Sessions {
  numbers = shells.map(shell => Exec.pid(shell))
  Sessions { shells, are_empty: numbers.is_empty(), numbers }
}

// Sends each process the signal, once, and continues it so that it can act on that.
pub fn Sessions.ask(edit self, signal: unix.SignalKind) {
  found = members.find(@numbers).members
  @deaf = found.filter(member => member.ignores(signal))

  // These go first, since Linux hangs up on a group that's still paused when its parent dies.
  for member in reverse found {
    if member.state is :paused { ask_if_apart(member, signal) }
  }

  @signal_first_groups(signal)
  @signal_first_groups(:cont)
  for member in found {
    // It may have left its shell's group just before that was signaled.
    if member.state is :busy | :waiting { ask_if_apart(member.read_again() else member, signal) }
  }
}

fn ask_if_apart(member: Member, signal: unix.SignalKind) {
  if not member.is_apart() { return }
  member.signal(signal)
  member.signal(:cont)
}

// Does nothing the second time.
pub fn Sessions.ask_the_deaf(edit self) {
  for member in @deaf {
    if member.read_again()?.session == member.session { member.signal(:term) }
  }

  @deaf.clear()
}

pub fn Sessions.kill(edit self) {
  @signal_first_groups(:kill)
  var killed = Set.of(@numbers)
  for member in @remaining() {
    if not killed.has(member.group) and member.signal_group(:kill) { killed.add(member.group) }
  }
}

pub fn Sessions.may_be_running(edit self) -> Bool {
  _ = @remaining()
  not @are_empty
}

// Nothing can join an empty session, so /proc isn't read again once they're all known to be empty.
fn Sessions.remaining(edit self) -> List<Member> {
  if @are_empty { return [] }
  census = members.find(@numbers)
  @are_empty = census.is_complete and census.members.all(member => member.state is :dead)
  census.members
}

fn Sessions.signal_first_groups(self, signal: unix.SignalKind) {
  for shell in @shells { _ = Exec.signal(shell, signal, true) }
}
