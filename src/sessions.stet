// Signals all of some commands' processes. Each command's shell leads a session and a process
// group. That group is signaled as one, which no fork can slip past, and the rest one by one.
import exec
import unix
import ./members { Member }

// A session has its shell's number, which can't be reused until the shell is collected.
pub type Sessions { shells: List<exec.ChildId>, numbers: List<Int> }

pub fn Sessions.new(take shells: List<exec.ChildId>) -> Sessions {
  numbers = shells.map(shell => Exec.pid(shell))
  Sessions { shells, numbers }
}

// Sends each process the signal, once, and continues it so that it can act on that.
pub fn Sessions.ask(self, signal: unix.SignalKind) {
  found = members.find(@numbers)

  // These go first, since Linux hangs up on a group that's still paused when its parent dies.
  for member in reverse found {
    if member.state is :paused { ask_if_apart(member, signal) }
  }

  @signal_groups(signal)
  @signal_groups(:cont)
  for member in found {
    // It may have left its shell's group just before that was signaled.
    if member.state is not :paused { ask_if_apart(member.read_again() else member, signal) }
  }
}

fn ask_if_apart(member: Member, signal: unix.SignalKind) {
  if not member.is_apart() { return }
  member.signal(signal)
  member.signal(:cont)
}

fn Sessions.signal_groups(self, signal: unix.SignalKind) {
  for shell in @shells { _ = Exec.signal(shell, signal, true) }
}
