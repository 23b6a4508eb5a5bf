// Finds the processes in some sessions, by reading /proc.
import io
import unix

// `busy` is on a processor or in line for one.
pub type State = busy | waiting | paused | dead

// A process as it was when it was read. Only this module makes one.
pub type Member {
  pub readonly pid: Pid,
  pub readonly start_time: Int,
  pub readonly group: Int,
  pub readonly session: Int,
  pub readonly state: State,
}

// The first process is never a command's.
pub type Pid = Int where it > 1

// Whether it has left the group of the shell that began its session.
pub fn Member.is_apart(self) -> Bool { @group != @session }

// Can't reach a later process with the same number. It fails for one that has gone or may not be
// signaled, and neither can be helped.
pub fn Member.signal(self, kind: unix.SignalKind) {
  _ = ProcessControl.signal_exact(@pid, @start_time, kind)
}

// Returns the same process as it is now, if it can still be read.
pub fn Member.read_again(self) -> Member? {
  latest = try (read(@pid) catch _ { none })
  if latest.start_time == @start_time { latest } else { none }
}

// Returns the living processes in these sessions, oldest first.
pub fn find(sessions: [Int]) -> List<Member> {
  claim every member in result { sessions.has(member.session) }

  var found = List<Member>()
  pids = list_pids() catch _ { return [] }
  for pid in pids {
    process = (read(pid) catch _ { none }) else continue
    if sessions.has(process.session) and process.state is not :dead { found.push(process) }
  }

  found.sorted_by(member => (member.start_time, member.pid))
}

fn list_pids() -> List<Pid> {
  io.list_names("/proc").filter_map(name => Pid.of(try name.to_int()))
}

fn read(pid: Pid) -> Member? { parse(pid, io.read("/proc/{pid}/stat")) }

// The second field is the process's name, in parentheses, which may hold any bytes.
fn parse(pid: Pid, stat: [u8]) -> Member? {
  fields = (try stat.cut_last(')').1).words().list()
  threads = try number(fields, 20)
  state: State = match (try fields.first())[0] {
    'R' => :busy
    'T' | 't' => :paused
    'Z' | 'X' if threads <= 1 => :dead  // The letter is only about its first thread.
    else => :waiting
  }

  Member {
    pid,
    start_time: try number(fields, 22),
    group: try number(fields, 5),
    session: try number(fields, 6),
    state,
  }
}

// `position` counts as proc(5) does, and `fields` begin with the third.
fn number(fields: [[u8]], position: Size) -> Int? { (try fields.get(position - 3)).to_int() }
