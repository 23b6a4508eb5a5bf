// Finds the processes in some sessions, by reading /proc.
import io
import unix

// A machine that's busy starting and ending processes mustn't hold up a round for good.
const max_listings = 10

// `busy` is on a processor or in line for one.
pub type State = busy | waiting | paused | dead

// A process as it was when it was read. Only this module makes one.
pub type Member {
  pub readonly pid: Pid,
  pub readonly start_time: Int,
  pub readonly group: Int,
  pub readonly session: Int,
  pub readonly state: State,
  ignored_signals: u64,
}

// The first process is never a command's.
pub type Pid = Int where it > 1

// Whether it has left the group of the shell that began its session.
pub fn Member.is_apart(self) -> Bool { @group != @session }

pub fn Member.ignores(self, kind: unix.SignalKind) -> Bool {
  ((@ignored_signals >> (kind.number - 1)) & 1) == 1
}

// Can't reach a later process with the same number. It fails for one that has gone or may not be
// signaled, and neither can be helped.
pub fn Member.signal(self, kind: unix.SignalKind) {
  _ = ProcessControl.signal_exact(@pid, @start_time, kind)
}

// Signals its whole group, unless it has left that, when the number could be a stranger's by now.
// A dead process stays in its group until it's collected. Returns whether it was still there.
pub fn Member.signal_group(self, kind: unix.SignalKind) -> Bool {
  group = Pid.of(@group) else return false
  if @read_again()?.group != group { return false }
  _ = ProcessControl.signal_group(group, kind)
  true
}

// Returns the same process as it is now, unless it has gone or left its session.
pub fn Member.read_again(self) -> Member? {
  latest = read(@pid) catch _ { return none }
  if latest.start_time == @start_time and latest.session == @session { latest } else { none }
}

// `members` has the oldest first. Unless it's complete, there may be others.
pub data Census { members: List<Member>, is_complete: Bool }

pub fn find(sessions: [Int]) -> Census {
  claim every member in result.members { sessions.has(member.session) }

  // A process that dies before it's read may leave a child that wasn't listed, so look again.
  var found = List<Member>(), seen = Set<Int>(), is_complete = false
  for _ in 0..max_listings {
    pids = list_pids() catch _ { break }
    is_complete = true
    for pid in pids {
      if seen.has(pid) { continue }
      process = read(pid) catch e {
        // The system may hide other users' processes, which couldn't be signaled anyway.
        if e.reason is not :denied { is_complete = false }
        continue
      }

      seen.add(pid)
      if process.state is :dead { is_complete = false }
      if sessions.has(process.session) { found.push(process) }
    }

    if is_complete { break }
  }

  Census { members: found.sorted_by(member => (member.start_time, member.pid)), is_complete }
}

fn list_pids() -> List<Pid> {
  io.list_names("/proc").filter_map(name => Pid.of(try name.to_int()))
}

fn read(pid: Pid) -> Member {
  path: Path = "/proc/{pid}/stat"
  parse(pid, io.read(path)) else fail io.error(path, :invalid)
}

// The second field is the process's name, in parentheses, which may hold any bytes.
fn parse(pid: Pid, stat: [u8]) -> Member? {
  fields = (try stat.cut_last(')').1).words().list()
  threads = try number(fields, 20)
  state: State = match (try fields.first())[0] {
    'R' => :busy
    'T' | 't' => :paused
    'Z' | 'X' if threads <= 1 => :dead  // The letter is only about its first thread.
    else => :waiting
  }

  Member {
    pid,
    start_time: try number(fields, 22),
    group: try number(fields, 5),
    session: try number(fields, 6),
    state,
    ignored_signals: try u64.of(try number(fields, 33)),
  }
}

// `position` counts as proc(5) does, and `fields` begin with the third.
fn number(fields: [[u8]], position: Size) -> Int? { (try fields.get(position - 3)).to_int() }
