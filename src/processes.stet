// A running command and its two pipes. Under --tty those are terminals, which are read the same
// way.
import exec
import net
import sockets
import system
import unix
import ./bounds
import ./commands { Job }
import ./sources { Source }
import ./terminals
import ./windows { Window }

// One read is about as much as a turn shows, so that a flood's share of the loop is small too.
const max_read_bytes = 16 << 10

// A pipe is none once it has closed, and `size` is none unless they're terminals. For proofs, it
// keeps its command and all that it has read.
pub type Running {
  child: exec.Child,
  output: net.ConnId?,
  error: net.ConnId?,
  size: Window? = none,
  pub readonly shell_line: ProofOnly<Text>,
  output_read: ProofOnly<List<u8>> = proof_only([]),
  error_read: ProofOnly<List<u8>> = proof_only([]),
}

pub spec fn Running.read_from(self, source: Source) -> [u8] {
  if source is :output { @output_read } else { @error_read }
}

pub type Read = bytes(List<u8>) | nothing | closed | broken

pub type Ending = exited(Int) | killed(Int) | not_started(system.FsError) | abandoned

pub fn Ending.message(self) -> Text {
  match self {
    :exited(code) => "exited with {code}"
    :killed(number) => if unix.SignalKind.of_number(number) is some(signal) {
      "ended by SIG{signal.name.upper_ascii()}"
    } else {
      "ended by signal {number}"
    }
    :not_started(reason) => "couldn't start: {reason}"
    :abandoned => "left behind a process that couldn't be stopped"
  }
}

// `size` is for the job's terminals, if it has them.
pub fn start(job: Job, size: Window) -> Running {
  claim if succeeds {
    result.shell_line == job.shell_line
      and result.read_from(:output) == []
      and result.read_from(:error) == []
  }

  if not job.has_terminals { return start_on_pipes(job.shell_line) }
  start_on_terminals(job.shell_line, size)
}

fn start_on_pipes(shell_line: Str) -> Running {
  // The two pipes aren't swapped.
  claim if succeeds {
    (any Exec.stream(_, of) returned pipe { of == :output and pipe == result.output })
      and any Exec.stream(_, of) returned pipe { of == :error and pipe == result.error }
  }

  child = start_shell(shell_line, exec.Start { output: :pipe, error: :pipe })
  output = Exec.stream(child, :output) else panic("the output is a pipe")
  error = Exec.stream(child, :error) else panic("the error stream is a pipe")
  Running { child, output, error, shell_line: proof_only(shell_line) }
}

// The command's sides are dropped here, so that each terminal ends when the command has closed it.
fn start_on_terminals(shell_line: Str, size: Window) -> Running {
  (output, its_output) = terminals.open(size)
  (error, its_error) = terminals.open(size)
  child = start_shell(shell_line, exec.Start {
    output: :conn(its_output.id()),
    error: :conn(its_error.id()),
    // A terminal counts as input, though nothing is ever written to these.
    input_permit: exec.any_input(),
    // A pager would wait for a key forever.
    settings: [
      exec.EnvVar { name: "PAGER", value: "cat" },
      exec.EnvVar { name: "GIT_PAGER", value: "cat" },
    ],
  })

  Running {
    child,
    output: output.into_id(),
    error: error.into_id(),
    size,
    shell_line: proof_only(shell_line),
  }
}

// In a session of its own, a command can't open the terminal and write to it around the runner.
fn start_shell(shell_line: Str, options: exec.Start) -> exec.Child {
  command = exec.any_program("/bin/sh", ["-c", "--", shell_line])
  match exec.start(command, exec.Start { ..options, group: :new_session }) {
    :started(child) => child
    :not_runnable => fail system.FsError.invalid
    :failed(reason) => fail reason
  }
}

// Doesn't wait.
pub fn Running.read(edit self, source: Source) -> Read {
  // An open pipe is read once, and the result is exactly what the system gave.
  spec piece = if result is :bytes(bytes) { bytes } else { [] }
  claim Net.read_some.calls.size == if (old self).pipe(source) is none { 0 } else { 1 }
  claim before Net.read_some(connection, into, _) {
    (old self).pipe(source) == connection.id() and into.is_empty()
  }

  claim every Net.read_some(_, into, _) returned outcome {
    if outcome is :ok(_) { piece == into }
  }

  claim piece.size <= bounds.read_bytes
  claim if result is :bytes(_) { Net.read_some returned :ok(_) }
  claim @read_from(source) == (old self).read_from(source) + piece
  claim @read_from(source.other()) == (old self).read_from(source.other())
  claim @pipe(source.other()) == (old self).pipe(source.other()) and @shell_line == old @shell_line

  edit pipe = if source is :output { @output } else { @error }
  connection = pipe else return :nothing
  var bytes = List<u8>()
  bytes.reserve(max_read_bytes)
  outcome = Net.read_some(connection, edit bytes, max_read_bytes)
  if outcome is :ok(count) {
    if source is :output {
      @output_read = proof_only(@output_read + bytes)
    } else {
      @error_read = proof_only(@error_read + bytes)
    }

    return if count == 0 { :nothing } else { :bytes(bytes) }
  }

  Net.close(connection)
  pipe = none
  if outcome is :closed { :closed } else { :broken }
}

pub fn Running.pipe(self, source: Source) -> net.ConnId? {
  if source is :output { @output } else { @error }
}

pub fn Running.has_terminals(self) -> Bool { @size is not none }

// Returns whether it has terminals, and they had another size.
pub fn Running.resize(edit self, size: Window) -> Bool {
  if @size is none or @size == size { return false }
  @size = size
  for source in Source.all {
    // This fails only for a terminal that has been hung up, which nobody can write to.
    if @pipe(source) is some(terminal) { _ = Exec.resize(terminal, size.rows, size.columns) }
  }

  true
}

pub fn Running.id(self) -> exec.ChildId { @child.id() }

// A command lasts until its shell has exited and its pipes have closed, since something that it
// started in the background may still be writing.
pub fn Running.ending(self) -> Ending? {
  if @output is not none or @error is not none or not Exec.has_ended(@child) { return none }
  match exec.wait_for_end(@child) {
    :exited(code) => :exited(code)
    :killed(signal) => :killed(signal)
    :timed_out => none
    :gone => panic("nothing else collects the child")
  }
}

// From now on `ending` doesn't collect the shell, so no other session can get its number.
pub fn Running.hold_number(self) { Exec.defer_reaping(@child, true) }

// Collects a shell that has ended. Dropping it uncollected would kill its group.
pub fn Running.release_number(self) {
  Exec.defer_reaping(@child, false)
  _ = @ending()
}

// The processes that this program has adopted. `inherited` has the children that it had before,
// such as the reader in `braid … > >(tee file)`. Nothing collects those, so their numbers last.
pub type Orphans { inherited: List<Int> }

// From now on, a process whose parent dies becomes this program's child. That finds the ones that
// left their command's session. Returns none without /proc.
pub fn Orphans.adopt() -> Orphans? {
  _ = Exec.adopt_orphans()
  :ok(inherited) = Exec.adopted() else return none
  Orphans { inherited }
}

fn Orphans.running(self) -> List<Int> {
  :ok(pids) = Exec.adopted() else return []
  pids.filter(pid => not @inherited.has(pid))
}

pub fn Orphans.are_running(self) -> Bool { not @running().is_empty() }

pub fn Orphans.kill(self) {
  for pid in @running() { _ = Exec.signal_adopted(pid, :kill) }
}

// Returns when this program is continued. Unlike SIGSTOP, SIGTSTP does nothing if there's no shell
// that could continue it.
pub fn pause_self() {
  pid = Process.pid()
  if pid == 1 { return }  // The first process of a container can't be paused from inside it.
  sockets.receive_signals([:cont], continued => {
    _ = ProcessControl.signal(pid, :tstp)
    _ = continued.next(wait: 50ms)  // The signal may reach another thread first.
  })
}
