// One stop: the processes that it covers, and how far it has got with them.
import unix
import ./processes { Orphans, Running }
import ./sessions { Sessions }
import ./timetables { Phase, Timetable }

// `ended` keeps the shells that have ended during it, whose numbers still name their sessions.
// `orphans` is none without /proc.
pub type Stop {
  timetable: Timetable,
  pub readonly sessions: Sessions,
  orphans: Orphans?,
  ended: List<Running> = [],
}

// Asks every process of the commands that are still running.
pub fn Stop.begin(signal: unix.SignalKind, running: [Running?], grace: Duration) -> Stop {
  orphans = Orphans.adopt()
  for entry in running {
    if entry is some(process) { process.hold_number() }
  }

  var sessions = sessions_of(running)
  sessions.ask(signal)
  Stop { timetable: Timetable.new(signal, Clock.monotonic(), grace), sessions, orphans }
}

pub fn sessions_of(running: [Running?]) -> Sessions {
  Sessions.new(running.filter_map(process => process?.id()))
}

pub fn Stop.repeat(edit self, signal: unix.SignalKind) {
  @timetable.repeat(signal, Clock.monotonic())
}

pub fn Stop.resume(edit self) { @timetable.resume(Clock.monotonic()) }

// Signals the sessions as the timetable says.
pub fn Stop.begin_round(edit self, now: MonotonicTime) -> Phase {
  // The sessions are killed in every round after the grace period, and in none before.
  claim Sessions.kill called == (result is not :asking)
  claim Timetable.begin_round returned result

  phase = @timetable.begin_round(now)
  if phase.is_past_grace {
    @sessions.kill()
  } else if @timetable.is_half_over() {
    @sessions.ask_the_deaf()
  }

  phase
}

pub fn Stop.end_round(self, phase: Phase) {
  if phase is :killing and @orphans is some(orphans) { orphans.kill() }
}

pub fn Stop.keep_ended(edit self, take process: Running) { @ended.push(process) }

// The orphans come last, since a process that ends in a session may leave one.
pub fn Stop.has_processes(edit self) -> Bool {
  @sessions.may_be_running() or (@orphans is some(orphans) and orphans.are_running())
}

// Call this when the sessions will be signaled no more.
pub fn Stop.release_numbers(self) {
  for process in @ended { process.release_number() }
}
