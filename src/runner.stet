// The loop that runs the commands. Each round reads every pipe once, hands the writer a frame if
// it's free, and then waits for the next thing to happen.
import exec
import io
import sockets { SignalQueue }
import tasks
import unix
import ./bounds
import ./commands { Job }
import ./keys { KeyGuard }
import ./logs { JobLogs, LogFile }
import ./members { Member }
import ./processes { Ending, Read, Running }
import ./screen { Screen }
import ./sessions { Sessions }
import ./sources { Source }
import ./stopping { Stop }
import ./terminals
import ./timetables { Phase }
import ./windows
import ./writer

// How often to look for a change that the system can't announce.
const poll_interval = 10ms

// How long Ctrl-Z may wait for the footer to be erased.
const time_to_erase = 200ms

// The largest pipe that Linux gives a user, unless it's configured otherwise.
const max_pipe_bytes = 1 << 20

pub data Outcome {
  has_failed_command: Bool = false,
  has_incomplete_log: Bool = false,
  screen_failure: io.Error? = none,
  recap_failure: io.Error? = none,
  signal: unix.SignalKind? = none,
}

// What came during a wait: a signal, Ctrl-Z, both or neither.
data Wakeup { signal: unix.SignalKind?, is_pause: Bool }

// `running` has none for a job that has ended. `paused` are the sessions that Ctrl-Z has paused.
type Runner {
  jobs: ProofOnly<List<Job>>,
  running: List<Running?> = [],
  logs: List<JobLogs>,
  screen: Screen,
  key_guard: KeyGuard,
  grace: Duration,
  stop: Stop? = none,
  paused: Sessions? = none,
  is_recapping: Bool = false,
  outcome: Outcome = Outcome {},
}
  // A job's process, its logs and its rows on the screen all have the job's own position.
  claim @running.size <= @jobs.size and are_for(@jobs, @logs, @screen)
  claim every job, entry in @running {
    if entry is some(process) { process.shell_line == @jobs[job].shell_line }
  }

  // All that has been read from a pipe has been given to that pipe's log, in order, and no more.
  claim every job, entry in @running {
    if entry is some(process) {
      @logs[job].output.given == process.read_from(:output)
        and @logs[job].error.given == process.read_from(:error)
    }
  }

  claim every job in @running.size..@logs.size { @logs[job].are_new() }

  // Once a log is incomplete, the outcome goes on saying so.
  claim every method {
    @outcome.has_incomplete_log or not old @outcome.has_incomplete_log
  }

spec fn are_for(jobs: [Job], logs: [JobLogs], screen: Screen) -> Bool {
  logs.size == jobs.size and screen.job_count() == jobs.size and every at, job in jobs {
    logs[at].are_named(job.name) and screen.label(at).says(job.name)
  }
}

// `grace` is how long the commands get to clean up when they're stopped.
pub fn run(jobs: [Job], take logs: List<JobLogs>, take screen: Screen, grace: Duration) -> Outcome {
  proved require are_for(jobs, logs, screen) and every pair in logs { pair.are_new() }

  // The outcome is the one that the rounds left.
  claim every Runner.run_to_end(ran, _) returned _ { result == ran.outcome }

  // There's no other way from a pipe to a file or the screen.
  claim never uses network.io except [Running.read]
  claim never uses files except [
    LogFile.add,
    LogFile.check,
    processes.start,
    members.list_pids,
    members.read,
  ]
  claim never uses Running.read except [Runner.read_and_log]
  claim never uses LogFile.add except [Runner.read_and_log]
  claim never uses Runner.read_and_log except [Runner.read, Runner.log_rest]
  claim never uses Screen.push except [Runner.read]

  // Nor is there another way to signal a process by its number, or to kill a session.
  claim never uses ProcessControl except [Member.signal, Member.signal_group, processes.pause_self]
  claim never uses Sessions.kill except [Stop.begin_round]

  var runner = Runner { jobs: proof_only(jobs), logs, screen, key_guard: KeyGuard.new(), grace }
  sockets.receive_signals([:int, :term, :hup, :quit, :winch, :cont], signals => {
    for at, job in jobs {
      invariant runner.running.size == at and runner.jobs == jobs

      runner.start(job)
    }

    tasks.cancel_when(() => runner.run_to_end(signals), () => writer.write_frames())
  })

  if runner.stop is some(stop) { stop.release_numbers() }

  runner.outcome
}

fn Runner.start(edit self, job: Job) {
  proved require @jobs.get(@running.size) == job

  index = @running.size
  @running.push(none)
  size = terminals.size_within(windows.measure(), @screen.label_columns(index))
  @running[index] = processes.start(job, size) catch reason {
    return @end(index, :not_started(reason))
  }
}

// Ctrl-Z is caught while the terminal's mode is changed. In between, it has its usual effect.
fn Runner.run_to_end(edit self, signals: SignalQueue) {
  while sockets.receive_signals([:tstp], pauses => @run_until_paused(signals, pauses)) {
    processes.pause_self()
  }
}

// Returns false if the run was over first.
fn Runner.run_until_paused(edit self, signals: SignalQueue, pauses: SignalQueue) -> Bool {
  // However it ends, the terminal's mode is put back.
  claim after KeyGuard.raise(_) returned _ { KeyGuard.lower called }

  @key_guard.raise()
  @resume()
  var last_round = Clock.monotonic(), is_paused = false
  while not is_paused {
    now = Clock.monotonic()
    @screen.pass_time(now - last_round)
    last_round = now

    phase = @do_round(now)
    if @is_over(phase) { break }
    wakeup = @wait(signals, pauses)
    if wakeup.signal is some(signal) { @handle(signal) }
    is_paused = wakeup.is_pause
  }

  if is_paused { @pause() }
  @key_guard.lower()
  is_paused
}

fn Runner.pause(edit self) {
  covered = if @stop is some(stop) { copy stop.sessions } else { stopping.sessions_of(@running) }
  covered.pause()
  @paused = covered
  tasks.limit_waits(time_to_erase, () => @erase_footer())
}

fn Runner.resume(edit self) {
  covered = @paused.take() else return
  covered.resume()
  if edit @stop is some(stop) { stop.resume() }
}

fn Runner.erase_footer(edit self) {
  writer.wait_until_written()
  if writer.state() is :idle and @screen.frame_without_footer() is some(frame) {
    writer.send(frame)
    writer.wait_until_written()
  }
}

// Returns the phase that the round was in.
fn Runner.do_round(edit self, now: MonotonicTime) -> Phase {
  phase: Phase = if edit @stop is some(stop) { stop.begin_round(now) } else { :running }
  for job in 0..@running.size { @tend(job, phase) }
  if @stop is some(stop) { stop.end_round(phase) }
  @resize_terminals()
  @screen.catch_up()
  @key_guard.raise()
  @show()
  phase
}

fn Runner.is_over(edit self, phase: Phase) -> Bool {
  if phase is :leaving { return true }
  if not @have_all_ended() or writer.state() is :writing { return false }
  not (phase.awaits_processes and edit @stop is some(stop) and stop.has_processes())
}

fn Runner.have_all_ended(self) -> Bool { @running.all(process => process is none) }

fn Runner.handle(edit self, signal: unix.SignalKind) {
  // These only have to end the wait, since each round looks at the terminal's size and mode.
  if signal is :winch | :cont { return }
  if @outcome.signal is none { @outcome.signal = signal }
  if edit @stop is some(stop) { stop.repeat(signal) } else { @begin_stop(signal) }
}

fn Runner.begin_stop(edit self, signal: unix.SignalKind) {
  @stop = Stop.begin(signal, @running, @grace)
}

fn Runner.tend(edit self, job: Size, phase: Phase) {
  // Until the commands are being killed, a pipe is only read if the screen has room for it.
  claim before Runner.read(runner, read_job, source) {
    runner.screen.has_room(read_job, source) or phase is :killing | :abandoning | :leaving
  }

  // Nothing is kept from the screen until the command is about to be given up on.
  claim before Runner.log_rest(_, _, _) { phase is :abandoning | :leaving }

  for source in Source.all {
    // A process that can't be killed may flood for as long as its pipe is read.
    may_read =
      not @screen.is_full(job, source) and (phase.is_past_grace or @screen.has_room(job, source))
    if phase.is_giving_up { @log_rest(job, source) } else if may_read { @read(job, source) }
  }

  process = @running[job] else return
  if process.ending() is some(ending) {
    @end(job, ending)
  } else if phase.is_giving_up {
    for source in Source.all { @screen.close(job, source) }
    @report_incomplete_log(job, "its pipes are still open")
    @end(job, :abandoned)
  }
}

fn Runner.read(edit self, job: Size, source: Source) {
  proved require @screen.released_bytes(job, source) < bounds.full_bytes

  // A piece goes to the screen once, as coming from the pipe that it was read from.
  claim before Screen.push(_, to_job, to_source, bytes) {
    to_job == job and to_source == source and last Running.read(_, source) returned :bytes(bytes)
  }

  claim Screen.push.calls.size == if Running.read returned :bytes(_) { 1 } else { 0 }

  if @read_and_log(job, source) is :bytes(bytes) { @screen.push(job, source, bytes) }
}

// Empties a pipe into its log alone, which takes no memory and no room on the screen.
fn Runner.log_rest(edit self, job: Size, source: Source) {
  var logged = 0
  while logged <= max_pipe_bytes and @read_and_log(job, source) is :bytes(bytes) {
    logged += bytes.size
  }

  if logged > 0 {
    @screen.close(job, source)
    @screen.notice(job, "the rest of its {source.name} stream is only in its log")
  }
}

fn Runner.read_and_log(edit self, job: Size, source: Source) -> Read {
  // If a piece is lost, the outcome says so.
  claim if LogFile.add failed or Running.read returned :broken { @outcome.has_incomplete_log }

  // When a pipe closes, the screen stops waiting for it.
  claim after Running.read(_, _) returned :closed | :broken {
    Screen.close(job: job, source: source) called
  }

  edit process = @running[job] else return :nothing
  piece = process.read(source)
  match piece {
    :bytes(bytes) => {
      @logs[job].of(source).add(bytes) catch e { @report_incomplete_log(job, "{e}") }
    }
    :nothing => {}
    :closed => @screen.close(job, source)
    :broken => {
      @screen.close(job, source)
      @report_incomplete_log(job, "its pipe couldn't be read")
    }
  }

  piece
}

fn Runner.report_incomplete_log(edit self, job: Size, reason: Str) {
  @outcome.has_incomplete_log = true
  @screen.notice(job, "the log is incomplete: {reason}")
}

fn Runner.end(edit self, job: Size, ending: Ending) {
  claim if LogFile.check failed { @outcome.has_incomplete_log }

  // Just a command that fails before any stop is owed a recap.
  claim Screen.note_failure called == (ending is not :exited(0) and old @stop is none)
  claim before Screen.note_failure(_, failed_job, _) { failed_job == job }

  if @running[job].take() is some(process) and edit @stop is some(stop) { stop.keep_ended(process) }
  for source in Source.all {
    @logs[job].of(source).check() catch e { @report_incomplete_log(job, "{e}") }
  }

  @screen.notice(job, ending.message())
  if ending is :exited(0) { return }
  @outcome.has_failed_command = true
  if @stop is none { @screen.note_failure(job, ending.message()) }
}

fn Runner.resize_terminals(edit self) {
  if not @running.any(entry => entry is some(process) and process.has_terminals()) { return }
  window = windows.measure() else return
  var resized = List<exec.ChildId>()
  for job in 0..@running.size {
    size = terminals.size_within(window, @screen.label_columns(job))
    if edit @running[job] is some(process) and process.resize(size) { resized.push(process.id()) }
  }

  if not resized.is_empty() { Sessions.new(resized).announce_resize() }
}

fn Runner.show(edit self) {
  // A recap waits until every command has ended and the screen has nothing else to show.
  claim before Screen.next_recap(_) {
    (every entry in old @running { entry is none }) and last Screen.next_frame(_) returned none
  }

  // Losing the screen during the recaps neither counts as a lost screen nor begins a stop.
  claim if old @is_recapping {
    @outcome.screen_failure == old @outcome.screen_failure and Runner.begin_stop never called
  }

  if @screen.is_terminal() and windows.measure() is some(window) { @screen.resize(window) }
  match writer.state() {
    :idle => if (@screen.next_frame() else @next_recap()) is some(frame) { writer.send(frame) }
    :writing => {}
    :failed(failure) if @is_recapping => @outcome.recap_failure = failure
    :failed(failure) => {
      @outcome.screen_failure = failure
      if @stop is none { @begin_stop(:term) }

      // The logs still get the commands' last words.
      while @screen.next_frame() is not none {}
    }
  }
}

fn Runner.next_recap(edit self) -> Text? {
  if not @have_all_ended() { return none }
  recap = try @screen.next_recap()
  @is_recapping = true
  recap
}

fn Runner.wait(self, signals: SignalQueue, pauses: SignalQueue) -> Wakeup {
  var pipes = List<exec.Awaited>(), exits = List<exec.ChildId>()
  for job, entry in @running {
    process = entry else continue
    if Source.all.all(source => process.pipe(source) is none) { exits.push(process.id()) }
    for source in Source.all {
      if @screen.has_room(job, source) and process.pipe(source) is some(pipe) {
        pipes.push(exec.Awaited.readable(pipe))
      }
    }
  }

  // Nothing announces a stop's next phase, or that its processes have gone. Nor does a shell signal
  // a running job that it brings to the foreground, and a write that's stuck then needs the key
  // guard.
  is_writing = writer.state() is :writing
  must_poll = @stop is not none or (is_writing and @key_guard.is_in_background())
  time_limit = if must_poll { poll_interval } else { @screen.time_until_due() else forever }
  (_, _, _, signal, pause) = tasks.race(
    () => tasks.limit_waits(time_limit, () => wait_for_pipes(pipes)),
    () => wait_for_exit(exits),
    () => if is_writing { writer.wait_until_written() } else { wait_until_canceled() },
    () => signals.next(),
    () => pauses.next(),
  )

  Wakeup { signal, is_pause: pause is not none }
}

fn wait_for_pipes(pipes: [exec.Awaited]) {
  if pipes.is_empty() { return wait_until_canceled() }
  if Exec.wait_for_any(pipes) is :unknown { _ = tasks.sleep(poll_interval) }
}

// Unlike `wait_for_any`, this doesn't keep returning for a child that's only paused.
fn wait_for_exit(children: [exec.ChildId]) {
  if children.is_empty() { return wait_until_canceled() }
  tasks.each_index(children.size, index => {
    _ = Exec.wait_without_reaping(children[index])
    tasks.cancel_siblings()
  })
}

fn wait_until_canceled() { _ = tasks.sleep(forever) }
