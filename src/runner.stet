// The loop that runs the commands. Each round reads every pipe once, hands the writer a frame if
// it's free, and then waits for the next thing to happen.
import exec
import io
import tasks
import ./commands { Job }
import ./logs { JobLogs }
import ./processes { Ending, Running }
import ./screen { Screen }
import ./streams { Source }
import ./writer

// How often to look for a change that the system can't announce.
const poll_interval = 10ms

pub data Outcome {
  has_failed_command: Bool = false,
  has_incomplete_log: Bool = false,
  screen_failure: io.Error? = none,
}

// `running` has none for a job that has ended.
type Runner {
  running: List<Running?> = [],
  logs: List<JobLogs>,
  screen: Screen,
  outcome: Outcome = Outcome {},
}

pub fn run(jobs: [Job], take logs: List<JobLogs>, take screen: Screen) -> Outcome {
  var runner = Runner { logs, screen }
  for job in jobs { runner.start(job) }
  tasks.cancel_when(() => runner.run_rounds(), () => writer.write_frames())
  runner.outcome
}

fn Runner.start(edit self, job: Job) {
  index = @running.size
  @running.push(none)
  @running[index] = processes.start(job.shell_line) catch ending { return @end(index, ending) }
}

fn Runner.run_rounds(edit self) {
  var last_round = Clock.monotonic()
  loop {
    now = Clock.monotonic()
    @screen.pass_time(now - last_round)
    last_round = now

    for job in 0..@running.size { @tend(job) }
    @screen.catch_up()
    @show()
    if @running.all(process => process is none) and writer.state() is not :writing { return }
    @wait()
  }
}

fn Runner.tend(edit self, job: Size) {
  if @screen.has_room(job) {
    for source in Source.all { @read(job, source) }
  }

  if @running[job] is some(process) and process.ending() is some(ending) { @end(job, ending) }
}

fn Runner.read(edit self, job: Size, source: Source) {
  edit process = @running[job] else return
  match process.read(source) {
    :bytes(bytes) => {
      @log(job, source, bytes)
      @screen.push(job, source, bytes)
    }
    :nothing => {}
    :closed => @screen.close(job, source)
    :broken => {
      @screen.close(job, source)
      @report_incomplete_log(job, "its pipe couldn't be read")
    }
  }
}

fn Runner.log(edit self, job: Size, source: Source, bytes: [u8]) {
  edit log = if source is :output { @logs[job].output } else { @logs[job].error }
  log.add(bytes) catch e { @report_incomplete_log(job, "{e}") }
}

fn Runner.report_incomplete_log(edit self, job: Size, reason: Str) {
  @outcome.has_incomplete_log = true
  @screen.notice(job, "the log is incomplete: {reason}")
}

fn Runner.end(edit self, job: Size, ending: Ending) {
  @running[job] = none
  if ending is not :exited(0) { @outcome.has_failed_command = true }
  @screen.notice(job, ending.message())
}

fn Runner.show(edit self) {
  match writer.state() {
    :idle => if @screen.next_frame() is some(frame) { writer.send(frame) }
    :writing => {}
    :failed(failure) => {
      @outcome.screen_failure = failure

      // The logs go on without the screen.
      while @screen.next_frame() is not none {}
    }
  }
}

fn Runner.wait(self) {
  var pipes = List<exec.Awaited>(), exits = List<exec.ChildId>()
  for job, entry in @running {
    process = entry else continue
    open = process.open_pipes()
    if open.is_empty() { exits.push(process.id()) }
    if @screen.has_room(job) { pipes.append(open.map(pipe => exec.Awaited.readable(pipe))) }
  }

  is_writing = writer.state() is :writing
  time_limit = @screen.time_until_due() else forever
  _ = tasks.race(
    () => tasks.limit_waits(time_limit, () => wait_for_pipes(pipes)),
    () => wait_for_exit(exits),
    () => if is_writing { writer.wait_until_written() } else { wait_until_canceled() },
  )
}

fn wait_for_pipes(pipes: [exec.Awaited]) {
  if pipes.is_empty() { return wait_until_canceled() }
  if Exec.wait_for_any(pipes) is :unknown { _ = tasks.sleep(poll_interval) }
}

// Unlike `wait_for_any`, this doesn't keep returning for a child that's only paused.
fn wait_for_exit(children: [exec.ChildId]) {
  if children.is_empty() { return wait_until_canceled() }
  tasks.each_index(children.size, index => {
    _ = Exec.wait_without_reaping(children[index])
    tasks.cancel_siblings()
  })
}

fn wait_until_canceled() { _ = tasks.sleep(forever) }
