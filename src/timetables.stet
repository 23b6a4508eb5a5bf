// The timetable for stopping: ask the commands, kill them, and then give up on whatever is stuck.
import unix

// One key press can arrive twice, when a parent such as npm passes it on.
const echo_time = 200ms
const time_to_die = 1s
const time_to_show = 3s

// After the grace period, a slow round counts as no more than this, so that no phase is skipped.
const max_round_time = 100ms

// - `running`: no stop has begun.
// - `asking`: the commands have been signaled, and may clean up.
// - `killing`: they are killed, and their pipes are emptied even if the screen is behind.
// - `abandoning`: what's left in a pipe is only logged. One that's still open after that is held by
//   a process that's out of reach.
// - `leaving`: the screen is stuck.
pub table Phase | is_past_grace: Bool | is_giving_up: Bool | awaits_processes: Bool {
  running       | false               | false              | false
  asking        | false               | false              | true
  killing       | true                | false              | true
  abandoning    | true                | true               | false
  leaving       | true                | true               | false
}

// `first_ctrl_c` may have begun the stop, or come during it. `overtime` is the time that has
// counted since the grace period ended.
pub type Timetable {
  first_ctrl_c: MonotonicTime?,
  last_round: MonotonicTime,
  grace: Duration,
  grace_left: Duration,
  overtime: Duration = 0s,
}
  claim @grace_left <= 0s or @overtime == 0s

  // However long the runner is held up, it kills for nine rounds before it gives up on anything.
  claim every method except [begin_round] { @overtime == old @overtime }
  claim every method { @overtime <= old @overtime + 100ms }

  // Nothing but a signal counts as a Ctrl-C.
  claim every method except [repeat] { @first_ctrl_c == old @first_ctrl_c }

pub fn Timetable.new(signal: unix.SignalKind, now: MonotonicTime, grace: Duration) -> Timetable {
  claim result.grace_left == grace and result.overtime == 0s
  claim result.first_ctrl_c == if signal is :int { now } else { none }

  first_ctrl_c = if signal is :int { now } else { none }
  Timetable { first_ctrl_c, last_round: now, grace, grace_left: grace }
}

// A second Ctrl-C ends the grace period. Supervisors and terminals repeat other signals by
// themselves.
pub fn Timetable.repeat(edit self, signal: unix.SignalKind, now: MonotonicTime) {
  spec is_second = signal is :int and old @first_ctrl_c is some(first) and now - first >= 200ms
  claim @grace_left == if is_second { 0s } else { old @grace_left }
  claim @first_ctrl_c == (old @first_ctrl_c else if signal is :int { now } else { none })

  if signal is not :int { return }
  pressed = @first_ctrl_c else now
  @first_ctrl_c = pressed
  if now - pressed >= echo_time { @grace_left = 0s }
}

// Leaves out the time since the last round, in which the commands were paused and couldn't clean
// up.
pub fn Timetable.resume(edit self, now: MonotonicTime) { @last_round = now }

pub fn Timetable.begin_round(edit self, now: MonotonicTime) -> Phase {
  // Killing begins when the grace period has been used up, and goes on for a second of overtime.
  claim (result is :asking) == (old @grace_left > max(now - old @last_round, 0s))
  claim (result is :abandoning | :leaving) == (@overtime >= 1s) and result is not :running

  elapsed = max(now - @last_round, 0s)
  @last_round = now
  if @grace_left > 0s { @grace_left -= elapsed } else { @overtime += min(elapsed, max_round_time) }
  if @grace_left > 0s { return :asking }
  if @overtime < time_to_die { return :killing }
  if @overtime < time_to_show { :abandoning } else { :leaving }
}

pub fn Timetable.is_half_over(self) -> Bool { @grace_left <= @grace / 2 }

test "only a second Ctrl-C cuts the grace period short" {
  start = Clock.monotonic()
  var timetable = Timetable.new(:int, start, 5s)
  timetable.repeat(:int, start + 50ms)
  timetable.repeat(:term, start + 1s)

  var left_alone = copy timetable, phases = List<Phase>()
  for tick in 0..=800 { phases.push(left_alone.begin_round(start + 10ms * tick)) }
  expect Phase.all.map(phase => phases.find(phase) else -1) == [-1, 0, 500, 600, 800]

  timetable.repeat(:int, start + 2s)
  expect timetable.begin_round(start + 2s) == :killing
}

test "a pause doesn't count toward half of the grace period" {
  start = Clock.monotonic()
  var timetable = Timetable.new(:int, start, 4s)
  timetable.resume(start + 1h)
  expect timetable.begin_round(start + 1h + 1999ms) == :asking and not timetable.is_half_over()
  expect timetable.begin_round(start + 1h + 2s) == :asking and timetable.is_half_over()
}
