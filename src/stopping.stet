// The timetable for stopping: ask the commands, kill them, and then give up on whatever is stuck.
import unix

// One key press can arrive twice, when a parent such as npm passes it on.
const echo_time = 200ms
const time_to_die = 1s
const time_to_show = 3s

// - `asking`: the commands have been signaled, and may clean up.
// - `killing`: they are killed, and their pipes are emptied even if the screen is behind.
// - `abandoning`: a pipe that's still open is held by a process that's out of reach.
// - `leaving`: the screen is stuck.
pub type Phase = asking | killing | abandoning | leaving

pub type Stop { began: MonotonicTime, kill_at: MonotonicTime }

pub fn Stop.new(now: MonotonicTime, grace: Duration) -> Stop {
  Stop { began: now, kill_at: now + grace }
}

// A second Ctrl-C ends the grace period. Supervisors and terminals repeat other signals by
// themselves.
pub fn Stop.repeat(edit self, signal: unix.SignalKind, now: MonotonicTime) {
  if signal is :int and now - @began >= echo_time { @kill_at = min(@kill_at, now) }
}

pub fn Stop.phase(self, now: MonotonicTime) -> Phase {
  if now < @kill_at { return :asking }
  if now < @kill_at + time_to_die { return :killing }
  if now < @kill_at + time_to_show { :abandoning } else { :leaving }
}

test "only a second Ctrl-C cuts the grace period short" {
  start = Clock.monotonic()
  var stop = Stop.new(start, 5s)
  stop.repeat(:int, start + 50ms)
  stop.repeat(:term, start + 1s)
  expect [4s, 5s, 6s, 8s].map(time => stop.phase(start + time))
    == [Phase.asking, :killing, :abandoning, :leaving]
  stop.repeat(:int, start + 2s)
  expect stop.phase(start + 2s) == :killing
}
