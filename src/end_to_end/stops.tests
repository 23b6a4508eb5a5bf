// What a signal or a lost screen does to the commands.
import exec { Script, ScriptStep }
import sim
import unix
import server/scenarios { read_file, start_command, wait }
import /src/fake_proc { Stat }
import /src/main
import ./machine { script, with_tool }

with scenarios

test "a signal is passed on, and ends the runner too" {
  with_tool(() => {
    script("a", [:stdout("half"), :sleep(1h)])
    process = start_command("a")
    wait(1s)
    process.signal(:term)
    expect process.wait_for_exit(1s) == 143
    expect process.stdout() == "a ~ half\na * ended by SIGTERM\n"
  })
}

test "a command that ignores the signal is killed after the grace period" {
  with_tool(() => {
    Exec.register("/bin/sh", Script { steps: [:sleep(1h)], ignores_signals: true })
    process = start_command("--grace 10s a")
    wait(1s)
    process.signal(:int)
    expect process.wait_for_exit(9s) is none
    expect process.wait_for_exit(2s) == 130
    expect process.stdout() == "a * ended by SIGKILL\n"
  })
}

test "without /proc, a stop waits out the grace period, since it can't see who is left" {
  scenarios.run(main.main, autostart: false, () => {
    script("a", [:sleep(1h)])
    process = start_command("--grace 2s a")
    wait(1s)
    process.signal(:term)
    expect process.wait_for_exit(2s) is none
    expect process.wait_for_exit(2s) == 143
    expect process.stdout() == "a * ended by SIGTERM\n"
  })
}

type Tenths = Int where 0 <= it < 100

// Ctrl-Z pauses the commands too. SIGSTOP holds up only the runner, as a slow disk would.
test "however a stop is held up, it still kills the command, and shows and logs all of it" (
  is_ctrl_z: Bool,
  before: Tenths,
  held_up: Tenths,
) {
  with_tool(() => {
    Exec.register("/bin/sh", Script { steps: [:stdout("half"), :sleep(1h)], ignores_signals: true })
    process = start_command("--grace 2s a")
    wait(1s)
    process.signal(:int)
    wait(10ms + 19ms * before)
    if is_ctrl_z {
      // The simulator doesn't pause a process that signals itself, so SIGSTOP does that for it.
      process.signal(:tstp)
      wait(1ms)
    }

    process.signal(:stop)
    wait(100ms + 100ms * held_up)
    process.signal(:cont)
    if is_ctrl_z { expect process.wait_for_exit(1900ms - 19ms * before) is none }
    expect process.wait_for_exit(3s) == 130
    expect process.stdout() == "a ~ half\na * ended by SIGKILL\n" and process.stderr() == ""
  })
}

type Few = Size where it <= 3
type StopCause = int | term | hup | quit | lost_screen

fn StopCause.happen_to(self, process: scenarios.HostProcess) {
  match self {
    :int => process.signal(:int)
    :term => process.signal(:term)
    :hup => process.signal(:hup)
    :quit => process.signal(:quit)
    :lost_screen => process.close_output()
  }
}

// It's a Ctrl-C unless it has a cause. `is_brief` is about the pause after it.
data LaterCause { cause: StopCause?, is_brief: Bool }

test "whatever comes during a stop, a command is asked once, and only two Ctrl-Cs kill it early" (
  later: [LaterCause; 6],
) {
  first = each(StopCause.all)
  sim.set_max_delay(0ms)  // The presses are timed to within 20 ms.
  with_tool(() => {
    steps: List<ScriptStep> = [:sleep(900ms), :stdout("hi\n"), :sleep(1h)]
    Exec.register("/bin/sh", Script { steps, ignores_signals: true })
    process = start_command("--grace 4s a")
    wait(1s)
    first.happen_to(process)
    wait(120ms)

    var now = 120ms, presses: List<Duration> = if first is :int { [0s] } else { [] }
    for next in later {
      cause = next.cause else :int
      cause.happen_to(process)
      if cause is :int { presses.push(now) }
      pause = if next.is_brief { 60ms } else { 500ms }
      wait(pause)
      now += pause

      is_pressed_twice = presses.any(press => press - presses[0] >= 200ms)
      expect Exec.signal.calls.any(call => call.args.kind is :kill) == is_pressed_twice
      if is_pressed_twice { break }
    }

    expect process.wait_for_exit(5s) is not none
    expect Exec.signal.calls.count(call => call.args.kind is not :cont | :kill) == 1
  })
}

// An inherited child is one from before `exec braid`. A stray is one that a dying command leaves.
test "a stop kills all that the commands leave, and neither signals nor waits for anything else" (
  cause: StopCause,
  inherited: Few,
  strays: Few,
) {
  with_tool(() => {
    for at in 0..inherited {
      Exec.orphans.push(exec.Orphan { pid: 9000 + at, is_running: true })
    }

    steps: List<ScriptStep> = [:sleep(900ms), :stdout("hi\n"), :sleep(2s)]
    Exec.register("/bin/sh", Script { steps, ignores_signals: true })
    process = start_command("--grace 10s a")
    wait(1s)
    cause.happen_to(process)
    wait(1s)
    stray_pids = List.filled_by(strays, at => 9100 + at)
    for pid in stray_pids { Exec.orphans.push(exec.Orphan { pid, is_running: true }) }
    expect (process.wait_for_exit(8s) is none) == (strays > 0)
    expect process.wait_for_exit(1.5s) is not none
    expect Exec.signal_adopted.calls.map(call => call.args.pid) == stray_pids
  })
}

type Change = stays | flips_ignored | leaves_session | is_replaced | is_born
data OtherProcess { is_in_session: Bool, ignores_stop: Bool, ignores_rest: Bool, change: Change }
type OtherProcesses = List<OtherProcess> where it.size <= 6

fn show_in_proc(stat: Stat) { scenarios.write_file(stat.path(), stat.bytes()) }

fn requests_to(pid: Int) -> List<unix.SignalKind> {
  ProcessControl.signal_exact.calls
    .filter(call => call.args.pid == pid and call.args.what is not :cont)
    .map(call => call.args.what)
}

// Each process's change comes just after the stop has begun.
test "at half of the grace period, just those that couldn't hear the signal get SIGTERM, once" (
  others: OtherProcesses,
) {
  sim.set_max_delay(0ms)  // Otherwise each read in /proc would move the times below by 2 ms.
  (signal, bit) = each(
    (unix.SignalKind.hup, u32(1)),
    (unix.SignalKind.int, u32(2)),
    (unix.SignalKind.quit, u32(4)),
    (unix.SignalKind.term, u32(0x4000)),
  )

  with_tool(() => {
    script("a", [:sleep(1h)])
    process = start_command("--grace 400ms a")
    wait(1s)
    stats = List.filled_by(others.size, at => Stat {
      pid: 100 + at,
      session: if others[at].is_in_session { unix.first_child_pid + 1 } else { 50 },
      ignored_signals: (if others[at].ignores_stop { bit } else { 0 })
        | (if others[at].ignores_rest { 0x4007 ^ bit } else { 0 }),
    })

    for at, stat in stats {
      if others[at].change is not :is_born { show_in_proc(stat) }
    }

    process.signal(signal)
    wait(50ms)
    for at, stat in stats {
      show_in_proc(match others[at].change {
        :stays | :is_born => stat
        :flips_ignored => Stat { ..stat, ignored_signals: stat.ignored_signals ^ bit }
        :leaves_session => Stat { ..stat, session: stat.pid }
        :is_replaced => Stat { ..stat, start_time: 900 }
      })
    }

    for (pause, is_past_half) in [(140ms, false), (30ms, true), (5s, true)] {
      wait(pause)
      for at, other in others {
        var expected = List<unix.SignalKind>()
        if other.is_in_session and other.change is not :is_born {
          expected.push(signal)
          is_still_there = other.change is :stays | :flips_ignored
          if is_past_half and other.ignores_stop and is_still_there { expected.push(:term) }
        }

        expect requests_to(100 + at) == expected
      }
    }

    expect process.exit_code() == Int(signal.exit_code())
  })
}

test "a reader that goes away stops the commands" {
  with_tool(() => {
    script("a", [:sleep(1s), :stdout("one\n"), :sleep(1h)])
    process = start_command("a")
    process.close_output()
    expect process.wait_for_exit(1m) == 141
    expect read_file("braid-logs/a.out.log") == "one\n"
  })
}
