// These tests run the real main on a simulated machine, where each command plays a script.
import exec { Script, ScriptStep }
import sim
import unix
import extra/tui
import server/scenarios { CommandResult, main_host, read_file, run_command, start_command, wait }
import ./fake_proc { Stat }

with scenarios

// The machine's /proc lists only the processes that a test puts there.
fn with_tool(scene: fn()) {
  scenarios.run(main, autostart: false, files: [("/proc/uptime", "")], scene)
}

fn script(shell_line: Text, steps: List<ScriptStep>, code: Int = 0) {
  Exec.register("/bin/sh", Script { steps, code }, [shell_line])
}

test "half lines from two commands aren't mixed, and the logs are exact" {
  with_tool(() => {
    script("one", [:stdout("\u{1b}[1mhel"), :sleep(100ms), :stdout("lo\r\n")])
    script("two", [:sleep(50ms), :stderr("wor"), :sleep(100ms), :stderr("ld\n")], code: 7)
    expect run_command("'a: one' two") == CommandResult {
      exit_code: 1,
      stdout: "a   | hello\na   * exited with 0\ntwo ! world\ntwo * exited with 7\n",
    }

    expect read_file("braid-logs/a.out.log") == "\u{1b}[1mhello\r\n"
    expect read_file("braid-logs/a.err.log") == ""
    expect read_file("braid-logs/two.err.log") == "world\n"
  })
}

type Job = Size where it < 3
data Write { job: Job, is_error: Bool, bytes: List<u8>, pause: u8 }
type Writes = List<Write> where it.size <= 12

test "whatever three commands write at once, each pipe's log has exactly its own bytes" (
  writes: Writes,
) {
  with_tool(() => {
    for job in 0..3 {
      var steps = List<ScriptStep>()
      for write in writes.filter(write => write.job == job) {
        text = write.bytes.utf8_lossy()
        steps.push(if write.is_error { :stderr(text) } else { :stdout(text) })
        steps.push(:sleep(100ms * (write.pause % 4)))
      }

      script("c{job}", steps)
    }

    expect run_command("c0 c1 c2").exit_code == 0
    for job in 0..3 {
      for (pipe, is_error) in [("out", false), ("err", true)] {
        own = writes.filter(write => write.job == job and write.is_error == is_error)
        expect read_file("braid-logs/c{job}.{pipe}.log")
          == own.map(write => write.bytes.utf8_lossy()).join("")
      }
    }
  })
}

test "an unfinished line appears while its command is still running" {
  with_tool(() => {
    script("a", [:stdout("Working"), :sleep(1m), :stdout(" done\n")])
    process = start_command("--wait 2s a")
    wait(1s)
    expect process.stdout() == ""
    wait(2s)
    expect process.stdout() == "a ~ Working\n"
    expect process.wait_for_exit(2m) == 0
    expect process.stdout() == "a ~ Working\na | Working done\na * exited with 0\n"
  })
}

test "a live line is shown, and then finished, while its command is silent" {
  with_tool(() => {
    redraw = "\u{1b}[2A\u{1b}[2KTWO\r\u{1b}[2B"
    script("a", [:stdout("one\ntwo\nthree\n"), :sleep(700ms), :stdout(redraw), :sleep(4.3s)])
    script("b", [:sleep(1.6s), :stdout("early\n"), :sleep(2.4s), :stdout("late\n")])
    expect run_command("a b").stdout
      == "a | one\na | two\na | three\na ~ TWO\nb | early\na | TWO\nb | late\n"
        + "b * exited with 0\na * exited with 0\n"
  })
}

const crash_reports: [Str] = [
  """
    thread 'main' panicked at app.src:1:83:
    index out of bounds: the len is 0 but the index is 1
    stack backtrace:
       0: app::main
    note: Some details are omitted
    """,
  """
    panic: runtime error: invalid memory address or nil pointer dereference
    [signal SIGSEGV: segmentation violation code=0x1 addr=0x0 pc=0x47a750]

    goroutine 1 [running]:
    main.main()
            app.src:3 +0x10
    """,
  """
    Error: ENOENT: no such file or directory, open 'nope'
        at main (app.src:1:15) \{
      errno: -2
    }
    """,
]

test "a crash report has no other command's line inside it" {
  report = crash_reports[each(0..crash_reports.size)]
  rows = report.lines().map(line => "{"app ! {line}".trim_end()}\n").join("")
  with_tool(() => {
    script("app", [:stderr("{report}\n"), :sleep(2s)], code: 2)
    script("web", [:sleep(1s), :stdout("GET /\n")])
    expect run_command("--wait 5s app web") == CommandResult {
      exit_code: 1,
      stdout: "web | GET /\nweb * exited with 0\n{rows}app * exited with 2\n",
    }
  })
}

fn long_traces() -> List<Text> {
  go_frames = (
    "main.walk(0x0?, \{0x48fa90?, 0x0?})\n"
      + "\texample/shop/internal/services/billing/invoices/main:2 +0x45\n"
  ).repeat(50)
  python_frame = "  File \"example/shop/billing/invoices\", line 5, in walk\n    walk(n - 1)\n"
  [
    "panic: bad node\n\ngoroutine 1 [running]:\n{go_frames}...402 frames elided...\n{go_frames}",
    "\rloading 40%Traceback (most recent call last):\n{python_frame.repeat(160)}ValueError: bad row\n",
  ]
}

fn error_rows(name: Str, text: Str) -> Text {
  lines = text.replace("\r", "").replace("\t", " ".repeat(8))
  lines.lines().map(line => "{"{name} ! {line}".trim_end()}\n").join("")
}

test "a trace of over 8 KiB has no other command's line inside it" {
  trace = long_traces()[each(0, 1)]
  with_tool(() => {
    script("x", [:sleep(300ms), :stderr(trace), :sleep(1s)], code: 1)
    script(
      "b",
      List.filled(50, [ScriptStep.stdout("tick\n"), :sleep(20ms)]).flat_map(steps => steps),
    )
    is_whole = run_command("x b").stdout.contains(error_rows("x", trace))
    expect is_whole
  })
}

test "a line is shown as soon as a later one turns out not to belong with it" {
  with_tool(() => {
    script("a", [:stdout("one\n"), :sleep(500ms), :stdout("two\n"), :sleep(2s)])
    script("b", [:sleep(1.5s), :stdout("between\n")])
    expect run_command("--wait 5s a b").stdout
      == "a | one\nb | between\nb * exited with 0\na | two\na * exited with 0\n"
  })
}

test "a quiet command is heard in the middle of a flood" {
  with_tool(() => {
    flood = "{"x".repeat(99)}\n".repeat(3000)
    script("loud", [:stdout(flood)])
    script("shy", [:stdout("hello\n")])
    result = run_command("--logs here loud shy")
    expect result.stdout.find_bytes("shy  | hello\n") is some(at) and at < 100_000
    expect result.stdout.count("loud | x") == 3000
    expect read_file("here/loud.out.log") == flood
  })
}

test "mistakes are reported before anything starts" {
  with_tool(() => {
    expect run_command("").exit_code == 2
    expect run_command("--wait 0s a").exit_code == 2
    expect run_command("'a: x' 'a: y'")
      == CommandResult { exit_code: 2, stderr: "braid: two commands are named a\n" }
    expect Exec.calls == []
  })
}

test "a command that can't start is reported, and the others run" {
  with_tool(() => {
    Exec.only_scripts = true
    script("b", [:stdout("hi\n")])
    result = run_command("a b")
    expect result.exit_code == 1
    expect result.stdout.starts_with("a * couldn't start: ") and result.stdout.contains("b | hi\n")
  })
}

test "an unknown name after --pipes is refused before any log is touched" {
  with_tool(() => {
    script("hello", [:stdout("hello\n")])
    expect run_command("'web: hello'").exit_code == 0
    expect run_command("{each("--tty", "")} --pipes wbe 'web: hello'")
      == CommandResult { exit_code: 2, stderr: "braid: --pipes: no command is named wbe\n" }
    expect read_file("braid-logs/web.out.log") == "hello\n"
  })
}

test "a command whose terminals can't be had couldn't start, and the others run" {
  with_tool(() => {
    script("a", [:stdout("never\n")])
    script("b", [:stdout("hi\n")])
    Exec.open_terminal.answer_next(:failed(:denied))
    expect run_command("--tty --pipes b a b") == CommandResult {
      exit_code: 1,
      stdout: "a * couldn't start: access is denied\nb | hi\nb * exited with 0\n",
    }
  })
}

test "a full disk is reported, and the screen goes on" {
  with_tool(() => {
    script("a", [:sleep(2s), :stdout("one\n"), :sleep(1s), :stdout("two\n")])
    process = start_command("a")
    wait(1s)
    main_host().edit_disk(disk => disk.free_bytes = 0)
    expect process.wait_for_exit(1m) == 3
    expect process.stdout().count("a * the log is incomplete: ") == 1
    expect process.stdout().ends_with("a | one\na | two\na * exited with 0\n")
    expect process.stderr() == "braid: a log is incomplete\n"
  })
}

type Meddling = leave | remove | empty | add_to

test "whatever is done to a log during a run, I'm told exactly if it ends up wrong" {
  meddling = each(Meddling.all)
  (path, written) = each(("braid-logs/a.out.log", "one\ntwo\n"), ("braid-logs/a.err.log", "no\n"))
  moment = each(1s, 3s, 5s)
  with_tool(() => {
    script("a", [
      :sleep(2s),
      :stdout("one\n"),
      :stderr("no\n"),
      :sleep(2s),
      :stdout("two\n"),
      :sleep(2s),
    ])
    process = start_command("a")
    wait(moment)
    main_host().edit_disk(disk => match meddling {
      :leave => {}
      :remove => _ = disk.files.swap_remove(path)
      :empty => disk.files[path] = []
      :add_to => disk.files[path].push('x')
    })

    exit_code = process.wait_for_exit(1m)
    is_exact = read_file(path) == written
    expect exit_code == if is_exact { 0 } else { 3 }
    expect process.stdout().count("a * the log is incomplete: ") == if is_exact { 0 } else { 1 }
  })
}

test "a signal is passed on, and ends the runner too" {
  with_tool(() => {
    script("a", [:stdout("half"), :sleep(1h)])
    process = start_command("a")
    wait(1s)
    process.signal(:term)
    expect process.wait_for_exit(1s) == 143
    expect process.stdout() == "a ~ half\na * ended by SIGTERM\n"
  })
}

test "a command that ignores the signal is killed after the grace period" {
  with_tool(() => {
    Exec.register("/bin/sh", Script { steps: [:sleep(1h)], ignores_signals: true })
    process = start_command("--grace 10s a")
    wait(1s)
    process.signal(:int)
    expect process.wait_for_exit(9s) is none
    expect process.wait_for_exit(2s) == 130
    expect process.stdout() == "a * ended by SIGKILL\n"
  })
}

test "without /proc, a stop waits out the grace period, since it can't see who is left" {
  scenarios.run(main, autostart: false, () => {
    script("a", [:sleep(1h)])
    process = start_command("--grace 2s a")
    wait(1s)
    process.signal(:term)
    expect process.wait_for_exit(2s) is none
    expect process.wait_for_exit(2s) == 143
    expect process.stdout() == "a * ended by SIGTERM\n"
  })
}

type Tenths = Int where 0 <= it < 100

// Ctrl-Z pauses the commands too. SIGSTOP holds up only the runner, as a slow disk would.
test "however a stop is held up, it still kills the command, and shows and logs all of it" (
  is_ctrl_z: Bool,
  before: Tenths,
  held_up: Tenths,
) {
  with_tool(() => {
    Exec.register("/bin/sh", Script { steps: [:stdout("half"), :sleep(1h)], ignores_signals: true })
    process = start_command("--grace 2s a")
    wait(1s)
    process.signal(:int)
    wait(10ms + 19ms * before)
    if is_ctrl_z {
      // The simulator doesn't pause a process that signals itself, so SIGSTOP does that for it.
      process.signal(:tstp)
      wait(1ms)
    }

    process.signal(:stop)
    wait(100ms + 100ms * held_up)
    process.signal(:cont)
    if is_ctrl_z { expect process.wait_for_exit(1900ms - 19ms * before) is none }
    expect process.wait_for_exit(3s) == 130
    expect process.stdout() == "a ~ half\na * ended by SIGKILL\n" and process.stderr() == ""
  })
}

type Few = Size where it <= 3
type StopCause = int | term | hup | quit | lost_screen

fn StopCause.happen_to(self, process: scenarios.HostProcess) {
  match self {
    :int => process.signal(:int)
    :term => process.signal(:term)
    :hup => process.signal(:hup)
    :quit => process.signal(:quit)
    :lost_screen => process.close_output()
  }
}

// It's a Ctrl-C unless it has a cause. `is_brief` is about the pause after it.
data LaterCause { cause: StopCause?, is_brief: Bool }

test "whatever comes during a stop, a command is asked once, and only two Ctrl-Cs kill it early" (
  later: [LaterCause; 6],
) {
  first = each(StopCause.all)
  sim.set_max_delay(0ms)  // The presses are timed to within 20 ms.
  with_tool(() => {
    steps: List<ScriptStep> = [:sleep(900ms), :stdout("hi\n"), :sleep(1h)]
    Exec.register("/bin/sh", Script { steps, ignores_signals: true })
    process = start_command("--grace 4s a")
    wait(1s)
    first.happen_to(process)
    wait(120ms)

    var now = 120ms, presses: List<Duration> = if first is :int { [0s] } else { [] }
    for next in later {
      cause = next.cause else :int
      cause.happen_to(process)
      if cause is :int { presses.push(now) }
      pause = if next.is_brief { 60ms } else { 500ms }
      wait(pause)
      now += pause

      is_pressed_twice = presses.any(press => press - presses[0] >= 200ms)
      expect Exec.signal.calls.any(call => call.args.kind is :kill) == is_pressed_twice
      if is_pressed_twice { break }
    }

    expect process.wait_for_exit(5s) is not none
    expect Exec.signal.calls.count(call => call.args.kind is not :cont | :kill) == 1
  })
}

// An inherited child is one from before `exec braid`. A stray is one that a dying command leaves.
test "a stop kills all that the commands leave, and neither signals nor waits for anything else" (
  cause: StopCause,
  inherited: Few,
  strays: Few,
) {
  with_tool(() => {
    for at in 0..inherited {
      Exec.orphans.push(exec.Orphan { pid: 9000 + at, is_running: true })
    }

    steps: List<ScriptStep> = [:sleep(900ms), :stdout("hi\n"), :sleep(2s)]
    Exec.register("/bin/sh", Script { steps, ignores_signals: true })
    process = start_command("--grace 10s a")
    wait(1s)
    cause.happen_to(process)
    wait(1s)
    stray_pids = List.filled_by(strays, at => 9100 + at)
    for pid in stray_pids { Exec.orphans.push(exec.Orphan { pid, is_running: true }) }
    expect (process.wait_for_exit(8s) is none) == (strays > 0)
    expect process.wait_for_exit(1.5s) is not none
    expect Exec.signal_adopted.calls.map(call => call.args.pid) == stray_pids
  })
}

type Change = stays | flips_ignored | leaves_session | is_replaced | is_born
data OtherProcess { is_in_session: Bool, ignores_stop: Bool, ignores_rest: Bool, change: Change }
type OtherProcesses = List<OtherProcess> where it.size <= 6

fn show_in_proc(stat: Stat) { scenarios.write_file(stat.path(), stat.bytes()) }

fn requests_to(pid: Int) -> List<unix.SignalKind> {
  ProcessControl.signal_exact.calls
    .filter(call => call.args.pid == pid and call.args.what is not :cont)
    .map(call => call.args.what)
}

// Each process's change comes just after the stop has begun.
test "at half of the grace period, just those that couldn't hear the signal get SIGTERM, once" (
  others: OtherProcesses,
) {
  sim.set_max_delay(0ms)  // Otherwise each read in /proc would move the times below by 2 ms.
  (signal, bit) = each(
    (unix.SignalKind.hup, u32(1)),
    (unix.SignalKind.int, u32(2)),
    (unix.SignalKind.quit, u32(4)),
    (unix.SignalKind.term, u32(0x4000)),
  )

  with_tool(() => {
    script("a", [:sleep(1h)])
    process = start_command("--grace 400ms a")
    wait(1s)
    stats = List.filled_by(others.size, at => Stat {
      pid: 100 + at,
      session: if others[at].is_in_session { unix.first_child_pid + 1 } else { 50 },
      ignored_signals: (if others[at].ignores_stop { bit } else { 0 })
        | (if others[at].ignores_rest { 0x4007 ^ bit } else { 0 }),
    })

    for at, stat in stats {
      if others[at].change is not :is_born { show_in_proc(stat) }
    }

    process.signal(signal)
    wait(50ms)
    for at, stat in stats {
      show_in_proc(match others[at].change {
        :stays | :is_born => stat
        :flips_ignored => Stat { ..stat, ignored_signals: stat.ignored_signals ^ bit }
        :leaves_session => Stat { ..stat, session: stat.pid }
        :is_replaced => Stat { ..stat, start_time: 900 }
      })
    }

    for (pause, is_past_half) in [(140ms, false), (30ms, true), (5s, true)] {
      wait(pause)
      for at, other in others {
        var expected = List<unix.SignalKind>()
        if other.is_in_session and other.change is not :is_born {
          expected.push(signal)
          is_still_there = other.change is :stays | :flips_ignored
          if is_past_half and other.ignores_stop and is_still_there { expected.push(:term) }
        }

        expect requests_to(100 + at) == expected
      }
    }

    expect process.exit_code() == Int(signal.exit_code())
  })
}

test "a reader that goes away stops the commands" {
  with_tool(() => {
    script("a", [:sleep(1s), :stdout("one\n"), :sleep(1h)])
    process = start_command("a")
    process.close_output()
    expect process.wait_for_exit(1m) == 141
    expect read_file("braid-logs/a.out.log") == "one\n"
  })
}

// What a person would see on the terminal.
fn visible(process: scenarios.HostProcess) -> Text {
  var pane = tui.Pane.new(80, 24, 0)
  _ = pane.push(process.terminal_output().replace("\n", "\r\n"))
  pane.frame(0).text().lines().map(row => "{row.trim_end()}").join("\n").trim_end()
}

test "on a terminal, progress is redrawn in place below the finished lines" {
  with_tool(() => {
    script("a", [:stdout("10%"), :sleep(2s), :stdout("\r50%"), :sleep(2s), :stdout("\rdone\n")])
    script("b", [:stderr("[=  ]"), :sleep(2s), :stdout("news\n"), :sleep(4s)])
    process = start_command("a b", has_terminal: true)
    wait(1s)
    expect visible(process) == "a ~ 10%\nb ~ [=  ]"
    wait(2s)
    expect visible(process) == "b | news\na ~ 50%\nb ~ [=  ]"
    expect process.wait_for_exit(1m) == 0
    expect visible(process) == "b | news\na | done\na * exited with 0\nb ~ [=  ]\nb * exited with 0"
    expect process.terminal_output().contains("\u{1b}[0;36ma |")
  })
}

test "a resize lays out the unfinished lines again, though no command speaks" {
  with_tool(() => {
    script("a", [:stdout("abcdefghij"), :sleep(1m)])
    process = start_command("a", has_terminal: true)
    wait(1s)
    expect visible(process) == "a ~ abcdefghij"
    process.resize(10, 24)
    wait(1s)
    expect visible(process) == "a ~ abcdef\na ~ ghij"
    expect process.wait_for_exit(2m) == 0
  })
}

test "whatever fails, no row is mixed, and success means that the logs are exact" {
  with_tool(() => {
    script("a", [:stdout("aa"), :sleep(50ms), :stdout("a\n a\n"), :stderr("aaaa")])
    script("b", [:stdout("bb"), :sleep(300ms), :stdout("b\n")])
    result = simulate(except: [:power_loss], () => run_command("a b"))
    for row in result.stdout.lines() {
      expect row[2] == '*' or row[3..].replace(row[..1], "").is_blank()
    }

    for (path, written) in [("a.out", "aaa\n a\n"), ("a.err", "aaaa"), ("b.out", "bbb\n")] {
      kept = read_file("braid-logs/{path}.log") else ""
      expect if result.exit_code == 0 { kept == written } else { written.starts_with(kept) }
    }
  })
}

test "two runs at once can't share a log" {
  with_tool(() => {
    script("a", [:stdout("mine\n"), :sleep(1m)])
    first = start_command("a")
    wait(1s)
    second = run_command("a")
    expect second.exit_code == 2 and second.stderr.contains("pass --logs")
    expect first.wait_for_exit(2m) == 0
    expect read_file("braid-logs/a.out.log") == "mine\n"
  })
}

test "--color overrides what the screen is" {
  with_tool(() => {
    script("a", [:stdout("\u{1b}[31mred\n")])
    expect run_command("--color always a").stdout.contains("\u{1b}[0;31mred\u{1b}[0m\n")
    expect not run_command("--color off a", has_terminal: true).stdout.contains("\u{1b}")
  })
}

test "a recap has the last lines of both pipes, after everything else" {
  with_tool(() => {
    script(
      "db",
      [
        :stdout("starting\n"),
        :sleep(500ms),
        :stdout("connecting\n"),
        :sleep(500ms),
        :stderr("refused\n"),
      ],
      code: 4,
    )
    script("web", [:sleep(2s), :stdout("up\n")])
    expect run_command("--recap 2 db web") == CommandResult {
      exit_code: 1,
      stdout: "db  | starting\ndb  | connecting\ndb  ! refused\ndb  * exited with 4\n"
        + "web | up\nweb * exited with 0\n"
        + "db  * recap: exited with 4\ndb  | connecting\ndb  ! refused\n",
    }
  })
}

test "recaps come in the commands' order, and only for those that failed or couldn't start" {
  with_tool(() => {
    script("a", [:sleep(2s), :stdout("late\n")], code: 2)
    script("b", [:sleep(1s), :stderr("a warning\n")])
    Exec.open_terminal.answer_next(:failed(:denied))
    expect run_command("--recap 100 --tty --pipes a --pipes b a b c") == CommandResult {
      exit_code: 1,
      stdout: "c * couldn't start: access is denied\nb ! a warning\nb * exited with 0\n"
        + "a | late\na * exited with 2\n"
        + "a * recap: exited with 2\na | late\nc * recap: couldn't start: access is denied\n",
    }
  })
}

test "a recap's line has the color that an earlier line set" {
  with_tool(() => {
    script("a", [:stdout("\u{1b}[31mred\n"), :sleep(500ms), :stdout("still\n")], code: 1)
    (line, note) = ("^0;36ma |^0m ^0;31m", "^0;36ma *^0m")
    expect run_command("--color always --recap 1 a").stdout.replace("\u{1b}[", "^")
      == "{line}red^0m\n{line}still^0m\n{note} exited with 1\n"
        + "{note} recap: exited with 1\n{line}still^0m\n"
  })
}

test "after a stop, only a command that had failed before it has a recap" {
  with_tool(() => {
    script("a", [:stderr("broke\n")], code: 3)
    script("b", [:sleep(1s), :stdout("up\n"), :sleep(5s)])
    process = start_command("--recap 5 a b")
    wait(1.5s)
    process.signal(:term)
    expect process.wait_for_exit(1s) == 143
    expect process.stdout()
      == "a ! broke\na * exited with 3\nb | up\nb * ended by SIGTERM\n"
        + "a * recap: exited with 3\na ! broke\n"
  })
}

test "a recap that isn't of 1 to 100 lines is refused before any log is touched" {
  with_tool(() => {
    script("a", [:stdout("hello\n")])
    expect run_command("a").exit_code == 0
    result = run_command("--recap {each("0", "101", "-1", "1.5", "1e1", "all", "''")} a")
    expect result.exit_code == 2 and result.stdout == "" and result.stderr.contains("recap")
    expect read_file("braid-logs/a.out.log") == "hello\n"
  })
}

test "a recap leaves out a ~ row whose line went on, and ends with the line that didn't" {
  with_tool(() => {
    steps: List<ScriptStep> = [
      :stdout("one\ntwo\nStarting"),
      :sleep(1s),
      :stdout(" done\n"),
      :sleep(500ms),
      :stderr("no space"),
      :sleep(1s),
    ]
    script("a", steps, code: 1)
    expect run_command("--recap 3 a").stdout
      == "a | one\na | two\na ~ Starting\na | Starting done\na ~ no space\na * exited with 1\n"
        + "a * recap: exited with 1\na | two\na | Starting done\na ~ no space\n"
  })
}

// The rows of the only command's recap, without its note.
fn recap_after(steps: List<ScriptStep>, count: Int) -> Text {
  script("a", steps, code: 1)
  (_, recap) = run_command("--recap {count} a").stdout.cut_text("a * recap: exited with 1\n")
  recap else panic("it failed")
}

test "a recap that would begin inside a trace begins at its first line" {
  java = """
    Exception in thread "main" IllegalStateException: no config
        at Boom.load(Boom:9)
        at Boom.main(Boom:3)
    Caused by: IOException: no such file
        at Boom.read(Boom:14)
        at Boom.load(Boom:7)
        ... 1 more

    """
  node =
    "Error: port 3000 is taken\n    at listen (app:8:9)\n    at main (app:2:1)\n\nRuntime v22\n"
  python = """
    Traceback (most recent call last):
      File "app", line 4, in <module>
        load()
      File "app", line 2, in load
    ValueError: bad row

    """
  (count, trace) =
    each((2, java), (3, node), (3, python), (1, long_traces()[0]), (1, long_traces()[1]))

  with_tool(() => {
    expect recap_after([:stderr("starting\n{trace}")], count) == error_rows("a", trace)
  })
}

test "a recap doesn't reach back for lines that only their timing joins" {
  with_tool(() => {
    written = "Error: retrying\n    at fetch (app:5:1)\none\ntwo\nthree\nfour\n"
    expect recap_after([:stdout(written)], 3) == "a | two\na | three\na | four\n"
  })
}
