import ./helpers { frames_after }

const names: List<Name> = ["a", "b", "c"]

fn new_screen() -> Screen { Screen.new(names, Options { wait: 200ms }) }

fn Screen.after(edit self, elapsed: Duration) -> Text { frames_after(edit self, elapsed).join("") }

test "another job's lines don't come between a trace's" {
  var screen = new_screen(), shown = ""
  for line in ["Error\n", "  at f\n", "  at g\n"] {
    screen.push(0, :error, line)
    screen.push(0, :output, "busy\n")
    screen.push(1, :output, "tick\n")
    shown.add(screen.after(100ms))
  }

  shown.add(screen.after(1s))
  expect shown.contains("a ! Error\na !   at f\na !   at g\n")
  expect shown.count("b | tick\n") == 3 and shown.count("a | busy\n") == 3
}

test "a job's two pipes are shown in the order that they were read" {
  var screen = new_screen()
  screen.push(0, :output, "first\n")
  expect screen.after(10ms) == ""
  screen.push(0, :error, "second\nthird\n")
  expect screen.after(10ms) == ""
  expect screen.time_until_due() == 180ms
  expect screen.after(1s) == "a | first\na ! second\na ! third\n"
  expect screen.time_until_due() is none
}

test "a flood on one pipe doesn't pile up behind the other" {
  var screen = new_screen()
  screen.push(0, :output, "held\n")
  expect screen.after(1ms) == ""
  screen.push(0, :error, "x\n".repeat(50_000))
  expect screen.after(1ms).size > 200_000
}

test "a line keeps its place behind a large trace, but only for its own wait" {
  trace = "  at f\n".repeat(1000)
  var screen = new_screen()
  screen.push(0, :error, trace)
  expect screen.after(10ms) == ""
  screen.push(0, :output, "last\n")
  screen.close(0, :output)
  expect screen.after(10ms) == ""

  var ended = copy screen
  ended.close(0, :error)
  expect ended.after(0s) == "a !   at f\n".repeat(1000) + "a | last\n"

  expect screen.after(100ms) == ""
  screen.push(0, :error, trace)
  expect screen.after(10ms) == "" and screen.time_until_due() == 80ms
  expect screen.after(80ms) == "a | last\n"
}

test "a job that isn't being read isn't taken to have gone quiet" {
  var screen = new_screen()
  screen.push(0, :output, "x\n".repeat(20_000) + "Error\n  at")
  screen.catch_up()
  expect not screen.has_room(0, :output)
  expect screen.has_room(0, :error) and screen.has_room(1, :output)

  // The run is parted at each 8 KiB, which is 1,366 rows, and the rest of it is held with the
  // trace.
  expect screen.after(1h) == "a | x\n".repeat(14 * 1366)
  screen.push(0, :output, " f\n")
  expect screen.after(1s) == "a | x\n".repeat(20_000 - 14 * 1366) + "a | Error\na |   at f\n"
}

test "a report isn't parted because the runner was slow to read its rest" {
  var screen = new_screen()
  screen.push(0, :error, "panic\n")
  screen.push(1, :output, "tick\n")
  expect screen.after(0s) == ""
  screen.pass_time(50ms)
  screen.push(0, :error, "reason\n")
  expect screen.after(0s) == ""
  expect screen.after(150ms) == "b | tick\n"
  expect screen.after(50ms) == "a ! panic\na ! reason\n"
}

test "an error doesn't wait for a steady stream of indented lines on the other pipe" {
  var screen = new_screen(), shown = ""
  for round in 0..=41 {
    screen.push(0, :output, "  compiling\n")
    if round == 1 { screen.push(0, :error, "ERROR\n") }
    shown.add(screen.after(0s))
    screen.pass_time(5ms)
  }

  expect shown == "a ! ERROR\n"
}

test "a color is remembered for its own job" {
  var screen = Screen.new(names, Options { wait: 200ms, has_colors: true })
  screen.push(0, :output, "\u{1b}[31mred\n")
  screen.push(1, :output, "plain\n")
  expect screen.after(1s).ends_with("b |\u{1b}[0m plain\n")
  screen.push(0, :output, "still\n")
  expect screen.after(1s) == "\u{1b}[0;36ma |\u{1b}[0m \u{1b}[0;31mstill\u{1b}[0m\n"
}

// Each job writes only its own digit, so a row shows whose text it holds.
type Piece = digit | indent | newline | redraw | color
type Job = Size where it < 3
type Step = write(Job, Source, List<Piece>) | wait(u8) | show

// The plain model: the finished rows of one pipe, which don't depend on any timing.
fn finished_rows(job: Job, source: Source, steps: [Step]) -> List<Text> {
  var done = List<Text>(), line = "", is_redrawn = false
  for step in steps {
    :write(writer, pipe, pieces) = step else continue
    if writer != job or pipe != source { continue }
    for piece in pieces {
      if piece is :digit | :indent and replace(edit is_redrawn, false) { line = "" }
      match piece {
        :digit => line.add("{job}")
        :indent => line.add(" ")
        :redraw => is_redrawn = true
        :color => {}
        :newline => {
          done.push(prefix(job, source) + if line.is_empty() { "" } else { " {line}" })
          line = ""
        }
      }
    }
  }

  done
}

fn prefix(job: Job, source: Source) -> Text {
  "{names[job]} {if source is :output { "|" } else { "!" }}"
}

fn Piece.text(self, job: Job) -> Text {
  match self {
    :digit => "{job}"
    :indent => " "
    :newline => "\n"
    :redraw => "\r"
    :color => "\u{1b}[31m"
  }
}

// Returns what's shown in that step.
fn Screen.play(edit self, step: Step) -> Text {
  var shown = ""
  match step {
    :write(job, source, pieces) => for piece in pieces { @push(job, source, piece.text(job)) }
    :wait(ticks) => @pass_time(10ms * Int(ticks))
    :show => shown = @next_frame() else ""
  }

  @catch_up()
  shown
}

test "whatever the timing, each line is shown once, in order, under its own name" (
  steps: List<Step>,
) {
  var screen = new_screen(), shown = ""
  for step in steps {
    shown.add(screen.play(step))
    if screen.time_until_due() is some(left) { expect 0s < left <= 1s }
  }

  shown.add(screen.after(1s))
  for job in 0..3 {
    for source in Source.all {
      expect shown.lines().filter(row => row.starts_with(prefix(job, source))).map(row => "{row}")
        == finished_rows(job, source, steps)
    }
  }

  for row in shown.lines() {
    job = names.find_where(name => row.starts_with("{name} ")) else panic("a row has no name")
    expect row[3..].replace("{job}", "").is_blank()
  }
}

// A flood repeats its text without end.
table Flood | text: Str                            | ends_its_lines: Bool {
  plain     | "a flood of lines\n"                 | true
  traces    | "Oops\n  at first\n  at last\n"      | true
  indented  | "  at a frame of an endless trace\n" | true
  endless   | "x"                                  | false
  redrawn   | "\rworking"                          | false
}

table Speed | bytes_per_tick: Int {
  stuck     | 0
  slow      | 500
  fast      | 50_000
}

type Speech = line | unfinished | progress_bar

const tick = 10ms
const read_bytes = 4000

// Plays the runner's part while job a floods one pipe, on a screen of the given speed.
type Flooded {
  screen: Screen,
  flood: Flood,
  source: Source,
  speed: Speed,
  bytes_read: Int = 0,
  allowance: Int = 0,
  other_pipe: Text = "",
  frames: List<Text> = [],
}

fn Flooded.run_round(edit self) {
  @screen.pass_time(tick)
  if @screen.has_room(0, @source) {
    text = @flood.text.repeat(read_bytes / @flood.text.size + 2)
    @screen.push(0, @source, text.bytes[@bytes_read % @flood.text.size..][..read_bytes])
    @bytes_read += read_bytes
  }

  other = @source.other()
  if @screen.has_room(0, other) { @screen.push(0, other, replace(edit @other_pipe, "")) }

  @screen.catch_up()
  @allowance = min(@allowance, 0) + @speed.bytes_per_tick
  while @allowance > 0 and @screen.next_frame() is some(frame) {
    @allowance -= frame.size
    @frames.push(frame)
  }
}

// Whether this row has been shown, or would be with no more time and no more reading.
fn Flooded.is_in_line(self, row: Str) -> Bool {
  if @frames.any(frame => frame.contains(row)) { return true }
  var screen = copy @screen
  while screen.next_frame() is some(frame) {
    if frame.contains(row) { return true }
  }

  false
}

test "whatever floods one pipe, the other is in line for the screen after its usual wait" (
  flood: Flood,
  source: Source,
  speed: Speed,
  speech: Speech,
  is_terminal: Bool,
  head_start: u8,
) {
  set_time_limit(120s)
  window: Window? = if is_terminal { Window { columns: 80, rows: 24 } } else { none }
  screen = Screen.new(names, Options { wait: 200ms, window })
  var flooded = Flooded { screen, flood, source, speed }
  for _ in 0..head_start % 100 { flooded.run_round() }

  if speech is :progress_bar {
    // It's first read in round 0, so its rows are due 200 ms and 1.2 s after that.
    for round in 0..=120 {
      flooded.other_pipe.add("\rdone: {round}")
      flooded.run_round()
      if round == 20 { expect flooded.is_in_line("a ~ done: 20\n") }
    }

    // A terminal's footer is redrawn after each wait.
    recent = if is_terminal { List.filled_by(21, index => 100 + index) } else { [120] }
    expect recent.any(round => flooded.is_in_line("a ~ done: {round}\n"))
  } else {
    flooded.other_pipe = if speech is :line { "ERROR\n" } else { "ERROR" }
    for _ in 0..=20 { flooded.run_round() }
    start = if speech is :line { prefix(0, source.other()) } else { "a ~" }
    expect flooded.is_in_line("{start} ERROR\n")
  }

  // The flood's next bytes were always there to be read, so nothing of it was cut short.
  if flood.ends_its_lines {
    while flooded.screen.next_frame() is some(frame) { flooded.frames.push(frame) }
    for frame in flooded.frames {
      expect frame.count("a ~") == frame.count("a ~ ERROR") + frame.count("a ~ done")
      expect frame.count("Oops") == frame.count("at last")
    }
  }
}

// The plain model: the text of one pipe's last line, which has no newline.
fn unended_text(job: Job, source: Source, steps: [Step]) -> Text {
  last_row = finished_rows(job, source, steps + [:write(job, source, [:newline])]).last()
  (last_row else panic("a newline ends a row"))[3..]
}

// `above` has the earlier rows of its trace.
data TracedRow { text: Text, above: Text }

// One pipe's rows. A blank or indented one is in a trace if it was kept with the row above it.
fn traced_rows(job: Job, source: Source, steps: [Step]) -> List<TracedRow> {
  var stream = copy new_screen().feeds[job].stream(source), now = 0s
  for step in steps {
    if step is :write(writer, pipe, pieces) and writer == job and pipe == source {
      for piece in pieces { stream.push(piece.text(job), now) }
    }

    if step is :wait(ticks) { now += 10ms * Int(ticks) }
    stream.catch_up(now)
  }

  stream.close(now)
  var traced = List<TracedRow>()
  while stream.next_block() is some(block) {
    var above = ""
    for row in block.text.lines() {
      if row.size > 4 and row[4] != ' ' { above = "" }
      traced.push(TracedRow { text: "{row}\n", above })
      above.add("{row}\n")
    }
  }

  traced
}

test "whatever the timing, a recap has its last lines from their trace's start, and changes nothing else" (
  steps: List<Step>,
  failures: [Bool; 3],
) {
  count = each(1, 3, 100)
  var screen = Screen.new(names, Options { wait: 200ms, recap_lines: count })
  var without = new_screen()
  shown = screen.play_to_the_end(steps, failures)
  expect without.play_to_the_end(steps, failures) == shown and without.next_recap() is none

  for job in 0..3 {
    if not failures[job] { continue }
    traced = Source.all.map(source => traced_rows(job, source, steps))
    var finished = traced.map(own => own.filter(row => row.text[2] != '~'))
    var lines = List<TracedRow>()
    for row in shown.lines() {
      pipe = Source.all.find_where(source => row.starts_with(prefix(job, source))) else continue
      lines.push(TracedRow { text: "{row}\n", above: finished[pipe].remove(0).above })
    }

    for pipe, source in [Source.output, Source.error] {
      text = unended_text(job, source, steps)
      if text.is_blank() { continue }
      lines.push(TracedRow {
        text: "{names[job]} ~{text}\n",
        above: traced[pipe].last()?.above else "",
      })
    }

    last = lines.last_items(count)
    rows = (last.first()?.above else "") + last.map(row => row.text).join("")
    expect screen.next_recap() == "{names[job]} * recap: ended\n{rows}"
  }

  expect screen.next_recap() is none
}

// The last job ends first.
fn Screen.play_to_the_end(edit self, steps: [Step], failures: [Bool]) -> Text {
  var shown = ""
  for step in steps { shown.add(@play(step)) }
  for job in reverse 0..3 {
    for source in Source.all { @close(job, source) }
    @notice(job, "ended")
    if failures[job] { @note_failure(job, "ended") }
  }

  shown + @after(0s)
}
