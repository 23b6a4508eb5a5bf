import extra/tui
import ./commands { Name }
import ./helpers { cells_of, frames_after }
import ./screen { Screen }
import ./sources { Source }

// Lays out `count` copies of a line.
fn laid_out(text: Str, count: Size, columns: Int, height: Int) -> Text {
  labels = rows.labels(["a"], false)
  lines: List<List<Cell>> = [cells_of(text)]
  var unfinished = List<Unfinished>()
  for _ in 0..count { unfinished.push(Unfinished { label: labels[0], lines }) }
  layout(unfinished, Window { columns, rows: height }).join("")
}

test laid_out {
  "abcdef", 1, 8, 24 => "a ~ abcd\na ~ ef\n"
  "日本語", 1, 9, 24 => "a ~ 日本\na ~ 語\n"
  "abcdef", 1, 1, 4  => "a ~ a\na ~ b\n"
  "abcdef", 2, 8, 4  => "a ~ abcd\na ~ abcd\n"
  "ab", 5, 8, 4      => "a ~ ab\na ~ ab\n(3 more unfinished lines)\n"
  "ab", 0, 8, 4      => ""
}

test "nothing is written when nothing has changed" {
  var footer = Footer.new()
  expect footer.frame("done\n", []) == "done\n"
  expect footer.frame("", ["half\n"]).contains("half\n")
  expect footer.frame("", ["half\n"]) == ""
  expect footer.frame("", []) == erase_below
}

test "the footer is never erased downward from its first cell" {
  var footer = Footer.new()
  _ = footer.frame("", ["half\n"])
  expect footer.frame("done\n", []) == "\r\u{1b}[K \u{1b}[J\rdone\n"
}

// The rest plays commands on a terminal of its own, and checks all that it shows or has scrolled
// off.

table Piece | text: Str {
  letter    | "x"
  wide      | "日"
  accented  | "e\u{301}"
  long      | "0123456789日本語abcdefghij"
}

type Job = Size where it < 3
data Shape { columns: u8, rows: u8 }

type Step =
  | print(Job, Source, Piece)
  | redraw(Job, Source, Piece)
  | erase(Job, Source)
  | color(Job, Source)
  | end_line(Job, Source)
  | wait(u8)
  | show
  | resize(Shape)
  | settle

const names: List<Name> = ["a", "b", "c"]

// `unshown` has the pipe's finished rows that haven't been seen on the terminal yet.
data Pipe { name: Text, mark: Text, line: Text = "", unshown: Deque<Text> = Deque() }

// `finished` has the finished rows that have been seen, which have to stay for good.
type Session { screen: Screen, pane: tui.Pane, pipes: List<Pipe>, finished: List<Text> = [] }

// A terminal of one column can't show a wide character at all.
fn Shape.window(self) -> Window { Window { columns: 2 + @columns % 24, rows: 1 + @rows % 8 } }

fn Session.new(window: Window) -> Session {
  Session {
    screen: Screen.new(names, screen.Options { wait: 200ms, has_colors: true, window }),
    pane: tui.Pane.new(window.columns, window.rows, 100_000),
    pipes: names.flat_map(name => [Pipe { name, mark: "|" }, Pipe { name, mark: "!" }]),
  }
}

fn Session.write(edit self, job: Job, source: Source, bytes: Str, line: Str) {
  @screen.push(job, source, bytes)
  @pipes[2 * job + Int(source)].line = line
}

fn Session.line(self, job: Job, source: Source) -> Text { @pipes[2 * job + Int(source)].line }

fn Session.play(edit self, step: Step) {
  match step {
    :print(job, source, piece) => @write(job, source, piece.text, @line(job, source) + piece.text)
    :redraw(job, source, piece) => @write(job, source, "\r{piece.text}", piece.text)
    :erase(job, source) => @write(job, source, "\r\u{1b}[K", "")
    :color(job, source) => @screen.push(job, source, "\u{1b}[31m")
    :end_line(job, source) => {
      edit pipe = @pipes[2 * job + Int(source)]
      pipe.unshown.push_back("{pipe.name} {pipe.mark} {pipe.line}".trim_end())
      @write(job, source, "\n", "")
    }
    :wait(ticks) => @screen.pass_time(10ms * Int(ticks))
    :show => if @screen.next_frame() is some(frame) { @show(frame) }
    :resize(size) => {
      window = size.window()
      @pane.resize(window.columns, window.rows)
      @screen.resize(window)
    }
    :settle => @settle()
  }

  @screen.catch_up()
}

// The terminal's lines, from the first that scrolled off. One that it wrapped counts as one.
fn Session.lines(self) -> List<Text> {
  var text = ""
  for number in @pane.lines_scrolled - @pane.scrollback_size()..@pane.lines_scrolled + @pane.rows {
    for run in @pane.row(number) { text.add(run.text) }
  }

  text.trim_end().lines().map(line => "{line.trim_end()}")
}

// Writes one frame. No finished row may be erased, changed or moved by it.
fn Session.show(edit self, frame: Str) {
  _ = @pane.push(frame.replace("\n", "\r\n"))
  lines = @lines()
  expect lines.first_items(@finished.size) == @finished
  for line in lines[@finished.size..] {
    at = @pipes.find_where(pipe => pipe.unshown.first() == line) else break
    _ = @pipes[at].unshown.pop_front()
    @finished.push(line)
  }
}

// What's on the terminal after this much time.
fn Session.after(edit self, elapsed: Duration) -> List<Text> {
  frames = frames_after(edit @screen, elapsed)
  for frame in frames { @show(frame) }
  @lines()
}

// After a quiet second, every finished row is there, with only the current unfinished lines below.
fn Session.settle(edit self) {
  lines = @after(1s)
  expect @pipes.all(pipe => pipe.unshown.is_empty())

  bottom = lines[@finished.size..]
  unfinished = @pipes.filter(pipe => not pipe.line.is_empty())
  height = max(@pane.rows - 1, 1)
  expect min(unfinished.size, height)
    <= bottom.size
    <= if unfinished.is_empty() { 0 } else { height }

  // The terminal cuts a row that has no room for a name, a mark and a wide character.
  if @pane.columns < 6 { return }
  shown = if unfinished.size > height { height - 1 } else { unfinished.size }
  var at = 0
  for pipe in unfinished[..shown] {
    var rest = pipe.line[..]
    for _ in 0..max(@pane.rows / 2 / unfinished.size, 1) {
      if rest.is_empty() { break }
      part = start_that_fits(rest, @pane.columns - 4)
      expect bottom.get(at) == "{pipe.name} ~ {part}"
      rest = rest[part.size..]
      at += 1
    }
  }

  expect bottom.size == at + if shown < unfinished.size { 1 } else { 0 }
  if shown < unfinished.size { expect bottom[at].starts_with("({unfinished.size - shown} ") }
}

fn start_that_fits(text: Str, columns: Int) -> Str {
  var used = 0, size = 0
  for char in text.chars {
    used += match char {
      '\u{301}' => 0
      '日' | '本' | '語' => 2
      else => 1
    }

    if used > columns { break }
    size += char.utf8_size()
  }

  text[..size]
}

fn play(size: Shape, steps: [Step]) {
  var session = Session.new(size.window())
  for step in steps { session.play(step) }
  session.settle()

  // Once every line has ended, nothing is left of the footer.
  for job in 0..3 {
    for source in Source.all { session.play(:end_line(job, source)) }
  }

  session.settle()
  expect session.lines() == session.finished
}

test "a redraw never erases a finished line or leaves a stale row" (
  size: Shape,
  steps: List<Step>,
) {
  play(size, steps)
}

test "a window of one row keeps no stale row" {
  play(Shape { columns: 20, rows: 0 }, [:print(0, :output, :letter), :settle])
}

test "rows that a resize cut or dropped are drawn again" {
  for (before, after) in [
    (Shape { columns: 0, rows: 7 }, Shape { columns: 20, rows: 7 }),
    (Shape { columns: 20, rows: 0 }, Shape { columns: 20, rows: 7 }),
    (Shape { columns: 20, rows: 7 }, Shape { columns: 20, rows: 2 }),
  ] {
    play(before, [:print(0, :output, :wide), :print(1, :error, :letter), :settle, :resize(after)])
  }
}

test "live lines are redrawn in place, and stay until their finished rows are shown" {
  var session = Session.new(Window { columns: 80, rows: 24 })
  session.screen.push(0, :output, "\u{1b}[Ax 1\ny 1\nz")
  expect session.after(200ms) == ["a ~ x 1", "a ~ y 1", "a ~ z"]
  session.screen.push(0, :output, "\u{1b}[2Fx 2\n\n")
  expect session.after(200ms) == ["a ~ x 2", "a ~ y 1", "a ~ z"]
  expect session.after(1800ms) == ["a ~ x 2", "a ~ y 1", "a ~ z"]
  expect session.after(200ms) == ["a | x 2", "a | y 1", "a ~ z"]
  session.screen.close(0, :output)
  expect session.after(0s) == ["a | x 2", "a | y 1", "a ~ z"]
}

test "a display stays in view while lines are written above it faster than the wait" {
  var session = Session.new(Window { columns: 80, rows: 24 })
  for tick in 0..40 {
    session.screen.push(0, :output, "\u{1b}[F\u{1b}[Jbuilt {tick}\nbusy\n")
    last = session.after(50ms).last()
    if tick >= 7 { expect last == "a ~ busy" }
  }
}

test "displays of any height leave another command's line its rows" (heights: [u8; 3], rows: u8) {
  var session = Session.new(Window { columns: 30, rows: 6 + rows % 30 })
  for at, height in heights {
    session.screen.push(at / 2, Source.all[at % 2], "\u{1b}[A" + "bar\n".repeat(1 + height % 100))
  }

  session.screen.push(2, :output, "x".repeat(1000))
  bottom = session.after(200ms)
  expect bottom.size < session.pane.rows
  expect bottom.count(row => row.starts_with("c ~ x")) == max(session.pane.rows / 8, 1)
  expect bottom.has("a ~ bar") and bottom.has("b ~ bar")
  hidden = heights.sum(height => 1 + Int(height) % 100) - bottom.count(row => row.ends_with("bar"))
  expect hidden == 0 or bottom.last() == "({hidden} more unfinished lines)"
}

test "in a window too low for both, it's the display that's only counted" {
  var session = Session.new(Window { columns: 30, rows: 3 })
  session.screen.push(0, :output, "\u{1b}[Ax\ny\n")
  session.screen.push(1, :output, "half")
  expect session.after(200ms) == ["b ~ half", "(2 more unfinished lines)"]
}
