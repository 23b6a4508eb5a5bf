import ./rows
import ./streams { Stream }

fn new_stream(wait: Duration) -> Stream {
  Stream.new(rows.labels(["a"], false)[0], :output, wait, :in_blocks)
}

// In these tests, ^ stands for ESC[.
fn write(edit stream: Stream, text: Str, now: Duration) {
  stream.push(text.replace("^", "\u{1b}["), now)
}

// The rows that are released by then, each without its name.
fn rows_at(edit stream: Stream, now: Duration) -> List<Text> {
  while stream.due() is some(due) and due <= now { stream.catch_up(due) }
  var text = ""
  while stream.next_block() is some(block) { text.add(block.text) }
  text.lines().map(row => "{row[2..]}")
}

fn shown(text: Str) -> Text {
  var stream = new_stream(1h)
  write(edit stream, text, 0s)
  stream.close(0s)
  rows_at(edit stream, 0s).join(" ")
}

test shown {
  "x0\ny0\n^2A^Kx1\n^Ky1\n^2A^Kx2\n^Ky2\ndone\n" => "| x0 | y0 | x2 | y2 | done"
  "a\nb\n^9Ac\n"                                 => "| a | b | c"
  "a\nb\n^2A\n\nc\n"                             => "| a | b | c"
  "a\nb\n^2A^2K^9Bc\n"                           => "| a | b | | c"
  "a\nb\nc^2FA^Ed"                               => "| a | b | A ~ d ~ c"
  "a\n^Aone\nxy^A!\n"                            => "| a | on! ~ xy"
  "a\n\nb\n^3A^JA\n\nB\n"                        => "| a | | b | A | | B"
  "a\nb\nc^2F^J"                                 => "| a | b"
  "a\nb\nc^s^2FA^ud\n"                           => "| a | b | A | cd"
  "^sa\nb\n^u^H^2J^1J\u{1b}Mc\n"                 => "| a | b | c"
}

test "what's written above a display is kept, and its versions aren't" {
  first = "running one\n0 passed\n^1A^2K^1A^2KFAIL one\n  at line 3\nrunning two\n0 passed\n"
  expect shown("{first}^2F^Jok two\nrunning three\n1 passed\n^2F^J2 passed, 1 failed\n")
    == "| running one | 0 passed | FAIL one |   at line 3 | ok two | 2 passed, 1 failed"
}

test "the oldest live lines are finished when there's too much in them" {
  (a, b) = ("a".repeat(32_768), "b".repeat(32_768))
  expect shown("^A{a}\n{b}\n^2Fc\n") == "| c ~ {b}"
  expect shown("^A{a}\n{b}b\n^2Fc\n") == "| {a} | c ~ {b}b"
  expect shown("\n{b}b^F{a}^Fc\n") == "| | {a} | c ~ {b}b"
  expect shown("^Aone\n{a}{b}c\n") == "| one + {a}{b} | c"
}

table Distance | lines: Size {
  one          | 1
  two          | 2
  five         | 5
  most         | 99
  too_far      | 102
}

type Step =
  | print
  | erase
  | erase_below
  | newline
  | lines(Distance)
  | up(Distance)
  | down(Distance)
  | second

// The plain model, from the rules' words. It has every line so far, with none for a finished one.
type Model {
  lines: List<Text?> = [""],
  cursor: Size = 0,
  seconds_since_up: Int = 2,
  is_first_newline: Bool = false,
  rows: List<Text> = [],
}

fn Model.finish_above(edit self, end: Int) {
  for at in 0..end {
    if @lines[at].take() is some(text) { @rows.push("| {text}".trim_end()) }
  }
}

fn Model.play(edit self, step: Step, text: Str) {
  match step {
    :print => @lines[@cursor] = text
    :erase => @lines[@cursor] = ""
    :erase_below => for at in @cursor..@lines.size { @lines[at] = "" }
    :newline => {
      if replace(edit @is_first_newline, false) { @finish_above(@cursor) }
      @cursor += 1
      if @cursor == @lines.size { @lines.push("") }
    }
    :lines(count) => for _ in 0..count.lines {
      @play(:print, text)
      @play(:newline, text)
    }
    :up(distance) => {
      @cursor = max(@cursor - distance.lines, max(@lines.size - 101, 0))
      @seconds_since_up = 0
      @is_first_newline = true
    }
    :down(distance) => @cursor = min(@cursor + distance.lines, @lines.size - 1)
    :second => @seconds_since_up += 1
  }

  @finish_above(if @seconds_since_up >= 2 { @cursor } else { @lines.size - 101 })
}

fn Step.text(self, text: Str) -> Text {
  match self {
    :print => "\r{text}"
    :erase => "^2K"
    :erase_below => "\r^J"
    :newline => "\n"
    :lines(count) => "\r{text}\n".repeat(count.lines)
    :up(distance) => "^{distance.lines}A"
    :down(distance) => "^{distance.lines}B"
    :second => ""
  }
}

test "however a stream moves, its lines end as in a plain model" (steps: List<Step>) {
  var stream = new_stream(1h), model = Model {}, now = 0s
  for at, step in steps {
    if step is :second { now += 1s }
    write(edit stream, step.text("{at}"), now)
    stream.catch_up(now)
    model.play(step, "{at}")
  }

  stream.close(now)
  model.finish_above(model.cursor)
  rest = model.lines.filter_map(line => line).filter(text => not text.is_empty())
  expect rows_at(edit stream, now) == model.rows + rest.map(text => "~ {text}")
}
