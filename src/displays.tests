import ./helpers { escaped, new_stream }
import ./streams { Stream }

// The rows that are released by then, each without its name.
fn rows_at(edit stream: Stream, now: Duration) -> List<Text> {
  while stream.due() is some(due) and due <= now { stream.catch_up(due) }
  var text = ""
  while stream.next_block() is some(block) { text.add(block.text) }
  text.lines().map(row => "{row[2..]}")
}

fn shown(text: Str) -> Text {
  var stream = new_stream(1h)
  stream.push(escaped(text), 0s)
  stream.close(0s)
  rows_at(edit stream, 0s).join(" ")
}

test shown {
  "x0\ny0\n^2A^Kx1\n^Ky1\n^2A^Kx2\n^Ky2\ndone\n" => "| x0 | y0 | x2 | y2 | done"
  "a\nb\n^9Ac\n"                                 => "| a | b | c"
  "a\nb\n^2A\n\nc\n"                             => "| a | b | c"
  "a\nb\n^2A^2K^9Bc\n"                           => "| a | b | | c"
  "a\nb\nc^2FA^Ed"                               => "| a | b | A ~ d ~ c"
  "a\n^Aone\nxy^A!\n"                            => "| a | on! ~ xy"
  "a\n\nb\n^3A^JA\n\nB\n"                        => "| a | | b | A | | B"
  "a\nb\nc^2F^J"                                 => "| a | b"
  "a\nb\nc^s^2FA^ud\n"                           => "| a | b | A | cd"
  "^sa\nb\n^u^H^2J^1J\u{1b}Mc\n"                 => "| a | b | c"
}

test "what's written above a display is kept, and its versions aren't" {
  first = "running one\n0 passed\n^1A^2K^1A^2KFAIL one\n  at line 3\nrunning two\n0 passed\n"
  expect shown("{first}^2F^Jok two\nrunning three\n1 passed\n^2F^J2 passed, 1 failed\n")
    == "| running one | 0 passed | FAIL one |   at line 3 | ok two | 2 passed, 1 failed"
}

test "the oldest live lines are finished when there's too much in them" {
  (a, b) = ("a".repeat(32_768), "b".repeat(32_768))
  expect shown("^A{a}\n{b}\n^2Fc\n") == "| c ~ {b}"
  expect shown("^A{a}\n{b}b\n^2Fc\n") == "| {a} | c ~ {b}b"
  expect shown("\n{b}b^F{a}^Fc\n") == "| | {a} | c ~ {b}b"
  expect shown("^Aone\n{a}{b}c\n") == "| one + {a}{b} | c"
}

test "a live line is shown after the wait, and finished 2 seconds after the last move up" {
  var stream = new_stream(200ms)
  stream.push(escaped("one\ntwo\nthree\n"), 0s)
  expect rows_at(edit stream, 1s) == ["| one", "| two", "| three"]
  stream.push(escaped("^2A^2KTWO\r^2B"), 1s)
  expect rows_at(edit stream, 1199ms) == []
  expect rows_at(edit stream, 1200ms) == ["~ TWO"]
  expect rows_at(edit stream, 3199ms) == []
  expect rows_at(edit stream, 3200ms) == ["| TWO"]
  stream.push(escaped("four\n"), 4s)
  expect rows_at(edit stream, 4200ms) == ["| four"]
  expect stream.due() is none
}

test "the 2 seconds don't run while the pipe isn't read" {
  var stream = new_stream(200ms)
  stream.push(escaped("^Aone\n"), 0s)
  stream.skip_time(1h)
  expect rows_at(edit stream, 1h + 2s) == ["~ one"]
}

test "a live line gets a row each second if it keeps changing, and a new one doesn't wait for that" {
  var stream = new_stream(200ms), seen = List<Text>()
  for tick in 0..=25 {
    stream.push(escaped("^9F^Jtitle\n{tick}\n{if tick >= 5 { "new\n" } else { "" }}"), 100ms * tick)
    seen.append(rows_at(edit stream, 100ms * tick))
  }

  expect seen == ["~ title", "~ 2", "~ new", "~ 12", "~ 22"]
}

test "a last line is shown again at the close only if a finished one has come after it" {
  (ending, rest) = each(("", "| x ~ y"), ("^A", ""))
  var stream = new_stream(200ms)
  stream.push(escaped("^Ax\ny{ending}"), 0s)
  expect rows_at(edit stream, 1s) == ["~ x", "~ y"]
  stream.close(1s)
  expect rows_at(edit stream, 1s).join(" ") == rest
}

test "a trace that's written slowly above a display stays whole, and the display is still shown" {
  var stream = new_stream(200ms), seen = List<Text>()
  trace = ["Error"] + List.filled(10, "  at f")
  for tick, line in trace + ["next", "last"] {
    stream.push(escaped("^9F^J{line}\n{"busy\n".repeat(9)}"), 100ms * tick)
    seen.append(rows_at(edit stream, 100ms * tick))
    if tick == 4 { expect seen.has("~ busy") }
  }

  expect seen.join("").contains(trace.map(line => "| {line}").join(""))
}

table Distance | lines: Size {
  one          | 1
  two          | 2
  five         | 5
  most         | 99
  too_far      | 102
}

type Step =
  | print
  | erase
  | erase_below
  | newline
  | lines(Distance)
  | up(Distance)
  | down(Distance)
  | second

// The plain model, from the rules' words. It has every line so far, with none for a finished one.
type Model {
  lines: List<Text?> = [""],
  cursor: Size = 0,
  seconds_since_up: Int = 2,
  is_first_newline: Bool = false,
  rows: List<Text> = [],
}

fn Model.finish_above(edit self, end: Int) {
  for at in 0..end {
    if @lines[at].take() is some(text) { @rows.push("| {text}".trim_end()) }
  }
}

fn Model.play(edit self, step: Step, text: Str) {
  match step {
    :print => @lines[@cursor] = text
    :erase => @lines[@cursor] = ""
    :erase_below => for at in @cursor..@lines.size { @lines[at] = "" }
    :newline => {
      if replace(edit @is_first_newline, false) { @finish_above(@cursor) }
      @cursor += 1
      if @cursor == @lines.size { @lines.push("") }
    }
    :lines(count) => for _ in 0..count.lines {
      @play(:print, text)
      @play(:newline, text)
    }
    :up(distance) => {
      @cursor = max(@cursor - distance.lines, max(@lines.size - 101, 0))
      @seconds_since_up = 0
      @is_first_newline = true
    }
    :down(distance) => @cursor = min(@cursor + distance.lines, @lines.size - 1)
    :second => @seconds_since_up += 1
  }

  @finish_above(if @seconds_since_up >= 2 { @cursor } else { @lines.size - 101 })
}

fn Step.text(self, text: Str) -> Text {
  match self {
    :print => "\r{text}"
    :erase => "^2K"
    :erase_below => "\r^J"
    :newline => "\n"
    :lines(count) => "\r{text}\n".repeat(count.lines)
    :up(distance) => "^{distance.lines}A"
    :down(distance) => "^{distance.lines}B"
    :second => ""
  }
}

test "however a stream moves, its lines end as in a plain model" (steps: List<Step>) {
  var stream = new_stream(1h), model = Model {}, now = 0s
  for at, step in steps {
    if step is :second { now += 1s }
    stream.push(escaped(step.text("{at}")), now)
    stream.catch_up(now)
    model.play(step, "{at}")
  }

  stream.close(now)
  model.finish_above(model.cursor)
  rest = model.lines.filter_map(line => line).filter(text => not text.is_empty())
  expect rows_at(edit stream, now) == model.rows + rest.map(text => "~ {text}")
}

test "whatever is shown meanwhile, the finished lines are the same, and no live line is left unseen" (
  steps: List<Step>,
) {
  var stream = new_stream(200ms), model = Model {}, now = 0s, seen = List<Text>()
  for at, step in steps {
    stream.push(escaped(step.text("{at}")), now)
    model.play(step, "{at}")
    if step is not :second { continue }
    now += 1s
    seen.append(rows_at(edit stream, now))
    for text in model.lines.filter_map(line => line) {
      expect text.is_empty() or seen.has("~ {text}")
    }
  }

  stream.close(now)
  model.finish_above(model.cursor)
  expect (seen + rows_at(edit stream, now)).filter(row => row.starts_with("|")) == model.rows
}
