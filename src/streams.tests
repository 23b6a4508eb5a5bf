import ./helpers { escaped, new_stream }

fn Stream.blocks_at(edit self, now: Duration) -> List<Text> {
  @catch_up(now)
  var texts = List<Text>()
  while @next_block() is some(block) { texts.push(block.text) }
  texts
}

test "a line waits briefly for its continuations" {
  var stream = new_stream()
  stream.push("one\n", 0ms)
  expect stream.blocks_at(10ms) == []
  stream.push("Error\n", 11ms)
  expect stream.blocks_at(199ms) == ["a | one\n"]
  stream.push("  at f\n", 199ms)
  expect stream.blocks_at(398ms) == []
  expect stream.blocks_at(399ms) == ["a | Error\na |   at f\n"]
  expect stream.due() is none
}

test "a trickle of indented lines isn't held forever" {
  var stream = new_stream()
  for tick in 0..20 {
    stream.push(" x\n", 100ms * tick)
    expect stream.blocks_at(100ms * tick) == []
  }

  expect stream.blocks_at(2s) == ["a |  x\n".repeat(20)]
}

test "a flood of indented lines is cut into blocks, and none is lost" {
  var stream = new_stream()
  stream.push(" {"x".repeat(94)}\n".repeat(6000), 0ms)
  expect stream.blocks_at(1s).map(text => text.size) == [262_100, 262_100, 75_800]
}

test "an endless line is cut, and a line that just fits isn't" {
  var stream = new_stream()
  full = "x".repeat(65_536)
  stream.push("{full}\n{full}y\n", 0ms)
  expect stream.blocks_at(1s) == ["a | {full}\n", "a + {full}\n", "a | y\n"]
}

test "closing releases everything, and marks a last line that has no end" {
  var stream = new_stream()
  stream.push("one\r\ntwo", 0ms)
  stream.close(0ms)
  expect stream.blocks_at(0ms) == ["a | one\na ~ two\n"]
}

test "an unfinished line is shown after the wait, and again whole when it ends" {
  var stream = new_stream()
  stream.push("first\nCompiling", 0ms)
  stream.push("...", 150ms)
  expect stream.blocks_at(199ms) == []
  expect stream.blocks_at(200ms) == ["a | first\na ~ Compiling...\n"]
  expect stream.due() is none
  stream.push(" done\n", 5s)
  expect stream.blocks_at(6s) == ["a | Compiling... done\n"]
}

test "a line that ends within the wait is shown once" {
  var stream = new_stream()
  stream.push("10%\r50%", 0ms)
  expect stream.blocks_at(100ms) == []
  stream.push("\r100%\n", 150ms)
  expect stream.blocks_at(1h) == ["a | 100%\n"]
}

test "a progress bar gets a row each second" {
  var stream = new_stream(), shown = List<Text>()
  for tick in 0..=25 {
    stream.push("\r{tick * 4}%", 100ms * tick)
    shown.append(stream.blocks_at(100ms * tick))
  }

  stream.close(2.5s)
  shown.append(stream.blocks_at(2.5s))
  expect shown == ["a ~ 8%\n", "a ~ 48%\n", "a ~ 88%\n", "a ~ 100%\n"]
}

test "an unfinished line isn't shown if it's blank or unchanged" {
  var stream = new_stream()
  stream.push("  \u{1b}[0m", 0ms)
  expect stream.blocks_at(1s) == []
  stream.push("\rsame", 1s)
  expect stream.blocks_at(2s) == ["a ~ same\n"]
  stream.push("\rsame", 2s)
  expect stream.blocks_at(4s) == []
  stream.close(4s)
  expect stream.blocks_at(4s) == []
}

test "erasing counts as a change, even if it was only a space" {
  var stream = new_stream()
  stream.push(" x", 0s)
  expect stream.blocks_at(1s) == ["a ~  x\n"]
  stream.push(escaped("\r^1K"), 1s)
  expect stream.blocks_at(2s) == ["a ~  x\n"]
}

test "a long run is parted at 8 KiB, but not inside a trace" {
  var stream = new_stream()
  stream.push("xxx\n".repeat(1023) + "Err\n at\n at\nend\n", 0ms)
  expect stream.blocks_at(0ms) == ["a | xxx\n".repeat(1023) + "a | Err\na |  at\na |  at\n"]
  expect stream.blocks_at(200ms) == ["a | end\n"]
}

test "a report stays whole if its frames are slow to come" {
  var stream = new_stream()
  stream.push("panicked\nreason\nstack backtrace:\n", 0ms)
  expect stream.blocks_at(100ms) == []
  stream.push(" 0: f\nnote\n", 150ms)
  expect stream.blocks_at(349ms) == []
  expect stream.blocks_at(350ms).map(text => text.lines().size) == [5]
}

test "a report keeps a last line that has no end, unless that came after a pause" {
  is_closed = each(false, true)
  gap = each(10ms, 11ms)
  var stream = new_stream()
  stream.push("panicked\n", 0ms)
  stream.push("reason", gap)
  expect stream.blocks_at(100ms) == []
  if is_closed { stream.close(100ms) }
  shown = stream.blocks_at(200ms) + stream.blocks_at(200ms + gap)
  expect shown.join("") == "a | panicked\na ~ reason\n"
  expect shown.size == if gap == 10ms { 1 } else { 2 }
}

test "a trace keeps an indented last line that has no end" {
  var stream = new_stream()
  stream.push("Error\n", 0ms)
  expect stream.blocks_at(50ms) == []
  stream.push("  at f", 100ms)
  stream.close(100ms)
  expect stream.blocks_at(100ms) == ["a | Error\na ~   at f\n"]
}

test "a trace waits for a frame that has begun" {
  var stream = new_stream()
  stream.push("Error\n", 0ms)
  expect stream.blocks_at(100ms) == []
  stream.push("  at", 150ms)
  expect stream.blocks_at(269ms) == []
  stream.push(" f\n", 270ms)
  expect stream.blocks_at(1s) == ["a | Error\na |   at f\n"]
}

test "a line doesn't wait for a later one that has begun and doesn't continue it" {
  var stream = new_stream()
  stream.push("one\n", 0ms)
  expect stream.blocks_at(100ms) == []
  stream.push(each("two", "\r"), 150ms)
  expect stream.blocks_at(200ms) == ["a | one\n"]
}

test "runs that continuations chain together aren't held without end" {
  var stream = new_stream(), shown = List<Text>()
  for tick in 0..=4 {
    stream.push(" ok\nstep {tick}\n", 50ms * tick)
    shown.append(stream.blocks_at(50ms * tick + 10ms))
  }

  expect shown.map(text => text.lines().size) == [7]
}

table Gap  | time: Duration {
  at_once  | 0ms
  brief    | 3ms
  just_in  | 10ms
  just_out | 11ms
  pause    | 60ms
  long     | 150ms
  silence  | 250ms
}

table Kind | text: Str | copies: Size | is_continuation: Bool {
  plain    | "text"    | 1            | false
  wide     | "text"    | 200          | false
  indented | "  frame" | 1            | true
  blank    | ""        | 1            | true
}

table Count | lines: Size {
  one       | 1
  few       | 3
  many      | 40
}

// So many lines of a kind, each of which comes this long after the line before it.
data Passage { gap: Gap, kind: Kind, count: Count }

type Passages = List<Passage> where it.size <= 12

// What became of a line. `block` numbers the block that it was released in.
data Fate { kind: Kind, bytes: Int, arrived: Duration, block: Int = -1, released: Duration = 0s }

type Playback { stream: Stream, fates: List<Fate> = [], released_lines: Size = 0 }

fn Playback.collect(edit self, now: Duration) {
  for text in @stream.blocks_at(now) {
    first = @released_lines
    for row in text.lines() {
      edit fate = @fates[@released_lines]
      fate.bytes = row.size + 1
      fate.block = first
      fate.released = now
      @released_lines += 1
    }
  }
}

// Like the runner, this wakes whenever something is due.
fn Playback.wait_until(edit self, end: Duration) {
  while @stream.due() is some(due) and due < end { @collect(due) }
}

fn play(passages: [Passage]) -> List<Fate> {
  var playback = Playback { stream: new_stream() }, now = 0s
  for passage in passages {
    for _ in 0..passage.count.lines {
      now += passage.gap.time
      playback.wait_until(now)
      playback.fates.push(Fate { kind: passage.kind, bytes: 0, arrived: now })
      playback.stream.push("{passage.kind.text.repeat(passage.kind.copies)}\n", now)
      playback.collect(now)
    }
  }

  playback.wait_until(now + 1h)
  expect playback.released_lines == playback.fates.size
  playback.fates
}

test "lines are only parted where their text and their timing allow it" (passages: Passages) {
  fates = play(passages)
  var group_began = 0s
  for at, line in fates {
    if at == 0 {
      group_began = line.arrived
      continue
    }

    above = fates[at - 1]
    gap = line.arrived - above.arrived
    limit = group_began + 2s
    if line.kind.is_continuation
        and gap <= 200ms
        and above.arrived < limit
        and line.arrived <= limit {
      expect line.block == above.block
      continue
    }

    group_began = line.arrived
    if gap > 10ms {
      expect line.block != above.block and above.released <= line.arrived
    } else if line.block != above.block {
      run = fates[above.block..at]
      expect run.sum(fate => fate.bytes) >= 8192 or above.released - run[0].arrived >= 200ms
    }
  }
}

// Whatever came before, with any pause, and even if the report's first line is a blank one.
test "a short report that's written in one go is one block" (
  before: Passage,
  pause: u8,
  lines: List<(Bool, Kind)>,
) {
  var passages: List<Passage> = [before]
  for at, (is_late, kind) in lines.first_items(10) {
    gaps = [Gap.just_out, :pause, :long, :silence]
    gap = if at == 0 { gaps[pause % 4] } else if is_late { :just_in } else { :at_once }
    passages.push(Passage { gap, kind, count: :one })
  }

  report = play(passages)[before.count.lines..]
  expect report.all(line => line.block == report[0].block)
}

test "a steady talker is never held back for longer than the wait" (passages: Passages) {
  // It talks for over a tenth of a second, so it can't be taken for a short report.
  var talk: List<Passage> = [Passage { gap: :brief, kind: :plain, count: :many }]
  for passage in passages {
    kind = if passage.kind.is_continuation { :plain } else { passage.kind }
    gap = if passage.gap.time > 10ms { :brief } else { passage.gap }
    talk.push(Passage { ..passage, gap, kind })
  }

  expect play(talk).all(line => line.released - line.arrived <= 200ms)
}

type Pause = Int where 0 <= it < 200

// A frame that begins so many milliseconds after the last one, and is written in two parts.
data SlowFrame { pause: Pause, first_bytes: u8, pause_inside: Pause }

type SlowFrames = List<SlowFrame> where it.size <= 5

test "a trace with no silence of the wait is one block, wherever its writes end" (
  frames: SlowFrames,
  previews: Previews,
) {
  var stream = new_stream(previews: previews), now = 0s
  stream.push("Error\n", now)
  line = "  at f\n"
  for frame in frames {
    at = 1 + frame.first_bytes % line.size
    for (pause, part) in [(frame.pause, line[..at]), (frame.pause_inside, line[at..])] {
      if part.is_empty() { continue }
      now += 1ms * pause
      expect stream.blocks_at(now) == []
      stream.push(part, now)
    }
  }

  expect stream.blocks_at(now + 200ms) == ["a | Error\n" + "a |   at f\n".repeat(frames.size)]
}
