fn new_stream() -> Stream {
  Stream.new(rows.labels(["a"], false)[0], :output, 200ms, :in_blocks)
}

fn Stream.blocks_at(edit self, now: Duration) -> List<Text> {
  @catch_up(now)
  var texts = List<Text>()
  while @next_block() is some(block) { texts.push(block.text) }
  texts
}

test "a line waits briefly for its continuations" {
  var stream = new_stream()
  stream.push("one\nError\n", 0ms)
  expect stream.blocks_at(199ms) == ["a | one\n"]
  stream.push("  at f\n", 199ms)
  expect stream.blocks_at(398ms) == []
  expect stream.blocks_at(399ms) == ["a | Error\na |   at f\n"]
  expect stream.due() is none
}

test "a trickle of indented lines isn't held forever" {
  var stream = new_stream()
  for tick in 0..20 {
    stream.push(" x\n", 100ms * tick)
    expect stream.blocks_at(100ms * tick) == []
  }

  expect stream.blocks_at(2s) == ["a |  x\n".repeat(20)]
}

test "a flood of indented lines is cut into blocks, and none is lost" {
  var stream = new_stream()
  stream.push(" {"x".repeat(94)}\n".repeat(6000), 0ms)
  expect stream.blocks_at(1s).map(text => text.size) == [262_100, 262_100, 75_800]
}

test "an endless line is cut, and a line that just fits isn't" {
  var stream = new_stream()
  full = "x".repeat(65_536)
  stream.push("{full}\n{full}y\n", 0ms)
  expect stream.blocks_at(1s) == ["a | {full}\n", "a + {full}\n", "a | y\n"]
}

test "closing releases everything, and marks a last line that has no end" {
  var stream = new_stream()
  stream.push("one\r\ntwo", 0ms)
  stream.close(0ms)
  expect stream.blocks_at(0ms) == ["a | one\n", "a ~ two\n"]
}

test "an unfinished line is shown after the wait, and again whole when it ends" {
  var stream = new_stream()
  stream.push("first\nCompiling", 0ms)
  stream.push("...", 150ms)
  expect stream.blocks_at(199ms) == []
  expect stream.blocks_at(200ms) == ["a | first\n", "a ~ Compiling...\n"]
  expect stream.due() is none
  stream.push(" done\n", 5s)
  expect stream.blocks_at(6s) == ["a | Compiling... done\n"]
}

test "a line that ends within the wait is shown once" {
  var stream = new_stream()
  stream.push("10%\r50%", 0ms)
  expect stream.blocks_at(100ms) == []
  stream.push("\r100%\n", 150ms)
  expect stream.blocks_at(1h) == ["a | 100%\n"]
}

test "a progress bar gets a row each second" {
  var stream = new_stream(), shown = List<Text>()
  for tick in 0..=25 {
    stream.push("\r{tick * 4}%", 100ms * tick)
    shown.append(stream.blocks_at(100ms * tick))
  }

  stream.close(2.5s)
  shown.append(stream.blocks_at(2.5s))
  expect shown == ["a ~ 8%\n", "a ~ 48%\n", "a ~ 88%\n", "a ~ 100%\n"]
}

test "an unfinished line isn't shown if it's blank or unchanged" {
  var stream = new_stream()
  stream.push("  \u{1b}[0m", 0ms)
  expect stream.blocks_at(1s) == []
  stream.push("\rsame", 1s)
  expect stream.blocks_at(2s) == ["a ~ same\n"]
  stream.push("\rsame", 2s)
  expect stream.blocks_at(4s) == []
  stream.close(4s)
  expect stream.blocks_at(4s) == []
}
