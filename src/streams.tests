fn new_stream() -> Stream { Stream.new(rows.labels(["a"], false)[0], :output, 200ms) }

fn Stream.blocks_at(edit self, now: Duration) -> List<Text> {
  @catch_up(now)
  var texts = List<Text>()
  while @next_block() is some(block) { texts.push(block.text) }
  texts
}

test "a line waits briefly for its continuations" {
  var stream = new_stream()
  stream.push("one\nError\n", 0ms)
  expect stream.blocks_at(199ms) == ["a | one\n"]
  stream.push("  at f\n", 199ms)
  expect stream.blocks_at(398ms) == []
  expect stream.blocks_at(399ms) == ["a | Error\na |   at f\n"]
  expect stream.due() is none
}

test "a trickle of indented lines isn't held forever" {
  var stream = new_stream()
  for tick in 0..20 {
    stream.push(" x\n", 100ms * tick)
    expect stream.blocks_at(100ms * tick) == []
  }

  expect stream.blocks_at(2s) == ["a |  x\n".repeat(20)]
}

test "a flood of indented lines is cut into blocks, and none is lost" {
  var stream = new_stream()
  stream.push(" {"x".repeat(94)}\n".repeat(6000), 0ms)
  expect stream.blocks_at(1s).map(text => text.size) == [262_100, 262_100, 75_800]
}

test "an endless line is cut, and a line that just fits isn't" {
  var stream = new_stream()
  full = "x".repeat(65_536)
  stream.push("{full}\n{full}y\n", 0ms)
  expect stream.blocks_at(1s) == ["a | {full}\n", "a + {full}\n", "a | y\n"]
}

test "closing releases everything, and marks a last line that has no end" {
  var stream = new_stream()
  stream.push("one\r\ntwo", 0ms)
  stream.close(0ms)
  expect stream.blocks_at(0ms) == ["a | one\n", "a ~ two\n"]
}
