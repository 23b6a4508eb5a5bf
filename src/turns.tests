fn Turns.drain(edit self) -> List<(Int, Int)> {
  var taken = List<(Int, Int)>()
  while @next() is some(turn) { taken.push((turn.job, turn.text.size)) }
  taken
}

test "a quiet job waits for one turn of each flood" {
  var turns = Turns.new(3)
  for _ in 0..20 {
    turns.add(0, :output, "x".repeat(1024))
    turns.add(1, :error, "y".repeat(1024))
  }

  turns.add(2, :output, "hi")
  expect turns.waiting_bytes(0, :output) == 20_480 and turns.waiting_bytes(0, :error) == 0
  expect turns.drain() == [(0, 8192), (1, 8192), (2, 2), (0, 8192), (1, 8192), (0, 4096), (1, 4096)]
  expect turns.line.is_empty() and turns.waiting_bytes(0, :output) == 0
}

test "a block longer than a turn isn't split" {
  var turns = Turns.new(2)
  turns.add(0, :output, "a")
  turns.add(0, :output, "b".repeat(20_000))
  turns.add(0, :error, "c")
  turns.add(1, :output, "d")
  expect turns.drain() == [(0, 1), (1, 1), (0, 20_000), (0, 1)]
}
