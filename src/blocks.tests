import ./helpers { cells_of }

data Written { text: Text, mark: Mark, is_continuation: Bool }

fn Written.row(self) -> Row {
  shown = @text.char_list().filter(char => not char.is_unsafe_to_print()).map(char => "{char}")
  Row.new(rows.labels(["a"], true)[0], @mark, cells_of(shown.join("")), @is_continuation)
}

fn block_of(first: Written, rest: [Written]) -> Block {
  var block = Block.new(first.row(), 0s, 0s)
  for written in rest { block.push(written.row()) }
  block
}

test "a block gives back the rows that were put in it" (
  first: Written,
  pushed: List<Written>,
  later: Written,
  after: List<Written>,
) {
  var block = block_of(first, pushed)
  block.append(block_of(later, after))
  expected = ([first] + pushed + [later] + after).map(written => written.row())
  expect block.rows() == expected and block.text == expected.map(row => row.text).join("")
}
