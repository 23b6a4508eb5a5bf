// A row on its way to the screen, and a block of rows that nothing else may come between.
import ./lines { Cell }
import ./rows { Label, Mark }

// A continuation belongs with its pipe's row before it, as a trace's frame does.
pub type Row { pub readonly text: Text, pub readonly mark: Mark, pub is_continuation: Bool }
  // It's one whole line, and its text has the `~` mark exactly if `mark` says so.
  claim rows.is_one_line(@text) and rows.has_unfinished_mark(@text) == (@mark is :unfinished)

pub fn Row.new(label: Label, mark: Mark, cells: [Cell], is_continuation: Bool) -> Row {
  claim result.mark == mark and label.is_row(result.text, mark, cells)
  claim result.text == label.row(mark, cells) and result.text.size <= label.max_bytes(cells.size)

  Row { text: label.row(mark, cells), mark, is_continuation }
}

pub spec fn text_of(all: [Row]) -> [u8] { all.flat_map(row => row.text.bytes) }

// What a block keeps of a row, apart from its text.
type Shape { size: u32, mark: Mark, is_continuation: Bool }

fn Row.shape(self) -> Shape {
  Shape { size: u32(@text.size), mark: @mark, is_continuation: @is_continuation }
}

spec fn Shape.is_of(self, row: Row) -> Bool {
  @size == row.text.size and @mark == row.mark and @is_continuation == row.is_continuation
}

// The rows share one text, since a flood of short ones would otherwise take many times the memory.
// Most blocks begin as a single row, so the first shape is kept out of the list, to save allocating
// one for each line. `due` is when the first row has had its usual wait. For proofs, `all` has the
// rows as they were added.
pub type Block {
  pub readonly text: Text,
  first_shape: Shape,
  later_shapes: List<Shape> = [],
  pub readonly began: Duration,
  pub readonly due: Duration,
  all: ProofOnly<List<Row>>,
}
  claim @text.bytes == text_of(@all) and rows.ends_row(@text)
  claim @all.size == 1 + @later_shapes.size and @first_shape.is_of(@all[0])
  claim every at, shape in @later_shapes { shape.is_of(@all[1 + at]) }

pub fn Block.new(take row: Row, began: Duration, due: Duration) -> Block {
  claim result.text == (old row).text

  Block { first_shape: row.shape(), all: proof_only([row]), text: row.text, began, due }
}

pub fn Block.push(edit self, row: Row) {
  claim @text.bytes == (old @text).bytes + row.text.bytes

  @text.add(row.text)
  @later_shapes.push(row.shape())
  @all = proof_only(@all + [row])
}

pub fn Block.append(edit self, other: Block) {
  claim @text.bytes == (old @text).bytes + other.text.bytes

  @text.add(other.text)
  @later_shapes.push(other.first_shape)
  @later_shapes.extend(other.later_shapes)
  @all = proof_only(@all + other.all)
}

pub fn Block.rows(self) -> List<Row> {
  claim result == @all and text_of(result) == @text.bytes

  var unpacked = List<Row>(), start = 0
  for at, shape in [@first_shape] + @later_shapes {
    invariant unpacked == @all[..at] and start == text_of(@all[..at]).size

    text = @text[start..start + shape.size]
    unpacked.push(Row { text, mark: shape.mark, is_continuation: shape.is_continuation })
    start += shape.size
  }

  unpacked
}
