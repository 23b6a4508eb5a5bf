// A row on its way to the screen, and a block of rows that nothing else may come between.
import ./lines { Cell }
import ./rows { Label, Mark }

// A continuation belongs with its pipe's row before it, as a trace's frame does.
pub type Row { pub readonly text: Text, pub readonly mark: Mark, pub is_continuation: Bool }
  // It's one whole line, and has the `~` mark just if it says so.
  claim rows.is_one_line(@text) and rows.has_unfinished_mark(@text) == (@mark is :unfinished)

pub fn Row.new(label: Label, mark: Mark, cells: [Cell], is_continuation: Bool) -> Row {
  claim result.mark == mark and label.is_row(result.text, mark, cells)
  claim result.text.size <= label.max_bytes(cells.size)

  Row { text: label.row(mark, cells), mark, is_continuation }
}

pub spec fn text_of(all: [Row]) -> [u8] { all.flat_map(row => row.text.bytes) }

// What a block keeps of a row, apart from its text.
type Shape { size: u32, mark: Mark, is_continuation: Bool }

fn Row.shape(self) -> Shape {
  Shape { size: u32(@text.size), mark: @mark, is_continuation: @is_continuation }
}

// The rows share one text, since a flood of short ones would otherwise take many times the memory.
// `due` is when the first has had its usual wait. For proofs, `all` has the rows as they were
// added.
pub type Block {
  pub readonly text: Text,
  shapes: List<Shape>,
  pub readonly began: Duration,
  pub readonly due: Duration,
  all: ProofOnly<List<Row>>,
}
  claim @text.bytes == text_of(@all) and rows.ends_row(@text)
  claim @shapes.size == @all.size and every at, row in @all {
    shape = @shapes[at]
    shape.size == row.text.size
      and shape.mark == row.mark
      and shape.is_continuation == row.is_continuation
  }

pub fn Block.new(take row: Row, began: Duration, due: Duration) -> Block {
  claim result.text == (old row).text

  Block { shapes: [row.shape()], all: proof_only([row]), text: row.text, began, due }
}

pub fn Block.push(edit self, row: Row) {
  claim @text.bytes == (old @text).bytes + row.text.bytes

  @text.add(row.text)
  @shapes.push(row.shape())
  @all = proof_only(@all + [row])
}

pub fn Block.append(edit self, later: Block) {
  claim @text.bytes == (old @text).bytes + later.text.bytes

  @text.add(later.text)
  @shapes.extend(later.shapes)
  @all = proof_only(@all + later.all)
}

pub fn Block.rows(self) -> List<Row> {
  claim result == @all and text_of(result) == @text.bytes

  var unpacked = List<Row>(), start = 0
  for at, shape in @shapes {
    invariant unpacked == @all[..at] and start == text_of(@all[..at]).size

    text = @text[start..start + shape.size]
    unpacked.push(Row { text, mark: shape.mark, is_continuation: shape.is_continuation })
    start += shape.size
  }

  unpacked
}
