// Makes each row that a stream sends to the screen, and keeps a record of them for the claims.
import ./blocks { Row }
import ./displays
import ./lines { Cell }
import ./rows { Label, Mark }

// A row that was made from a line, with the line's mark and characters. One that `may_pass` doesn't
// have to wait for the rows that are held back.
pub spec data Made { mark: Mark, cells: List<Cell>, row: List<u8>, may_pass: Bool }

pub type RowMaker { pub readonly label: Label, pub readonly made: ProofOnly<List<Made>> }
  // Each shows its line under this pipe's name.
  claim every made in @made { @label.is_row(made.row, made.mark, made.cells) }

pub fn RowMaker.new(label: Label) -> RowMaker { RowMaker { label, made: proof_only([]) } }

pub fn RowMaker.make(
  edit self,
  mark: Mark,
  cells: [Cell],
  is_continuation: Bool,
  may_pass: Bool = false,
) -> Row {
  claim @made == old @made + [Made { mark, cells, row: result.text.bytes, may_pass }]
  claim @label == old @label and result.text.size <= @label.max_bytes(cells.size)
  claim every kind: Bool {
    made_text(@made, kind)
      == made_text(old @made, kind) + if kind == may_pass { result.text.bytes } else { [] }
  }

  claim if mark is :unfinished {
    latest_previews(@made) == latest_previews(old @made) + [cells]
      and finished_texts(@made) == finished_texts(old @made)
  } else {
    finished_texts(@made) == finished_texts(old @made) + displays.unless_empty(cells)
  }

  row = Row.new(@label, mark, cells, is_continuation)
  @made = proof_only(@made + [Made { mark, cells, row: row.text.bytes, may_pass }])
  row
}

pub spec fn RowMaker.last_made(self, mark: Mark, cells: [Cell]) -> Bool {
  @made.last() is some(made) and made.mark == mark and made.cells == cells
}

// The text of the rows that may pass, or of those that may not.
pub spec fn made_text(all: [Made], may_pass: Bool) -> [u8] {
  all.flat_map(made => if made.may_pass == may_pass { made.row } else { [] })
}

// The lines of the `~` rows that no other kind of row has followed.
pub spec fn latest_previews(all: [Made]) -> [List<Cell>] {
  made = all.last() else return []
  if made.mark == :unfinished { latest_previews(all[..all.size - 1]) + [made.cells] } else { [] }
}

// The finished lines that aren't empty.
pub spec fn finished_texts(all: [Made]) -> [List<Cell>] {
  all.flat_map(made => if made.mark == :unfinished {
    []
  } else {
    displays.unless_empty(made.cells)
  })
}
