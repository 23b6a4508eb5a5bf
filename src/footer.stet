// On a terminal, unfinished lines are kept below the finished ones and redrawn in place.
//
// The cursor rests at the footer's first row. So erasing it takes no count of its rows, which a
// resized terminal may have wrapped differently, and can never erase a finished line.
import unicode
import ./lines { Cell }
import ./rows { Label }

const erase_below = "\r\u{1b}[J"

// If a terminal finds a row wider than we do, it mustn't take two rows.
const wrap_off = "\u{1b}[?7l"
const wrap_on = "\u{1b}[?7h"

pub data Window { columns: Int, rows: Int }

pub data Unfinished { label: read Label, cells: [Cell] }

pub type Footer { drawn: List<Text> = [], is_damaged: Bool = false }

pub fn Footer.new() -> Footer { Footer {} }

// A terminal that's resized may cut or drop the footer's rows, so the next frame draws them again.
pub fn Footer.note_resize(edit self) { @is_damaged = true }

// Returns what to write to add `finished` to the screen and leave `wanted` below it.
pub fn Footer.frame(edit self, finished: Str, take wanted: List<Text>) -> Text {
  // The finished rows come first, whole. Only the old footer's erasure goes before them.
  claim if not finished.is_empty() {
    result.bytes.starts_with((if (old @drawn).is_empty() { "" } else { erase_below }) + finished)
  }

  claim if (old @drawn).is_empty() and (old wanted).is_empty() { result == finished }

  if finished.is_empty() and wanted == @drawn and not @is_damaged { return "" }
  var frame = ""
  if not @drawn.is_empty() { frame.add(erase_below) }
  frame.add(finished)
  if not wanted.is_empty() {
    text = wanted.join("")
    newlines = text.count("\n")
    back_to_start = if newlines == 0 { "\r" } else { "\u{1b}[{newlines}A" }
    frame.add("{wrap_off}{text}{wrap_on}{back_to_start}")
  }

  @drawn = wanted
  @is_damaged = false
  frame
}

// Long lines share half the window. If need be, the footer takes all but the cursor's own row.
pub fn layout(unfinished: [Unfinished], window: Window) -> List<Text> {
  var laid_out = List<Text>()
  for line in unfinished {
    rows_each = max(window.rows / 2 / unfinished.size, 1)
    laid_out.append(wrap(line, window.columns - line.label.columns(), rows_each))
  }

  max_rows = max(window.rows - 1, 1)
  if laid_out.size > max_rows {
    hidden = laid_out.size - (max_rows - 1)
    laid_out.truncate(max_rows - 1)
    laid_out.push("({hidden} more unfinished lines)\n")
  }

  // In a window of one row, a newline would scroll the row out of the cursor's reach.
  if window.rows == 1 { laid_out.map(row => row.trim_suffix("\n")) } else { laid_out }
}

fn wrap(line: Unfinished, columns: Int, max_rows: Int) -> List<Text> {
  var wrapped = List<Text>(), at = 0
  while at < line.cells.size and wrapped.size < max_rows {
    end = at + cells_that_fit(line.cells[at..], columns)
    wrapped.push(line.label.row(:unfinished, line.cells[at..end]))
    at = end
  }

  wrapped
}

// A row takes its first character even if that doesn't fit.
fn cells_that_fit(cells: [Cell], columns: Int) -> Size {
  var used = 0
  for at, cell in cells {
    used += unicode.char_width(cell.glyph)
    if used > columns and at > 0 { return at }
  }

  cells.size
}
