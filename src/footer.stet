// On a terminal, unfinished lines are kept below the finished ones and redrawn in place.
//
// The cursor rests at the footer's first row. So erasing it takes no count of its rows, which a
// resized terminal may have wrapped differently, and can never erase a finished line.
import ./lines { Cell }
import ./rows { Label }
import ./windows { Window }

// This erases downward from the second column. A tall footer begins at the window's top, and tmux
// copies the whole screen to its history when that's erased from its very first cell.
const erase_below = "\r\u{1b}[K \u{1b}[J\r"

// If a terminal finds a row wider than we do, it mustn't take two rows.
const wrap_off = "\u{1b}[?7l"
const wrap_on = "\u{1b}[?7h"

// One stream's unfinished lines, from the top down.
pub data Unfinished { label: read Label, lines: [List<Cell>] }

pub type Footer { drawn: List<Text> = [], is_damaged: Bool = false }

pub fn Footer.new() -> Footer { Footer {} }

// A terminal that's resized may cut or drop the footer's rows, so the next frame draws them again.
pub fn Footer.note_resize(edit self) { @is_damaged = true }

// Returns what to write to add `finished` to the screen and leave `wanted` below it.
pub fn Footer.frame(edit self, finished: Str, take wanted: List<Text>) -> Text {
  // The finished rows come first, whole. Only the old footer's erasure goes before them.
  claim if not finished.is_empty() {
    result.bytes.starts_with((if (old @drawn).is_empty() { "" } else { erase_below }) + finished)
  }

  claim if (old @drawn).is_empty() and (old wanted).is_empty() { result == finished }

  if finished.is_empty() and wanted == @drawn and not @is_damaged { return "" }
  var frame = ""
  if not @drawn.is_empty() { frame.add(erase_below) }
  frame.add(finished)
  if not wanted.is_empty() {
    text = wanted.join("")
    newlines = text.count("\n")
    back_to_start = if newlines == 0 { "\r" } else { "\u{1b}[{newlines}A" }
    frame.add("{wrap_off}{text}{wrap_on}{back_to_start}")
  }

  @drawn = wanted
  @is_damaged = false
  frame
}

// Long lines share half the window. If need be, the footer takes all but the cursor's own row.
// Both are shared out by stream, so a display's height takes nothing from another stream's share.
pub fn layout(unfinished: [Unfinished], window: Window) -> List<Text> {
  wrapped = unfinished.map(stream => {
    rows_each = max(window.rows / 2 / unfinished.size / stream.lines.size, 1)
    stream.lines.flat_map(cells => wrap(stream.label, cells, window.columns, rows_each))
  })

  max_rows = max(window.rows - 1, 1)
  wanted = wrapped.map(own => own.size)
  room = if wanted.sum() > max_rows { max_rows - 1 } else { max_rows }
  var laid_out = List<Text>()
  for at, count in share(wanted, room) { laid_out.extend(wrapped[at][..count]) }
  hidden = wanted.sum() - laid_out.size
  if hidden > 0 { laid_out.push("({hidden} more unfinished lines)\n") }

  // In a window of one row, a newline would scroll the row out of the cursor's reach.
  if window.rows == 1 { laid_out.map(row => row.trim_suffix("\n")) } else { laid_out }
}

// Deals out the rows one at a time, to each stream in turn that wants another. Those that want only
// one go first, in case there isn't even a row each.
fn share(wanted: [Int], room: Size) -> List<Int> {
  var shares = List.filled(wanted.size, 0), left = room
  for round in 0..(wanted.max() else 0) + 1 {
    for at, count in wanted {
      is_its_turn = if round == 0 { count == 1 } else { shares[at] < min(count, round) }
      if is_its_turn and left > 0 {
        shares[at] += 1
        left -= 1
      }
    }
  }

  shares
}

fn wrap(label: Label, cells: [Cell], columns: Int, max_rows: Int) -> List<Text> {
  var wrapped = List<Text>(), at = 0
  while at < cells.size and wrapped.size < max_rows {
    end = at + cells_that_fit(cells[at..], columns - label.columns())
    wrapped.push(label.row(:unfinished, cells[at..end]))
    at = end
  }

  wrapped
}

// A row takes its first character even if that doesn't fit.
fn cells_that_fit(cells: [Cell], columns: Int) -> Size {
  var used = 0
  for at, cell in cells {
    used += cell.columns()
    if used > columns and at > 0 { return at }
  }

  cells.size
}
