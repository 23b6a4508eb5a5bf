// The line that a command is writing, which it may redraw any number of times before it ends it.
import ./decoder { Action, Glyph }
import ./styles { Style }

const tab_width = 8

pub data Cell { glyph: Glyph, style: Style }

// `cursor` counts characters, and is past the end if the command has moved it there.
pub type Line { pub readonly cells: List<Cell> = [], cursor: Int = 0 } where cursor >= 0

pub fn Line.new() -> Line { Line {} }

// The line's owner decides what to do with a line that has ended, and then clears it.
pub fn Line.apply(edit self, action: Action, style: Style) {
  // Text that's written at the line's end is added to it, and takes nothing away.
  claim if action is :print(glyph) and old @cursor == old @cells.size {
    @cells == old @cells + [Cell { glyph, style }] and @cursor == @cells.size
  }

  // A tab after a gap adds the most.
  claim @cells.size <= old @cells.size + if action is :print(_) | :tab { 9 } else { 0 }

  match action {
    :print(glyph) => @print(Cell { glyph, style })
    :tab => for _ in @cursor % tab_width..tab_width { @print(Cell { glyph: ' ', style }) }
    :move_to(column) => @cursor = column
    :move_left(distance) => @cursor = max(@cursor - distance, 0)
    :move_right(distance) => @cursor += distance
    :erase_rest => @cells.truncate(@cursor)
    :erase_all | :newline => @clear()
  }
}

pub spec fn Line.after(self, action: Action, style: Style) -> Line {
  var line = self
  line.apply(action, style)
  line
}

// Unlike on a terminal, a redraw replaces all that was to its right, so "Done" over "Downloading"
// doesn't leave "Doneloading". A gap becomes one space, so a short sequence can't make a huge line.
fn Line.print(edit self, cell: Cell) {
  @cells.truncate(@cursor)
  if @cursor > @cells.size { @cells.push(Cell { glyph: ' ', style: styles.plain }) }
  @cells.push(cell)
  @cursor = @cells.size
}

pub fn Line.clear(edit self) {
  @cells.clear()
  @cursor = 0
}

pub fn is_blank(cells: [Cell]) -> Bool {
  claim result == every cell in cells { cell.glyph == ' ' }

  cells.all(cell => cell.glyph == ' ')
}

pub fn starts_with(cells: [Cell], prefix: Str) -> Bool {
  var at = 0
  for char in prefix.chars {
    if at >= cells.size or cells[at].glyph != char { return false }
    at += 1
  }

  true
}
