// The line that a command is writing, which it may redraw any number of times before it ends it.
import unicode
import ./bounds
import ./decoder { Action, Glyph }
import ./styles { Style }

const tab_width = 8

// A cell shows its glyph `copies` times. That's once, unless it's an erased character, which leaves
// a space for each column that it took. `is_erased` makes even erasing a space count as a change.
pub data Cell { glyph: Glyph, style: Style, copies: Columns = 1, is_erased: Bool = false }
  where copies == 1 or glyph == ' '

pub type Columns = u8 where it <= 2

const blank = Cell { glyph: ' ', style: styles.plain }

pub fn Cell.columns(self) -> Columns { @copies * u8(unicode.char_width(@glyph)) }

// Commands move by a terminal's columns, of which a cell may stand for none, two or a whole gap.
// So `ends` has the column after each cell, and `cursor` and `saved_cursor` are columns too.
// `longest` is the most cells that it has been cut back from, and still has the memory for.
// `erased` counts the first cells that are known to be blank, so that none is erased twice.
pub type Line {
  pub readonly cells: List<Cell> = [],
  ends: List<Int> = [],
  longest: Size = 0,
  erased: Size = 0,
  pub readonly cursor: Int = 0,
  pub readonly saved_cursor: Int? = none,
}
  claim @ends.size == @cells.size and @cursor >= 0 and (@saved_cursor else 0) >= 0

pub fn Line.new() -> Line { Line {} }

// The line's owner decides what to do with a line that has ended, and then clears it. It also
// does the part of an action that reaches other lines.
pub fn Line.apply(edit self, action: Action, style: Style) {
  // Text that's written at the line's end is added to it, and takes nothing away.
  claim if action is :print(glyph) and old @cursor == (old self).width() {
    @cells == old @cells + [Cell { glyph, style }] and @cursor == @width()
  }

  // Only writing and erasing take anything away.
  claim action is :print(_) | :erase_start | :erase_rest | :erase_all | :erase_below | :newline
    or (old @cells).is_prefix_of(@cells)

  // A tab after a gap adds the most.
  claim @cells.size
    <= old @cells.size + if action is :print(_) | :tab { bounds.action_cells } else { 0 }

  match action {
    :print(glyph) => @print(Cell { glyph, style })
    :tab => @tab(style)
    :move_to(column) => @cursor = column
    :move_left(distance) => @cursor = max(@cursor - distance, 0)
    :move_right(distance) => @cursor += distance
    :move_up(_) | :move_down(_) => {}
    :previous_line(_) | :next_line(_) => @cursor = 0
    :save_cursor => @saved_cursor = @cursor
    :restore_cursor => @cursor = @saved_cursor else @cursor
    :erase_start => @erase_start()
    :erase_rest | :erase_below => @erase_rest()
    :erase_all => @erase_all()
    :newline => @clear()
  }
}

pub spec fn Line.after(self, action: Action, style: Style) -> Line {
  var line = self
  line.apply(action, style)
  line
}

// Whether it's like a new line, apart from the memory that it holds.
pub spec fn Line.is_new(self) -> Bool { @cells == [] and @cursor == 0 and @saved_cursor is none }

// Unlike on a terminal, a redraw replaces all that was to its right, so "Done" over "Downloading"
// doesn't leave "Doneloading". A gap becomes one space, so a short sequence can't make a huge line.
// It's inline because a call for each character slows a flood by a sixth.
inline fn Line.print(edit self, cell: Cell) {
  @erase_rest()
  if @cursor > @width() { @push(blank) }
  @cursor += unicode.char_width(cell.glyph)
  @push(cell)
}

// It passes over the text that's there, and adds spaces from the line's end on.
fn Line.tab(edit self, style: Style) {
  claim (old @cells).is_prefix_of(@cells) and @cells.size <= old @cells.size + bounds.action_cells

  stop = @cursor - @cursor % tab_width + tab_width
  @cursor = min(max(@cursor, @width()), stop)
  start = @cursor
  for column in start..stop {
    invariant (start == stop or @cursor >= @width()) and (old @cells).is_prefix_of(@cells)
    invariant @cells.size + (if @cursor > @width() { 1 } else { 0 })
      <= old @cells.size + 1 + column - start

    @print(Cell { glyph: ' ', style })
  }
}

fn Line.width(self) -> Int { @ends.last() else 0 }

// Adds a cell that ends at the cursor.
fn Line.push(edit self, cell: Cell) {
  @cells.push(cell)
  @ends.push(@cursor)
}

// The character at the cursor goes too, with its accents. If no text is left, the line starts
// again.
fn Line.erase_start(edit self) {
  edge = @ends.get(@ends.partition_point(end => end <= @cursor)) else @cursor
  while @erased < @cells.size and (@ends[@erased] <= edge or @cells[@erased] == blank) {
    @cells[@erased] = Cell { ..blank, copies: @cells[@erased].columns(), is_erased: true }
    @erased += 1
  }

  if @erased == @cells.size { @erase_all() }
}

fn Line.erase_all(edit self) {
  @cursor = 0
  @keep(0)
}

// A wide character or a gap that the cursor is inside goes too.
fn Line.erase_rest(edit self) {
  if @cursor >= @width() { return }

  // Characters of no width would otherwise pile up at the line's start.
  @keep(if @cursor == 0 { 0 } else { @ends.partition_point(end => end <= @cursor) })
}

fn Line.keep(edit self, count: Size) {
  @longest = max(@longest, @cells.size)
  @cells.truncate(count)
  @ends.truncate(count)
  @erased = min(@erased, count)
}

// Gives back the memory of a line that used to be much longer.
pub fn Line.shrink(edit self) {
  if @longest <= 2 * @cells.size { return }
  @cells.shrink_to_fit()
  @ends.shrink_to_fit()
  @longest = 0
}

// For a cursor that comes from another line.
pub fn Line.place_cursor(edit self, column: Int, saved_column: Int?) {
  proved require column >= 0 and (saved_column else 0) >= 0

  @cursor = column
  @saved_cursor = saved_column
}

pub fn Line.clear(edit self) {
  @keep(0)
  @cursor = 0
  @saved_cursor = none
}

pub fn is_blank(cells: [Cell]) -> Bool {
  claim result == every cell in cells { cell.glyph == ' ' }

  cells.all(cell => cell.glyph == ' ')
}

pub fn starts_with(cells: [Cell], prefix: Str) -> Bool {
  var at = 0
  for char in prefix.chars {
    if at >= cells.size or cells[at].glyph != char { return false }
    at += 1
  }

  true
}

// `suffix` has to be ASCII.
pub fn ends_with(cells: [Cell], suffix: Str) -> Bool {
  starts_with(cells.last_items(suffix.size), suffix)
}

pub fn contains(cells: [Cell], text: Str) -> Bool {
  for at in 0..cells.size {
    if starts_with(cells[at..], text) { return true }
  }

  false
}
