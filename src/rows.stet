// Formats one row of the screen. All of a command's text reaches the screen through `Label.row`.
import ./bounds
import ./commands { Name }
import ./decoder
import ./lines { Cell }
import ./styles { Style }
import ./viewer { view }

// Cyan, yellow, magenta, green and blue, and then their bright versions. Red would look like an
// error.
const name_colors: [u8; 10] = [6, 3, 5, 2, 4, 14, 11, 13, 10, 12]

// Reserving room for the row of a line this short costs more than it saves.
const short_line = 8

// The mark stands between the name and the text, where no command can fake it.
pub table Mark | symbol: Str {
  output       | "|"
  error        | "!"
  unfinished   | "~"
  cut          | "+"
  notice       | "*"
}

// `style` is none on a screen without colors.
pub type Label { pub readonly name: Text, style: Style? }
  claim viewer.is_text(@name) and has_no_symbol(@name)

spec fn stays_in_row(bytes: [u8]) -> Bool {
  every byte in bytes { byte != '\n' and byte != '\r' }
}

pub spec fn ends_row(text: [u8]) -> Bool { text.last() == '\n' }

pub spec fn is_one_line(text: [u8]) -> Bool {
  ends_row(text) and stays_in_row(text[..text.size - 1])
}

// Whether the label is this name, with nothing after it but spaces.
pub spec fn Label.says(self, name: [u8]) -> Bool {
  @name.bytes.starts_with(name) and every at in name.size..@name.size { @name[at] == ' ' }
}

spec fn glyphs_of(cells: [Cell]) -> [u8] { cells.flat_map(cell => text_of(cell)) }

spec fn text_of(cell: Cell) -> [u8] {
  glyph = "{cell.glyph}".bytes
  if cell.copies == 0 { [] } else if cell.copies == 1 { glyph } else { glyph + glyph }
}

// Whether these bytes show this name, this mark and all of these characters, and nothing else.
pub spec fn Label.is_row(self, row: [u8], mark: Mark, cells: [Cell]) -> Bool {
  opaque
  text = if cells.is_empty() { [] } else { [' '] + glyphs_of(cells) }
  view(row).text == @name.bytes + [' '] + mark.symbol.bytes + text + ['\n']
}

pub spec fn Label.is_notice(self, row: [u8]) -> Bool {
  opaque
  any cells: List<Cell> { @is_row(row, :notice, cells) }
}

// The most bytes in a row of this many characters.
pub spec fn Label.max_bytes(self, cell_count: Int) -> Int {
  @name.size + bounds.row_frame_bytes + bounds.cell_bytes * cell_count
}

// Returns a label for each name, all of one width.
pub fn labels(names: [Name], has_colors: Bool) -> List<Label> {
  claim result.size == names.size
  claim every job in 0..names.size { result[job].says(names[job]) }

  width = names.map(name => name.size).max() else 0
  List.filled_by(names.size, index => Label {
    name: names[index].pad_end(width),
    style: if has_colors {
      Style { color: :basic(name_colors[index % name_colors.size]) }
    } else {
      none
    },
  })
}

// The columns that a row takes before its text.
pub fn Label.columns(self) -> Int { @name.size + " | ".size }

// A row assumes the plain style and leaves the plain style, so rows can be shown in any order.
pub fn Label.row(self, mark: Mark, cells: [Cell]) -> Text {
  // Whatever the command wrote, this is one whole line, so the next row can't land on it.
  claim is_one_line(result)
  claim @is_row(result, mark, cells) and has_unfinished_mark(result) == (mark is :unfinished)
  claim result.size <= @max_bytes(cells.size)

  // It leaves no color behind, and has none on a screen without colors.
  claim view(result).is_plain()
  claim if @style is none { view(result).text == result.bytes }

  var row = "", current = styles.plain
  if cells.size > short_line { row.reserve(@columns() + cells.size + 1) }
  if @style is some(style) { add_sequence(edit row, style.sequence()) }
  add_text(edit row, @name)
  add_char(edit row, ' ')
  add_text(edit row, mark.symbol)
  if @style is not none { add_sequence(edit row, styles.reset) }
  if not cells.is_empty() { add_char(edit row, ' ') }

  spec start = view(row).text
  for at, cell in cells {
    invariant stays_in_row(row) and not view(row).is_in_sequence
    invariant view(row).text == start + glyphs_of(cells[..at])
    invariant row.size + "\u{1b}[0m\n".size <= @max_bytes(at)
    invariant if current == styles.plain { view(row).is_plain() }
    invariant if @style is none { current == styles.plain and view(row).text == row.bytes }

    if @style is not none and cell.style != current {
      add_sequence(edit row, cell.style.sequence())
      current = cell.style
    }

    // A loop over the copies would slow a flood by a sixth.
    if cell.copies >= 1 { add_char(edit row, cell.glyph) }
    if cell.copies >= 2 { add_char(edit row, cell.glyph) }
  }

  if @style is not none and current != styles.plain { add_sequence(edit row, styles.reset) }
  row.push('\n')
  row
}

// A row is built by these three, which say what each piece does to a terminal.
fn add_text(edit row: Text, text: Str) {
  proved require not view(row).is_in_sequence and viewer.is_text(text)
  claim row.bytes == (old row).bytes + text.bytes
  claim view(row) == viewer.View { ..view(old row), text: view(old row).text + text.bytes }

  proof viewer.after_text(row, text)
  row.add(text)
}

fn add_char(edit row: Text, glyph: decoder.Glyph) {
  proved require not view(row).is_in_sequence
  claim row.bytes == (old row).bytes + "{glyph}".bytes and viewer.is_text("{glyph}")
  claim row.size <= old row.size + 4
  claim view(row) == viewer.View { ..view(old row), text: view(old row).text + "{glyph}".bytes }

  proof viewer.after_text(row, "{glyph}")
  row.push_char(glyph)
}

fn add_sequence(edit row: Text, sequence: Str) {
  proved require not view(row).is_in_sequence and viewer.is_color_sequence(sequence)
  claim row.bytes == (old row).bytes + sequence.bytes
  claim view(row) == viewer.View { ..view(old row), sequence: sequence.bytes }

  proof viewer.after_sequence(row, sequence)
  row.add(sequence)
}

// A row of the runner's own about this command.
pub fn Label.notice(self, message: Str) -> Text {
  claim @is_notice(result) and result.ends_with("\n")

  glyphs = message.char_list().filter_map(char => decoder.Glyph.of(char))
  @row(:notice, glyphs.map(glyph => Cell { glyph, style: styles.plain }))
}

// The first symbol in a row is its mark, since names and color sequences have none.
pub spec fn has_unfinished_mark(row: [u8]) -> Bool {
  opaque
  any at in 0..row.size { row[at] == '~' and has_no_symbol(row[..at]) }
}

spec fn has_no_symbol(bytes: [u8]) -> Bool {
  every byte in bytes { byte is not '|' | '!' | '~' | '+' | '*' }
}
