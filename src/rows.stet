// Formats one row of the screen. All of a command's text reaches the screen through `Label.row`.
import ./commands { Name }
import ./decoder
import ./lines { Cell }
import ./styles { Style }

// Cyan, yellow, magenta, green and blue, and then their bright versions. Red would look like an
// error.
const name_colors: [u8; 10] = [6, 3, 5, 2, 4, 14, 11, 13, 10, 12]

// The mark stands between the name and the text, where no command can fake it.
pub table Mark | symbol: Str {
  output       | "|"
  error        | "!"
  unfinished   | "~"
  cut          | "+"
  notice       | "*"
}

// `style` is none on a screen without colors.
pub type Label { name: Text, style: Style? }
  claim stays_in_row(@name)

spec fn stays_in_row(bytes: [u8]) -> Bool {
  every byte in bytes { byte != '\n' and byte != '\r' }
}

// Returns a label for each name, all of one width.
pub fn labels(names: [Name], has_colors: Bool) -> List<Label> {
  width = names.map(name => name.size).max() else 0
  List.filled_by(names.size, index => Label {
    name: names[index].pad_end(width),
    style: if has_colors {
      Style { color: :basic(name_colors[index % name_colors.size]) }
    } else {
      none
    },
  })
}

// The columns that a row takes before its text.
pub fn Label.columns(self) -> Int { @name.size + " | ".size }

// A row assumes the plain style and leaves the plain style, so rows can be shown in any order.
pub fn Label.row(self, mark: Mark, cells: [Cell]) -> Text {
  // Whatever the command wrote, this is one whole line, so the next row can't land on it.
  claim result.ends_with("\n") and stays_in_row(result.bytes[..result.size - 1])

  var row = "", current = styles.plain
  if @style is some(style) { row.add(style.sequence()) }
  row.add(@name)
  row.push(' ')
  row.add(mark.symbol)
  if @style is not none { row.add(styles.reset) }
  if not cells.is_empty() { row.push(' ') }

  for cell in cells {
    if @style is not none and cell.style != current {
      row.add(cell.style.sequence())
      current = cell.style
    }

    row.push_char(cell.glyph)
  }

  if current != styles.plain { row.add(styles.reset) }
  row.push('\n')
  row
}

// A row of the runner's own about this command.
pub fn Label.notice(self, message: Str) -> Text {
  glyphs = message.char_list().filter_map(char => decoder.Glyph.of(char))
  @row(:notice, glyphs.map(glyph => Cell { glyph, style: styles.plain }))
}
