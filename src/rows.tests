import extra/tui
import ./decoder { Decoder }
import ./lines { Line }

const red = Style { color: :basic(1) }
const cells = [Cell { glyph: 'a', style: styles.plain }, Cell { glyph: 'b', style: red }]

test "names line up" {
  all = labels(["db", "worker"], false)
  expect all[0].row(:output, cells) == "db     | ab\n"
  expect all[1].row(:error, []) == "worker !\n"
  expect all[0].notice("two\nlines") == "db     * twolines\n"
}

test "a row sets its own colors and resets them" {
  expect labels(["db"], true)[0].row(:unfinished, cells)
    == "\u{1b}[0;36mdb ~\u{1b}[0m a\u{1b}[0;31mb\u{1b}[0m\n"
}

type Cells = List<Cell> where it.size <= 20

test "on a terminal, no row affects what comes after it" (text: Cells, mark: Mark) {
  var pane = tui.Pane.new(80, 5, 0)
  _ = pane.push("{labels(["db"], true)[0].row(mark, text)}next")
  expect pane.row(1).first() is some(run)
    and run.text.trim() == "next"
    and run.style == tui.Style {}
}

const codes: [Str] = [
  "", "1", "2", "3", "4", "7", "9", "22", "23", "24", "27", "29", "31", "39", "44", "49", "92",
  "103", "38;5;208", "48;5;17", "38;2;1;2;3", "48;2;4;5;6",
]

// The style that a terminal gives each x in these bytes.
fn styles_on_terminal(bytes: [u8]) -> List<tui.Style> {
  var pane = tui.Pane.new(80, 2, 0)
  _ = pane.push(bytes)
  pane.row(0).flat_map(run => List.filled(run.text.count("x"), run.style))
}

test "each character looks as it would if its command had the terminal to itself" (
  picks: List<u8>,
) {
  written = picks.first_items(60).map(pick => "\u{1b}[{codes[pick % codes.size]}mx").join("")
  var reader = Decoder.new(), line = Line.new()
  reader.decode(written, (action, style) => line.apply(action, style))
  expect styles_on_terminal(labels(["db"], true)[0].row(:output, line.cells))
    == styles_on_terminal(written)
}

const symbols = ascii_set("|!~+*")

test "a row's text can't pass for its mark" {
  label = labels(["db", "worker"], each(false, true))[0]
  mark = each(Mark.all)
  text = [Cell { glyph: each('~', '|'), style: red }]
  row = label.row(mark, text)
  expect row.find_in(symbols) is some(at) and row[at..].starts_with(mark.symbol)
}
