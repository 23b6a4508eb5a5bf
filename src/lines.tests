import extra/tui
import ./decoder { Decoder }
import ./rows

// Returns the line that the chunks leave unfinished.
fn drawn(chunks: [List<u8>]) -> List<Cell> {
  var reader = Decoder.new(), line = Line.new()
  for chunk in chunks {
    reader.decode(chunk, (action, style) => line.apply(action, style))
  }

  reader.finish((action, style) => line.apply(action, style))
  line.cells
}

fn seen(bytes: [u8]) -> Text {
  row = rows.labels(["a"], false)[0].row(:output, drawn([copy bytes]))
  row.trim_prefix("a |").trim_prefix(" ").trim_suffix("\n")
}

test "a redrawn line collapses to its last state" {
  expect seen("10%\r50%\r100%") == "100%"
  expect seen("Downloading\rDone") == "Done"
  expect seen("50%\r") == "50%"
  expect seen("wait |\u{8}/\u{8}-") == "wait -"
  expect seen("\u{8}\u{8}a") == "a"
  expect seen("old\u{1b}[2K\u{1b}[1Gnew") == "new"
  expect seen("old\r\u{1b}[K") == ""
  expect seen("got 10%\u{1b}[3D20%") == "got 20%"
  expect seen("kept\u{1b}[K") == "kept"
  expect seen("a\u{1b}[60000Cb") == "a b"
}

test "a redraw at a column collapses, whatever is to its left" {
  expect seen("Fetching\u{1b}[40G10%\u{1b}[40G20%\u{1b}[40G30%") == "Fetching 30%"
  expect seen("Loading 🌑\u{8}\u{8}🌒\u{8}\u{8}🌓") == "Loading 🌓"
  expect seen("進捗 10%\u{1b}[6G20%") == "進捗 20%"
  expect seen("cafe\u{301} 10%\u{1b}[6G20%") == "cafe\u{301} 20%"
}

test "a redraw from a saved position collapses" {
  expect seen("got \u{1b}710%\u{1b}820%\u{1b}830%") == "got 30%"
  expect seen("got \u{1b}[s10%\u{1b}[u20%\u{1b}[u30%") == "got 30%"
}

test "a position that was saved on an earlier line erases nothing" {
  expect seen("\u{1b}7one\ntwo\u{1b}8!") == "two!"
}

test "a character of no width is redrawn with the rest" {
  expect seen("\u{200b}10%\r\u{200b}20%") == "\u{200b}20%"
}

test "tabs line up from the start of the command's text" {
  expect seen("\ta\tbc\td") == "        a       bc      d"
}

test "a tab keeps the text that it passes over" {
  expect seen("Starting postgres\r\t\t\t[ OK ]") == "Starting postgres       [ OK ]"
  expect seen("ERROR disk full\r\t") == "ERROR disk full"
  expect seen("abcdefghijkl\r\tX") == "abcdefghX"
  expect seen("ab\r\tc") == "ab      c"
}

test "erasing to a line's start keeps the text that's right of the cursor, if there is any" {
  expect seen("hello world\u{1b}[6D\u{1b}[1K") == "      world"
  expect seen("abcdef\u{1b}[4D\u{1b}[1KX") == "  X"
  expect seen("old\u{1b}[1Knew") == "new"
  expect seen("old\u{8}\u{1b}[1Knew") == "new"
  expect seen("old   \u{1b}[3D\u{1b}[1Knew") == "new"
}

test "each column that's erased becomes one space, with no color" {
  expect seen("日本語\u{1b}[3G\u{1b}[1K") == "    語"
  expect seen("日本語\u{1b}[4G\u{1b}[1Kx") == "   x"
  expect seen("e\u{301}e\u{301}x\u{1b}[2G\u{1b}[1K") == "  x"
  expect seen("abcd\u{1b}[2G\u{1b}[1Kxyz\u{1b}[2G\u{1b}[1K") == "  yz"
  cells = drawn([copy "\u{1b}[41mab\r\u{1b}[1K".bytes])
  expect cells.map(cell => cell.style) == [styles.plain, Style { background: :basic(1) }]
}

test "sequences that would reach beyond the line are dropped" {
  expect seen("a\u{1b}[2J\u{1b}[H\u{1b}[3A\u{1b}[?25l\u{1b}[?1049h\u{1b}c\u{1b}(0b") == "ab"
  expect seen("a\u{1b}]0;title\u{7}b\u{1b}]8;;file:x\u{1b}\\c\u{1b}Pq#0\u{1b}\\d") == "abcd"
  expect seen("a\u{7}\u{0}\u{b}\u{c}\u{e}\u{9b}\u{202e}b") == "ab"
  expect seen("a\u{1b}[{"1;".repeat(1000)}mb") == "ab"
}

test "a broken sequence ends with its line" {
  expect seen("\u{1b}]0;never closed\nnext") == "next"
  expect seen("\u{1b}[31\nnext") == "next"
}

test "bytes that aren't UTF-8 show as replacement characters" {
  expect seen([0x61, 0xff, 0x62]) == "a\u{fffd}b"
  expect seen([0x61, 0xe2, 0x82]) == "a\u{fffd}"
}

test "a color lasts past the end of its line" {
  cells = drawn([copy "\u{1b}[31mone\nt\u{1b}[>4;2m\u{1b}[mw".bytes])
  expect cells.map(cell => cell.style) == [Style { color: :basic(1) }, styles.plain]
}

test "it makes no difference where the reads end" (noise: List<u8>, position: u8) {
  bytes = concat(["é\u{1b}[38;5;9m€\u{1b}]0;t\u{7}😀x\u{1b}[1D", noise])
  at = Int(position) % bytes.size
  expect drawn([copy bytes[..at], copy bytes[at..]]) == drawn([bytes])
  expect drawn(bytes.map(byte => List.filled(1, byte))) == drawn([bytes])
}

table Piece | text: Str {
  letter    | "x"
  word      | "abc"
  wide      | "日"
  accented  | "e\u{301}"
}

table Move    | sequence: Str {
  start       | "\r"
  backspace   | "\u{8}"
  tab         | "\t"
  left        | "\u{1b}[3D"
  right       | "\u{1b}[5C"
  column_2    | "\u{1b}[2G"
  column_5    | "\u{1b}[5G"
  column_12   | "\u{1b}[12G"
  erase_rest  | "\u{1b}[K"
  erase_start | "\u{1b}[1K"
  save        | "\u{1b}7"
  restore     | "\u{1b}8"
  save_csi    | "\u{1b}[s"
  restore_csi | "\u{1b}[u"
}

type Stroke = write(Piece) | move(Move)
type Strokes = List<Stroke> where it.size <= 24

fn first_row(pane: tui.Pane) -> Text { pane.row(0).map(run => run.text).join("") }

// The terminal is told to erase the rest before each write, since a redraw replaces it, and to
// start again when ESC[1K leaves nothing. Only the words are compared, since a gap is shown as one
// space.
test "a line has the words that a terminal would show, however it's redrawn" (strokes: Strokes) {
  var written = "\u{1b}7", pane = tui.Pane.new(250, 2, 0)
  for stroke in strokes {
    bytes = match stroke {
      :write(piece) => piece.text
      :move(move) => move.sequence
    }

    written.add(bytes)
    _ = pane.push(if stroke is :write(_) { "\u{1b}[K{bytes}" } else { bytes })
    if stroke is :move(:erase_start) and first_row(pane).is_blank() { _ = pane.push("\r") }
  }

  on_terminal = first_row(pane)
  shown = seen(written)
  expect shown.words().list() == on_terminal.words().list()
}
