import extra/tui

const red = Style { color: :basic(1) }
const cells = [Cell { glyph: 'a', style: styles.plain }, Cell { glyph: 'b', style: red }]

test "names line up" {
  all = labels(["db", "worker"], false)
  expect all[0].row(:output, cells) == "db     | ab\n"
  expect all[1].row(:error, []) == "worker !\n"
  expect all[0].notice("two\nlines") == "db     * twolines\n"
}

test "a row sets its own colors and resets them" {
  expect labels(["db"], true)[0].row(:unfinished, cells)
    == "\u{1b}[0;36mdb ~\u{1b}[0m a\u{1b}[0;31mb\u{1b}[0m\n"
}

type Cells = List<Cell> where it.size <= 20

test "on a terminal, no row affects what comes after it" (text: Cells, mark: Mark) {
  var pane = tui.Pane.new(80, 5, 0)
  _ = pane.push("{labels(["db"], true)[0].row(mark, text)}next")
  expect pane.row(1).first() is some(run)
    and run.text.trim() == "next"
    and run.style == tui.Style {}
}
