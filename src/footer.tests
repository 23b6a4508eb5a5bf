import ./decoder { Glyph }
import ./styles

// Lays out `count` copies of a line.
fn laid_out(text: Str, count: Size, columns: Int, height: Int) -> Text {
  labels = rows.labels(["a"], false)
  cells = text.char_list().map(char => Cell { glyph: Glyph(char), style: styles.plain })
  var unfinished = List<Unfinished>()
  for _ in 0..count { unfinished.push(Unfinished { label: labels[0], cells }) }
  layout(unfinished, Window { columns, rows: height }).join("")
}

test laid_out {
  "abcdef", 1, 8, 24 => "a ~ abcd\na ~ ef\n"
  "日本語", 1, 9, 24 => "a ~ 日本\na ~ 語\n"
  "abcdef", 1, 1, 4  => "a ~ a\na ~ b\n"
  "abcdef", 2, 8, 4  => "a ~ abcd\na ~ abcd\n"
  "ab", 5, 8, 4      => "a ~ ab\na ~ ab\n(3 more unfinished lines)\n"
  "ab", 0, 8, 4      => ""
}

test "nothing is written when nothing has changed" {
  var footer = Footer.new()
  expect footer.frame("done\n", []) == "done\n"
  expect footer.frame("", ["half\n"]).contains("half\n")
  expect footer.frame("", ["half\n"]) == ""
  expect footer.frame("", []) == erase_below
}
