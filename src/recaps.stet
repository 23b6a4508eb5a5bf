// Keeps a command's last lines as they were shown, to show them again at the end if it fails.
import ./lines { Cell }
import ./rows { Label }

pub type Count = Int where 1 <= it <= 100

// `lines` are rows without their newlines, oldest first. `ending` has the words that said how the
// command failed, if it has.
pub type Recap { label: Label, count: Count, lines: List<Text> = [], ending: Text? = none }

pub fn Recap.new(label: Label, count: Count) -> Recap { Recap { label, count } }

// Takes a block of the command's rows, as it joins the line for the screen. A `~` row's line will
// get another row, or be erased, or be one of those that never end.
pub fn Recap.add_block(edit self, text: Str) {
  finished = text.lines().filter(row => not rows.is_unfinished(row))
  for row in finished.last_items(@count) { @lines.push(row) }
  keep_last(edit @lines, @count)
}

pub fn Recap.note_failure(edit self, ending: Str) { @ending = ending }

pub fn Recap.has_failed(self) -> Bool { @ending is not none }

// `unended` has the lines that never ended, which come last.
pub fn Recap.into_text(take self, unended: [List<Cell>]) -> Text {
  ending = @ending else panic("only a command that failed has a recap")
  var text = @label.notice("recap: {ending}")
  last = unended.last_items(@count)
  var finished = take @lines
  keep_last(edit finished, @count - last.size)

  // Each line is freed as it's added, since a hundred of the longest can be large.
  for line in take finished { text.add("{line}\n") }
  for cells in last { text.add(@label.row(:unfinished, cells)) }
  text
}

fn keep_last(edit lines: List<Text>, count: Size) {
  lines.remove_range(0, max(lines.size - count, 0))
}
