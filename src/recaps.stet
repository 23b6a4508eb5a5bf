// Keeps a command's last lines as they were shown, to show them again at the end if it fails.
import ./lines { Cell }
import ./rows { Label }

pub type Count = Int where 1 <= it <= 100

// `lines` are rows without their newlines, oldest first. `ending` has the words that said how the
// command failed, if it has. For proofs, `all` has every line so far.
pub type Recap {
  pub readonly label: Label,
  count: Count,
  lines: List<List<u8>> = [],
  ending: Text? = none,
  pub readonly all: ProofOnly<List<List<u8>>> = proof_only([]),
}
  // However much the command writes, only its last lines are kept.
  claim @lines == @all.last_items(@count)

// A block's rows, apart from those with the `~` mark.
pub spec fn finished_lines(text: [u8]) -> [List<u8>] {
  text.line_list().filter(row => not rows.has_unfinished_mark(row))
}

// Whether this text is the note, and then the last of all the lines, with the unended ones last.
pub spec fn Recap.is_shown_by(self, text: Str, unended: [List<Cell>]) -> Bool {
  ending = @ending else return false
  last = unended.last_items(@count)
  text.bytes
    == @label.notice("recap: {ending}").bytes
      + with_newlines(@all.last_items(@count - last.size))
      + last.flat_map(cells => @label.row(:unfinished, cells).bytes)
}

spec fn with_newlines(lines: [List<u8>]) -> [u8] { lines.flat_map(line => line + ['\n']) }

pub fn Recap.new(label: Label, count: Count) -> Recap {
  claim result.label == label and result.all == [] and not result.has_failed()

  Recap { label, count }
}

// Takes a block of the command's rows, as it joins the line for the screen. A `~` row's line will
// get another row, or be erased, or be one of those that never end.
pub fn Recap.add_block(edit self, text: [u8]) {
  claim @all == old @all + finished_lines(text)

  @all = proof_only(@all + finished_lines(text))
  finished = text.lines().filter(row => not rows.is_unfinished(row))
  for row in finished.last_items(@count) { @lines.push(row) }
  keep_last(edit @lines, @count)
}

pub fn Recap.note_failure(edit self, ending: Str) { @ending = ending }

pub fn Recap.has_failed(self) -> Bool { @ending is not none }

// `unended` has the lines that never ended, which come last.
pub fn Recap.into_text(take self, unended: [List<Cell>]) -> Text {
  claim (old self).is_shown_by(result, unended)

  Recap { label, count, lines: kept, ending, .. } = take self
  words = ending else panic("only a command that failed has a recap")
  last = unended.last_items(count)
  var text = label.notice("recap: {words}").into_bytes(), finished = kept
  keep_last(edit finished, count - last.size)
  add_lines(edit text, finished)

  spec start = text
  for at, cells in last {
    invariant text == start + last[..at].flat_map(done => label.row(:unfinished, done).bytes)

    text.extend(label.row(:unfinished, cells))
  }

  text.into_text() else panic("rows are UTF-8")
}

// Each line is freed as it's added, since a hundred of the longest can be large.
fn add_lines(edit text: List<u8>, take lines: List<List<u8>>) {
  claim text == old text + with_newlines(old lines)

  for line in take lines {
    text.append(line)
    text.push('\n')
  }
}

fn keep_last(edit lines: List<List<u8>>, count: Size) {
  claim lines == (old lines).last_items(count)

  lines.remove_range(0, max(lines.size - count, 0))
}
