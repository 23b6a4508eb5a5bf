// Keeps a command's last lines as they were shown, to show them again at the end if it fails.
import ./rows { Label }
import ./sources { Source }
import ./streams { Block, Stream }
import ./traces

pub type Count = Int where 1 <= it <= 100

// `text` has no newline. A continuation is in the same trace as its pipe's row before it.
pub data Row { text: List<u8>, is_continuation: Bool }

// `kept` has the finished rows, oldest first. If a pipe's latest block ends in a `~` row, the trace
// above that is in `above_output` or `above_error`, since any number of the other pipe's rows may
// follow. `ending` has the words that said how the command failed, if it has. For proofs, `all` has
// every finished row so far.
pub type Recap {
  pub readonly label: Label,
  count: Count,
  kept: List<Row> = [],
  above_output: List<Row> = [],
  above_error: List<Row> = [],
  ending: Text? = none,
  all: ProofOnly<List<Row>> = proof_only([]),
}
  // However much the command writes, only its last lines are kept, with the rest of their traces.
  claim @kept == last_rows(@all, @count)
  claim is_one_trace(@above_output) and every row in @above_output { @all.has(row) }
  claim is_one_trace(@above_error) and every row in @above_error { @all.has(row) }

pub spec fn Recap.texts(self) -> [List<u8>] { @all.map(row => row.text) }

// The last `count` rows, and as many more as it takes not to begin inside a trace.
spec fn last_rows(all: [Row], count: Int) -> [Row] { all[trace_start(all, all.size - count)..] }

spec fn trace_start(all: [Row], at: Int) -> Int {
  claim 0 <= result <= max(at, 0) and result <= all.size
  claim result == 0 or result == all.size or not all[result].is_continuation
  claim every between in result + 1..min(at + 1, all.size) { all[between].is_continuation }

  if at <= 0 { return 0 }
  if at >= all.size { return all.size }
  if all[at].is_continuation { trace_start(all, at - 1) } else { at }
}

// Rows that are above the last ones now will never be among them.
proof fn dropped_rows_stay_dropped(all: [Row], added: [Row], count: Int) {
  require count >= 1
  claim last_rows(last_rows(all, count) + added, count) == last_rows(all + added, count)
}

spec fn is_one_trace(trace: [Row]) -> Bool {
  every at in 1..trace.size { trace[at].is_continuation }
}

// A block's rows, apart from those with the `~` mark.
pub spec fn finished_lines(text: [u8]) -> [List<u8>] {
  text.line_list().filter(row => not rows.has_unfinished_mark(row))
}

// Whether this text is the note, and then the last of all the lines, with the unended ones last.
pub spec fn Recap.is_shown_by(self, text: Str, output: [Row], error: [Row]) -> Bool {
  ending = @ending else return false
  lines = if @count <= error.size {
    @above_error + error
  } else {
    (if @count <= output.size + error.size { @above_output } else { @all }) + output + error
  }

  text.bytes == @label.notice("recap: {ending}").bytes + with_newlines(last_rows(lines, @count))
}

spec fn with_newlines(lines: [Row]) -> [u8] { lines.flat_map(row => row.text + ['\n']) }

pub fn Recap.new(label: Label, count: Count) -> Recap {
  claim result.label == label and result.texts() == [] and not result.has_failed()

  Recap { label, count }
}

// Takes a block of the command's rows, as it joins the line for the screen. A `~` row's line will
// get another row, or be erased, or be one of those that never end.
pub fn Recap.add_block(edit self, source: Source, block: Block) {
  claim @texts() == (old self).texts() + finished_lines(block.text)

  lines = block.text.bytes.lines()
  finished = lines.filter(row => not rows.is_unfinished(row))
  added = List.filled_by(finished.size, at => Row {
    text: finished[at],
    is_continuation: block.continuations[at],
  })

  @all = proof_only(@all + added)

  var above: List<Row> = if finished.size < lines.size { added } else { [] }
  keep_last(edit above, 1)
  if source is :output { @above_output = above } else { @above_error = above }

  @kept.append(added)
  keep_last(edit @kept, @count)
}

pub fn Recap.note_failure(edit self, ending: Str) { @ending = ending }

pub fn Recap.has_failed(self) -> Bool { @ending is not none }

// The rows of a closed stream's lines that never ended.
pub fn unended_rows(stream: Stream) -> List<Row> {
  claim result.size == stream.unended.size and every at, row in result {
    row.text + ['\n'] == stream.label.row(:unfinished, stream.unended[at]).bytes
  }

  var unended = List<Row>(), trace = stream.trace
  for cells in stream.unended {
    continued = trace.continued_by(cells)
    trace = continued else traces.begun_by(cells)
    var text = stream.label.row(:unfinished, cells).into_bytes()
    _ = text.pop()
    unended.push(Row { text, is_continuation: continued is not none })
  }

  unended
}

// `output` and `error` have each pipe's lines that never ended, which come last.
pub fn Recap.into_text(take self, output: [Row], error: [Row]) -> Text {
  claim (old self).is_shown_by(result, output, error)

  Recap { label, count, kept, above_output, above_error, ending, .. } = take self
  words = ending else panic("only a command that failed has a recap")
  var lines = if count <= error.size {
    above_error
  } else if count <= output.size + error.size {
    above_output
  } else {
    kept
  }

  if count > error.size { lines.extend(output) }
  lines.extend(error)
  proof dropped_rows_stay_dropped(old @all, output + error, count)
  keep_last(edit lines, count)

  var text = label.notice("recap: {words}").into_bytes()
  add_lines(edit text, lines)
  text.into_text() else panic("rows are UTF-8")
}

// Each line is freed as it's added, since a hundred of the longest can be large.
fn add_lines(edit text: List<u8>, take lines: List<Row>) {
  claim text == old text + with_newlines(old lines)

  for line in take lines {
    text.append(line.text)
    text.push('\n')
  }
}

fn keep_last(edit lines: List<Row>, count: Count) {
  claim lines == last_rows(old lines, count)

  var first = max(lines.size - count, 0)
  while first > 0 and lines[first].is_continuation { first -= 1 }
  lines.remove_range(0, first)
}
