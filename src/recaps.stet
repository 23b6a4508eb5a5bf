// Keeps a command's last lines as they were shown, to show them again at the end if it fails.
import ./blocks { Row }
import ./rows { Label }
import ./sources { Source }

pub type Count = Int where 1 <= it <= 100

// `kept` has the finished rows, oldest first. If a pipe's latest block ends in a `~` row, the trace
// above that is in `output_trace` or `error_trace`, since any number of the other pipe's rows may
// push it out of `kept`. `ending` has the words that said how the command failed, if it has. For
// proofs, `given` has every row so far.
pub type Recap {
  pub readonly label: Label,
  count: Count,
  kept: List<Row> = [],
  output_trace: List<Row> = [],
  error_trace: List<Row> = [],
  ending: Text? = none,
  given: ProofOnly<List<Row>> = proof_only([]),
}
  // However much the command writes, only its last lines are kept, with the rest of their traces.
  claim @kept == last_rows(finished(@given), @count)
  claim is_one_trace(@output_trace) and every row in @output_trace { finished(@given).has(row) }
  claim is_one_trace(@error_trace) and every row in @error_trace { finished(@given).has(row) }

pub spec fn Recap.given_text(self) -> [u8] { blocks.text_of(@given) }

spec fn finished(all: [Row]) -> [Row] { all.filter(row => row.mark is not :unfinished) }

// The last `count` rows, and as many more as it takes not to begin inside a trace.
spec fn last_rows(all: [Row], count: Int) -> [Row] { all[trace_start(all, all.size - count)..] }

spec fn trace_start(all: [Row], at: Int) -> Int {
  claim 0 <= result <= max(at, 0) and result <= all.size
  claim result == 0 or result == all.size or not all[result].is_continuation
  claim every between in result + 1..min(at + 1, all.size) { all[between].is_continuation }

  if at <= 0 { return 0 }
  if at >= all.size { return all.size }
  if all[at].is_continuation { trace_start(all, at - 1) } else { at }
}

// Rows that are above the last ones now will never be among them.
proof fn dropped_rows_stay_dropped(all: [Row], added: [Row], count: Int) {
  require count >= 1
  claim last_rows(last_rows(all, count) + added, count) == last_rows(all + added, count)
}

spec fn is_one_trace(trace: [Row]) -> Bool {
  every at in 1..trace.size { trace[at].is_continuation }
}

// Whether this text is the note, and then the last of all the lines, with the unended ones last.
pub spec fn Recap.is_shown_by(self, text: Str, output: [Row], error: [Row]) -> Bool {
  ending = @ending else return false
  lines = if @count <= error.size {
    @error_trace + error
  } else {
    (if @count <= output.size + error.size { @output_trace } else { finished(@given) })
      + output
      + error
  }

  text.bytes == @label.notice("recap: {ending}").bytes + blocks.text_of(last_rows(lines, @count))
}

pub fn Recap.new(label: Label, count: Count) -> Recap {
  claim result.label == label and result.given_text() == [] and not result.has_failed()

  Recap { label, count }
}

// Takes a block's rows, as it joins the line for the screen. A `~` row isn't kept, since its line
// will get another row, or be erased, or be one of those that never end.
pub fn Recap.add_rows(edit self, source: Source, take added: List<Row>) {
  claim @given_text() == (old self).given_text() + blocks.text_of(old added)

  @given = proof_only(@given + added)
  has_unfinished = added.any(row => row.mark is :unfinished)
  added.retain(row => row.mark is not :unfinished)

  var trace: List<Row> = if has_unfinished { added } else { [] }
  keep_last(edit trace, 1)
  if source is :output { @output_trace = trace } else { @error_trace = trace }

  @kept.append(added)
  keep_last(edit @kept, @count)
}

pub fn Recap.note_failure(edit self, ending: Str) { @ending = ending }

pub fn Recap.has_failed(self) -> Bool { @ending is not none }

// `output` and `error` have each pipe's lines that never ended, which come last.
pub fn Recap.into_text(take self, output: [Row], error: [Row]) -> Text {
  claim (old self).is_shown_by(result, output, error)

  Recap { label, count, kept, output_trace, error_trace, ending, .. } = take self
  words = ending else panic("only a command that failed has a recap")

  // The first of the last `count` lines brings the rest of its trace. For a finished line, that's
  // just above it in `kept`. For one that never ended, `kept` may end in the other pipe's rows, so
  // its own pipe's trace takes the place of all that's above that pipe's unended lines.
  begins_in_error = count <= error.size
  begins_in_output = not begins_in_error and count <= output.size + error.size
  var lines = if begins_in_error {
    error_trace
  } else if begins_in_output {
    output_trace
  } else {
    kept
  }

  if not begins_in_error { lines.extend(output) }
  lines.extend(error)

  // So `kept` gives the same lines as all the finished rows would.
  proof dropped_rows_stay_dropped(finished(old @given), output + error, count)
  keep_last(edit lines, count)

  var text = label.notice("recap: {words}")
  add_lines(edit text, lines)
  text
}

// Each line is freed as it's added, since a hundred of the longest can be large.
fn add_lines(edit text: Text, take lines: List<Row>) {
  claim text.bytes == (old text).bytes + blocks.text_of(old lines)

  for line in take lines { text.add(line.text) }
}

fn keep_last(edit lines: List<Row>, count: Count) {
  claim lines == last_rows(old lines, count)

  var first = max(lines.size - count, 0)
  while first > 0 and lines[first].is_continuation { first -= 1 }
  lines.remove_range(0, first)
}
