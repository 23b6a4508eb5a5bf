// Turns one pipe's bytes into blocks: runs of rows that nothing else may come between.
//
// Whether a line has continuations is only known when the next one arrives, so the latest group of
// lines is held back for a short wait.
//
// `now` and a block's times are real. The waits are timed by the pipe's own clock, which only runs
// while the pipe is being read. The rest of a line or a trace may be in the pipe the whole time
// that it isn't, so that time mustn't count as silence.
import ./decoder { Action, Decoder }
import ./lines { Cell, Line }
import ./rows { Label, Mark }
import ./styles { Style }
import ./traces { Trace }

// A command can write one endless line, or indented lines without end. These limits keep it from
// holding the screen or filling memory. A Java stack overflow's 1,024 frames fit in one group.
const max_line_size = 65_536
const max_group_bytes = 256 << 10
const max_group_waits = 10

// A group that's this large and still growing isn't worth making the other pipe wait for.
const flood_bytes = 8 << 10

// A line that keeps changing, such as a progress bar, gets a new row no more often than this.
const preview_interval = 1s

pub type Source = output | error

pub fn Source.other(self) -> Source {
  if self is :output { :error } else { :output }
}

// Where an unfinished line is shown: in a block like any other line, or in a terminal's footer.
pub type Previews = in_blocks | in_footer

// `due` is when its first row has had its usual wait.
pub data Block { text: Text, began: Duration, due: Duration }

type Group { block: Block, trace: Trace, opened: Duration, grew: Duration }

// An unfinished line as it was last shown. The line is shown again, whole, when it ends.
type Preview { cells: List<Cell>, at: Duration }

// `changed` is when the line first changed after it was last looked at. `footer_cells` stay
// until their finished line is released, so that it doesn't vanish in between.
pub type Stream {
  label: Label,
  mark: Mark,
  wait: Duration,
  previews: Previews,
  unread_time: Duration = 0s,
  reader: Decoder = Decoder.new(),
  line: Line = Line.new(),
  changed: Duration? = none,
  preview: Preview? = none,
  pub readonly footer_cells: List<Cell> = [],
  group: Group? = none,
  ready: Deque<Block> = Deque(),
  pub readonly ready_bytes: Int = 0,
}

pub fn Stream.new(label: Label, source: Source, wait: Duration, previews: Previews) -> Stream {
  Stream { label, mark: if source is :output { :output } else { :error }, wait, previews }
}

// Leaves out of the waits a time during which the pipe wasn't read.
pub fn Stream.skip_time(edit self, elapsed: Duration) { @unread_time += elapsed }

fn Stream.clock(self, now: Duration) -> Duration { now - @unread_time }

pub fn Stream.push(edit self, bytes: [u8], now: Duration) {
  var reader = replace(edit @reader, Decoder.new())
  reader.decode(bytes, (action, style) => @apply(action, style, now))
  @reader = reader
}

// The pipe has closed, so there's nothing left to wait for.
pub fn Stream.close(edit self, now: Duration) {
  var reader = replace(edit @reader, Decoder.new())
  reader.finish((action, style) => @apply(action, style, now))
  if @has_unseen_text() { @end_line(:unfinished, now) }
  @changed = none
  @footer_cells.clear()
  @release_group()
}

fn Stream.apply(edit self, action: Action, style: Style, now: Duration) {
  if action is :newline {
    @end_line(@mark, now)
    return
  }

  if action is :print(_) | :tab and @line.cells.size >= max_line_size { @end_line(:cut, now) }
  @line.apply(action, style)
  if @changed is none { @changed = @clock(now) }
}

fn Stream.end_line(edit self, mark: Mark, now: Duration) {
  row = @label.row(mark, @line.cells)
  clock = @clock(now)
  if edit @group is some(group)
      and group.block.text.size + row.size <= max_group_bytes
      and group.trace.continued_by(@line.cells) is some(trace) {
    group.block.text.add(row)
    group.trace = trace
    group.grew = clock
  } else {
    @release_group()
    @group = Group {
      block: Block { text: row, began: now, due: now + @wait },
      trace: traces.begun_by(@line.cells),
      opened: clock,
      grew: clock,
    }
  }

  @line.clear()
  @changed = none
  @preview = none
}

fn Stream.release_group(edit self) {
  group = @group.take() else return
  @release(group.block)
  @footer_cells.clear()
}

fn Stream.release(edit self, take block: Block) {
  @ready_bytes += block.text.size
  @ready.push_back(block)
}

fn Stream.has_unseen_text(self) -> Bool {
  not lines.is_blank(@line.cells)
    and not (@preview is some(preview) and preview.cells == @line.cells)
}

fn Stream.show_preview(edit self, now: Duration) {
  @changed = none
  @release_group()
  match @previews {
    :in_footer => @footer_cells = if lines.is_blank(@line.cells) { [] } else { @line.cells }
    :in_blocks => if @has_unseen_text() {
      @release(Block { text: @label.row(:unfinished, @line.cells), began: now, due: now })
      @preview = Preview { cells: @line.cells, at: @clock(now) }
    }
  }
}

fn Stream.group_due(self) -> Duration? {
  group = try @group
  min(group.grew + @wait, group.opened + @wait * max_group_waits)
}

fn Stream.preview_due(self) -> Duration? {
  due = (try @changed) + @wait
  if @preview is some(preview) { max(due, preview.at + preview_interval) } else { due }
}

// Returns the time at which `catch_up` will next have something to release, if the pipe is read.
pub fn Stream.due(self) -> Duration? { (try earlier(@group_due(), @preview_due())) + @unread_time }

pub fn earlier(a: Duration?, b: Duration?) -> Duration? {
  if a is some(first) and b is some(second) { min(first, second) } else { a else b }
}

// Releases whatever has waited long enough.
pub fn Stream.catch_up(edit self, now: Duration) {
  if @group_due() is some(due) and due <= @clock(now) { @release_group() }
  if @preview_due() is some(due) and due <= @clock(now) { @show_preview(now) }
}

pub fn Stream.oldest_ready(self) -> read Block? { @ready.first() }

// When the group that's being held back began.
pub fn Stream.holding_since(self) -> Duration? { (try @group).block.began }

// Whether the group that's being held back looks like a flood of indented lines.
pub fn Stream.is_holding_flood(self) -> Bool {
  @group is some(group) and group.block.text.size >= flood_bytes
}

pub fn Stream.next_block(edit self) -> Block? {
  block = try @ready.pop_front()
  @ready_bytes -= block.text.size
  block
}
