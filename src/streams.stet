// Turns one pipe's bytes into blocks: rows that nothing else may come between.
//
// Whether a line has continuations is only known when the next one arrives, so the latest group of
// lines is held back for a short wait. A group is lines that belong together by their text. Groups
// also stay together if they come in one run, with no pause between their lines.
//
// `now` and a block's times are real. The waits are timed by the pipe's own clock, which only runs
// while the pipe is being read. The rest of a line or a trace may be in the pipe the whole time
// that it isn't, so that time mustn't count as silence.
import ./blocks { Block, Row }
import ./bounds
import ./decoder { Action, Decoder }
import ./displays { Display, Draft }
import ./lines { Cell, Line }
import ./makers { RowMaker, finished_texts, latest_previews, made_text }
import ./rows { Label, Mark }
import ./sources { Source }
import ./styles { Style }
import ./traces { Trace }

part streams/memory

// A command can write one endless line, or indented lines without end. These limits keep it from
// holding the screen or filling memory. A Java stack overflow's 1,024 frames fit in one group.
const max_line_size = 65_536
const max_group_bytes = 256 << 10
const max_group_waits = 10

// A silence that's longer than this ends a run, and a run is parted once it has this many bytes.
const max_run_gap = 10ms
const max_run_bytes = 8 << 10

// A run that lasts longer than this comes from a steady talker, and isn't a short report.
const max_report_time = 100ms

// A group that's this large and still growing isn't worth making the other pipe wait for.
const flood_bytes = 8 << 10

// A line that keeps changing, such as a progress bar, gets a new row no more often than this.
const preview_interval = 1s

// Where an unfinished line is shown: in a block like any other line, or in a terminal's footer.
pub type Previews = in_blocks | in_footer

// `is_steady` says that one of its lines came from a steady talker.
type Group { block: Block, opened: Duration, grew: Duration, is_steady: Bool }

// `bytes` counts the rows since it was last parted.
type Run { began: Duration, grew: Duration, bytes: Int = 0 }

// The earlier groups that a run has joined to the latest one. `due` is when they may leave it.
type Lead { block: Block, due: Duration }

// The blocks that have been released, oldest first.
type Ready { blocks: Deque<Block> = Deque(), bytes: Int = 0 }
  claim @bytes == @text().size

// A block that was released. One that `may_pass` didn't wait for the rows that were held back.
pub spec data Released { text: List<u8>, may_pass: Bool = false }

// `footer_lines` stay until their finished lines are released, so that they don't vanish in
// between. `unended` has the `~` rows that its close left lines in. `trace` is the kind that the
// last finished line is in, and outlasts a cut, so that the rest of a trace is still one group. For
// proofs, `released` has every block, and `given` the text of every block
// that has been taken.
pub type Stream {
  maker: RowMaker,
  pub readonly mark: Mark,
  wait: Duration,
  previews: Previews,
  unread_time: Duration = 0s,
  reader: Decoder = Decoder.new(),
  display: Display = Display.new(),
  pub readonly footer_lines: List<List<Cell>> = [],
  pub readonly unended: List<Row> = [],
  trace: Trace = :other,
  run: Run? = none,
  lead: Lead? = none,
  group: Group? = none,
  ready: Ready = Ready {},
  released: ProofOnly<List<Released>> = proof_only([]),
  pub readonly given: ProofOnly<List<u8>> = proof_only([]),
}
  // No row is lost, repeated or reordered: they've been taken or are still held, in the order made.
  // But a live line's `~` row may pass those that are held back.
  claim @given + @ready.text() == @released.flat_map(block => block.text)
  claim released_text(@released, false) + @held_back() == made_text(@maker.made, false)
  claim released_text(@released, true) == made_text(@maker.made, true)
  claim every made in @maker.made {
    if made.may_pass { made.mark == :unfinished and @has_moved_up() }
  }
  claim every method { @has_moved_up() or not (old self).has_moved_up() }
  claim every method { (old @maker.made).is_prefix_of(@maker.made) }
  claim every method except [next_block] { @given == old @given }

  // They all have this pipe's name and mark.
  claim @mark is :output | :error
  claim every method { @label() == (old self).label() and @mark == old @mark }

  // An unfinished line only counts as shown if only other lines' `~` rows have come since.
  claim displays.are_shown_in(@display.drafts, latest_previews(@maker.made))
  claim @has_moved_up() or @top().shown() == [] or @maker.last_made(:unfinished, @top().shown())

  // However much the command writes, what's kept of its lines and what's held back have limits.
  claim @display.fits()
  claim fit_display(@footer_lines, @display.max_cells())
  claim @unended.size <= bounds.display_lines
    and blocks.text_of(@unended).size <= @empty_display_bytes() + @max_draft_bytes()
  claim @held_back().size <= bounds.group_bytes + @max_row_bytes()
  claim if @group is some(group) {
    group.block.text.size <= @max_row_bytes()
      and (@lead?.block.text.size else 0) < bounds.group_bytes
  }

pub spec fn Stream.label(self) -> Label { @maker.label }

pub spec fn Stream.has_moved_up(self) -> Bool { @display.has_moved_up }

spec fn released_text(blocks: [Released], may_pass: Bool) -> [u8] {
  blocks.flat_map(block => if block.may_pass == may_pass { block.text } else { [] })
}

// Every line so far that isn't empty: the finished ones, and then the others from the top down.
spec fn Stream.texts(self) -> [List<Cell>] {
  finished_texts(@maker.made) + displays.texts(@display.drafts)
}

spec fn Ready.text(self) -> [u8] { @blocks.items().flat_map(block => block.text.bytes) }

// The rows that are being held back, in case more lines belong with them.
pub spec fn Stream.held_back(self) -> [u8] {
  lead = if @lead is some(it) { it.block.text.bytes } else { [] }
  lead + if @group is some(it) { it.block.text.bytes } else { [] }
}

pub spec fn Stream.held(self) -> [u8] { @ready.text() + @held_back() }

// Whether the only row that has been made since `before` is of the line as it was then.
spec fn Stream.made_line_of(self, before: Stream, mark: Mark) -> Bool {
  @maker.last_made(mark, before.top().line.cells)
    and @maker.made[..@maker.made.size - 1] == before.maker.made
}

pub fn Stream.new(label: Label, source: Source, wait: Duration, previews: Previews) -> Stream {
  claim result.label() == label and result.mark == if source is :output { :output } else { :error }
  claim result.maker.made == [] and result.given == [] and result.weight() == 0

  mark: Mark = if source is :output { :output } else { :error }
  Stream { maker: RowMaker.new(label), mark, wait, previews }
}

// Leaves out of the waits a time during which the pipe wasn't read.
pub fn Stream.skip_time(edit self, elapsed: Duration) { @unread_time += elapsed }

fn Stream.clock(self, now: Duration) -> Duration { now - @unread_time }

// The next line to be finished, which in a plain display is the only one.
fn Stream.top(self) -> read Draft { @display.drafts[0] }

pub fn Stream.push(edit self, bytes: [u8], now: Duration) {
  claim Decoder.decode.calls.size == 1
  claim before Decoder.decode(decoder, chunk, _) { decoder == old @reader and chunk == bytes }
  claim if bytes.size <= bounds.read_bytes { @weight() <= (old self).ready_bytes() + @read_cost() }

  var reader = replace(edit @reader, Decoder.new())
  spec var actions = 0
  reader.decode(bytes, (action, style) => {
    invariant @label() == (old self).label()
      and @load() <= (old self).load() + actions * @byte_cost()

    @apply(action, style, now)
    spec actions += 1
  })

  prove actions <= bytes.size + (bounds.read_actions - bounds.read_bytes)
  prove if bytes.size <= bounds.read_bytes {
    @load() <= (old self).load() + bounds.read_actions * @byte_cost()
  }

  @reader = reader
  prove (old self).load() <= (old self).ready_bytes() + @max_carried()
  prove @weight() <= @load() + @max_to_come() by { weight_is_near_load(self) }
}

// The pipe has closed, so there's nothing left to wait for.
pub fn Stream.close(edit self, now: Duration) {
  // Nothing stays held back, and the last rows are those that the unfinished lines end in.
  claim @held_back() == [] and Stream.end_display called
  claim every Stream.end_display(ended, _) returned _ { @maker.made == ended.maker.made }
  claim @weight() <= (old self).weight()

  var reader = replace(edit @reader, Decoder.new())
  reader.finish((action, style) => @apply(action, style, now))
  @end_redraw(now)
  @end_display(now)
  @release_group()
}

fn Stream.end_redraw(edit self, now: Duration) {
  claim @texts() == (old self).texts() and @has_moved_up() == (old self).has_moved_up()
  claim @final_load() <= (old self).final_load() and @preview_cost() <= (old self).preview_cost()

  @end_lines(@display.end_redraw(), now)
}

fn Stream.end_display(edit self, now: Duration) {
  // Each line with no end is shown and marked, after every finished one.
  claim every draft in old @display.drafts {
    lines.is_blank(draft.line.cells) or latest_previews(@maker.made).has(draft.line.cells)
  }

  claim every row in @unended {
    any cells in latest_previews(@maker.made) { @label().is_row(row.text, :unfinished, cells) }
  }

  spec last_line = (old self).top().line.cells
  claim (old self).has_moved_up()
    or lines.is_blank(last_line)
    or @maker.last_made(:unfinished, last_line)
  claim @final_load() <= (old self).final_load() and @preview_cost() == 0

  for at in 0..@display.drafts.size {
    invariant @display.is_as(old @display) and @label() == (old self).label()
    invariant every done in 0..at {
      cells = (old @display.drafts)[done].line.cells
      lines.is_blank(cells) or latest_previews(@maker.made).has(cells)
    }

    invariant at == 0
      or @has_moved_up()
      or lines.is_blank(last_line)
      or @maker.last_made(:unfinished, last_line)
    invariant @held().size
      <= (old self).held().size
        + min(at, (old self).line_count()) * @label().max_bytes(0)
        + bounds.cell_bytes * displays.cell_count((old @display.drafts)[..at])

    if @display.drafts[at].has_unseen_text() { @release_unfinished(at, now) }
  }

  @unended = unended_rows(@maker.label, @trace, displays.visible_lines(@display.drafts))
  @display.clear()
  @footer_lines.clear()
}

// Unlike their rows on the screen, these follow on from one another as finished lines would.
fn unended_rows(label: Label, take trace: Trace, unended: [List<Cell>]) -> List<Row> {
  claim result.size == unended.size
    and every at, row in result { label.is_row(row.text, :unfinished, unended[at]) }
  claim blocks.text_of(result).size
    <= unended.size * label.max_bytes(0) + bounds.cell_bytes * unended.sum(cells => cells.size)

  var made = List<Row>()
  for cells in unended {
    made.push(Row.new(label, :unfinished, cells, trace.follow(cells)))
  }

  made
}

// No move or newline loses a line. Outside a display, a line gets one row, at its newline or when
// it's too long to take more, and the next begins.
spec fn Stream.follows(self, before: Stream, action: Action, style: Style) -> Bool {
  is_cut = action is :print(_) | :tab and before.top().line.cells.size >= bounds.full_line
  (displays.is_writing(action) or @texts() == before.texts())
    and if before.display.is_plain() and @display.is_plain() {
      if action is :newline {
        @made_line_of(before, @mark) and @top().line.is_new()
      } else if is_cut {
        @made_line_of(before, :cut) and @top().line == Line.new().after(action, style)
      } else {
        @maker.made == before.maker.made and @top().line == before.top().line.after(action, style)
      }
    }
}

inline fn Stream.apply(edit self, action: Action, style: Style, now: Duration) {
  claim @follows(old self, action, style)
  claim @load() <= (old self).load() + @byte_cost() and @reader == old @reader
  claim if action is :print(_) {
    @display.drafts.size <= old @display.drafts.size
      and @has_moved_up() == (old self).has_moved_up()
  }

  // Nearly every action is a character in a plain display, so that has a short path.
  if action is :print(glyph) and @display.is_plain() and @top().line.cells.size < max_line_size {
    @display.print(glyph, style, @clock(now))
  } else {
    @apply_any(action, style, now)
  }
}

fn Stream.apply_any(edit self, action: Action, style: Style, now: Duration) {
  claim @follows(old self, action, style)
  claim @load() <= (old self).load() + @byte_cost() and @reader == old @reader
  claim if action is :print(_) {
    @display.drafts.size <= old @display.drafts.size
      and @has_moved_up() == (old self).has_moved_up()
  }

  if action is :newline and @display.is_plain() { return @end_plain_line(now) }
  is_full = @display.drafts[@display.cursor()].line.cells.size >= max_line_size
  if action is :print(_) | :tab and is_full { @cut_line(now) }
  @draw(action, style, now)
}

fn Stream.end_plain_line(edit self, now: Duration) {
  proved require @display.is_plain()
  claim @made_line_of(old self, @mark) and @top().line.is_new()
  claim @texts() == (old self).texts() and @load() <= (old self).load() + @label().max_bytes(0)

  line = @display.take_line()
  @end_line(@mark, line.cells, now)
  @display.scroll(line)
}

fn Stream.draw(edit self, action: Action, style: Style, now: Duration) {
  proved require if action is :print(_) | :tab {
    @display.drafts[@display.cursor()].line.cells.size < bounds.full_line
  }

  claim displays.is_writing(action) or @texts() == (old self).texts()
  claim if (old @display).is_plain() and @display.is_plain() and action is not :newline {
    @maker.made == old @maker.made and @top().line == (old self).top().line.after(action, style)
  }

  claim @load()
    <= (old self).load()
      + if displays.is_writing(action) {
        bounds.action_cells * bounds.cell_bytes
      } else {
        @byte_cost()
      }

  claim if displays.is_writing(action) {
    @display.drafts.size == old @display.drafts.size
      and @has_moved_up() == (old self).has_moved_up()
  }

  clock = @clock(now)
  finished = @display.apply(action, style, clock)
  @end_lines(finished, now)
}

fn Stream.cut_line(edit self, now: Duration) {
  claim @texts() == (old self).texts()
  claim @display.cursor() == 0
    and @top().line == Line.new()
    and @has_moved_up() == (old self).has_moved_up()
  claim @display.drafts.size <= old @display.drafts.size
  claim @load() <= (old self).load() + old @display.drafts.size * @label().max_bytes(0)
  claim if (old @display).is_plain() { @display.is_plain() and @made_line_of(old self, :cut) }

  @end_lines(@display.finish_above_cursor(), now)
  line = @display.take_line()
  @end_line(:cut, line.cells, now)
}

fn Stream.end_lines(edit self, finished: [List<Cell>], now: Duration) {
  proved require finished == [] or displays.are_shown_in(@display.drafts, [])
  proved require every cells in finished { cells.size <= bounds.line_cells }

  // Each gets one row, with this pipe's mark.
  claim @maker.made.size == old @maker.made.size + finished.size and every at, cells in finished {
    made = @maker.made[old @maker.made.size + at]
    made.mark == @mark and made.cells == cells
  }

  claim finished_texts(@maker.made)
    == finished_texts(old @maker.made) + finished.flat_map(cells => displays.unless_empty(cells))
  claim @held().size
    <= (old self).held().size
      + finished.size * @label().max_bytes(0)
      + bounds.cell_bytes * finished.sum(cells => cells.size)
  claim if finished == [] { identical(self, old self) }
  claim @display.is_as(old @display)

  for cells in finished { @end_line(@mark, cells, now) }
}

fn Stream.end_line(edit self, mark: Mark, cells: [Cell], now: Duration) {
  proved require displays.are_shown_in(@display.drafts, []) and cells.size <= bounds.line_cells
  claim @maker.last_made(mark, cells) and @maker.made[..@maker.made.size - 1] == old @maker.made
  claim mark is :unfinished
    or finished_texts(@maker.made) == finished_texts(old @maker.made) + displays.unless_empty(cells)
  claim @held().size <= (old self).held().size + @label().max_bytes(cells.size)
  claim @display.is_as(old @display) and displays.are_shown_in(@display.drafts, [])

  var row = @maker.make(mark, cells, @trace.follow(cells))
  row_bytes = row.text.size  // Reading this later would copy every row.
  clock = @clock(now)

  // Continuations can chain one run to the next without end, so those get no more than the wait.
  if @run is none and @lead is some(lead) and lead.due <= clock { @release_lead() }

  run_began = @run?.began else clock
  is_steady = clock - run_began > min(max_report_time, @wait / 2)
  if row.is_continuation
      and edit @group is some(group)
      and group.block.text.size + row_bytes <= max_group_bytes {
    group.block.push(row)
    group.grew = clock
    group.is_steady = group.is_steady or is_steady
  } else {
    if @run_has_room() { @move_group_to_lead() } else { @release_group() }
    row.is_continuation = false
    @group = Group {
      block: Block.new(row, now, now + @wait),
      opened: clock,
      grew: clock,
      is_steady,
    }
  }

  @run = Run { began: run_began, grew: clock, bytes: (@run?.bytes else 0) + row_bytes }
}

fn Stream.run_has_room(self) -> Bool {
  run = @run else return false
  held_bytes = (@lead?.block.text.size else 0) + (@group?.block.text.size else 0)
  run.bytes < max_run_bytes and held_bytes < max_group_bytes
}

fn Stream.move_group_to_lead(edit self) {
  group = @group.take() else return
  if edit @lead is some(lead) {
    lead.block.append(group.block)
  } else {
    // Only the group's lines in this run count, so a report that follows an old line isn't overdue.
    since = max(group.opened, @run?.began else group.opened)
    @lead = Lead { block: group.block, due: since + @wait }
  }
}

// Releases the lead too, in the same block.
fn Stream.release_group(edit self) {
  claim @lead is none and @group is none
  claim @display.is_as(old @display) and @held() == (old self).held()
  claim every at, draft in @display.drafts { draft.preview == old @display.drafts[at].preview }

  @move_group_to_lead()
  @release_lead()
}

fn Stream.release_lead(edit self) {
  claim @lead is none
  claim @display.is_as(old @display) and @held() == (old self).held()
  claim every at, draft in @display.drafts { draft.preview == old @display.drafts[at].preview }

  lead = @lead.take() else return
  @released = proof_only(@released + [Released { text: lead.block.text.bytes }])
  @ready.push(lead.block)
  if edit @run is some(run) { run.bytes = 0 }
  if @footer_lines.is_empty() { return }

  // These lines leave the footer. A display that's changing waits for its next redraw, since it may
  // be half drawn now.
  if @display.changed is none {
    @fill_footer()
  } else if @display.is_plain() {
    @footer_lines.clear()
  }
}

fn Stream.fill_footer(edit self) {
  claim @display.is_as(old @display)
  claim every at, draft in @display.drafts { draft.preview == old @display.drafts[at].preview }

  @footer_lines = displays.visible_lines(@display.drafts)
  @display.note_all_seen()
}

fn Stream.show_preview(edit self, now: Duration) {
  proved require if @previews is :in_blocks and @display.is_plain() { @top().changed is not none }
  claim @display.is_as(old @display)
    and finished_texts(@maker.made) == finished_texts(old @maker.made)
  claim @held().size + @preview_cost() <= (old self).held().size + (old self).preview_cost()
  claim if @display.is_plain() {
    @maker.made == old @maker.made or @made_line_of(old self, :unfinished)
  }

  is_plain = @display.is_plain()
  if @previews is :in_footer {
    @fill_footer()
  } else if is_plain {
    if @top().has_unseen_text() { @release_unfinished(0, now) }
    @display.note_all_seen()
  } else {
    @release_live_lines(now)
  }

  if is_plain { @release_group() }
}

// These go ahead of what's held back, or a display would cut each trace that's written above it.
fn Stream.release_live_lines(edit self, now: Duration) {
  proved require @has_moved_up()
  claim @display.is_as(old @display)
    and finished_texts(@maker.made) == finished_texts(old @maker.made)
  claim @held().size + @preview_cost() <= (old self).held().size + (old self).preview_cost()

  clock = @clock(now)
  var block: Block? = none
  spec overhead = @label().max_bytes(0)
  for at in 0..@display.drafts.size {
    invariant @label() == (old self).label()
      and @ready == old @ready
      and @lead == old @lead
      and @group == old @group
    invariant (block?.text.size else 0)
        + displays.changed_lines(@display.drafts) * overhead
        + bounds.cell_bytes * displays.changed_cells(@display.drafts)
      <= (old self).preview_cost()

    draft = @display.drafts[at]
    if not (draft_due(draft, @wait) is some(due) and due <= clock) { continue }
    if draft.has_unseen_text() {
      row = @maker.make(:unfinished, draft.line.cells, false, may_pass: true)
      if edit block is some(begun) { begun.push(row) } else { block = Block.new(row, now, now) }
      @display.note_preview(at, clock)
    }

    @display.note_seen(at)
  }

  passing = block else return
  @released = proof_only(@released + [Released { text: passing.text.bytes, may_pass: true }])
  @ready.push(passing)
}

// The row may join the group, so release that next.
fn Stream.release_unfinished(edit self, at: Size, now: Duration) {
  proved require at < @display.drafts.size
  claim @display.is_as(old @display)
    and finished_texts(@maker.made) == finished_texts(old @maker.made)
  spec cells = old @display.drafts[at].line.cells
  claim @maker.last_made(:unfinished, cells)
    and @maker.made[..@maker.made.size - 1] == old @maker.made
  claim latest_previews(@maker.made) == latest_previews(old @maker.made) + [cells]
  claim @held().size <= (old self).held().size + @label().max_bytes(cells.size)

  is_tail = @tail_began(at) is not none
  row = @maker.make(:unfinished, @display.drafts[at].line.cells, is_tail)
  clock = @clock(now)
  if row.is_continuation
      and edit @group is some(group)
      and group.block.text.size + row.text.size <= max_group_bytes {
    group.block.push(row)
  } else {
    @release_group()
    @released = proof_only(@released + [Released { text: row.text.bytes }])
    @ready.push(Block.new(row, now, now))
  }

  @display.note_preview(at, clock)
}

// When an unfinished line began, if it belongs with the group by its timing or by its text so far.
// A live line may be older than the group's last, and then counts from that.
fn Stream.tail_began(self, at: Size) -> Duration? {
  group = try @group
  began = max(try @display.drafts[at].changed, group.grew)
  cells = @display.drafts[at].line.cells
  is_continuation = not cells.is_empty() and @trace.continued_by(cells) is not none
  if is_continuation or began - group.grew <= max_run_gap { began } else { none }
}

fn Stream.group_due(self) -> Duration? {
  group = try @group
  min((@tail_began(0) else group.grew) + @wait, group.opened + @wait * max_group_waits)
}

// Only a steady talker is parted from its latest group. A report waits for it, to stay whole.
fn Stream.lead_due(self) -> Duration? {
  if (try @group).is_steady { @lead?.due } else { none }
}

// A run ends when the pipe is found to have been silent, and not by the time between two reads,
// which also counts the time that the runner was busy.
fn Stream.run_due(self) -> Duration? { (try @run).grew + max_run_gap }

fn draft_due(draft: Draft, wait: Duration) -> Duration? {
  due = (try draft.changed) + wait
  if draft.preview is some(preview) { max(due, preview.at + preview_interval) } else { due }
}

// Live lines give the group one more wait, so that they seldom have to go ahead of it.
fn Stream.preview_due(self) -> Duration? {
  due = match @previews {
    :in_footer => (try @display.changed) + @wait
    :in_blocks => try @display.drafts.filter_map(draft => draft_due(draft, @wait)).min()
  }

  if @display.is_plain() or @group is none { due } else { due + @wait }
}

// Returns the time at which `catch_up` will next have something to do, if the pipe is read.
pub fn Stream.due(self) -> Duration? {
  dues = [@run_due(), @group_due(), @lead_due(), @preview_due(), @display.redraw_due()]
  (try dues.filter_map(due => due).min()) + @unread_time
}

// Releases whatever has waited long enough.
pub fn Stream.catch_up(edit self, now: Duration) {
  // Time never loses a line or changes it. Outside a display it can only show it, marked as
  // unfinished.
  claim @texts() == (old self).texts()
  claim if (old @display).is_plain() {
    @top().line == (old self).top().line
      and (@maker.made == old @maker.made or @made_line_of(old self, :unfinished))
  }

  claim @weight() <= (old self).weight()

  clock = @clock(now)
  if @run_due() is some(due) and due <= clock { @run = none }
  if @display.redraw_due() is some(due) and due <= clock { @end_redraw(now) }

  // An unfinished line takes the group with it. Live lines come last, so as not to pass one that's
  // due.
  is_plain = @display.is_plain()
  if is_plain and @preview_due() is some(due) and due <= clock { @show_preview(now) }
  if @group_due() is some(due) and due <= clock { @release_group() }
  if @lead_due() is some(due) and due <= clock { @release_lead() }
  if not is_plain and @preview_due() is some(due) and due <= clock { @show_preview(now) }
}

pub fn Stream.oldest_ready(self) -> read Block? { @ready.blocks.first() }

pub fn Stream.ready_bytes(self) -> Int {
  claim result == @held().size - @held_back().size

  @ready.bytes
}

// When the lines that are being held back began.
pub fn Stream.holding_since(self) -> Duration? { @lead?.block.began else @group?.block.began }

// Whether the group that's being held back looks like a flood of indented lines.
pub fn Stream.is_holding_flood(self) -> Bool {
  @group is some(group) and (group.is_steady or group.block.text.size >= flood_bytes)
}

pub fn Stream.next_block(edit self) -> Block? {
  claim (result is none) == ((old self).ready_bytes() == 0) and @maker.made == old @maker.made
  claim if result is some(block) {
    @given == old @given + block.text.bytes
  } else {
    @given == old @given
  }

  claim @weight() == (old self).weight() - (result?.text.size else 0)

  block = try @ready.pop()
  @given = proof_only(@given + block.text.bytes)
  block
}

fn Ready.push(edit self, take block: Block) {
  claim @text() == (old self).text() + (old block).text.bytes

  @bytes += block.text.size
  @blocks.push_back(block)
}

fn Ready.pop(edit self) -> Block? {
  claim if result is some(block) {
    (old self).text() == block.text.bytes + @text()
  } else {
    @text() == [] and (old self).text() == []
  }

  block = try @blocks.pop_front()
  @bytes -= block.text.size
  block
}
