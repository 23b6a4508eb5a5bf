// Turns one pipe's bytes into blocks: rows that nothing else may come between. Its display says
// when a line is finished, its maker gives that a row, and its holder gathers the rows into blocks.
//
// `now` and a block's times are real. The waits are timed by the pipe's own clock, which only runs
// while the pipe is being read. The rest of a line or a trace may be in the pipe the whole time
// that it isn't, so that time mustn't count as silence.
import ./blocks { Block, Row }
import ./bounds
import ./decoder { Action, Decoder }
import ./displays { Display, Draft }
import ./holders { Holder }
import ./lines { Cell, Line }
import ./makers { RowMaker, finished_texts, latest_previews, made_text }
import ./rows { Label, Mark }
import ./sources { Source }
import ./styles { Style }
import ./traces { Trace }

part streams/footer_lines, streams/memory, streams/previews

// A command can write one endless line, which mustn't hold the screen or fill memory.
const max_line_size = 65_536

// `unended` has the `~` rows that its close left lines in. `trace` is the kind that the last
// finished line is in, and outlasts a cut, so that the rest of a trace is still one group.
pub type Stream {
  maker: RowMaker,
  pub readonly mark: Mark,
  wait: Duration,
  previews: Previews,
  unread_time: Duration = 0s,
  reader: Decoder = Decoder.new(),
  display: Display = Display.new(),
  pub readonly footer_lines: List<List<Cell>> = [],
  pub readonly unended: List<Row> = [],
  trace: Trace = :other,
  pub readonly holder: Holder,
}
  // The holder is given each row once, in the order made. Only a live line's `~` row may pass those
  // that it's holding back.
  claim @holder.received(false) == made_text(@maker.made, false)
  claim @holder.received(true) == made_text(@maker.made, true)
  claim every made in @maker.made {
    if made.may_pass { made.mark == :unfinished and @has_moved_up() }
  }
  claim every method { @has_moved_up() or not (old self).has_moved_up() }
  claim every method { (old @maker.made).is_prefix_of(@maker.made) }
  claim every method except [next_block] { @holder.given == old @holder.given }

  // They all have this pipe's name and mark.
  claim @mark is :output | :error
  claim every method { @label() == (old self).label() and @mark == old @mark }

  // An unfinished line only counts as shown if only other lines' `~` rows have come since.
  claim displays.are_shown_in(@display.drafts, latest_previews(@maker.made))
  claim @has_moved_up() or @top().shown() == [] or @maker.last_made(:unfinished, @top().shown())

  // However much the command writes, what's kept of its lines and what's held back have limits.
  claim @display.fits()
  claim fit_display(@footer_lines, @display.max_cells())
  claim @unended.size <= bounds.display_lines
    and blocks.text_of(@unended).size <= @empty_display_bytes() + @max_draft_bytes()
  claim @holder.fits(@max_row_bytes())

pub spec fn Stream.label(self) -> Label { @maker.label }

pub spec fn Stream.has_moved_up(self) -> Bool { @display.has_moved_up }

// Every line so far that isn't empty: the finished ones, and then the others from the top down.
spec fn Stream.texts(self) -> [List<Cell>] {
  finished_texts(@maker.made) + displays.texts(@display.drafts)
}

// Whether the only row that has been made since `before` is of the line as it was then.
spec fn Stream.made_line_of(self, before: Stream, mark: Mark) -> Bool {
  @maker.last_made(mark, before.top().line.cells)
    and @maker.made[..@maker.made.size - 1] == before.maker.made
}

pub fn Stream.new(label: Label, source: Source, wait: Duration, previews: Previews) -> Stream {
  claim result.label() == label and result.mark == if source is :output { :output } else { :error }
  claim result.maker.made == [] and result.holder.given == [] and result.weight() == 0

  mark: Mark = if source is :output { :output } else { :error }
  Stream { maker: RowMaker.new(label), mark, wait, previews, holder: Holder.new(wait) }
}

// Leaves out of the waits a time during which the pipe wasn't read.
pub fn Stream.skip_time(edit self, elapsed: Duration) { @unread_time += elapsed }

fn Stream.clock(self, now: Duration) -> Duration { now - @unread_time }

// The next line to be finished, which in a plain display is the only one.
fn Stream.top(self) -> read Draft { @display.drafts[0] }

pub fn Stream.push(edit self, bytes: [u8], now: Duration) {
  claim Decoder.decode.calls.size == 1
  claim before Decoder.decode(decoder, chunk, _) { decoder == old @reader and chunk == bytes }
  claim if bytes.size <= bounds.read_bytes {
    @weight() <= (old @holder).ready_bytes() + @read_cost()
  }

  var reader = replace(edit @reader, Decoder.new())
  spec var actions = 0
  reader.decode(bytes, (action, style) => {
    invariant @label() == (old self).label()
      and @load() <= (old self).load() + actions * @byte_cost()

    @apply(action, style, now)
    spec actions += 1
  })

  prove actions <= bytes.size + bounds.partial_char_bytes
  prove if bytes.size <= bounds.read_bytes {
    @load() <= (old self).load() + bounds.read_actions * @byte_cost()
  }

  @reader = reader
  prove (old self).load() <= (old @holder).ready_bytes() + @max_carried()
  prove @weight() <= @load() + @max_to_come() by { weight_is_near_load(self) }
}

// The pipe has closed, so there's nothing left to wait for.
pub fn Stream.close(edit self, now: Duration) {
  // Nothing stays held back, and the last rows are those that the unfinished lines end in.
  claim @holder.held_back() == [] and Stream.end_display called
  claim every Stream.end_display(ended, _) returned _ { @maker.made == ended.maker.made }
  claim @weight() <= (old self).weight()

  var reader = replace(edit @reader, Decoder.new())
  reader.finish((action, style) => @apply(action, style, now))
  @end_redraw(now)
  @end_display(now)
  @holder.release_group()
}

fn Stream.end_redraw(edit self, now: Duration) {
  claim @texts() == (old self).texts() and @has_moved_up() == (old self).has_moved_up()
  claim @final_load() <= (old self).final_load() and @preview_cost() <= (old self).preview_cost()

  @end_lines(@display.end_redraw(), now)
}

// No move or newline loses a line. Outside a display, a line gets one row, at its newline or when
// it's too long to take more, and the next begins.
spec fn Stream.follows(self, before: Stream, action: Action, style: Style) -> Bool {
  is_cut = action is :print(_) | :tab and before.top().line.cells.size >= bounds.full_line
  (displays.is_writing(action) or @texts() == before.texts())
    and if before.display.is_plain() and @display.is_plain() {
      if action is :newline {
        @made_line_of(before, @mark) and @top().line.is_new()
      } else if is_cut {
        @made_line_of(before, :cut) and @top().line == Line.new().after(action, style)
      } else {
        @maker.made == before.maker.made and @top().line == before.top().line.after(action, style)
      }
    }
}

// It follows the action, at no more than a byte's cost, and a character makes no display taller.
spec fn Stream.has_applied(self, before: Stream, action: Action, style: Style) -> Bool {
  @follows(before, action, style)
    and @load() <= before.load() + @byte_cost()
    and @reader == before.reader
    and if action is :print(_) {
      @display.drafts.size <= before.display.drafts.size
        and @has_moved_up() == before.has_moved_up()
    }
}

inline fn Stream.apply(edit self, action: Action, style: Style, now: Duration) {
  claim @has_applied(old self, action, style)

  // Nearly every action is a character in a plain display, so that has a short path.
  if action is :print(glyph) and @display.is_plain() and @top().line.cells.size < max_line_size {
    @display.print(glyph, style, @clock(now))
  } else {
    @apply_any(action, style, now)
  }
}

fn Stream.apply_any(edit self, action: Action, style: Style, now: Duration) {
  claim @has_applied(old self, action, style)

  if action is :newline and @display.is_plain() { return @end_plain_line(now) }
  is_full = @display.drafts[@display.cursor()].line.cells.size >= max_line_size
  if action is :print(_) | :tab and is_full { @cut_line(now) }
  @draw(action, style, now)
}

fn Stream.end_plain_line(edit self, now: Duration) {
  proved require @display.is_plain()
  claim @made_line_of(old self, @mark) and @top().line.is_new()
  claim @texts() == (old self).texts() and @load() <= (old self).load() + @label().max_bytes(0)

  line = @display.take_line()
  @end_line(@mark, line.cells, now)
  @display.scroll(line)
}

fn Stream.draw(edit self, action: Action, style: Style, now: Duration) {
  proved require if action is :print(_) | :tab {
    @display.drafts[@display.cursor()].line.cells.size < bounds.full_line
  }

  claim displays.is_writing(action) or @texts() == (old self).texts()
  claim if (old @display).is_plain() and @display.is_plain() and action is not :newline {
    @maker.made == old @maker.made and @top().line == (old self).top().line.after(action, style)
  }

  claim @load()
    <= (old self).load()
      + if displays.is_writing(action) {
        bounds.action_cells * bounds.cell_bytes
      } else {
        @byte_cost()
      }

  claim if displays.is_writing(action) {
    @display.drafts.size == old @display.drafts.size
      and @has_moved_up() == (old self).has_moved_up()
  }

  clock = @clock(now)
  finished = @display.apply(action, style, clock)
  @end_lines(finished, now)
}

fn Stream.cut_line(edit self, now: Duration) {
  claim @texts() == (old self).texts()
  claim @display.cursor() == 0
    and @top().line == Line.new()
    and @has_moved_up() == (old self).has_moved_up()
  claim @display.drafts.size <= old @display.drafts.size
  claim @load() <= (old self).load() + old @display.drafts.size * @label().max_bytes(0)
  claim if (old @display).is_plain() { @display.is_plain() and @made_line_of(old self, :cut) }

  @end_lines(@display.finish_above_cursor(), now)
  line = @display.take_line()
  @end_line(:cut, line.cells, now)
}

fn Stream.end_lines(edit self, finished: [List<Cell>], now: Duration) {
  proved require finished == [] or displays.are_shown_in(@display.drafts, [])
  proved require every cells in finished { cells.size <= bounds.line_cells }

  // Each gets one row, with this pipe's mark.
  claim @maker.made.size == old @maker.made.size + finished.size and every at, cells in finished {
    made = @maker.made[old @maker.made.size + at]
    made.mark == @mark and made.cells == cells
  }

  claim finished_texts(@maker.made)
    == finished_texts(old @maker.made) + finished.flat_map(cells => displays.unless_empty(cells))
  claim @holder.held().size
    <= (old @holder).held().size
      + finished.size * @label().max_bytes(0)
      + bounds.cell_bytes * finished.sum(cells => cells.size)
  claim if finished == [] { identical(self, old self) }
  claim @display.is_as(old @display)

  for cells in finished { @end_line(@mark, cells, now) }
}

fn Stream.end_line(edit self, mark: Mark, cells: [Cell], now: Duration) {
  proved require displays.are_shown_in(@display.drafts, []) and cells.size <= bounds.line_cells
  claim @maker.last_made(mark, cells) and @maker.made[..@maker.made.size - 1] == old @maker.made
  claim mark is :unfinished
    or finished_texts(@maker.made) == finished_texts(old @maker.made) + displays.unless_empty(cells)
  claim @holder.held().size <= (old @holder).held().size + @label().max_bytes(cells.size)
  claim @display.is_as(old @display) and displays.are_shown_in(@display.drafts, [])

  clock = @clock(now)
  row = @maker.make(mark, cells, @trace.follow(cells))
  has_released = @holder.add_finished(row, now, clock)
  if has_released { @refresh_footer() }
}

// Returns the time at which `catch_up` will next have something to do, if the pipe is read.
pub fn Stream.due(self) -> Duration? {
  dues = [@display.redraw_due(), @plain_line_due(), @holder.due(@tail_began(0)), @live_lines_due()]
  (try dues.filter_map(due => due).min()) + @unread_time
}

// Releases whatever has waited long enough.
pub fn Stream.catch_up(edit self, now: Duration) {
  // Time never loses a line or changes it. Outside a display it can only show it, marked as
  // unfinished.
  claim @texts() == (old self).texts()
  claim if (old @display).is_plain() {
    @top().line == (old self).top().line
      and (@maker.made == old @maker.made or @made_line_of(old self, :unfinished))
  }

  claim @weight() <= (old self).weight()

  // The order matters. A plain line's `~` row can only join a group that's still held back, and
  // live lines mustn't pass one that's due.
  clock = @clock(now)
  @holder.end_silent_run(clock)
  if @display.redraw_due() is some(due) and due <= clock { @end_redraw(now) }
  if @plain_line_due() is some(due) and due <= clock { @show_plain_line(now) }
  has_released = @holder.release_due(@tail_began(0), clock)
  if has_released { @refresh_footer() }
  if @live_lines_due() is some(due) and due <= clock { @show_live_lines(now) }
}

pub fn Stream.next_block(edit self) -> Block? {
  claim (result is none) == ((old @holder).ready_bytes() == 0) and @maker.made == old @maker.made
  claim @holder.given
    == old @holder.given + if result is some(block) { block.text.bytes } else { [] }
  claim @weight() == (old self).weight() - (result?.text.size else 0)

  @holder.next_block()
}
