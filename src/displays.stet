// Follows a stream's cursor up and down its unfinished lines, and says when each is finished.
//
// Usually there's one such line, which its newline finishes. After a move up, lines are live: they
// stay unfinished past their newlines, since the stream is likely to draw them again.
import ./decoder { Action }
import ./lines { Cell, Line }
import ./styles { Style }

// How far above the lowest line a move can go.
const max_reach = 100

// A stream that hasn't moved up for this long has stopped redrawing.
const redraw_timeout = 2s

// The characters in all the live lines, which is enough for the tallest display at 640 columns.
const max_live_cells = 65_536

// An unfinished line as it was last shown. The line is shown again, whole, when it ends.
pub data Preview { cells: List<Cell>, at: Duration }

// One that `is_finished` is empty, and only keeps the place of a line that has its row already.
// `changed` is when the line first changed after it was last looked at.
pub data Draft {
  line: Line = Line.new(),
  is_finished: Bool = false,
  changed: Duration? = none,
  preview: Preview? = none,
}

pub fn Draft.has_unseen_text(self) -> Bool {
  not lines.is_blank(@line.cells)
    and not (@preview is some(preview) and preview.cells == @line.cells)
}

// The latest move up, and whether a newline has followed it.
type Redraw { at: Duration, had_newline: Bool = false }

// `drafts` go from the top down to the lowest line so far, and all the lines above them are
// finished. `height` is how far the cursor is above the lowest line, and `reach` how far it can go.
// `changed` is when any line first changed after they were all last looked at.
pub type Display {
  pub readonly drafts: List<Draft> = [Draft {}],
  height: Size = 0,
  saved_height: Size? = none,
  reach: Size = 0,
  redraw: Redraw? = none,
  pub readonly changed: Duration? = none,
}

pub fn Display.new() -> Display { Display {} }

// Whether there's just one unfinished line, which a newline will finish.
pub fn Display.is_plain(self) -> Bool { @drafts.size == 1 and @redraw is none }

// The position in `drafts` of the cursor's line.
pub fn Display.cursor(self) -> Size { @drafts.size - 1 - @height }

// Returns the lines that the action has finished, from the top down.
pub fn Display.apply(edit self, action: Action, style: Style, now: Duration) -> List<List<Cell>> {
  if @changed is none { @changed = now }
  var due = 0
  match action {
    :newline => return @finish(@newline())
    :move_up(distance) | :previous_line(distance) => due = @move_up(distance, now)
    :move_down(distance) | :next_line(distance) => due = @move_down(distance)
    :save_cursor => @saved_height = @height
    :restore_cursor => due = @restore_height(now)
    :erase_below => @erase_below(now)
    :print(_) | :tab | :erase_rest | :erase_all => @drafts[@cursor()].is_finished = false
    :move_to(_) | :move_left(_) | :move_right(_) => {}
  }

  edit draft = @drafts[@cursor()]
  draft.line.apply(action, style)
  if draft.changed is none { draft.changed = now }
  if due == 0 { [] } else { @finish(due) }
}

// This and the moves return how many of the top drafts are now due to be finished.
fn Display.newline(edit self) -> Size {
  var settled = 0
  if edit @redraw is some(redraw) and not redraw.had_newline {
    redraw.had_newline = true
    settled = @cursor()
  }

  if @height == 0 {
    @drafts.push(Draft {})
    @height = 1
    @reach = min(@reach + 1, max_reach)
  }

  due = @move_down(1)
  @drafts[@cursor()].line.place_cursor(0, none)
  @saved_height = none
  max(due, settled)
}

fn Display.move_up(edit self, distance: Size, now: Duration) -> Size {
  @redraw = Redraw { at: now }
  height = min(@height + distance, @reach)
  if height >= @drafts.size {
    places = List.filled(height + 1 - @drafts.size, Draft { is_finished: true })
    lower = replace(edit @drafts, places)
    @drafts.append(lower)
  }

  @go_to(height)
  @beyond_limits()
}

fn Display.move_down(edit self, distance: Size) -> Size {
  @go_to(max(@height - distance, 0))
  max(@beyond_limits(), if @redraw is none { @cursor() } else { 0 })
}

fn Display.restore_height(edit self, now: Duration) -> Size {
  saved = @saved_height else return 0
  if saved > @height { return @move_up(saved - @height, now) }
  if saved < @height { @move_down(@height - saved) } else { 0 }
}

fn Display.go_to(edit self, height: Size) {
  edit left = @drafts[@cursor()].line
  left.shrink()
  (column, saved_column) = (left.cursor, left.saved_cursor)
  @height = height
  @drafts[@cursor()].line.place_cursor(column, saved_column)
}

// The cursor's own line erases its rest itself.
fn Display.erase_below(edit self, now: Duration) {
  cursor = @cursor()
  for at in cursor..@drafts.size {
    edit draft = @drafts[at]
    if at > cursor { draft.line = Line.new() }
    draft.is_finished = false
    if draft.changed is none { draft.changed = now }
  }
}

// How many of the top drafts are out of reach, or have to go for the rest to fit. The lowest line
// always stays, since it has had no newline.
fn Display.beyond_limits(self) -> Size {
  var top = @drafts.size - 1, cells = @drafts[top].line.cells.size
  while top > 0 and @drafts.size - top <= max_reach {
    cells += @drafts[top - 1].line.cells.size
    if cells > max_live_cells { break }
    top -= 1
  }

  top
}

// Lets go of the top `count` drafts, and returns the text of those that have no row yet.
fn Display.finish(edit self, count: Size) -> List<List<Cell>> {
  var finished = List<List<Cell>>()
  for draft in @drafts[..count] {
    if not draft.is_finished { finished.push(draft.line.cells) }
  }

  // A `~` row no longer stands for its line once a finished row has come after it.
  if not finished.is_empty() { @forget_previews() }

  above = min(count, @cursor())
  for at in above..count {
    edit draft = @drafts[at]
    var line = Line.new()
    line.place_cursor(draft.line.cursor, draft.line.saved_cursor)
    draft = Draft { line, is_finished: true }
  }

  @drafts.remove_range(0, above)
  if @is_plain() { @changed = @drafts[0].changed }
  finished
}

// Their times are kept, so that no line is shown again any sooner.
fn Display.forget_previews(edit self) {
  for edit draft in @drafts {
    if edit draft.preview is some(preview) { preview.cells = [] }
  }
}

pub fn Display.finish_above_cursor(edit self) -> List<List<Cell>> { @finish(@cursor()) }

// Takes the top line's text away to be given its row, and leaves the cursor at its start.
pub fn Display.take_line(edit self) -> Line {
  @forget_previews()
  @saved_height = none
  if @is_plain() { @changed = none }
  edit draft = @drafts[0]
  draft.changed = none
  draft.preview = none
  replace(edit draft.line, Line.new())
}

// A character in a plain display, which `apply` would treat the same.
pub fn Display.print(edit self, cell: Cell, now: Duration) {
  if @changed is none { @changed = now }
  edit draft = @drafts[0]
  if draft.changed is none { draft.changed = now }
  draft.line.print(cell)
}

// After `take_line`, this completes a newline in a plain display. It reuses the line's memory.
pub fn Display.scroll(edit self, take spare: Line) {
  spare.clear()
  @drafts[0].line = spare
  @reach = min(@reach + 1, max_reach)
}

pub fn Display.redraw_due(self) -> Duration? { (try @redraw).at + redraw_timeout }

pub fn Display.end_redraw(edit self) -> List<List<Cell>> {
  @redraw = none
  @finish_above_cursor()
}

pub fn Display.note_seen(edit self, at: Size) { @drafts[at].changed = none }

pub fn Display.note_all_seen(edit self) {
  @changed = none
  for edit draft in @drafts { draft.changed = none }
}

pub fn Display.note_preview(edit self, at: Size, now: Duration) {
  // A preview can outlast its line's text, so these need a limit of their own.
  if @drafts.sum(draft => draft.preview?.cells.size else 0) > max_live_cells { @forget_previews() }
  @drafts[at].preview = Preview { cells: @drafts[at].line.cells, at: now }
}
