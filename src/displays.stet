// Follows a stream's cursor up and down its unfinished lines, and says when each is finished.
//
// Usually there's one such line, which its newline finishes. After a move up, lines are live: they
// stay unfinished past their newlines, since the stream is likely to draw them again.
import ./bounds
import ./decoder { Action, Glyph }
import ./lines { Cell, Line }
import ./styles { Style }

// How far above the lowest line a move can go.
const max_reach = 100

// A stream that hasn't moved up for this long has stopped redrawing.
const redraw_timeout = 2s

// The characters in all the live lines, which is enough for the tallest display at 640 columns.
const max_live_cells = 65_536

// An unfinished line as it was last shown. The line is shown again, whole, when it ends.
pub data Preview { cells: List<Cell>, at: Duration }

// One that `is_finished` is empty, and only keeps the place of a line that has its row already.
// `changed` is when the line first changed after it was last looked at.
pub data Draft {
  line: Line = Line.new(),
  is_finished: Bool = false,
  changed: Duration? = none,
  preview: Preview? = none,
}

pub fn Draft.has_unseen_text(self) -> Bool {
  not lines.is_blank(@line.cells)
    and not (@preview is some(preview) and preview.cells == @line.cells)
}

// The latest move up, and whether a newline has followed it.
type Redraw { at: Duration, had_newline: Bool = false }

// `drafts` go from the top down to the lowest line so far, and all the lines above them are
// finished. `height` is how far the cursor is above the lowest line, and `reach` how far it can go.
// `changed` is when any line first changed after they were all last looked at.
pub type Display {
  pub readonly drafts: List<Draft> = [Draft {}],
  height: Size = 0,
  saved_height: Size? = none,
  reach: Size = 0,
  redraw: Redraw? = none,
  pub readonly changed: Duration? = none,
  pub readonly has_moved_up: ProofOnly<Bool> = proof_only(false),
}
  claim @height < @drafts.size and not @drafts[@drafts.size - 1].is_finished
  claim every draft in @drafts {
    if draft.is_finished { draft.line.cells == [] }
  }
  claim @reach <= bounds.reach
  claim if not @has_moved_up { @redraw is none and (@saved_height else 0) == 0 }

// What holds between calls, whatever the stream has written.
pub spec fn Display.fits(self) -> Bool {
  @drafts.size <= @max_lines()
    and cell_count(@drafts) - @drafts[@cursor()].line.cells.size <= bounds.kept_cells
    and are_small(@drafts)
}

pub spec fn Display.max_lines(self) -> Int {
  if @has_moved_up { bounds.display_lines } else { 1 }
}

pub spec fn Display.max_cells(self) -> Int {
  if @has_moved_up { bounds.display_cells } else { bounds.line_cells }
}

pub spec fn Display.lowest(self) -> [Cell] { @drafts[@drafts.size - 1].line.cells }

pub spec fn are_small(drafts: [Draft]) -> Bool {
  preview_cells(drafts) <= bounds.preview_cells and every draft in drafts {
    draft.line.cells.size <= bounds.line_cells and draft.shown().size <= bounds.line_cells
  }
}

pub spec fn Draft.shown(self) -> [Cell] {
  if @preview is some(it) { it.cells } else { [] }
}

pub spec fn cell_count(drafts: [Draft]) -> Int { drafts.sum(draft => draft.line.cells.size) }

spec fn preview_cells(drafts: [Draft]) -> Int { drafts.sum(draft => draft.shown().size) }

pub spec fn changed_lines(drafts: [Draft]) -> Int {
  drafts.count(draft => draft.changed is not none)
}

pub spec fn changed_cells(drafts: [Draft]) -> Int {
  claim 0 <= result <= cell_count(drafts)

  drafts.sum(draft => if draft.changed is none { 0 } else { draft.line.cells.size })
}

// The lines that aren't empty, from the top down.
pub spec fn texts(drafts: [Draft]) -> [List<Cell>] {
  drafts.flat_map(draft => unless_empty(draft.line.cells))
}

pub spec fn unless_empty(cells: [Cell]) -> [List<Cell>] {
  if cells == [] { [] } else { [cells] }
}

// Whether each `~` row that a draft remembers is one of these.
pub spec fn are_shown_in(drafts: [Draft], rows: [List<Cell>]) -> Bool {
  every draft in drafts { draft.shown() == [] or rows.has(draft.shown()) }
}

// Whether the drafts have the same text as before, once the `finished` lines are put back on top.
pub spec fn is_kept(before: [Draft], finished: [List<Cell>], after: [Draft]) -> Bool {
  finished.flat_map(cells => unless_empty(cells)) + texts(after) == texts(before)
    and finished.sum(cells => cells.size) + cell_count(after) == cell_count(before)
    and adds_nothing(before, finished, after)
}

// Whether no line or preview has outgrown its limit, and no preview is new or outlasts a finished
// line.
pub spec fn adds_nothing(before: [Draft], finished: [List<Cell>], after: [Draft]) -> Bool {
  (if are_small(before) {
    are_small(after) and every cells in finished { cells.size <= bounds.line_cells }
  })
    and (every draft in after {
      draft.shown() == [] or any earlier in before { earlier.shown() == draft.shown() }
    })
    and (finished == [] or are_shown_in(after, []))
}

// Whether each draft has the same line as before.
pub spec fn has_same_lines(before: [Draft], after: [Draft]) -> Bool {
  after.size == before.size
    and (every at, draft in after { draft.line == before[at].line })
    and texts(after) == texts(before)
    and cell_count(after) == cell_count(before)
    and has_no_new_changes(before, after)
}

spec fn has_no_new_changes(before: [Draft], after: [Draft]) -> Bool {
  changed_lines(after) <= changed_lines(before) and changed_cells(after) <= changed_cells(before)
}

// Whether all that has happened since `before` is that lines were looked at.
pub spec fn Display.is_as(self, before: Display) -> Bool {
  has_same_lines(before.drafts, @drafts)
    and @height == before.height
    and @redraw == before.redraw
    and @has_moved_up == before.has_moved_up
}

pub spec fn is_writing(action: Action) -> Bool {
  action is :print(_) | :tab | :erase_start | :erase_rest | :erase_all | :erase_below
}

pub fn Display.new() -> Display { Display {} }

// Whether there's just one unfinished line, which a newline will finish.
pub fn Display.is_plain(self) -> Bool { @drafts.size == 1 and @redraw is none }

// The position in `drafts` of the cursor's line.
pub fn Display.cursor(self) -> Size { @drafts.size - 1 - @height }

// Writing or erasing touches only the cursor's line, and erasing downward those below it too.
spec fn Display.leaves_others(self, before: Display, action: Action) -> Bool {
  @drafts.size == before.drafts.size and every at, draft in @drafts {
    at == before.cursor()
      or (action is :erase_below and at > before.cursor())
      or draft == before.drafts[at]
  }
}

// Returns the lines that the action has finished, from the top down.
pub fn Display.apply(edit self, action: Action, style: Style, now: Duration) -> List<List<Cell>> {
  proved require @fits()
  proved require if action is :print(_) | :tab {
    @drafts[@cursor()].line.cells.size < bounds.full_line
  }

  // No move or newline loses a line, changes one or reorders them.
  claim if not is_writing(action) { is_kept(old @drafts, result, @drafts) }

  claim if is_writing(action) { result == [] and @leaves_others(old self, action) }
  claim if (old self).is_plain() and @is_plain() and action is not :newline {
    result == []
      and @drafts[0].line == (old @drafts[0].line).after(action, style)
      and @drafts[0].preview == old @drafts[0].preview
  }

  claim @has_moved_up == (old @has_moved_up or action is :move_up(_) | :previous_line(_))
  claim @fits() and adds_nothing(old @drafts, result, @drafts) and result.size <= @max_lines()
  claim result.sum(cells => cells.size) + cell_count(@drafts)
    <= cell_count(old @drafts) + bounds.action_cells

  if @changed is none { @changed = now }
  if action is :newline { return @finish(@newline()) }
  due = @choose_line(action, now)
  @apply_to_line(action, style, now)
  if due == 0 { return [] }
  @finish(due)
}

// Does the part of an action that reaches beyond the cursor's line. Like the moves below, it
// returns how many of the top drafts are now due to be finished.
fn Display.choose_line(edit self, action: Action, now: Duration) -> Size {
  proved require @fits()
  spec cursor = (old self).cursor()
  claim if is_writing(action) {
    result == 0
      and @height == old @height
      and not @drafts[cursor].is_finished
      and @drafts[cursor].line == (old @drafts)[cursor].line
      and @leaves_others(old self, action)
  } else {
    texts(@drafts) == texts(old @drafts) and cell_count(@drafts) == cell_count(old @drafts)
  }

  claim if (old self).is_plain() and @redraw is none {
    result == 0
      and @drafts.size == 1
      and @drafts[0].line == old @drafts[0].line
      and @drafts[0].preview == old @drafts[0].preview
  }

  claim @has_moved_up == (old @has_moved_up or action is :move_up(_) | :previous_line(_))
  claim adds_nothing(old @drafts, [], @drafts) and cell_count(@drafts) <= cell_count(old @drafts)
  claim @drafts.size <= @max_lines()
  claim if result == 0 { @fits() } else { @fits_without(result) }

  match action {
    :move_up(distance) | :previous_line(distance) => return @move_up(distance, now)
    :move_down(distance) | :next_line(distance) => return @move_down(distance)
    :restore_cursor => return @restore_height(now)
    :save_cursor => @saved_height = @height
    :erase_below => @erase_below(now)
    :print(_) | :tab | :erase_start | :erase_rest | :erase_all =>
      @drafts[@cursor()].is_finished = false
    :move_to(_) | :move_left(_) | :move_right(_) | :newline => {}
  }

  0
}

fn Display.apply_to_line(edit self, action: Action, style: Style, now: Duration) {
  proved require action is not :newline
    and not (is_writing(action) and @drafts[@cursor()].is_finished)
  proved require if action is :print(_) | :tab {
    @drafts[@cursor()].line.cells.size < bounds.full_line
  }

  spec at = (old self).cursor()
  spec before = (old @drafts)[at]
  claim @drafts == (old @drafts).with_item_at(at, @drafts[at])
  claim @drafts[at].line == before.line.after(action, style)
    and @drafts[at].preview == before.preview
  claim cell_count(@drafts) - @drafts[at].line.cells.size
    == cell_count(old @drafts) - before.line.cells.size
  claim @drafts[at].line.cells.size <= before.line.cells.size + bounds.action_cells
  claim adds_nothing(old @drafts, [], @drafts)
  claim is_writing(action)
    or (@drafts[at].line.cells == before.line.cells and texts(@drafts) == texts(old @drafts))

  edit draft = @drafts[@cursor()]
  draft.line.apply(action, style)
  if draft.changed is none { draft.changed = now }
}

fn Display.newline(edit self) -> Size {
  proved require are_small(@drafts)
  claim is_kept(old @drafts, [], @drafts) and @fits_without(result)
  claim @drafts.size <= old @drafts.size + 1
  claim if (old self).is_plain() { result == 1 and @drafts.size == 2 and @height == 0 }
  claim @has_moved_up == old @has_moved_up

  var settled = 0
  if edit @redraw is some(redraw) and not redraw.had_newline {
    redraw.had_newline = true
    settled = @cursor()
  }

  if @height == 0 {
    @drafts.push(Draft {})
    @height = 1
    @reach = min(@reach + 1, max_reach)
  }

  due = @move_down(1)
  @drafts[@cursor()].line.place_cursor(0, none)
  @saved_height = none
  max(due, settled)
}

fn Display.move_up(edit self, distance: Size, now: Duration) -> Size {
  proved require are_small(@drafts)
  claim is_kept(old @drafts, [], @drafts) and @fits_without(result)
  claim @drafts.size <= max(old @drafts.size, bounds.display_lines)
    and @has_moved_up
    and @redraw is not none

  @redraw = Redraw { at: now }
  @has_moved_up = proof_only(true)
  height = min(@height + distance, @reach)
  if height >= @drafts.size { add_places(edit @drafts, height + 1 - @drafts.size) }
  @go_to(height)
  @beyond_limits()
}

fn Display.move_down(edit self, distance: Size) -> Size {
  proved require are_small(@drafts)
  claim is_kept(old @drafts, [], @drafts) and @fits_without(result)
  claim @drafts.size == old @drafts.size

  @go_to(max(@height - distance, 0))
  max(@beyond_limits(), if @redraw is none { @cursor() } else { 0 })
}

fn Display.restore_height(edit self, now: Duration) -> Size {
  proved require are_small(@drafts)

  saved = @saved_height else return 0
  if saved > @height { return @move_up(saved - @height, now) }
  if saved < @height { @move_down(@height - saved) } else { 0 }
}

fn Display.go_to(edit self, height: Size) {
  proved require height < @drafts.size
  claim is_kept(old @drafts, [], @drafts)

  if height == @height { return }
  edit left = @drafts[@cursor()].line
  left.shrink()
  (column, saved_column) = (left.cursor, left.saved_cursor)
  @height = height
  @drafts[@cursor()].line.place_cursor(column, saved_column)
}

// The cursor's own line erases its rest itself.
fn Display.erase_below(edit self, now: Duration) {
  claim @drafts.size == old @drafts.size and adds_nothing(old @drafts, [], @drafts)
  claim every at in 0..@cursor() { @drafts[at] == old @drafts[at] }
  claim @drafts[@cursor()].line == (old @drafts)[@cursor()].line
    and not @drafts[@cursor()].is_finished
  claim @drafts[@cursor()].preview == (old @drafts)[@cursor()].preview
  claim cell_count(@drafts) <= cell_count(old @drafts)

  cursor = @cursor()
  for at in cursor..@drafts.size {
    edit draft = @drafts[at]
    if at > cursor { draft.line = Line.new() }
    draft.is_finished = false
    if draft.changed is none { draft.changed = now }
  }
}

spec fn Display.fits_without(self, count: Int) -> Bool {
  0 <= count < @drafts.size
    and @drafts.size - count <= bounds.display_lines
    and cell_count(@drafts[count..]) <= bounds.kept_cells
}

// How many of the top drafts are out of reach, or have to go for the rest to fit. The lowest line
// always stays, since it has had no newline.
fn Display.beyond_limits(self) -> Size {
  proved require are_small(@drafts)
  claim @fits_without(result)

  var top = @drafts.size - 1, cells = @drafts[top].line.cells.size
  while top > 0 and @drafts.size - top <= max_reach {
    cells += @drafts[top - 1].line.cells.size
    if cells > max_live_cells { break }
    top -= 1
  }

  top
}

// Lets go of the top `count` drafts, and returns the text of those that have no row yet.
fn Display.finish(edit self, count: Size) -> List<List<Cell>> {
  proved require count < @drafts.size
  claim is_kept(old @drafts, result, @drafts) and result.size <= count
  claim @drafts.size == old @drafts.size - min(count, (old self).cursor())
  claim cell_count(@drafts) == cell_count((old @drafts)[count..])
  claim has_no_new_changes(old @drafts, @drafts)
  claim @lowest() == (old self).lowest()
  claim if count == 0 { @drafts == old @drafts }

  finished = live_lines(@drafts[..count])
  @drop_top(count)

  // A `~` row no longer stands for its line once a finished row has come after it.
  if not finished.is_empty() { @forget_previews() }
  if @is_plain() { @changed = @drafts[0].changed }
  finished
}

fn live_lines(drafts: [Draft]) -> List<List<Cell>> {
  proved require every draft in drafts { not draft.is_finished or draft.line.cells == [] }
  claim result.flat_map(cells => unless_empty(cells)) == texts(drafts)
    and result.size <= drafts.size
  claim result.sum(cells => cells.size) == cell_count(drafts)
  claim every cells in result {
    any draft in drafts { draft.line.cells == cells }
  }

  var live = List<List<Cell>>()
  for draft in drafts {
    if not draft.is_finished { live.push(draft.line.cells) }
  }

  live
}

// The lines that aren't blank.
pub fn visible_lines(drafts: [Draft]) -> List<List<Cell>> {
  claim result.sum(cells => cells.size) <= cell_count(drafts) and result.size <= drafts.size
  claim every cells in result {
    not lines.is_blank(cells) and any draft in drafts { draft.line.cells == cells }
  }

  var visible = List<List<Cell>>()
  for at, draft in drafts {
    invariant visible.sum(cells => cells.size) <= cell_count(drafts[..at]) and visible.size <= at

    if not lines.is_blank(draft.line.cells) { visible.push(draft.line.cells) }
  }

  visible
}

// From the cursor down, they keep their places.
fn Display.drop_top(edit self, count: Size) {
  proved require count < @drafts.size
  spec rest = (old @drafts)[count..]
  claim @drafts.size == old @drafts.size - min(count, (old self).cursor())
  claim texts(@drafts) == texts(rest) and cell_count(@drafts) == cell_count(rest)
  claim has_no_new_changes(rest, @drafts) and adds_nothing(old @drafts, [], @drafts)
  claim @lowest() == (old self).lowest()
  claim if count == 0 { @drafts == old @drafts }

  cursor = @cursor()
  (column, saved_column) = (@drafts[cursor].line.cursor, @drafts[cursor].line.saved_cursor)
  @drafts.remove_range(0, count)
  prove @drafts == rest and adds_nothing(old @drafts, [], rest)
  if count > cursor {
    add_places(edit @drafts, count - cursor)
    @drafts[0].line.place_cursor(column, saved_column)
  }
}

// Puts finished lines on top, for the cursor to pass over.
fn add_places(edit drafts: List<Draft>, count: Size) {
  claim drafts.size == old drafts.size + count and drafts[count..] == old drafts
  claim every draft in drafts[..count] { draft.line.cells == [] }
  claim is_kept(old drafts, [], drafts) and has_no_new_changes(old drafts, drafts)

  lower = replace(edit drafts, List.filled(count, Draft { is_finished: true }))
  drafts.append(lower)
}

// Their times are kept, so that no line is shown again any sooner.
fn Display.forget_previews(edit self) {
  claim has_same_lines(old @drafts, @drafts) and preview_cells(@drafts) == 0
  claim every at, draft in @drafts {
    draft.shown() == []
      and draft.is_finished == old @drafts[at].is_finished
      and draft.changed == old @drafts[at].changed
  }

  for edit draft in @drafts {
    if edit draft.preview is some(preview) { preview.cells = [] }
  }
}

pub fn Display.finish_above_cursor(edit self) -> List<List<Cell>> {
  proved require @fits()
  claim @fits() and is_kept(old @drafts, result, @drafts)
  claim result.size <= (old self).cursor() and @cursor() == 0
  claim has_no_new_changes(old @drafts, @drafts)
  claim @lowest() == (old self).lowest()
  claim if (old self).cursor() == 0 { @drafts == old @drafts }

  @finish(@cursor())
}

// Takes the top line's text away to be given its row, and leaves the cursor at its start.
pub fn Display.take_line(edit self) -> Line {
  proved require @fits() and @cursor() == 0
  claim @fits() and are_shown_in(@drafts, []) and @drafts.size == old @drafts.size
  claim result == old @drafts[0].line and @drafts[0].line == Line.new()
  claim cell_count(@drafts) == cell_count(old @drafts) - result.cells.size
  claim unless_empty(result.cells) + texts(@drafts) == texts(old @drafts)

  @forget_previews()
  @saved_height = none
  if @is_plain() { @changed = none }
  edit draft = @drafts[0]
  draft.changed = none
  draft.preview = none
  replace(edit draft.line, Line.new())
}

// A character in a plain display, which `apply` would treat the same.
pub fn Display.print(edit self, glyph: Glyph, style: Style, now: Duration) {
  proved require @is_plain()

  if @changed is none { @changed = now }
  edit draft = @drafts[0]
  if draft.changed is none { draft.changed = now }
  draft.line.apply(:print(glyph), style)
}

// After `take_line`, this completes a newline in a plain display. It reuses the line's memory.
pub fn Display.scroll(edit self, take spare: Line) {
  @drafts[0].line = spare
  @drafts[0].line.clear()  // Clearing it before the move slows a flood of blank lines.
  @reach = min(@reach + 1, max_reach)
}

pub fn Display.clear(edit self) { self = Display { has_moved_up: @has_moved_up } }

pub fn Display.redraw_due(self) -> Duration? { (try @redraw).at + redraw_timeout }

pub fn Display.end_redraw(edit self) -> List<List<Cell>> {
  proved require @fits()

  @redraw = none
  @finish_above_cursor()
}

pub fn Display.note_seen(edit self, at: Size) {
  claim has_same_lines(old @drafts, @drafts) and adds_nothing(old @drafts, [], @drafts)
  claim if old @drafts[at].changed is not none {
    changed_lines(@drafts) == changed_lines(old @drafts) - 1
      and changed_cells(@drafts) == changed_cells(old @drafts) - @drafts[at].line.cells.size
  }

  @drafts[at].changed = none
}

pub fn Display.note_all_seen(edit self) {
  claim has_same_lines(old @drafts, @drafts) and adds_nothing(old @drafts, [], @drafts)
  claim every at, draft in @drafts { draft.preview == old @drafts[at].preview }
  claim changed_lines(@drafts) == 0 and changed_cells(@drafts) == 0

  @changed = none
  for edit draft in @drafts { draft.changed = none }
}

pub fn Display.note_preview(edit self, at: Size, now: Duration) {
  claim has_same_lines(old @drafts, @drafts) and if are_small(old @drafts) { are_small(@drafts) }
  claim @drafts[at].shown() == @drafts[at].line.cells
    and @drafts[at].changed == old @drafts[at].changed
  claim every other, draft in @drafts {
    other == at or draft.shown() == [] or draft.shown() == (old @drafts)[other].shown()
  }

  // A preview can outlast its line's text, so these need a limit of their own.
  if @drafts.sum(draft => draft.preview?.cells.size else 0) > max_live_cells { @forget_previews() }
  @drafts[at].preview = Preview { cells: @drafts[at].line.cells, at: now }
}
