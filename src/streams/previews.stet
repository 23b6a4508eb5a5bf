// When a stream's unfinished lines are shown. There are two kinds. A plain display's one line is
// shown with the group above it, and live lines are shown apart from the group.
part of streams

// A line that keeps changing, such as a progress bar, gets a new row no more often than this.
const preview_interval = 1s

// Where an unfinished line is shown: in a block like any other line, or in a terminal's footer.
pub type Previews = in_blocks | in_footer

fn draft_due(draft: Draft, wait: Duration) -> Duration? {
  due = (try draft.changed) + wait
  if draft.preview is some(preview) { max(due, preview.at + preview_interval) } else { due }
}

// When the first of the lines that have changed has had its wait.
fn Stream.change_due(self) -> Duration? {
  match @previews {
    :in_footer => (try @display.changed) + @wait
    :in_blocks => @display.drafts.filter_map(draft => draft_due(draft, @wait)).min()
  }
}

// Whether all that has happened since `before` is that lines which had changed were shown.
spec fn Stream.has_only_previewed(self, before: Stream) -> Bool {
  @display.is_as(before.display)
    and finished_texts(@maker.made) == finished_texts(before.maker.made)
    and @holder.held().size + @preview_cost() <= before.holder.held().size + before.preview_cost()
}

fn Stream.plain_line_due(self) -> Duration? {
  if @display.is_plain() { @change_due() } else { none }
}

fn Stream.show_plain_line(edit self, now: Duration) {
  proved require @display.is_plain() and if @previews is :in_blocks { @top().changed is not none }
  claim @has_only_previewed(old self)
  claim @maker.made == old @maker.made or @made_line_of(old self, :unfinished)

  match @previews {
    :in_footer => @fill_footer()
    :in_blocks => {
      if @top().has_unseen_text() { @add_unfinished(0, now) }
      @display.note_all_seen()
    }
  }

  @holder.release_group()
}

// The row may join the group, so release that next.
fn Stream.add_unfinished(edit self, at: Size, now: Duration) {
  proved require at < @display.drafts.size
  claim @display.is_as(old @display)
    and finished_texts(@maker.made) == finished_texts(old @maker.made)
  spec cells = old @display.drafts[at].line.cells
  claim @maker.last_made(:unfinished, cells)
    and @maker.made[..@maker.made.size - 1] == old @maker.made
  claim latest_previews(@maker.made) == latest_previews(old @maker.made) + [cells]
  claim @holder.held().size <= (old @holder).held().size + @label().max_bytes(cells.size)

  clock = @clock(now)
  is_tail = @tail_began(at) is not none
  row = @maker.make(:unfinished, @display.drafts[at].line.cells, is_tail)
  @holder.add_unfinished(row, now)
  @display.note_preview(at, clock)
}

// When an unfinished line began, if it belongs with the group that's being held back.
fn Stream.tail_began(self, at: Size) -> Duration? {
  changed = try @display.drafts[at].changed
  cells = @display.drafts[at].line.cells
  @holder.tail_began(changed, not cells.is_empty() and @trace.continued_by(cells) is not none)
}

// Live lines give the group one more wait, so that they seldom have to go ahead of it.
fn Stream.live_lines_due(self) -> Duration? {
  if @display.is_plain() { return none }
  due = try @change_due()
  if @holder.has_group() { due + @wait } else { due }
}

fn Stream.show_live_lines(edit self, now: Duration) {
  proved require @has_moved_up()
  claim @has_only_previewed(old self)

  match @previews {
    :in_footer => @fill_footer()
    :in_blocks => @pass_live_lines(now)
  }
}

// These go ahead of what's held back, or a display would cut each trace that's written above it.
fn Stream.pass_live_lines(edit self, now: Duration) {
  proved require @has_moved_up()
  claim @has_only_previewed(old self)

  clock = @clock(now)
  var block: Block? = none
  spec overhead = @label().max_bytes(0)
  for at in 0..@display.drafts.size {
    invariant made_text(@maker.made, true)
      == @holder.received(true) + if block is some(begun) { begun.text.bytes } else { [] }
    invariant (block?.text.size else 0)
        + displays.changed_lines(@display.drafts) * overhead
        + bounds.cell_bytes * displays.changed_cells(@display.drafts)
      <= (old self).preview_cost()

    draft = @display.drafts[at]
    if not (draft_due(draft, @wait) is some(due) and due <= clock) { continue }
    if draft.has_unseen_text() {
      row = @maker.make(:unfinished, draft.line.cells, false, may_pass: true)
      if edit block is some(begun) { begun.push(row) } else { block = Block.new(row, now, now) }
      @display.note_preview(at, clock)
    }

    @display.note_seen(at)
  }

  if block is some(passing) { @holder.pass(passing) }
}

// The pipe has closed, so the lines that are still unfinished will never end.
fn Stream.end_display(edit self, now: Duration) {
  // Each line with no end is shown and marked, after every finished one.
  claim every draft in old @display.drafts {
    lines.is_blank(draft.line.cells) or latest_previews(@maker.made).has(draft.line.cells)
  }

  // The rows that it keeps for a recap are of those same lines.
  spec shown = displays.visible_lines(old @display.drafts)
  claim @unended.size == shown.size and every at, cells in shown {
    latest_previews(@maker.made).has(cells)
      and @unended[at].text == @maker.label.row(:unfinished, cells)
  }

  spec last_line = (old self).top().line.cells
  claim (old self).has_moved_up()
    or lines.is_blank(last_line)
    or @maker.last_made(:unfinished, last_line)
  claim @final_load() <= (old self).final_load() and @preview_cost() == 0

  @unended = unended_rows(@maker.label, @trace, displays.visible_lines(@display.drafts))
  for at in 0..@display.drafts.size {
    invariant @display.is_as(old @display) and @label() == (old self).label()
    invariant every done in 0..at {
      cells = (old @display.drafts)[done].line.cells
      lines.is_blank(cells) or latest_previews(@maker.made).has(cells)
    }

    invariant at == 0
      or @has_moved_up()
      or lines.is_blank(last_line)
      or @maker.last_made(:unfinished, last_line)
    invariant @holder.held().size
      <= (old @holder).held().size
        + min(at, (old self).line_count()) * @label().max_bytes(0)
        + bounds.cell_bytes * displays.cell_count((old @display.drafts)[..at])

    if @display.drafts[at].has_unseen_text() { @add_unfinished(at, now) }
  }

  @display.clear()
  @footer_lines.clear()
}

// For a recap, each of these continues the trace above it just as it would if it had ended.
fn unended_rows(label: Label, take trace: Trace, unended: [List<Cell>]) -> List<Row> {
  claim result.size == unended.size
    and every at, row in result { row.text == label.row(:unfinished, unended[at]) }
  claim blocks.text_of(result).size
    <= unended.size * label.max_bytes(0) + bounds.cell_bytes * unended.sum(cells => cells.size)

  var made = List<Row>()
  for cells in unended {
    made.push(Row.new(label, :unfinished, cells, trace.follow(cells)))
  }

  made
}
