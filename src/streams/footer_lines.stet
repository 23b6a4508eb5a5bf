// The unfinished lines that a stream has at a terminal's bottom. They stay there until their
// finished rows are released, so that they don't vanish in between.
part of streams

fn Stream.fill_footer(edit self) {
  claim @display.is_as(old @display) and @preview_cost() == 0
  claim every at, draft in @display.drafts { draft.preview == old @display.drafts[at].preview }

  @footer_lines = displays.visible_lines(@display.drafts)
  @display.note_all_seen()
}

// Takes out the lines whose rows were just released. A display that's changing waits for its next
// redraw, since it may be half drawn now.
fn Stream.refresh_footer(edit self) {
  if @footer_lines.is_empty() { return }
  if @display.changed is none {
    @footer_lines = displays.visible_lines(@display.drafts)
  } else if @display.is_plain() {
    @footer_lines.clear()
  }
}
