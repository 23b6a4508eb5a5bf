// The sums behind the claims that a stream's rows can't fill memory. None of this is built.
part of streams

// The bytes of the rows that are held, counting the unfinished lines' characters at their most.
spec fn Stream.load(self) -> Int {
  @holder.held().size + bounds.cell_bytes * displays.cell_count(@display.drafts)
}

// An empty lowest line will get no row.
spec fn Stream.line_count(self) -> Int {
  @display.drafts.size - if @display.lowest() == [] { 1 } else { 0 }
}

// The most that would be held if each unfinished line got its last row.
spec fn Stream.final_load(self) -> Int { @load() + @line_count() * @label().max_bytes(0) }

// The most that the lines which have changed can add by being shown.
spec fn Stream.preview_cost(self) -> Int {
  displays.changed_lines(@display.drafts) * @label().max_bytes(0)
    + bounds.cell_bytes * displays.changed_cells(@display.drafts)
}

// The most that can come to be held unless more is read. There may be another row if the pipe
// closes in the middle of a character.
pub spec fn Stream.weight(self) -> Int {
  claim result >= @holder.held().size

  @final_load()
    + @preview_cost()
    + if @reader.partial_char.is_empty() { 0 } else { @byte_cost() + @max_row_bytes() }
}

// The limit on the weight and the rows that are in line for the screen, together.
pub spec fn Stream.max_weight(self) -> Int {
  bounds.pipe_bytes(@label().name.size, @has_moved_up())
}

spec fn Stream.max_row_bytes(self) -> Int { @label().max_bytes(bounds.line_cells) }

// What the unfinished lines' characters can take in rows.
spec fn Stream.max_draft_bytes(self) -> Int { bounds.cell_bytes * @display.max_cells() }

// The rest of a row for each line of the tallest display.
spec fn Stream.empty_display_bytes(self) -> Int { bounds.display_lines * @label().max_bytes(0) }

// The most that one byte from the pipe can add to the rows: it may end one, and add a tab's spaces.
// In a display, it may end a whole display's worth of erased lines.
spec fn Stream.byte_cost(self) -> Int {
  @label().max_bytes(bounds.action_cells) + if @has_moved_up() { @empty_display_bytes() } else { 0 }
}

// The most that the weight can be after one read, apart from the blocks that were ready before it.
pub spec fn Stream.read_cost(self) -> Int {
  claim bounds.full_bytes + result <= @max_weight()

  @max_carried() + bounds.read_actions * @byte_cost() + @max_to_come()
}

// The most that the load can be, apart from the blocks that are ready.
spec fn Stream.max_carried(self) -> Int {
  bounds.group_bytes + @max_row_bytes() + @max_draft_bytes()
}

// The most that the weight can exceed the load by. Each line may get a `~` row and then its last.
spec fn Stream.max_to_come(self) -> Int {
  2 * @empty_display_bytes() + @max_draft_bytes() + @byte_cost() + @max_row_bytes()
}

proof fn weight_is_near_load(stream: Stream) {
  claim stream.weight() <= stream.load() + stream.max_to_come()

  overhead = stream.label().max_bytes(0)
  prove stream.line_count() * overhead <= stream.empty_display_bytes()

  // The `~` rows are the second display's worth.
  prove displays.changed_lines(stream.display.drafts) * overhead <= stream.empty_display_bytes()
}

// Whether a copy of some of a display's lines is no larger than the display can be.
spec fn fit_display(shown: [List<Cell>], max_cells: Int) -> Bool {
  opaque
  shown.size <= bounds.display_lines and shown.sum(cells => cells.size) <= max_cells
}
