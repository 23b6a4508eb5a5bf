// The numbers in the claims about memory. Only claims use them. None is taken from the code's own
// limits, so that a change to one of those breaks a claim instead of changing it.

// A line of this many characters is cut before it takes another.
pub const full_line = 65_536

// The most characters that one action adds: a space for a gap, and then a tab's eight.
pub const action_cells = 1 + 8

// The longest line is one that was nearly full before its last action.
pub const line_cells = full_line - 1 + action_cells

// A display has its lowest line, and those above it that a move can reach.
pub const reach = 100
pub const display_lines = reach + 1

// A display's lines are cut back to this many characters when the cursor leaves one of them, and
// its `~` rows are forgotten once they have more.
const live_cells = 65_536

// The lowest line always stays, so it may have more than that by itself.
pub const kept_cells = max(live_cells, line_cells)

// The cursor's line can then grow to its full size, and one more `~` row can be remembered.
pub const display_cells = kept_cells + line_cells
pub const preview_cells = live_cells + line_cells

// In a row, a character takes the longest color sequence and four bytes of its own.
pub const sequence_bytes = 56
pub const cell_bytes = sequence_bytes + 4

// What a row has beside its name and its characters: the name's color, a mark between two spaces,
// two resets and a newline.
pub const row_frame_bytes = sequence_bytes + 3 + 2 * 4 + 1

// The rows in a group, or in the groups that are held back ahead of the latest.
pub const group_bytes = 256 << 10

// Each byte of a read is at most one action, and so is each byte of a character that the last read
// ended inside.
pub const read_bytes = 16 << 10
pub const partial_char_bytes = 3
pub const read_actions = read_bytes + partial_char_bytes

// A pipe with this much waiting for the screen is only read after the grace period, and one with
// `full_bytes` only for its log.
pub const slowed_bytes = 64 << 10
pub const full_bytes = 8 << 20

// The most that one pipe's rows can come to, as README.md gives it. That's `full_bytes` and the
// cost of one more read, rounded up. A read ends about 16 Ki rows, each with the name. After a move
// up, each of its actions may end a display's worth of erased lines too, which is 102 times as
// many.
pub spec fn pipe_bytes(name_size: Int, has_moved_up: Bool) -> Int {
  if has_moved_up {
    (150 << 20) + (1633 << 10) * name_size
  } else {
    (33 << 20) + (17 << 10) * name_size
  }
}
