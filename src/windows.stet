// The size of a terminal: the user's own, or one that a command is given under --tty.
import unix

pub data Window { columns: Int, rows: Int }

// Returns none unless standard output is a terminal that has a size.
pub fn measure() -> Window? {
  if not Terminal.is_terminal(:output) { return none }
  :ok(columns, rows) = Terminal.size(:output) else return none
  if columns > 0 and rows > 0 { Window { columns, rows } } else { none }
}

// Returns none unless standard output is a terminal that can redraw.
pub fn measure_for_footer() -> Window? {
  if Env.get("TERM") is some(kind) and kind == "dumb" { none } else { measure() }
}
