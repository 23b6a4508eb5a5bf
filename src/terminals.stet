// The terminals that a command writes to under --tty, in place of pipes.
import exec
import net
import ./windows { Window }

const assumed_window = Window { columns: 80, rows: 24 }
const min_columns = 20

// The size at which a command's lines fit in the user's window, after their label.
pub fn size_within(window: Window?, label_columns: Int) -> Window {
  whole = window else assumed_window
  Window { columns: max(whole.columns - label_columns, min_columns), rows: whole.rows }
}

// Returns the side that the runner reads, and the side that the command writes.
pub fn open(size: Window) -> (net.Conn, net.Conn) {
  match Exec.open_terminal(size.rows, size.columns) {
    :ok(ours, theirs) => {
      // Otherwise each newline would gain a carriage return on its way to the log.
      var modes = exec.TerminalModes {}
      modes.set([:opost, :onlcr], false)
      if Exec.set_modes(theirs, modes) is :failed(reason) { fail reason }
      (ours, theirs)
    }
    :failed(reason) => fail reason
  }
}

test size_within {
  none, 10                            => Window { columns: 70, rows: 24 }
  Window { columns: 25, rows: 50 }, 4 => Window { columns: 21, rows: 50 }
  Window { columns: 23, rows: 1 }, 4  => Window { columns: 20, rows: 1 }
  none, 200                           => Window { columns: 20, rows: 24 }
}
