// At Ctrl-C, Ctrl-\ and Ctrl-Z, a terminal throws away the output that it hasn't shown yet. That
// cuts a row short, and the next one lands on its line. The terminal's `noflsh` mode prevents it.
import exec
import net
import unix

// `terminal` is none unless standard output is one. `has_changed_mode` says that the runner turned
// `noflsh` on, and has yet to turn it off.
pub type KeyGuard { terminal: net.ConnId?, own_group: Int, has_changed_mode: Bool = false }

// Call this only once, since it opens the terminal for good.
pub fn KeyGuard.new() -> KeyGuard {
  KeyGuard { terminal: open_terminal(), own_group: Process.identity().process_group }
}

fn open_terminal() -> net.ConnId? {
  if not Terminal.is_terminal(:output) { return none }
  if Exec.standard_stream(:output) is :ok(terminal) { terminal } else { none }
}

// Call this before each write. A shell may reset the mode, or bring the runner to the foreground,
// without a signal.
pub fn KeyGuard.raise(edit self) {
  if @change_mode(true) { @has_changed_mode = true }
}

pub fn KeyGuard.lower(edit self) {
  if @has_changed_mode and @change_mode(false) { @has_changed_mode = false }
}

// A group that's outside the runner's container has the number 0, and could be any job's.
pub fn KeyGuard.is_in_background(self) -> Bool {
  terminal = @terminal else return false
  Exec.foreground(terminal) is :ok(group) and (group != @own_group or group == 0)
}

// Returns whether it changed. In the background, the system would pause the runner for trying.
fn KeyGuard.change_mode(self, is_on: Bool) -> Bool {
  terminal = @terminal else return false
  :ok(current) = Exec.modes(terminal) else return false
  if current.has(:noflsh) == is_on or @is_in_background() { return false }
  var modes = copy current
  modes.set([:noflsh], is_on)
  Exec.set_modes(terminal, modes) is :done
}
