// Writes to standard output in a task of its own, so that a screen that's slow or stuck doesn't
// keep the main loop from reading quiet commands or answering a signal.
import io
import tasks

pub type State = idle | writing | failed(io.Error)

const changed = tasks.Notify.new()

// It holds one frame at most. A longer queue here would be one in which nobody takes turns.
type Slot { frame: Text? = none, current: State = :idle }

shared port Outbox = Slot { state, put, take_frame, finish }

fn Slot.state(self) -> State { @current }

fn Slot.put(edit self, take frame: Text) {
  @frame = frame
  @current = :writing
  changed.wake_all()
}

fn Slot.take_frame(edit self) -> Text? { @frame.take() }

fn Slot.finish(edit self, take outcome: State) {
  @current = outcome
  changed.wake_all()
}

default Outbox = Slot {}

// Runs until it's canceled.
pub fn write_frames() {
  while changed.wait_for_item(() => Outbox.take_frame()) is :ok(frame) {
    Outbox.finish(write(frame))
  }
}

fn write(frame: Str) -> State {
  io.write_stdout(frame) catch e { return :failed(e) }
  :idle
}

pub fn state() -> State { Outbox.state() }

// Call this only when the writer is idle.
pub fn send(take frame: Text) { Outbox.put(frame) }

pub fn wait_until_written() {
  _ = changed.wait_until(forever, () => Outbox.state() is not :writing)
}
