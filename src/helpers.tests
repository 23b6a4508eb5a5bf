// What the tests of several modules share.
import ./decoder { Glyph }
import ./lines { Cell }
import ./rows
import ./screen { Screen }
import ./streams { Previews, Stream }
import ./styles

// Turns each ^ into ESC[.
pub fn escaped(text: Str) -> Text { text.replace("^", "\u{1b}[") }

pub fn cells_of(text: Str) -> List<Cell> {
  text.char_list().map(char => Cell { glyph: Glyph(char), style: styles.plain })
}

// The standard output of a command that's named a.
pub fn new_stream(wait: Duration = 200ms, previews: Previews = :in_blocks) -> Stream {
  Stream.new(rows.labels(["a"], false)[0], :output, wait, previews)
}

// Returns all the frames that are written after this much time.
pub fn frames_after(edit screen: Screen, elapsed: Duration) -> List<Text> {
  screen.pass_time(elapsed)
  screen.catch_up()
  var frames = List<Text>()
  while screen.next_frame() is some(frame) { frames.push(frame) }
  frames
}
