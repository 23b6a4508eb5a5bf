// Turns a pipe's bytes into the few things that a command may do to its own lines. Nothing that a
// command writes is passed on as it is, so no escape sequence of its own reaches the screen.
import ./styles { Style }

const escape = '\u{1b}'
const bell = '\u{7}'
const replacement = '\u{fffd}'

// Terminals also ignore a sequence that's far longer than any real one.
const max_parameter_bytes = 256

// A character that can't move the cursor, end a line or begin an escape sequence.
pub type Glyph = Char where not it.is_unsafe_to_print()

pub type Action =
  | print(Glyph)
  | newline
  | tab
  | move_to(u16)
  | move_left(u16)
  | move_right(u16)
  | move_up(u16)
  | move_down(u16)
  | previous_line(u16)
  | next_line(u16)
  | save_cursor
  | restore_cursor
  | erase_start
  | erase_rest
  | erase_all
  | erase_below

// `control` is inside ESC[…, and `string` is inside a title, a link or the like.
type State = text | escaped | intermediate | control | string

// A character or a sequence may be split between two reads, so this keeps what it has seen of it.
pub type Decoder {
  style: Style = styles.plain,
  state: State = :text,
  parameters: Text = "",
  pub readonly partial_char: List<u8> = [],
}
  // An endless sequence can't fill memory.
  claim @parameters.size <= 260 and @partial_char.size <= 3

pub fn Decoder.new() -> Decoder { Decoder {} }

// Calls `handle` with each action and the style that's current at that point.
pub fn Decoder.decode(edit self, chunk: [u8], handle: fn(Action, Style)) {
  bytes = concat([@partial_char, chunk])
  whole = bytes.trim_partial_char()
  @partial_char = copy bytes[whole.size..]

  var at = 0
  while at < whole.size {
    (char, size) = whole.decode_char(at) else (replacement, 1)
    at += size
    if @step(char) is some(action) { handle(action, @style) }
  }
}

// Call this when the pipe closes, since it may end in the middle of a character.
pub fn Decoder.finish(edit self, handle: fn(Action, Style)) {
  if @partial_char.is_empty() { return }
  @partial_char.clear()
  if @step(replacement) is some(action) { handle(action, @style) }
}

fn Decoder.step(edit self, char: Char) -> Action? {
  if char == escape {
    @state = :escaped
    return none
  }

  // A line's end abandons any sequence, so that a broken one can't swallow the lines after it.
  if char is '\n' | '\r' { @state = :text }
  match @state {
    :text => return text_action(char)
    :escaped if char == '[' => {
      @state = :control
      @parameters.clear()
    }
    :escaped if char is ']' | 'P' | 'X' | '^' | '_' => @state = :string
    :escaped if char is '7' | '8' => {
      @state = :text
      return if char == '7' { :save_cursor } else { :restore_cursor }
    }
    :escaped | :intermediate if char is ' '..='/' => @state = :intermediate
    :escaped | :intermediate => @state = :text
    :control if char is ' '..='?' => if @parameters.size <= max_parameter_bytes {
      @parameters.push_char(char)
    }
    :control => {
      @state = :text
      return @control_action(char)
    }
    :string => if char == bell { @state = :text }
  }

  none
}

fn text_action(char: Char) -> Action? {
  match char {
    '\n' => :newline
    '\r' => :move_to(0)
    '\t' => :tab
    '\u{8}' => :move_left(1)
    else => :print(try Glyph.of(char))
  }
}

fn Decoder.control_action(edit self, last: Char) -> Action? {
  is_standard = @parameters.bytes.all(byte => byte is '0'..=';')
  if not is_standard or @parameters.size > max_parameter_bytes { return none }
  if last == 'm' {
    @style.apply(@parameters)
    return none
  }

  number: u16 = if @parameters.is_empty() { 0 } else { try u16.of(try @parameters.to_int()) }
  distance = max(number, 1)
  match last {
    'A' => :move_up(distance)
    'B' => :move_down(distance)
    'C' => :move_right(distance)
    'D' => :move_left(distance)
    'E' => :next_line(distance)
    'F' => :previous_line(distance)
    'G' => :move_to(distance - 1)
    's' if @parameters.is_empty() => :save_cursor
    'u' if @parameters.is_empty() => :restore_cursor
    'J' if number == 0 => :erase_below
    'K' if number == 0 => :erase_rest
    'K' if number == 1 => :erase_start
    'K' => :erase_all
    else => none
  }
}
