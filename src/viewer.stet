// What a terminal makes of the bytes of a row. Only claims use this. It knows nothing of how a row
// is put together, so that the two can't share a mistake.

const escape: u8 = 0x1b

// `text` is what's left without the color sequences, which go from an escape to an m. `sequence` is
// the latest of those, which `is_in_sequence` says hasn't ended yet. A byte that has no place in
// one counts as text, so that no other sequence can pass for a color.
pub spec data View { text: List<u8>, sequence: List<u8>, is_in_sequence: Bool }

pub spec fn view(bytes: [u8]) -> View {
  byte = bytes.last() else return View { text: [], sequence: [], is_in_sequence: false }
  before = view(bytes[..bytes.size - 1])
  fits = if before.sequence.size == 1 { byte == '[' } else { byte is '0'..='9' | ';' | 'm' }
  if before.is_in_sequence and fits {
    View { ..before, sequence: before.sequence + [byte], is_in_sequence: byte != 'm' }
  } else if byte == escape and not before.is_in_sequence {
    View { ..before, sequence: [byte], is_in_sequence: true }
  } else {
    View { ..before, text: before.text + [byte] }
  }
}

// Whether text that comes next has no color and no attribute.
pub spec fn View.is_plain(self) -> Bool {
  not @is_in_sequence and (@sequence == [] or @sequence == "\u{1b}[0m".bytes)
}

// Text that can't end a row, return to its start or begin a sequence.
pub spec fn is_text(bytes: [u8]) -> Bool {
  every byte in bytes { byte != '\n' and byte != '\r' and byte != escape }
}

// ESC[, some codes and m, which does nothing but set colors and attributes.
pub spec fn is_color_sequence(bytes: [u8]) -> Bool {
  bytes.size >= 3
    and bytes[0] == escape
    and bytes[1] == '['
    and bytes[bytes.size - 1] == 'm'
    and every at in 2..bytes.size - 1 { bytes[at] is '0'..='9' | ';' }
}

pub proof fn after_text(before: [u8], text: [u8]) {
  require not view(before).is_in_sequence, not text.has(escape)

  claim view(before + text) == View { ..view(before), text: view(before).text + text }

  if text.size > 0 { after_text(before, text[..text.size - 1]) }
}

pub proof fn after_sequence(before: [u8], sequence: [u8]) {
  require not view(before).is_in_sequence, is_color_sequence(sequence)

  claim view(before + sequence) == View { ..view(before), sequence }

  inside_sequence(before, sequence[..sequence.size - 1])
}

proof fn inside_sequence(before: [u8], start: [u8]) {
  require not view(before).is_in_sequence, start.first() == escape
  require every at in 1..start.size {
    if at == 1 { start[at] == '[' } else { start[at] is '0'..='9' | ';' }
  }

  claim view(before + start) == View { ..view(before), sequence: start, is_in_sequence: true }

  if start.size > 1 { inside_sequence(before, start[..start.size - 1]) }
}
