// A terminal's current color and attributes, which programs set by SGR sequences such as ESC[1;31m.
import ./bounds
import ./viewer

// `basic` is one of the 16 colors that have codes of their own, of which 8 to 15 are bright.
pub type Color = usual | basic(u8) | indexed(u8) | rgb(u8, u8, u8)

// Bit n of `attributes` is set if the code n, from 1 (bold) to 9 (struck out), is in force.
pub data Style { color: Color = :usual, background: Color = :usual, attributes: u16 = 0 }

pub const plain = Style {}
pub const reset = "\u{1b}[0m"

const underline: u16 = 1 << 4

table attributes_ended_by(code: u8) -> u16 {
  22   => (1 << 1) | (1 << 2)
  23   => 1 << 3
  24   => underline
  25   => (1 << 5) | (1 << 6)
  27   => 1 << 7
  28   => 1 << 8
  29   => 1 << 9
  else => 0
}

// `parameters` is what stood between ESC[ and m. As on a terminal, unknown codes are ignored.
pub fn Style.apply(edit self, parameters: Str) {
  fields = parameters.split(';').list()
  var at = 0
  while at < fields.size {
    (first, details) = fields[at].cut(':')
    at += 1
    code = number(first) else continue
    if code is 38 | 48 | 58 {
      // These are followed by a color. 58 colors an underline, which isn't kept.
      (color, fields_used) = if details is some(text) {
        (color_after_colon(text), 0)
      } else {
        extended_color(fields[at..])
      }

      at += fields_used
      if code == 38 { @color = color else @color }
      if code == 48 { @background = color else @background }
    } else {
      @apply_code(if code == 4 and details == "0" { 24 } else { code })
    }
  }
}

fn Style.apply_code(edit self, code: u8) {
  match code {
    0 => self = plain
    1..=9 => @attributes |= u16(1) << code
    21 => @attributes |= underline
    30..=37 => @color = :basic(code - 30)
    39 => @color = :usual
    40..=47 => @background = :basic(code - 40)
    49 => @background = :usual
    90..=97 => @color = :basic(code - 82)
    100..=107 => @background = :basic(code - 92)
    else => @attributes &= ~attributes_ended_by(code)
  }
}

// An empty field means 0.
fn number(field: Str) -> u8? {
  if field.is_empty() { 0 } else { u8.of(try field.parse_digits(10)) }
}

// Returns the color that `fields` begin with, if it's valid, and the number of fields that it
// takes.
fn extended_color(fields: [Str]) -> (Color?, Size) {
  match fields {
    ["5", index, ..] => (number(index).map(it => Color.indexed(it)), 2)
    ["2", red, green, blue, ..] => (rgb(red, green, blue), 4)
    else => (none, fields.size)
  }
}

// In this form, as in 38:2::255:0:0, a color space may come before the red.
fn color_after_colon(details: Str) -> Color? {
  fields = details.split(':').list()
  if fields is ["2", _, red, green, blue, ..] {
    rgb(red, green, blue)
  } else {
    extended_color(fields).0
  }
}

fn rgb(red: Str, green: Str, blue: Str) -> Color? {
  :rgb(try number(red), try number(green), try number(blue))
}

// Returns the sequence that puts a terminal in exactly this style, whatever its style was before.
pub fn Style.sequence(self) -> Text {
  claim viewer.is_color_sequence(result) and result.size <= bounds.sequence_bytes
  claim if self == plain { result == reset }

  var text = "\u{1b}[0"
  for code in 1..=9 {
    invariant text.size <= 1 + 2 * code

    if (@attributes & (u16(1) << code)) != 0 { text.add(";{code}") }
  }

  text.add(color_codes(@color, 30))
  text.add(color_codes(@background, 40))
  text.push('m')
  text
}

fn color_codes(color: Color, black: u8) -> Text {
  claim if black <= 40 { result.size <= 17 }

  base = Int(black)
  match color {
    :usual => ""
    :basic(index) => ";{if index < 8 { base + index } else { base + 52 + index }}"
    :indexed(index) => ";{base + 8};5;{index}"
    :rgb(red, green, blue) => ";{base + 8};2;{red};{green};{blue}"
  }
}
