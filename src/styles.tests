// Applies each of the space-separated sequences, and returns the codes of the resulting style.
fn after(sequences: Str) -> Text {
  var style = plain
  for parameters in sequences.split(' ') { style.apply(parameters) }
  style.sequence().trim_prefix("\u{1b}[").trim_suffix("m")
}

test after {
  "31 1"                    => "0;1;31"
  "01;31 32"                => "0;1;32"
  "1;31 "                   => "0"
  "1;31;;4"                 => "0;4"
  "1;2;3;44 22;49"          => "0;3"
  "97;100"                  => "0;97;100"
  "38;5;208;1"              => "0;1;38;5;208"
  "48;2;1;2;3;31"           => "0;31;48;2;1;2;3"
  "38:2::1:2:3;48:5:9"      => "0;38;2;1;2;3;48;5;9"
  "38:2:1:2:3"              => "0;38;2;1;2;3"
  "4:3"                     => "0;4"
  "4 4:0"                   => "0"
  "58;5;1"                  => "0"
  "31 38;5;999 38;2;1 38"   => "0;31"
  "99999999999999999999;32" => "0;32"
}

test "a style's sequence restores it over any other" (wanted: List<u8>, other: List<u8>) {
  var style = plain, terminal = plain
  style.apply(wanted.map(code => "{code}").join(";"))
  terminal.apply(other.map(code => "{code}").join(";"))
  terminal.apply(style.sequence().trim_prefix("\u{1b}[").trim_suffix("m"))
  expect terminal == style
}
