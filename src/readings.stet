// The lines that the scale's indicator sends.

// An indicator's weight field has a sign and seven digits.
pub type Kilograms = Int where -9_999_999 <= it <= 9_999_999

// `is_moving` is the indicator's own opinion, if it gives one.
pub data Reading { kg: Kilograms, is_moving: Bool = false }

// Reads "ST,GS,+0012340kg", or a bare weight such as "12340 kg". Returns none for anything that
// isn't a gross weight in kilograms, such as an overload, a net weight or noise on the line.
pub fn parse(line: [u8]) -> Reading? {
  text = try line.utf8()
  match text.trim().split(',').list() {
    [weight] | ["ST", "GS", weight] => Reading { kg: try parse_weight(weight) }
    ["US", "GS", weight] => Reading { kg: try parse_weight(weight), is_moving: true }
    else => none
  }
}

// Some indicators put spaces between the sign and the digits.
fn parse_weight(field: Str) -> Kilograms? {
  number = field.trim_suffix("kg").trim()
  digits = number.strip_prefix("-") else number.trim_prefix("+")
  size = try Kilograms.of(try digits.trim().parse_digits(10))
  if number.starts_with("-") { -size } else { size }
}
