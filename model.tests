// What the package should print, worked out slowly from the full expansion. It uses only the
// package's types.

import ./exact { expand }
import ./layout { Format }

pub fn print(bits: u64, format: Format) -> Text {
  value = F64.from_bits(bits)
  if value.is_nan() { return "nan" }
  sign = if bits >= 1 << 63 { "-" } else { "" }
  sign + if value.is_finite() { print_magnitude(bits, format) } else { "inf" }
}

fn print_magnitude(bits: u64, format: Format) -> Text {
  full = expand(bits)
  rounded = full.round(match format.precision {
    :places(count) => -count
    :significant(count) => full.leading() - count + 1
  })

  // Digits are added after the point until there are as many as were asked for.
  var text = rounded.between(max(rounded.leading(), 0), 0), position = -1
  loop {
    is_enough = match format.precision {
      :places(count) => -position > count
      :significant(count) => rounded.leading() - position >= count
    }

    if is_enough { return text }
    if position == -1 { text.add(".") }
    text.add_int(rounded.digit(position))
    position -= 1
  }
}
