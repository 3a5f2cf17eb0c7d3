// What the package should print, worked out slowly from the full expansion. It uses only the
// package's types.

import ./exact { Expansion, expand }
import ./layout { Format, Notation, Precision }

pub fn print(bits: u64, format: Format) -> Text {
  value = F64.from_bits(bits)
  if format.unsigned_zero and bits >= 1 << 63 and value.is_finite() {
    digits = print_magnitude(bits, format).cut('e').0
    if digits.replace("0", "").replace(".", "").is_empty() { return print(0, format) }
  }

  is_negative = bits >= 1 << 63 and not value.is_nan()
  (before, after) = match format.sign {
    :parentheses => if is_negative { ("(", ")") } else { ("", " ") }
    _ if is_negative => ("-", "")
    :minus => ("", "")
    :plus if not value.is_nan() => ("+", "")
    :plus | :space => (" ", "")
  }

  word = if value.is_nan() { "nan" } else { "inf" }
  body: Text = if value.is_finite() {
    punctuate(print_magnitude(bits, format), format) + if format.percent { "%" } else { "" }
  } else {
    word
  }

  match format.padding {
    :zeros if value.is_finite() => {
      before + (body + after).pad_start(max(format.width - before.size, 0), '0')
    }
    :spaces_before | :zeros => (before + body + after).pad_start(format.width)
    :spaces_after => (before + body + after).pad_end(format.width)
  }
}

fn punctuate(unsigned: Str, format: Format) -> Text {
  separator = match format.separator {
    :no_separator => ""
    :comma => ","
    :point => "."
    :space => " "
    :apostrophe => "'"
  }

  whole = unsigned.cut('e').0.cut('.').0
  var text = ""
  for index, digit in whole.bytes {
    if index > 0 and (whole.size - index) % 3 == 0 { text.add(separator) }
    text.push_char(Char(digit))
  }

  text + unsigned[whole.size..].replace(".", if format.mark is :comma { "," } else { "." })
}

fn print_magnitude(bits: u64, format: Format) -> Text {
  full = if format.percent { times_a_hundred(expand(bits)) } else { expand(bits) }
  rounded = full.round(match format.precision {
    :places(count) => exponent_of(full, format.notation) - count
    :significant(count) => full.leading() - count + 1
  })

  exponent = exponent_of(rounded, format.notation)
  text = print_plain(Expansion { ..rounded, last: rounded.last - exponent }, format.precision)
  if format.notation is :plain { return text }
  "{text}e{if exponent < 0 { "-" } else { "+" }}{exponent.abs().zero_pad(2)}"
}

fn times_a_hundred(number: Expansion) -> Expansion {
  if number.digits == "0" { number } else { Expansion { ..number, digits: number.digits + "00" } }
}

fn exponent_of(number: Expansion, notation: Notation) -> Int {
  if notation is :plain { return 0 }
  var exponent = number.leading()
  while notation is :engineering and exponent % 3 != 0 { exponent -= 1 }
  exponent
}

// Digits are added after the point until there are as many as were asked for.
fn print_plain(rounded: Expansion, precision: Precision) -> Text {
  var text = rounded.between(max(rounded.leading(), 0), 0), position = -1
  loop {
    is_enough = match precision {
      :places(count) => -position > count
      :significant(count) => rounded.leading() - position >= count
    }

    if is_enough { return text }
    if position == -1 { text.add(".") }
    text.add_int(rounded.digit(position))
    position -= 1
  }
}
