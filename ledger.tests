import ./helpers { Band, Few, Many, Sample, check, printed, printed_bits, told }
import ./helpers { cents, commas, continental, enclosed, unsigned }
import ./layout { Mark, Notation, Padding, Precision, Separator, SignStyle }

fn in_each_style(bits: u64) -> List<Text> {
  SignStyle.all.map(sign => printed_bits(bits, Format { precision: :places(1), sign }))
}

test "the sign styles" {
  expect in_each_style(F64(1.5).bits()) == ["1.5", "+1.5", " 1.5", "1.5 "]
  expect in_each_style(F64(-1.5).bits()) == ["-1.5", "-1.5", "-1.5", "(1.5)"]
  expect in_each_style(F64.infinity().bits()) == ["inf", "+inf", " inf", "inf "]
  expect in_each_style((-F64.infinity()).bits()) == ["-inf", "-inf", "-inf", "(inf)"]
  for nan in [u64(0x7ff8 << 48), 0xfff8 << 48] {
    expect in_each_style(nan) == ["nan", " nan", " nan", "nan "]
  }
}

test "parentheses enclose an exponent, whose own sign never changes" {
  format = Format { ..cents, notation: :scientific, sign: :parentheses }
  expect printed(-1234.5, format) == "(1.23e+03)" and printed(-0.012345, format) == "(1.23e-02)"
  expect printed(1234.5, Format { ..format, sign: :space }) == " 1.23e+03"
}

test "spaces pad outside the sign, and zeros inside it" {
  expect printed(1.5, Format { ..cents, sign: :plus }) == "+1.50"
  expect printed(1234.5, Format { ..cents, sign: :space, width: 10, padding: :zeros })
    == " 001234.50"
  format = Format { ..cents, sign: :parentheses, width: 8 }
  expect printed(-1.5, format) == "  (1.50)"
  expect printed(-1.5, Format { ..format, padding: :spaces_after }) == "(1.50)  "
  expect printed(-1.5, Format { ..format, padding: :zeros }) == "(001.50)"
}

test "zeros go between the sign and a number that has an exponent" {
  format = Format { ..cents, notation: :scientific, width: 12, padding: :zeros }
  expect printed(-1234.5, format) == "-0001.23e+03"
  expect printed(-1234.5, Format { ..format, sign: :parentheses, mark: :comma }) == "(001,23e+03)"
  expect printed(1234.5, Format { ..format, sign: :plus }) == "+0001.23e+03"
}

test "infinities and NaNs are padded, but never with zeros" {
  left = Format { ..cents, width: 7, padding: :spaces_after }
  expect printed(-F64.infinity(), left) == "-inf   "
  expect printed(-F64.infinity(), Format { ..left, sign: :parentheses }) == "(inf)  "
  expect printed(F64.nan(), Format { ..left, sign: :plus }) == " nan   "
  expect printed(F64.infinity(), Format { ..left, sign: :plus, padding: :zeros }) == "   +inf"
}

test "a tie goes to even among separators" {
  format = Format { ..cents, separator: :apostrophe }
  expect printed(1_234_567.125, format) == "1'234'567.12"
  expect printed(1_234_567.375, format) == "1'234'567.38"
}

test "separators and marks" {
  expect printed(1_234_567.891, commas) == "1,234,567.89"
  expect printed(1_234_567.891, Format { ..cents, separator: :apostrophe }) == "1'234'567.89"
  expect printed(1_234_567.891, continental) == "1.234.567,89"
  expect printed(1_234_567.891, Format { ..continental, separator: :space }) == "1 234 567,89"
  expect printed(1_234_567.891, Format { ..cents, mark: :comma }) == "1234567,89"
}

test "the separator can't be the mark, even with no places" {
  format = each(cents, Format { precision: :places(0) })
  expect format.with_punctuation(:comma, :comma) is none
  expect format.with_punctuation(:point, :point) is none
  expect commas.with_punctuation(:point, :comma) == continental
  expect continental.with_punctuation(:no_separator, :point) == cents
}

test "separators go only among the whole digits" {
  expect printed(123.456, commas) == "123.46"
  expect printed(1234.56789, Format { ..commas, precision: :places(6) }) == "1,234.567890"
  expect printed(12_345.678, Format { ..commas, precision: :significant(2) }) == "12,000"
  expect printed(1e22, Format { ..commas, precision: :places(0) })
    == "10,000,000,000,000,000,000,000"
  expect printed(12_345.678, Format { ..continental, notation: :engineering }) == "12,35e+03"
}

test "a carry can add a separator" {
  expect printed(999.994, Format { ..commas, width: 8 }) == "  999.99"
  expect printed(999.996, Format { ..commas, width: 8 }) == "1,000.00"
  expect printed(-999_999.5, Format { ..enclosed, precision: :places(0) }) == "(1,000,000)"
  expect told(-999_999.5, Format { ..enclosed, precision: :places(0) }, 10) == 11
}

test "an infinity leaves a short buffer as it was" {
  expect told(-F64.infinity(), cents, 3) == 4
  expect told(-F64.infinity(), Format { ..cents, sign: :parentheses }, 4) == 5
}

test "a short buffer is told the widest width, whichever writer takes the number" {
  wide = Format { ..cents, width: 1 << 56 }
  format = each(wide, Format { ..wide, separator: :comma }, Format { ..wide, percent: true })
  expect told(each(1.5, F64.infinity()), format, 32) == 72_057_594_037_927_936
}

test "a ledger's column" {
  column = Format { ..enclosed, width: 12 }
  zeros = Format { ..column, padding: :zeros }
  expect printed(-1234.5, column) == "  (1,234.50)" and printed(1234.5, column) == "   1,234.50 "
  expect printed(-1234.5, zeros) == "(001,234.50)" and printed(1234.5, zeros) == "0001,234.50 "
  expect printed(1234.5, Format { ..zeros, sign: :plus }) == "+0001,234.50"
  for format in [column, zeros] {
    expect printed(-F64.infinity(), format) == "       (inf)"
    expect printed_bits(0x7ff8 << 48, format) == "        nan "
    expect printed_bits(0xfff8 << 48, format) == "        nan "
  }
}

test "unsigned zero takes the sign only from a number that shows nothing but zeros" {
  expect printed(-0.004, unsigned) == "0.00" and printed(-0.0, unsigned) == "0.00"
  expect printed(-0.5, Format { ..unsigned, precision: :places(0) }) == "0"
  expect printed(-0.0, Format { ..unsigned, notation: :scientific }) == "0.00e+00"
  expect printed(-0.005, unsigned) == "-0.01" and printed(-0.996, unsigned) == "-1.00"
  expect printed(-0.004, Format { ..unsigned, notation: :scientific }) == "-4.00e-03"
  expect printed(-F64.infinity(), unsigned) == "-inf"
}

test "an unsigned zero is styled and measured as a positive one" {
  expect printed(-0.004, Format { ..unsigned, sign: :plus }) == "+0.00"
  expect printed(-0.004, Format { ..unsigned, sign: :parentheses }) == "0.00 "
  expect told(-0.004, Format { ..unsigned, sign: :parentheses }, 4) == 5
  expect printed(-0.004, Format { ..cents, sign: :parentheses }) == "(0.00)"
}

// Half of the last place is where a negative number stops showing only zeros.
test "numbers that are nearly zero match the model, to any number of places" {
  set_time_limit(120s)
  places = each(0..326)
  half = F64.from_decimal(5, -places - 1).bits()
  for bits in [0, max(half, 1) - 1, half, half + 1, half + (1 << 52)] {
    check(bits | (1 << 63), Format { ..unsigned, precision: :places(places) })
    if places >= 2 {
      check(bits | (1 << 63), Format { ..unsigned, precision: :places(places - 2), percent: true })
    }
  }
}

test "the longest amounts" {
  text = printed(-F64.max_value(), enclosed)
  expect text.size == 416 and text.starts_with("(179,769,313,")
  expect told(-F64.max_value(), enclosed, 0) == 416
  expect told(-1234.5, Format { ..enclosed, precision: :places(1 << 56) }, 99) == (1 << 56) + 8
}

// Every combination of a ledger's choices, with the rest of the format as it's given.
fn in_every_style(format: Format) -> List<Format> {
  var formats = List<Format>()
  for separator in Separator.all {
    for mark in Mark.all {
      punctuated = format.with_punctuation(separator, mark) else continue
      for sign in SignStyle.all {
        for unsigned_zero in [false, true] {
          for is_percent in [false, true] {
            formats.push(Format { ..punctuated, sign, unsigned_zero, percent: is_percent })
          }
        }
      }
    }
  }

  formats
}

// These are about 10^-6 to 10^21, from amounts that round to zero up to those too long for a
// vector.
const amounts = Band { low: -20, high: 70 }

test "any double matches the model with any choices" (
  sample: Sample,
  format: Format,
  few: Few,
  many: Many,
) {
  width = many % 40  // Some numbers are then padded, and others are too long to be.
  for bits in [sample.bits(), sample.bits_in(amounts, sample.biased)] {
    for precision in [Precision.places(few), :significant(few + 1), :places(many)] {
      check(bits, Format { ..format, precision, width })
    }
  }
}

test "every style matches the model, in every notation and padding" {
  set_time_limit(120s)
  notation = each(Notation.all)
  padding = each(Padding.all)
  precision = each(Precision.places(0), :places(2), :significant(2))
  for value in [0.0, 0.004, 0.5, 999.996, 1_234_567.891, F64.infinity(), F64.nan()] {
    for width in [0, 8, 17] {
      for format in in_every_style(Format { notation, precision, width, padding }) {
        check(value.bits(), format)
        check(value.bits() ^ (1 << 63), format)
      }
    }
  }
}

// A number that's too long for the stack is written another way.
test "long numbers match the model in every style" {
  set_time_limit(120s)
  notation = each(Notation.all)
  for places in [76, 77, 78, 79, 80] {
    for format in in_every_style(Format {
      notation,
      precision: :places(places),
      width: 88,
      padding: :zeros,
    }) {
      for value in [0.0, -0.0, -1e-90, -0.5, -1234.5] { check(value.bits(), format) }
    }
  }
}

test "every count of whole digits matches the model" {
  set_time_limit(120s)
  power = F64.from_decimal(1, each(0..309))
  for bits in [power.bits() - 1, power.bits(), (power * -1.234_567_891).bits()] {
    for precision in [Precision.places(0), :places(2), :significant(5)] {
      check(bits, Format { ..continental, precision, sign: :parentheses })
    }
  }
}
