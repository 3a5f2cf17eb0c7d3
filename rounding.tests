import ./exact { expand }
import ./helpers { Sample, bits_of, finite }

fn round_bits(bits: u64, last: Int) -> Rounded {
  value = finite(bits)
  round(value, value.leading_position(), last)
}

fn Rounded.digits(self, first: Int, last: Int) -> Text {
  var out = List.filled(first - last + 1, u8('?'))
  @write_digits(first, edit out)
  out.utf8_lossy()
}

// The digits from the leading position to the last.
fn rounded_digits(number: Str, last: Int) -> Text {
  rounded = round_bits(bits_of(number), last)
  rounded.digits(rounded.leading, last)
}

test "a true tie goes to the even digit" {
  expect rounded_digits("0.5", 0) == "0"
  expect rounded_digits("1.5", 0) == "2"
  expect rounded_digits("2.5", 0) == "2"
  expect rounded_digits("0.125", -2) == "12"
  expect rounded_digits("0.375", -2) == "38"
  expect rounded_digits("2500000000", 9) == "2"
  expect rounded_digits("3500000000", 9) == "4"
  expect rounded_digits("2.5e21", 21) == "2"
}

test "what only looks like a tie goes to the nearer side" {
  expect rounded_digits("2.675", -2) == "267"  // It's stored as 2.67499999…
  expect rounded_digits("0.45", -1) == "5"     // It's stored as 0.45000000000000001…
  expect rounded_digits("2.5000000000000004", 0) == "3"
  expect rounded_digits("2500000000000001", 15) == "3"
}

test "a carry crosses blocks, and moves the leading position" {
  expect rounded_digits("9.996", -2) == "1000"
  expect rounded_digits("999999999.5", 0) == "1000000000"
  expect rounded_digits("1999999999.99999", -3) == "2000000000000"
  expect rounded_digits("0.006", -2) == "1"
  expect rounded_digits("1e23", 10) == "10000000000000"
}

test "rounding matches the full expansion's, near both of its ends" (sample: Sample) {
  expansion = expand(sample.bits())
  final = round_bits(sample.bits(), -2000).value.final_position()
  near_start = List.filled_by(22, n => expansion.leading() + 2 - n)
  for last in near_start + [final - 1, final, final + 1, final + 2] {
    rounded = round_bits(sample.bits(), last)
    expected = expansion.round(last)
    expect rounded.leading == expected.leading()
    first = expansion.leading() + 3
    expect rounded.digits(first, last - 10) == expected.between(first, last - 10)
  }
}

test "any run of digits can be written alone" {
  bits = bits_of("1234567890123.456")
  for first in -45..=25 {
    for last in first - 20..=first + 1 {
      expect round_bits(bits, -30).digits(first, last)
        == expand(bits).round(-30).between(first, last)
    }
  }
}
