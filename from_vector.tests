import ./helpers { check, commas, continental, enclosed, percent, unsigned }
import ./layout { Precision }

// What's laid out in a vector, which is nothing for a number that's declined.
fn aligned(value: F64, format: Format) -> Text {
  number = align(value.bits(), format, format.percent) else return ""
  number.aligned.text[max_size - number.aligned.size..].utf8_lossy()
}

test "amounts of up to 16 bytes stay in a vector" {
  expect aligned(-1_234_567_890.12, enclosed) == "1,234,567,890.12"
  expect aligned(1234.5, continental) == "1.234,50" and aligned(-0.0, unsigned) == "0.00"
  expect aligned(1.2e11, Format { ..commas, precision: :significant(2) }) == "120,000,000,000"
  expect aligned(1.2e12, Format { ..commas, precision: :significant(2) }) == ""
}

test "percentages stay in a vector, to 11 places" {
  expect aligned(0.1234, percent) == "12.34" and aligned(-0.0, percent) == "0.00"
  expect aligned(-12_345_678.9012, Format { ..enclosed, percent: true }) == "1,234,567,890.12"
  expect aligned(12.3456, Format { ..percent, precision: :significant(2) }) == "1200"
  expect aligned(0.05, Format { ..percent, precision: :places(11) }) == "5.00000000000"
  expect aligned(0.0005, Format { ..percent, precision: :places(12) }) == ""
}

test "numbers of every length in and around a vector match the model" (format: Format) {
  set_time_limit(120s)
  width = format.width % 24  // These are on both sides of a vector's 16 bytes.
  for position in -3..16 {
    for count in [0, 1, 2, 5, 10, 13] {
      bits = (F64.from_decimal(1_234_567_891_234, position - 12)).bits() | (u64(count % 2) << 63)
      for precision in [Precision.places(count), :significant(count + 1)] {
        check(bits, Format { ..format, notation: :plain, precision, width })
      }
    }
  }
}
