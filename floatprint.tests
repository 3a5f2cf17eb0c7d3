import ./exact
import ./helpers { Band, Few, Many, Sample, bits_of, check, printed, printed_bits }

fn plain(value: F64, precision: Precision) -> Text { printed(value, Format { precision }) }

fn scientific(value: F64, precision: Precision) -> Text {
  printed(value, Format { notation: :scientific, precision })
}

fn engineering(value: F64, precision: Precision) -> Text {
  printed(value, Format { notation: :engineering, precision })
}

test "plain notation, to a number of places" {
  expect plain(1234.5678, :places(2)) == "1234.57"
  expect plain(-1234.5678, :places(0)) == "-1235"
  expect plain(0.000123, :places(5)) == "0.00012"
  expect plain(1.5, :places(12)) == "1.500000000000"
  expect plain(0.1, :places(30)) == "0.100000000000000005551115123126"
  expect plain(1e23, :places(1)) == "99999999999999991611392.0"
}

test "plain notation, to a number of significant digits" {
  expect plain(1234.5678, :significant(6)) == "1234.57"
  expect plain(1234.5678, :significant(4)) == "1235"
  expect plain(1234.5678, :significant(2)) == "1200"
  expect plain(0.000123, :significant(2)) == "0.00012"
  expect plain(1e23, :significant(15)) == "100000000000000000000000"
}

test "scientific notation" {
  expect scientific(1234.5678, :places(2)) == "1.23e+03"
  expect scientific(-0.000123, :significant(1)) == "-1e-04"
  expect scientific(0.0, :places(2)) == "0.00e+00"
  expect scientific(F64.max_value(), :significant(17)) == "1.7976931348623157e+308"
  expect scientific(F64.from_bits(1), :places(20)) == "4.94065645841246544177e-324"
}

test "engineering notation" {
  expect engineering(12_345.678, :places(2)) == "12.35e+03"
  expect engineering(0.000123, :significant(4)) == "123.0e-06"
  expect engineering(470_000.0, :significant(1)) == "500e+03"
  expect engineering(0.0, :significant(3)) == "0.00e+00"
  expect engineering(1e100, :places(0)) == "10e+99"
}

test "a value is rounded once, and only a true tie goes to even" {
  expect plain(0.125, :places(2)) == "0.12" and plain(0.375, :places(2)) == "0.38"
  expect plain(0.5, :places(0)) == "0" and plain(-1.5, :places(0)) == "-2"
  expect plain(250.0, :significant(1)) == "200" and plain(350.0, :significant(1)) == "400"
  expect plain(0.12500000000000003, :places(2)) == "0.13"
  expect plain(2.675, :places(2)) == "2.67"
  expect plain(0.1499, :places(1)) == "0.1"
}

// A search by continued fractions found these. After their 18th digits come 5000… or 4999…, for
// some twenty more.
test "doubles that are very nearly ties" {
  expect scientific(4.081560622683637e216, :significant(18)) == "4.08156062268363719e+216"
  expect scientific(6.802601037806062e215, :significant(18)) == "6.80260103780606198e+215"
  expect scientific(9.25031711960365e232, :significant(18)) == "9.25031711960365024e+232"
  expect scientific(2.7851786509492733e-277, :significant(18)) == "2.78517865094927331e-277"
}

test "a carry keeps the precision" {
  expect plain(9.99, :places(1)) == "10.0"
  expect plain(9.996, :significant(3)) == "10.0"
  expect plain(99.96, :significant(3)) == "100"
  expect plain(0.09996, :significant(3)) == "0.100"
}

test "a carry corrects the exponent" {
  expect scientific(9.99, :places(1)) == "1.0e+01"
  expect scientific(9.99e99, :significant(2)) == "1.0e+100"
  expect scientific(9.99e-100, :significant(2)) == "1.0e-99"
  expect scientific(0.999, :places(0)) == "1e+00"
  expect engineering(99.99, :places(1)) == "100.0e+00"
  expect engineering(99.99, :significant(3)) == "100e+00"
  expect engineering(999.99, :places(1)) == "1.0e+03"
  expect engineering(999.99, :significant(3)) == "1.00e+03"
}

test "zeros, infinities and NaNs" {
  expect plain(0.0, :places(2)) == "0.00" and plain(0.0, :significant(2)) == "0.0"
  expect plain(-0.0, :places(0)) == "-0" and plain(-0.001, :places(2)) == "-0.00"
  expect plain(F64.infinity(), :places(2)) == "inf" and plain(-F64.infinity(), :places(2)) == "-inf"
  expect printed_bits(0xfff0_0000_0000_0001, Format { precision: :places(2) }) == "nan"
}

fn padded(value: F64, padding: Padding) -> Text {
  printed(value, Format { precision: :places(1), width: 6, padding })
}

test "padding fills out the width" {
  expect padded(-1.5, :spaces_before) == "  -1.5"
  expect padded(-1.5, :spaces_after) == "-1.5  "
  expect padded(-1.5, :zeros) == "-001.5" and padded(1.5, :zeros) == "0001.5"
  expect padded(-F64.infinity(), :zeros) == "  -inf"
  expect padded(1_234_567.0, :spaces_before) == "1234567.0"
}

test "a carry corrects the padding" {
  expect padded(9.94, :spaces_before) == "   9.9" and padded(9.99, :spaces_before) == "  10.0"
  expect padded(-99.99, :zeros) == "-100.0"
  expect padded(9.99, :spaces_after) == "10.0  "
}

test "a short buffer is told the size, however many places were asked for" {
  var buffer = [u8('?'); 4]
  expect write(9.996, Format { precision: :places(2) }, edit buffer) fails ShortBuffer { needed: 5 }
  expect write(-0.1, Format { precision: :places(1 << 56) }, edit buffer) fails ShortBuffer {
    needed: 72_057_594_037_927_939,
  }

  expect buffer.utf8_lossy() == "????"
  expect "{ShortBuffer { needed: 5 }}" == "the number needs a buffer of 5 bytes"
}

test "a count that passes its check can need more than any machine holds" {
  var buffer = [u8('?'); 32]
  places = Size.of(1 << 50) else panic("2^50 is within the limit")
  expect write(0.5, Format { precision: :places(places) }, edit buffer) fails ShortBuffer {
    needed: 1_125_899_906_842_626,
  }

  expect buffer.utf8_lossy() == "?".repeat(32)
}

test "a finite number is at least as long as its count and its width" (
  sample: Sample,
  format: Format,
) {
  count = match format.precision {
    :places(places) => places
    :significant(digits) => digits
  }

  var empty = List<u8>()
  needed = write_bits(sample.bits(), format, edit empty) catch e { e.needed }
  expect needed >= max(count, format.width)
}

fn check_formats(bits: u64, count: Size) {
  for precision in [Precision.places(count), :significant(count + 1)] {
    for notation in Notation.all { check(bits, Format { notation, precision }) }
  }
}

test "any double matches the model in a bare format" (sample: Sample, few: Few, many: Many) {
  check_formats(sample.bits(), few)
  check_formats(sample.bits(), many)
}

// These are about 10^-21 to 10^21. To a few places, they run from numbers that round to zero up to
// those with more digits than fit in a word.
const everyday = Band { low: -70, high: 70 }

test "doubles of everyday sizes match the model" (sample: Sample) {
  for count in 0..=24 {
    check_formats(sample.bits_in(everyday, sample.biased), count)
  }
}

test "the extremes match the model" {
  bits = each(u64(0), 1, (1 << 52) - 1, 1 << 52, (0x7ff << 52) - 1, 0x7ff << 52, (0x7ff << 52) + 1)
  for count in [0, 1, 16, 17, 18, 308, 323, 324, 749, 750, 765, 766, 1073, 1074, 1075] {
    check_formats(bits, count)
    check_formats(bits | (1 << 63), count)
  }
}

test "the nines below every power of ten match the model" {
  set_time_limit(120s)
  position = each(-323..309)
  nearest = bits_of("1e{position}")
  for count in [0, 2, 14, 15, 16, 17] {
    check_formats(nearest - 1, count)
    check_formats(nearest, count)
  }
}

// An odd number of 2^-n ends in a 5 at its nth place, so it's a tie one place sooner.
test "ties, and the doubles on either side of them, match the model" {
  halvings = each(1..41)
  for odd in [1, 3, 5, 7, 1999, 123_456_789, (1 << 53) - 1] {
    tie = (F64(odd) / F64(1 << halvings)).bits()
    for bits in tie - 1..=tie + 1 {
      check_formats(bits, halvings - 1)
      check_formats(bits, max(exact.expand(tie).digits.trim_chars("0").size - 2, 0))
    }
  }
}

test "every width and padding matches the model" (notation: Notation, few: Few) {
  padding = each(Padding.all)
  for value in [0.0, -0.0, 1.5, -99.9999, 9.9999e99, -1e-7, -F64.infinity(), 0.0 / 0.0] {
    for width in 0..=32 {
      check(value.bits(), Format { notation, precision: :places(few), width, padding })
    }
  }
}
