import random
import ./exact { Sample, bits_of }
import ./model

pub fn printed_bits(bits: u64, format: Format) -> Text {
  var buffer = [u8(0); 2048]
  size = write_bits(bits, format, edit buffer) catch e { panic("{e}") }
  buffer[..size].utf8_lossy()
}

fn plain(value: F64, precision: Precision) -> Text {
  printed_bits(value.bits(), Format { precision })
}

fn scientific(value: F64, precision: Precision) -> Text {
  printed_bits(value.bits(), Format { notation: :scientific, precision })
}

fn engineering(value: F64, precision: Precision) -> Text {
  printed_bits(value.bits(), Format { notation: :engineering, precision })
}

test "plain notation, to a number of places" {
  expect plain(1234.5678, :places(2)) == "1234.57"
  expect plain(-1234.5678, :places(0)) == "-1235"
  expect plain(0.000123, :places(5)) == "0.00012"
  expect plain(1.5, :places(12)) == "1.500000000000"
  expect plain(0.1, :places(30)) == "0.100000000000000005551115123126"
  expect plain(1e23, :places(1)) == "99999999999999991611392.0"
}

test "plain notation, to a number of significant digits" {
  expect plain(1234.5678, :significant(6)) == "1234.57"
  expect plain(1234.5678, :significant(4)) == "1235"
  expect plain(1234.5678, :significant(2)) == "1200"
  expect plain(0.000123, :significant(2)) == "0.00012"
  expect plain(1e23, :significant(15)) == "100000000000000000000000"
}

test "scientific notation" {
  expect scientific(1234.5678, :places(2)) == "1.23e+03"
  expect scientific(-0.000123, :significant(1)) == "-1e-04"
  expect scientific(0.0, :places(2)) == "0.00e+00"
  expect scientific(F64.max_value(), :significant(17)) == "1.7976931348623157e+308"
  expect scientific(F64.from_bits(1), :places(20)) == "4.94065645841246544177e-324"
}

test "engineering notation" {
  expect engineering(12_345.678, :places(2)) == "12.35e+03"
  expect engineering(0.000123, :significant(4)) == "123.0e-06"
  expect engineering(470_000.0, :significant(1)) == "500e+03"
  expect engineering(0.0, :significant(3)) == "0.00e+00"
  expect engineering(1e100, :places(0)) == "10e+99"
}

test "a value is rounded once, and only a true tie goes to even" {
  expect plain(0.125, :places(2)) == "0.12" and plain(0.375, :places(2)) == "0.38"
  expect plain(0.5, :places(0)) == "0" and plain(-1.5, :places(0)) == "-2"
  expect plain(250.0, :significant(1)) == "200" and plain(350.0, :significant(1)) == "400"
  expect plain(0.12500000000000003, :places(2)) == "0.13"
  expect plain(2.675, :places(2)) == "2.67"
  expect plain(0.1499, :places(1)) == "0.1"
}

// A search by continued fractions found these. After their 18th digits come 5000… or 4999…, for
// some twenty more.
test "doubles that are very nearly ties" {
  expect scientific(4.081560622683637e216, :significant(18)) == "4.08156062268363719e+216"
  expect scientific(6.802601037806062e215, :significant(18)) == "6.80260103780606198e+215"
  expect scientific(9.25031711960365e232, :significant(18)) == "9.25031711960365024e+232"
  expect scientific(2.7851786509492733e-277, :significant(18)) == "2.78517865094927331e-277"
}

test "a carry keeps the precision" {
  expect plain(9.99, :places(1)) == "10.0"
  expect plain(9.996, :significant(3)) == "10.0"
  expect plain(99.96, :significant(3)) == "100"
  expect plain(0.09996, :significant(3)) == "0.100"
}

test "a carry corrects the exponent" {
  expect scientific(9.99, :places(1)) == "1.0e+01"
  expect scientific(9.99e99, :significant(2)) == "1.0e+100"
  expect scientific(9.99e-100, :significant(2)) == "1.0e-99"
  expect scientific(0.999, :places(0)) == "1e+00"
  expect engineering(99.99, :places(1)) == "100.0e+00"
  expect engineering(99.99, :significant(3)) == "100e+00"
  expect engineering(999.99, :places(1)) == "1.0e+03"
  expect engineering(999.99, :significant(3)) == "1.00e+03"
}

test "zeros, infinities and NaNs" {
  expect plain(0.0, :places(2)) == "0.00" and plain(0.0, :significant(2)) == "0.0"
  expect plain(-0.0, :places(0)) == "-0" and plain(-0.001, :places(2)) == "-0.00"
  expect plain(F64.infinity(), :places(2)) == "inf" and plain(-F64.infinity(), :places(2)) == "-inf"
  expect printed_bits(0xfff0_0000_0000_0001, Format { precision: :places(2) }) == "nan"
}

fn padded(value: F64, padding: Padding) -> Text {
  printed_bits(value.bits(), Format { precision: :places(1), width: 6, padding })
}

test "padding fills out the width" {
  expect padded(-1.5, :spaces_before) == "  -1.5"
  expect padded(-1.5, :spaces_after) == "-1.5  "
  expect padded(-1.5, :zeros) == "-001.5" and padded(1.5, :zeros) == "0001.5"
  expect padded(-F64.infinity(), :zeros) == "  -inf"
  expect padded(1_234_567.0, :spaces_before) == "1234567.0"
}

test "a carry corrects the padding" {
  expect padded(9.94, :spaces_before) == "   9.9" and padded(9.99, :spaces_before) == "  10.0"
  expect padded(-99.99, :zeros) == "-100.0"
  expect padded(9.99, :spaces_after) == "10.0  "
}

test "a short buffer is told the size, however many places were asked for" {
  var buffer = [u8('?'); 4]
  expect write(9.996, Format { precision: :places(2) }, edit buffer) fails ShortBuffer { needed: 5 }
  expect write(-0.1, Format { precision: :places(1 << 56) }, edit buffer) fails ShortBuffer {
    needed: 72_057_594_037_927_939,
  }

  expect buffer.utf8_lossy() == "????"
  expect "{ShortBuffer { needed: 5 }}" == "the number needs a buffer of 5 bytes"
}

test "a count that passes its check can need more than any machine holds" {
  var buffer = [u8('?'); 32]
  places = Size.of(1 << 50) else panic("2^50 is within the limit")
  expect write(0.5, Format { precision: :places(places) }, edit buffer) fails ShortBuffer {
    needed: 1_125_899_906_842_626,
  }

  expect buffer.utf8_lossy() == "?".repeat(32)
}

test "a finite number is at least as long as its count and its width" (
  sample: Sample,
  format: Format,
) {
  count = match format.precision {
    :places(places) => places
    :significant(digits) => digits
  }

  var empty = List<u8>()
  needed = write_bits(sample.bits(), format, edit empty) catch e { e.needed }
  expect needed >= max(count, format.width)
}

// Compares the text with the model's, in a buffer that's too short, one that just fits, and one
// with room to spare.
pub fn check(bits: u64, format: Format) {
  expected = model.print(bits, format)
  for room in [0, expected.size - 1, expected.size, expected.size + 32] {
    var buffer = List.filled(room, u8('?'))
    if room < expected.size {
      needed = write_bits(bits, format, edit buffer) catch e { -e.needed }
      expect needed == -expected.size and buffer.utf8_lossy() == "?".repeat(room)
    } else {
      expect write_bits(bits, format, edit buffer) == expected.size
      expect buffer.utf8_lossy() == expected.pad_end(room, '?')
    }
  }
}

fn check_formats(bits: u64, count: Size) {
  for precision in [Precision.places(count), :significant(count + 1)] {
    for notation in Notation.all { check(bits, Format { notation, precision }) }
  }
}

type Few = Int where 0 <= it <= 24
type Many = Int where 0 <= it <= 1100

test "any double matches the model" (sample: Sample, few: Few, many: Many) {
  check_formats(sample.bits(), few)
  check_formats(sample.bits(), many)
}

test "doubles of everyday sizes match the model" (sample: Sample) {
  everyday = Sample { ..sample, biased: 1023 - 70 + sample.biased % 140 }
  for count in 0..=24 { check_formats(everyday.bits(), count) }
}

test "the extremes match the model" {
  bits = each(u64(0), 1, (1 << 52) - 1, 1 << 52, (0x7ff << 52) - 1, 0x7ff << 52, (0x7ff << 52) + 1)
  for count in [0, 1, 16, 17, 18, 308, 323, 324, 749, 750, 765, 766, 1073, 1074, 1075] {
    check_formats(bits, count)
    check_formats(bits | (1 << 63), count)
  }
}

test "the nines below every power of ten match the model" {
  set_time_limit(120s)
  position = each(-323..309)
  nearest = bits_of("1e{position}")
  for count in [0, 2, 14, 15, 16, 17] {
    check_formats(nearest - 1, count)
    check_formats(nearest, count)
  }
}

// An odd number of 2^-n ends in a 5 at its nth place, so it's a tie one place sooner.
test "ties, and the doubles on either side of them, match the model" {
  halvings = each(1..41)
  for odd in [1, 3, 5, 7, 1999, 123_456_789, (1 << 53) - 1] {
    tie = (F64(odd) / F64(1 << halvings)).bits()
    for bits in tie - 1..=tie + 1 {
      check_formats(bits, halvings - 1)
      check_formats(bits, max(exact.expand(tie).digits.trim_chars("0").size - 2, 0))
    }
  }
}

test "every width and padding matches the model" (notation: Notation, few: Few) {
  padding = each(Padding.all)
  for value in [0.0, -0.0, 1.5, -99.9999, 9.9999e99, -1e-7, -F64.infinity(), 0.0 / 0.0] {
    for width in 0..=32 {
      check(value.bits(), Format { notation, precision: :places(few), width, padding })
    }
  }
}

// The general way is far faster than the model, so these can try many more numbers against it.
fn check_against_general(bits: u64, format: Format) {
  var actual = [u8('?'); 160], expected = [u8('?'); 160]
  size = write_bits(bits, format, edit actual) catch e { -e.needed }
  expect size == (general.write(bits, format, edit expected) catch e { -e.needed })
  expect actual == expected
}

test "the quick writers match the general way at every exponent" (sample: Sample) {
  set_time_limit(120s)
  for biased in sample.biased % 16..2047 by 16 {
    for notation in Notation.all {
      count = Int(biased / 16 + sample.seed % 19) % 19
      bits = Sample { ..sample, biased }.bits()
      check_against_general(bits, Format { notation, precision: :places(count) })
      check_against_general(bits, Format { notation, precision: :significant(count + 1) })
    }
  }
}

// A decimal tie is seldom a double, but the nearest is so close that a small error would cross it.
test "the quick writers match the general way beside decimal ties" (seed: u64) {
  set_time_limit(120s)
  var rng = random.new(seed)
  for count in 1..=18 {
    least = Int(10).pow(count - 1)
    digits = [least, 10 * least - 1, rng.between(least, 10 * least - 1)][rng.below(3)]
    last = if rng.chance(0.8) { rng.between(-20, 4) } else { rng.between(-300, 285) }
    nearest = bits_of("{digits}5e{last - 1}") | (u64(rng.below(2)) << 63)
    for bits in nearest - 1..=nearest + 1 {
      check_against_general(bits, Format { precision: :places(max(-last, 0)) })
      for notation in Notation.all {
        check_against_general(bits, Format { notation, precision: :significant(count) })
      }
    }
  }
}

// A fraction's error is largest just below a power of ten, where an error bound that's one unit too
// small would lose a true tie.
test "true ties just below a power of ten go to even" {
  expect engineering(997_679_500_000.0, :places(3)) == "997.680e+09"

  zeros = each(0..9)
  for kept in 997_000..998_000 {
    tie = bits_of("{kept}5e{zeros}")
    for notation in Notation.all {
      check_against_general(tie, Format { notation, precision: :significant(6) })
    }
  }
}

// A count of digits comes from an estimate for each power of two, and steps up near a power of ten.
test "the quick writers match the general way wherever a number gets longer" {
  set_time_limit(120s)
  places = each(0..16)
  var edges = List.filled_by(120, n => u64(1023 - 60 + n) << 52)
  for position in -places..=16 {
    edges.push(bits_of("1e{position}"))
    edges.push((F64.from_decimal(1, position) - F64.from_decimal(5, -places - 1)).bits())
  }

  for edge in edges {
    for bits in [edge - 1, edge, edge + 1, edge + (1 << 20), (edge + (1 << 20)) | (1 << 63)] {
      check_against_general(bits, Format { precision: :places(places) })
      check_against_general(bits, Format { precision: :places(places), width: 8 + Int(bits % 9) })
      check_against_general(bits, Format { precision: :significant(places + 1) })
    }
  }
}

test "the quick writers match the general way to many places" (sample: Sample) {
  everyday = Sample { ..sample, biased: 1023 - 15 + sample.seed % 70 }.bits()
  power = F64.from_decimal(1, Int(sample.biased % 17))
  for places in 8..=66 {
    for bits in [everyday, power.bits(), power.bits() - 1, (power - 1.0).bits()] {
      check_against_general(bits, Format { precision: :places(places) })
    }
  }
}

test "the quick writers match the general way at every width" (
  sample: Sample,
  notation: Notation,
  padding: Padding,
) {
  bits = Sample { ..sample, biased: 1023 - 15 + sample.seed % 70 }.bits()
  for precision in [Precision.places(Int(sample.biased % 66)), :places(2), :significant(4)] {
    for width in 0..=66 {
      check_against_general(bits, Format { notation, precision, width, padding })
    }
  }
}
