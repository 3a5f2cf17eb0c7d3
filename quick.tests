// floatprint.tests compares what's written with the model. These first check that the writers take
// the numbers that they're for, since one that declined them all would pass there. Then they
// compare the writers with the general way.

import random
import ./floatprint { write_bits }
import ./general
import ./helpers { Band, Sample, biased_for, bits_of, printed }
import ./layout { Notation, Padding, Precision }

// What's written, which is nothing for a number that's declined.
fn written(value: F64, format: Format) -> Text {
  var buffer = [u8(0); 128]
  size = write(value.bits(), format, edit buffer)
  buffer[..size].utf8_lossy()
}

fn unpadded(value: F64, notation: Notation, precision: Precision) -> Text {
  written(value, Format { notation, precision })
}

test "scientific and engineering notation, to 17 digits" {
  expect unpadded(-1234.5678, :scientific, :places(6)) == "-1.234568e+03"
  expect unpadded(1.0, :scientific, :significant(1)) == "1e+00"
  expect unpadded(F64.max_value(), :scientific, :significant(17)) == "1.7976931348623157e+308"
  expect unpadded(F64.smallest_normal(), :scientific, :places(3)) == "2.225e-308"
  expect unpadded(0.000123, :engineering, :significant(4)) == "123.0e-06"
  expect unpadded(1.2e100, :engineering, :places(0)) == "12e+99"
}

test "they decline ties, carries, and numbers that aren't normal" {
  for value in [1.25, 9.99, 0.0, F64.from_bits(1), F64.infinity(), F64.nan()] {
    expect unpadded(value, :scientific, :places(1)) == ""
  }
}

test "plain notation, to twelve digits" {
  expect unpadded(-1234.5678, :plain, :places(2)) == "-1234.57"
  expect unpadded(999_999_999.996, :plain, :places(2)) == "1000000000.00"
  expect unpadded(7.0, :plain, :places(0)) == "7" and unpadded(0.0, :plain, :places(1)) == "0.0"
  expect written(-F64.from_bits(1), Format { precision: :places(13), width: 16 })
    == "-0.0000000000000"
  expect unpadded(0.00123456789, :plain, :significant(6)) == "0.00123457"
  expect unpadded(-123_456_789_012_345.0, :plain, :significant(2)) == "-120000000000000"
  expect written(-0.5, Format { precision: :places(2), width: 14 }) == "         -0.50"
}

test "it declines ties, long numbers, and carries that move the point" {
  expect unpadded(0.125, :plain, :places(2)) == "" and unpadded(1e10, :plain, :places(2)) == ""
  expect unpadded(F64.nan(), :plain, :places(0)) == ""
  for value in [9.996, 0.0, 1e17, F64.infinity()] {
    expect unpadded(value, :plain, :significant(3)) == ""
  }
}

test "plain notation to many places, with ties" {
  expect unpadded(-0.1, :plain, :places(30)) == "-0.100000000000000005551115123126"
  expect unpadded(0.0, :plain, :places(20)) == "0.00000000000000000000"
  expect unpadded(2e15, :plain, :places(14)) == "2000000000000000.00000000000000"
  expect unpadded(1.0 + 1.0 / 32_768.0, :plain, :places(14)) == "1.00003051757812"
  expect unpadded(1.0 + 3.0 / 32_768.0, :plain, :places(14)) == "1.00009155273438"
}

test "it declines long carries, and numbers that are very large or very small" {
  for value in [0.3, 5e15, 0.0002, F64.from_bits(1), F64.infinity()] {
    expect unpadded(value, :plain, :places(14)) == ""
  }
}

test "any of them can be padded" {
  format = Format { notation: :scientific, precision: :places(1), width: 10 }
  expect written(-1.5, format) == "  -1.5e+00"
  expect written(-1.5, Format { ..format, padding: :spaces_after }) == "-1.5e+00  "
  expect written(-1.5, Format { ..format, padding: :zeros }) == "-001.5e+00"
  expect written(1.5, Format { ..format, padding: :zeros }) == "0001.5e+00"
  expect written(-4e15, Format { precision: :places(64), width: 1 }).size == max_unpadded
}

// The general way is far faster than the model, so these can try many more numbers against it.
fn check_against_general(bits: u64, format: Format) {
  var actual = [u8('?'); 160], expected = [u8('?'); 160]
  size = write_bits(bits, format, edit actual) catch e { -e.needed }
  expect size == (general.write(bits, format, edit expected) catch e { -e.needed })
  expect actual == expected
}

// Each run takes every 16th exponent, from one that's drawn. The count steps through 0 to 18, which
// is past the 17 digits that exponential.stet takes.
test "the quick writers match the general way at every exponent" (sample: Sample) {
  set_time_limit(120s)
  for biased in sample.biased % 16..2047 by 16 {
    for notation in Notation.all {
      count = Int(biased / 16 + sample.seed % 19) % 19
      bits = Sample { ..sample, biased }.bits()
      check_against_general(bits, Format { notation, precision: :places(count) })
      check_against_general(bits, Format { notation, precision: :significant(count + 1) })
    }
  }
}

// A decimal tie is seldom a double, but the nearest is so close that a small error would cross it.
test "the quick writers match the general way beside decimal ties" (seed: u64) {
  set_time_limit(120s)
  var rng = random.new(seed)
  for count in 1..=18 {
    least = Int(10).pow(count - 1)
    digits = [least, 10 * least - 1, rng.between(least, 10 * least - 1)][rng.below(3)]
    last = if rng.chance(0.8) { rng.between(-20, 4) } else { rng.between(-300, 285) }
    nearest = bits_of("{digits}5e{last - 1}") | (u64(rng.below(2)) << 63)
    for bits in nearest - 1..=nearest + 1 {
      check_against_general(bits, Format { precision: :places(max(-last, 0)) })
      for notation in Notation.all {
        check_against_general(bits, Format { notation, precision: :significant(count) })
      }
    }
  }
}

// A fraction's error is largest just below a power of ten, where an error bound that's one unit too
// small would lose a true tie.
test "true ties just below a power of ten go to even" {
  expect printed(997_679_500_000.0, Format { notation: :engineering, precision: :places(3) })
    == "997.680e+09"

  zeros = each(0..9)
  for kept in 997_000..998_000 {
    tie = bits_of("{kept}5e{zeros}")
    for notation in Notation.all {
      check_against_general(tie, Format { notation, precision: :significant(6) })
    }
  }
}

// A count of digits comes from an estimate for each power of two, and steps up near a power of ten.
test "the quick writers match the general way wherever a number gets longer" {
  set_time_limit(120s)
  places = each(0..16)

  // To these places, 2^-60 rounds to zero, and 2^59 is too large for any quick writer.
  var edges = List<u64>()
  for power in -60..60 { edges.push(biased_for(power) << 52) }
  for position in -places..=16 {
    edges.push(bits_of("1e{position}"))
    edges.push((F64.from_decimal(1, position) - F64.from_decimal(5, -places - 1)).bits())
  }

  for edge in edges {
    for bits in [edge - 1, edge, edge + 1, edge + (1 << 20), (edge + (1 << 20)) | (1 << 63)] {
      width = 8 + Int(bits % 9)  // narrow.stet writes columns of 8 to 16 bytes.
      check_against_general(bits, Format { precision: :places(places) })
      check_against_general(bits, Format { precision: :places(places), width })
      check_against_general(bits, Format { precision: :significant(places + 1) })
    }
  }
}

// long.stet takes numbers from 2^-12 up to 2^52, and these go three powers of two past each end.
const around_long = Band { low: -15, high: 55 }

// It takes 9 to 64 places and up to 16 whole digits, so those go just past its limits too.
test "the quick writers match the general way to many places" (sample: Sample) {
  drawn = sample.bits_in(around_long, sample.seed)
  power = F64.from_decimal(1, Int(sample.biased % 17))
  for places in 8..=66 {
    for bits in [drawn, power.bits(), power.bits() - 1, (power - 1.0).bits()] {
      check_against_general(bits, Format { precision: :places(places) })
    }
  }
}

// The drawn places and the widths go just past 64, which is the most of either that's taken.
test "the quick writers match the general way at every width" (
  sample: Sample,
  notation: Notation,
  padding: Padding,
) {
  bits = sample.bits_in(around_long, sample.seed)
  for precision in [Precision.places(Int(sample.biased % 66)), :places(2), :significant(4)] {
    for width in 0..=66 {
      check_against_general(bits, Format { notation, precision, width, padding })
    }
  }
}
