// floatprint.tests compares what's written with the model. These check that the writers take the
// numbers that they're for, since one that declined them all would pass there.

import ./layout { Notation, Precision }

// What's written, which is nothing for a number that's declined.
fn written(value: F64, format: Format) -> Text {
  var buffer = [u8(0); 128]
  size = write(value.bits(), format, edit buffer)
  buffer[..size].utf8_lossy()
}

fn unpadded(value: F64, notation: Notation, precision: Precision) -> Text {
  written(value, Format { notation, precision })
}

test "scientific and engineering notation, to 17 digits" {
  expect unpadded(-1234.5678, :scientific, :places(6)) == "-1.234568e+03"
  expect unpadded(1.0, :scientific, :significant(1)) == "1e+00"
  expect unpadded(F64.max_value(), :scientific, :significant(17)) == "1.7976931348623157e+308"
  expect unpadded(F64.smallest_normal(), :scientific, :places(3)) == "2.225e-308"
  expect unpadded(0.000123, :engineering, :significant(4)) == "123.0e-06"
  expect unpadded(1.2e100, :engineering, :places(0)) == "12e+99"
}

test "they decline ties, carries, and numbers that aren't normal" {
  for value in [1.25, 9.99, 0.0, F64.from_bits(1), F64.infinity(), F64.nan()] {
    expect unpadded(value, :scientific, :places(1)) == ""
  }
}

test "plain notation, to twelve digits" {
  expect unpadded(-1234.5678, :plain, :places(2)) == "-1234.57"
  expect unpadded(999_999_999.996, :plain, :places(2)) == "1000000000.00"
  expect unpadded(7.0, :plain, :places(0)) == "7" and unpadded(0.0, :plain, :places(1)) == "0.0"
  expect written(-F64.from_bits(1), Format { precision: :places(13), width: 16 })
    == "-0.0000000000000"
  expect unpadded(0.00123456789, :plain, :significant(6)) == "0.00123457"
  expect unpadded(-123_456_789_012_345.0, :plain, :significant(2)) == "-120000000000000"
  expect written(-0.5, Format { precision: :places(2), width: 14 }) == "         -0.50"
}

test "it declines ties, long numbers, and carries that move the point" {
  expect unpadded(0.125, :plain, :places(2)) == "" and unpadded(1e10, :plain, :places(2)) == ""
  expect unpadded(F64.nan(), :plain, :places(0)) == ""
  for value in [9.996, 0.0, 1e17, F64.infinity()] {
    expect unpadded(value, :plain, :significant(3)) == ""
  }
}

test "plain notation to many places, with ties" {
  expect unpadded(-0.1, :plain, :places(30)) == "-0.100000000000000005551115123126"
  expect unpadded(0.0, :plain, :places(20)) == "0.00000000000000000000"
  expect unpadded(2e15, :plain, :places(14)) == "2000000000000000.00000000000000"
  expect unpadded(1.0 + 1.0 / 32_768.0, :plain, :places(14)) == "1.00003051757812"
  expect unpadded(1.0 + 3.0 / 32_768.0, :plain, :places(14)) == "1.00009155273438"
}

test "it declines long carries, and numbers that are very large or very small" {
  for value in [0.3, 5e15, 0.0002, F64.from_bits(1), F64.infinity()] {
    expect unpadded(value, :plain, :places(14)) == ""
  }
}

test "any of them can be padded" {
  format = Format { notation: :scientific, precision: :places(1), width: 10 }
  expect written(-1.5, format) == "  -1.5e+00"
  expect written(-1.5, Format { ..format, padding: :spaces_after }) == "-1.5e+00  "
  expect written(-1.5, Format { ..format, padding: :zeros }) == "-001.5e+00"
  expect written(1.5, Format { ..format, padding: :zeros }) == "0001.5e+00"
  expect written(-4e15, Format { precision: :places(64), width: 1 }).size == max_unpadded
}
