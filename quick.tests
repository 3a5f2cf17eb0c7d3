// floatprint.tests compares what's written with the model. These check that the writers take the
// numbers that they're for, since one that declined them all would pass there.

import ./layout { Notation, Precision }

// What's written, which is nothing for a number that's declined.
fn written(value: F64, format: Format) -> Text {
  var buffer = [u8(0); 128]
  size = write(value.bits(), format, edit buffer)
  buffer[..size].utf8_lossy()
}

fn unpadded(value: F64, notation: Notation, precision: Precision) -> Text {
  written(value, Format { notation, precision })
}

test "scientific and engineering notation, to 17 digits" {
  expect unpadded(-1234.5678, :scientific, :places(6)) == "-1.234568e+03"
  expect unpadded(1.0, :scientific, :significant(1)) == "1e+00"
  expect unpadded(F64.max_value(), :scientific, :significant(17)) == "1.7976931348623157e+308"
  expect unpadded(F64.smallest_normal(), :scientific, :places(3)) == "2.225e-308"
  expect unpadded(0.000123, :engineering, :significant(4)) == "123.0e-06"
  expect unpadded(1.2e100, :engineering, :places(0)) == "12e+99"
}

test "they decline ties, carries, and numbers that aren't normal" {
  for value in [1.25, 9.99, 0.0, F64.from_bits(1), F64.infinity(), F64.nan()] {
    expect unpadded(value, :scientific, :places(1)) == ""
  }
}
