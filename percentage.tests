// ledger.tests also tries percentages wherever it compares every choice with the model.

import ./helpers { check, commas, continental, enclosed, percent, printed, told }
import ./layout { Notation, Precision }

test "a percentage is a hundred times the value" {
  expect printed(0.1234, percent) == "12.34%"
  expect printed(1.0, percent) == "100.00%" and printed(0.0, percent) == "0.00%"
  expect printed(-0.056, Format { ..percent, precision: :places(1) }) == "-5.6%"
  expect printed(0.031, Format { ..percent, precision: :places(1), sign: :plus }) == "+3.1%"
  expect printed(0.2371, Format { ..percent, precision: :places(0) }) == "24%"
}

test "its significant digits, exponent and separators are those of the number shown" {
  expect printed(0.000123456, Format { ..percent, precision: :significant(3) }) == "0.0123%"
  expect printed(12.3456, Format { ..percent, precision: :significant(2) }) == "1200%"
  expect printed(0.0, Format { ..percent, precision: :significant(3) }) == "0.00%"
  expect printed(0.1234, Format { ..percent, notation: :scientific }) == "1.23e+01%"
  expect printed(0.1234, Format { ..percent, notation: :engineering }) == "12.34e+00%"
  expect printed(0.0, Format { ..percent, notation: :scientific }) == "0.00e+00%"
  expect printed(123.456, Format { ..commas, percent: true }) == "12,345.60%"
  expect printed(123.456, Format { ..continental, percent: true }) == "12.345,60%"
}

test "a percentage's exponent is that of the rounded number shown" {
  engineering = Format { ..percent, notation: :engineering }
  expect printed(9.9999, engineering) == "999.99e+00%"
  expect printed(9.99996, engineering) == "1.00e+03%"
  expect printed(1e98, engineering) == "10.00e+99%"

  scientific = Format { ..percent, notation: :scientific }
  expect printed(1e98, scientific) == "1.00e+100%" and printed(1e-101, scientific) == "1.00e-99%"
}

test "a carry can add a separator to a percentage" {
  format = Format { ..percent, separator: :space, mark: :comma }
  expect printed(9.99996, format) == "1 000,00%" and told(9.99996, format, 8) == 9
}

test "the percent sign counts toward the width and the size" {
  expect printed(0.99994, Format { ..percent, width: 7 }) == " 99.99%"
  expect printed(0.99996, Format { ..percent, width: 7 }) == "100.00%"
  expect told(0.99996, percent, 6) == 7
  expect told(0.5, Format { ..percent, precision: :places(1 << 56) }, 99) == (1 << 56) + 4
}

test "the percent sign is inside the parentheses and the padding" {
  column = Format { ..percent, sign: :parentheses, width: 10 }
  zeros = Format { ..column, padding: :zeros }
  left = Format { ..column, padding: :spaces_after }
  expect printed(-0.1234, column) == "  (12.34%)" and printed(0.1234, column) == "   12.34% "
  expect printed(-0.1234, zeros) == "(0012.34%)" and printed(0.1234, zeros) == "00012.34% "
  expect printed(-0.1234, left) == "(12.34%)  " and printed(0.1234, left) == "12.34%    "
}

test "unsigned zero looks at a percentage's own digits" {
  format = Format { ..percent, unsigned_zero: true }
  expect printed(-0.00004, percent) == "-0.00%"
  expect printed(-0.00004, format) == "0.00%" and printed(-0.004, format) == "-0.40%"
}

test "infinities and NaNs get no percent sign" {
  expect printed(F64.infinity(), percent) == "inf" and printed(F64.nan(), percent) == "nan"
  expect printed(-F64.infinity(), Format { ..percent, sign: :parentheses, width: 10 })
    == "     (inf)"
}

// As doubles, 100 × 0.005 and 100 × 0.015 are ties, and 100 × 1e307 is infinite.
test "a percentage is rounded once, from the exact value" {
  whole = Format { ..percent, precision: :places(0) }
  expect printed(0.005, whole) == "1%" and printed(0.015, whole) == "1%"
  expect printed(0.125, whole) == "12%" and printed(0.375, whole) == "38%"
  expect printed(0.03125, percent) == "3.12%" and printed(0.09375, percent) == "9.38%"
  expect printed(0.1, Format { ..percent, precision: :places(20) }) == "10.00000000000000055511%"

  scientific = Format { ..percent, notation: :scientific }
  expect printed(1e307, scientific) == "1.00e+309%"
  expect printed(F64.max_value(), scientific) == "1.80e+310%"
  expect printed(F64.from_bits(1), scientific) == "4.94e-322%"
}

test "percentages at every power of ten match the model" {
  set_time_limit(120s)
  power = F64.from_decimal(1, each(-323..309)).bits()
  for bits in [power - 1, power + 1] {
    for notation in Notation.all {
      for precision in [Precision.places(2), :significant(3)] {
        check(bits, Format { ..enclosed, notation, precision, percent: true })
      }
    }
  }
}

test "the longest percentage matches the model" {
  check((-F64.max_value()).bits(), Format { ..enclosed, percent: true })
}
