import ./exact { Sample }
import ./floatprint { check, printed_bits }
import ./layout { Notation, Precision }

const cents = Format { precision: :places(2) }

fn printed(value: F64, format: Format) -> Text { printed_bits(value.bits(), format) }

fn in_each_style(bits: u64) -> List<Text> {
  SignStyle.all.map(sign => printed_bits(bits, Format { precision: :places(1), sign }))
}

test "the sign styles" {
  expect in_each_style(F64(1.5).bits()) == ["1.5", "+1.5", " 1.5", "1.5 "]
  expect in_each_style(F64(-1.5).bits()) == ["-1.5", "-1.5", "-1.5", "(1.5)"]
  expect in_each_style(F64.infinity().bits()) == ["inf", "+inf", " inf", "inf "]
  expect in_each_style((-F64.infinity()).bits()) == ["-inf", "-inf", "-inf", "(inf)"]
  for nan in [u64(0x7ff8 << 48), 0xfff8 << 48] {
    expect in_each_style(nan) == ["nan", " nan", " nan", "nan "]
  }
}

test "parentheses enclose an exponent, whose own sign never changes" {
  format = Format { ..cents, notation: :scientific, sign: :parentheses }
  expect printed(-1234.5, format) == "(1.23e+03)" and printed(-0.012345, format) == "(1.23e-02)"
  expect printed(1234.5, Format { ..format, sign: :space }) == " 1.23e+03"
}

test "spaces pad outside the sign, and zeros inside it" {
  expect printed(1.5, Format { ..cents, sign: :plus }) == "+1.50"
  expect printed(1234.5, Format { ..cents, sign: :space, width: 10, padding: :zeros })
    == " 001234.50"
  format = Format { ..cents, sign: :parentheses, width: 8 }
  expect printed(-1.5, format) == "  (1.50)"
  expect printed(-1.5, Format { ..format, padding: :spaces_after }) == "(1.50)  "
  expect printed(-1.5, Format { ..format, padding: :zeros }) == "(001.50)"
}

// Every combination of a ledger's choices, with the rest of the format as it's given.
fn in_every_style(format: Format) -> List<Format> {
  SignStyle.all.map(sign => Format { ..format, sign })
}

type Few = Int where 0 <= it <= 24
type Many = Int where 0 <= it <= 1100

test "any double matches the model" (sample: Sample, format: Format, few: Few, many: Many) {
  everyday = Sample { ..sample, biased: 1023 - 20 + sample.biased % 90 }
  for bits in [sample.bits(), everyday.bits()] {
    for precision in [Precision.places(few), :significant(few + 1), :places(many)] {
      check(bits, Format { ..format, precision, width: many % 40 })
    }
  }
}

test "every style matches the model, in every notation and padding" {
  set_time_limit(120s)
  notation = each(Notation.all)
  padding = each(Padding.all)
  precision = each(Precision.places(0), :places(2), :significant(2))
  for value in [0.0, 0.004, 0.5, 999.996, 1_234_567.891, F64.infinity(), F64.nan()] {
    for width in [0, 8, 17] {
      for format in in_every_style(Format { notation, precision, width, padding }) {
        check(value.bits(), format)
        check(value.bits() ^ (1 << 63), format)
      }
    }
  }
}
