// Times the package on five million numbers for each of several kinds of report.

import floatprint { Format }
import random
import ../support/arguments

const count = 5_000_000
const rounds = 3

// Writes the values one after another, as a report would, and prints the best round's time.
fn time(name: Str, values: [F64], format: Format) {
  var page = List.filled(1 << 16, u8(0)), best = 24h, bytes = 0
  for _ in 0..rounds {
    var at = 0
    bytes = 0
    start = Clock.monotonic()
    for value in values {
      if at > page.size - 2048 { at = 0 }
      size = floatprint.write(value, format, edit page[at..])
      at += size
      bytes += size
    }

    best = min(best, Clock.monotonic() - start)
  }

  each_ns = best.float_seconds() * 1e9 / F64(values.size)
  Console.print(
    "{name.pad_end(34)}{each_ns.to_fixed(1).pad_start(7)} ns, {bytes / values.size} bytes a number"
  )
}

fn main() {
  arguments.refuse_any()

  var rng = random.new(1)
  amounts = List.filled_by(count, _ => (rng.float() - 0.5) * F64(10).powi(1 + rng.below(8)))
  eighths = List.filled_by(count, _ => F64(rng.below(80_000)) / 8.0)
  cents = amounts.map(amount => (amount * 100.0).round() / 100.0)
  doubles = List.filled_by(count, _ => F64.from_bits(u64(rng.below(0x7ff << 52))))
  ratios = List.filled_by(count, _ => (rng.float() - 0.5) * F64(10).powi(rng.below(3) - 1))
  thirty_seconds = List.filled_by(count, _ => F64(rng.below(33)) / 32.0)

  time("amounts, 2 places", amounts, Format { precision: :places(2) })
  time("amounts, 2 places, in a column", amounts, Format { precision: :places(2), width: 14 })
  time("amounts, 6 digits", amounts, Format { precision: :significant(6) })
  time("amounts, 6 digits, in a column", amounts, Format { precision: :significant(6), width: 12 })
  time("amounts, 2 places, after zeros", amounts, Format {
    precision: :places(2),
    width: 20,
    padding: :zeros,
  })

  ledger = Format {
    precision: :places(2),
    separator: :comma,
    sign: :parentheses,
    unsigned_zero: true,
  }

  percent = Format { ..ledger, percent: true }

  time("ledger amounts", amounts, ledger)
  time("ledger amounts, in a column", amounts, Format { ..ledger, width: 18 })
  time("ledger amounts, 6 digits", amounts, Format { ..ledger, precision: :significant(6) })
  time("ledger amounts, 10 places", amounts, Format { ..ledger, precision: :places(10) })
  time("ledger eighths (half are ties)", eighths, ledger)
  time("percentages", ratios, percent)
  time("percentages, in a column", ratios, Format { ..percent, width: 18 })
  time("percentages, 6 digits", ratios, Format { ..percent, precision: :significant(6) })
  time("percentages, 10 places", ratios, Format { ..percent, precision: :places(10) })
  time("percentages, scientific", ratios, Format { ..percent, notation: :scientific })
  time("percentages (half are ties)", thirty_seconds, percent)
  time("amounts, 2 places, with a plus", amounts, Format { precision: :places(2), sign: :plus })
  time("amounts, 8 places", amounts, Format { precision: :places(8) })
  time("cents, 8 places", cents, Format { precision: :places(8) })
  time("amounts, 10 places", amounts, Format { precision: :places(10) })
  time("cents, 14 places (many carries)", cents, Format { precision: :places(14) })
  time("amounts, 30 places", amounts, Format { precision: :places(30) })
  time("eighths, 2 places (half are ties)", eighths, Format { precision: :places(2) })
  for digits in [6, 17, 18, 100] {
    format = Format { notation: :scientific, precision: :significant(digits) }
    time("any double, scientific, {digits} digits", doubles, format)
  }

  time("any double, engineering, 3 places", doubles, Format {
    notation: :engineering,
    precision: :places(3),
  })

  time("any double, 2 places", doubles, Format { precision: :places(2) })
  time("any double, 1,074 places", doubles, Format { precision: :places(1074) })
}
