// Times a report of a million rows of ten doubles, written ten times over into one 64 KB page.
//
//     report [--print] [FORMAT × 10]
//
// A format is NOTATION:places|significant:COUNT:WIDTH. With --print, the report goes to standard
// output, once, so that two builds can be compared. Any other argument is refused.

import floatprint { Format }
import random { Rng }
import system { Env, Stdout }
import ../support/arguments { BadArgument }
import ../support/format_words

const rows = 1_000_000
const columns = 10
const repeats = 10
const page_size = 1 << 16

// The most that a number has beyond the digits that were asked for: the smallest double's "-0."
// and leading zeros.
const max_extra = "-0.".size + 323

const usual_formats: List<Text> = [
  "plain:places:2:14",
  "plain:places:2:14",
  "plain:places:2:14",
  "plain:places:2:14",
  "plain:places:6:0",
  "plain:significant:6:0",
  "engineering:significant:4:0",
  "scientific:places:6:0",
  "scientific:significant:17:0",
  "plain:places:40:0",
]

data Options { formats: List<Format>, should_print: Bool }

data BadFormats {}
data RowTooLong { needed: Int }

fn parse_format(text: Str) -> Format? {
  [notation, kind, count, width] = text.split(':').list() else return none
  format_words.parse(notation, kind, count, width)
}

fn parse_arguments(args: [Text]) -> Options {
  given = args.filter(arg => arg != "--print")
  chosen = if given.is_empty() { usual_formats } else { given }
  formats = chosen.map(argument => parse_format(argument) else fail BadArgument { argument })
  if formats.size != columns { fail BadFormats {} }
  Options { formats, should_print: args.has("--print") }
}

// A number from 10^low to 10^high, with each power of ten as likely as the next.
fn spread(edit rng: Rng, low: Int, high: Int) -> F64 {
  (1.0 + 9.0 * rng.float()) * F64.from_decimal(1, low + rng.below(high - low))
}

fn either_sign(edit rng: Rng, value: F64) -> F64 {
  if rng.chance(0.5) { -value } else { value }
}

// One amount in twenty is zero, and one in ten is whole. Half of the rest are in exact cents.
fn amount(edit rng: Rng) -> F64 {
  value = spread(edit rng, -2, 9)
  match rng.below(20) {
    0 => 0.0
    1..=2 => either_sign(edit rng, value.ceil())
    3..=11 => either_sign(edit rng, (value * 100.0).round() / 100.0)
    else => either_sign(edit rng, value)
  }
}

fn make_values() -> List<F64> {
  var rng = random.new(1)
  List.filled_by(rows * columns, index => match index % columns {
    4 => rng.float()
    5 => spread(edit rng, -3, 7)
    6 => spread(edit rng, -12, 12)
    7 | 8 => either_sign(edit rng, spread(edit rng, -300, 300))
    else => amount(edit rng)
  })
}

// No double needs more than this, in any format that `parse_format` gives.
fn room_for(format: Format) -> Int {
  count = match format.precision {
    :places(places) => places
    :significant(digits) => digits
  }

  max(count + max_extra, format.width)
}

// Returns the size of the report.
fn write_report(values: [F64], formats: [Format], edit page: [u8], should_print: Bool) -> Int {
  // A page is sent when it has less room than this, so every row fits, with its separators.
  row_room = formats.sum(format => room_for(format) + 1)
  if row_room > page.size { fail RowTooLong { needed: row_room } }

  var at = 0, sent = 0
  for row in values.chunks(formats.size) {
    if at > page.size - row_room {
      if should_print { Stdout.write(page[..at]) }
      sent += at
      at = 0
    }

    for column, value in row {
      at += floatprint.write(value, formats[column], edit page[at..])
      page[at] = ' '
      at += 1
    }

    page[at - 1] = '\n'
  }

  if should_print { Stdout.write(page[..at]) }
  sent + at
}

fn main() {
  Options { formats, should_print } = parse_arguments(Env.args().map(arg => "{arg}"))
  values = make_values()
  var page = List.filled(page_size, u8(0)), best = 24h, bytes = 0
  for _ in 0..if should_print { 1 } else { repeats } {
    start = Clock.monotonic()
    bytes += write_report(values, formats, edit page, should_print)
    best = min(best, Clock.monotonic() - start)
  }

  each_ns = best.float_seconds() * 1e9 / F64(values.size)
  Log.line("{bytes} bytes, and {each_ns.to_fixed(2)} ns a number at best")
}
