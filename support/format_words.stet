// Reads the parts of a format that bench/report.stet and driver.stet both take as words.

import floatprint { DigitCount, Format, Notation }

// `kind` is "places" or "significant". Returns none if any of the words can't be read.
pub fn parse(notation: Str, kind: Str, count: Str, width: Str) -> Format? {
  Format {
    notation: try Notation.from_name(notation),
    precision: match kind {
      "places" => :places(try Size.of(try count.to_int()))
      "significant" => :significant(try DigitCount.of(try count.to_int()))
      else => return none
    },
    width: try Size.of(try width.to_int()),
  }
}
