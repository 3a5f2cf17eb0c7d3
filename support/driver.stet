// Prints a number for each line of its input, for test/against_python.py. A line is:
//
//     BITS NOTATION places|significant COUNT WIDTH PADDING SEPARATOR MARK SIGN signed|unsigned
//     value|percent
//
// It has no limit of its own on a count or a width, since only tests use it.

import floatprint { Format, Mark, Padding, Separator, SignStyle }
import io
import ./arguments
import ./format_words

type Zero = signed | unsigned
type Unit = value | percent

data BadLine { number: Int }

fn parse(line: Str) -> (u64, Format)? {
  [bits, notation, kind, count, width, padding, separator, mark, sign, zero, unit] =
    line.words().list() else return none
  format = Format {
    ..try format_words.parse(notation, kind, count, width),
    padding: try Padding.from_name(padding),
    sign: try SignStyle.from_name(sign),
    unsigned_zero: (try Zero.from_name(zero)) is :unsigned,
    percent: (try Unit.from_name(unit)) is :percent,
  }

  punctuated = format.with_punctuation(try Separator.from_name(separator), try Mark.from_name(mark))
  (try bits.to_u64(), try punctuated)
}

fn main() {
  arguments.refuse_any()

  var buffer = List<u8>()
  for index, line in io.read_stdin().utf8_lossy().lines() {
    (bits, format) = parse(line) else fail BadLine { number: index + 1 }
    size = floatprint.write_bits(bits, format, edit buffer) catch short {
      buffer.grow_to(short.needed, 0)
      floatprint.write_bits(bits, format, edit buffer)
    }

    Console.print(buffer[..size].utf8_lossy())
  }
}
