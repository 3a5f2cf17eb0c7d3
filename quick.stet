// Picks a writer that's made for the format, if it's one of the usual ones.
//
// Each writer gets the digits from one wide multiplication, and takes no branch that depends on the
// number, except to *decline* it. It declines what that multiplication can't settle, such as a tie,
// and the number then goes the general way.
//
// The writers are `simd` so that each is a small function of its own, which uses the processor's
// newer instructions whatever calls it.

import ./double
import ./exponential
import ./layout { DigitCount, Format }
import ./long
import ./meaning
import ./narrow
import ./proofs/writing { asks_the_same, bare_text, puts_or_declines, signed_text }
import ./tables { tables }

// A number with more padding than this goes the general way.
const max_width = 64

// No writer here makes a longer number.
pub const max_unpadded = "-.".size + long.max_whole_digits + long.max_places

// Returns the number's size, and writes it if the buffer is that long. Returns 0, and writes
// nothing, to decline it. What's returned never depends on the buffer.
pub inline fn write(bits: u64, format: Format, edit buffer: [u8]) -> Size {
  require not format.percent
  claim puts_or_declines(result, bare_text(bits, format), old buffer, buffer)

  if format.width == 0 { return write_unpadded(bits, format, edit buffer) }
  if format.notation is :plain
      and format.padding is :spaces_before
      and format.precision is :places(places)
      and places <= narrow.max_places
      and narrow.min_column <= format.width <= narrow.max_size {
    return narrow.write_column(tables, bits, places, format.width, edit buffer)
  }

  if format.width > max_width { return 0 }
  write_padded(bits, format, edit buffer)
}

// Writes the number in the middle of a line of padding, and copies out the part that's wanted. The
// size of that copy is nearly always the width, so it's easy to predict.
pub simd fn write_padded(bits: u64, format: Format, edit buffer: [u8]) -> Size {
  require not format.percent, format.width <= max_width
  spec text = bare_text(bits, format)
  claim puts_or_declines(result, text, old buffer, buffer)

  filler = if format.padding is :zeros { u8('0') } else { ' ' }
  var line = [filler; max_width + max_unpadded]
  unpadded = write_unpadded(bits, format, edit line[max_width..])
  if unpadded == 0 { return 0 }
  size = max(unpadded, format.width)
  if size > buffer.size { return size }

  start = if format.padding is :spaces_after { max_width } else { max_width + unpadded - size }
  if format.padding is :zeros {
    line.swap(max_width, if double.is_negative(bits) { start } else { max_width })
  }

  buffer[..size].copy_from(line[start..start + size])
  size
}

pub inline fn write_unpadded(bits: u64, format: Format, edit buffer: [u8]) -> Size {
  require not format.percent
  claim result == 0 or meaning.is_finite(bits)
  claim puts_or_declines(result, signed_text(bits, format), old buffer, buffer)
  claim result <= max_unpadded

  // From nine places, too many everyday numbers have more digits than narrow.stet takes.
  match format.notation {
    :plain => match format.precision {
      :places(places) => if places < long.min_places {
        return narrow.write_places(tables, bits, places, edit buffer)
      } else if places <= long.max_places {
        return long.write(tables, bits, places, edit buffer)
      }
      :significant(count) => if count <= narrow.max_significant {
        return narrow.write_significant(tables, bits, count, edit buffer)
      }
    }
    :scientific => {
      count = match format.precision {
        :places(places) => places + 1
        :significant(digits) => digits
      }

      if count <= exponential.max_digits {
        proof asks_the_same(bits, format, Format {
          notation: :scientific,
          precision: :significant(DigitCount(count)),
        })

        return exponential.write_scientific(tables, bits, count, edit buffer)
      }
    }
    :engineering => match format.precision {
      :places(places) => if places + 3 <= exponential.max_digits {
        return exponential.write_engineering_places(tables, bits, places, edit buffer)
      }
      :significant(count) => if count <= exponential.max_digits {
        return exponential.write_engineering(tables, bits, count, edit buffer)
      }
    }
  }

  0
}
