// Picks a writer that's made for the format, if it's one of the usual ones.
//
// Each writer gets the digits from one wide multiplication, and takes no branch that depends on the
// number, except to *decline* it. It declines what that multiplication can't settle, such as a tie,
// and the number then goes the general way.
//
// The writers are `simd` so that each is a small function of its own, which uses the processor's
// newer instructions whatever calls it.

import ./exponential
import ./layout { Format }
import ./long
import ./narrow
import ./tables { tables }

// Returns the number's size, and writes it if the buffer is that long. Returns 0, and writes
// nothing, to decline it. What's returned never depends on the buffer.
pub inline fn write(bits: u64, format: Format, edit buffer: [u8]) -> Size {
  if format.width != 0 {
    :places(places) = format.precision else return 0
    is_column = format.notation is :plain
      and format.padding is :spaces_before
      and places <= narrow.max_places
      and narrow.min_column <= format.width <= narrow.max_size
    if not is_column { return 0 }
    return narrow.write_column(tables, bits, places, format.width, edit buffer)
  }

  match format.notation {
    :plain => match format.precision {
      :places(places) => if places <= narrow.max_places {
        return narrow.write_places(tables, bits, places, edit buffer)
      } else if places <= long.max_places {
        return long.write(tables, bits, places, edit buffer)
      }
      :significant(count) => if count <= narrow.max_significant {
        return narrow.write_significant(tables, bits, count, edit buffer)
      }
    }
    :scientific => {
      count = match format.precision {
        :places(places) => places + 1
        :significant(digits) => digits
      }

      if count <= exponential.max_digits {
        return exponential.write_scientific(tables, bits, count, edit buffer)
      }
    }
    :engineering => match format.precision {
      :places(places) => if places + 3 <= exponential.max_digits {
        return exponential.write_engineering_places(tables, bits, places, edit buffer)
      }
      :significant(count) => if count <= exponential.max_digits {
        return exponential.write_engineering(tables, bits, count, edit buffer)
      }
    }
  }

  0
}
