// Rounds a double to a decimal position. That comes before any of it is written, so that its size
// is known in time, and a carry never has to go back over the caller's buffer.

import ./blocks { Block, block, block_base, block_digits, block_of, write_block }
import ./digits { write_number }
import ./double { Magnitude, power_of_ten }

// Rounding changes one block and clears those after it, so that block is all that has to be kept.
// The ones before it are still the double's own.
pub type Rounded {
  value: Magnitude,
  last_index: Int,
  last_block: Block,
  pub readonly leading: Int,  // The position of the first digit, after any carry.
}

// Rounds to the nearest multiple of 10^last. `leading` is the value's leading position.
pub fn round(value: Magnitude, leading: Int, last: Int) -> Rounded {
  if not value.has_digits_after(last) {
    last_index = block_of(value.final_position())
    return Rounded { value, last_index, last_block: block(value, last_index), leading }
  }

  // This is the block of the first digit that's dropped.
  var index = block_of(last - 1)
  unit = power_of_ten(last - block_digits * index)
  exact = block(value, index)
  dropped = exact % unit
  is_up = if dropped == unit / 2 {
    value.has_digits_after(block_digits * index) or is_odd_at(value, last)
  } else {
    dropped > unit / 2
  }

  var digits = exact - dropped + unit * u64(is_up)
  while digits == block_base {
    index += 1
    digits = block(value, index) + 1
  }

  new_leading = if index < block_of(leading) {
    leading
  } else if digits == 0 {
    0
  } else {
    block_digits * index + digits.ilog10()
  }

  Rounded { value, last_index: index, last_block: digits, leading: new_leading }
}

// Fills `out` with the digits from the position `first` downward, and works out no other blocks.
pub fn Rounded.write_digits(self, first: Int, edit out: [u8]) {
  var at = min(max(first - @leading, 0), out.size)
  if at > 0 { out[..at].fill('0') }

  // Only the first block and the last can be cut short or rounded.
  var index = block_of(first - at)
  at += @write_part(index, first - at - block_digits * index + 1, edit out[at..])
  index -= 1
  while at <= out.size - block_digits and index > @last_index {
    decreases index - @last_index

    write_block(@value, index, edit out[at..at + block_digits])
    at += block_digits
    index -= 1
  }

  at += @write_part(index, block_digits, edit out[at..])
  if at < out.size { out[at..].fill('0') }
}

// Writes as many of a block's last `left` digits as fit, and returns how many that is. A block that
// rounding has cleared is left to the caller.
inline fn Rounded.write_part(self, index: Int, left: Int, edit out: [u8]) -> Int {
  count = min(left, out.size)
  if count == 0 or index < @last_index { return 0 }

  var digits: u64 = if index == @last_index { @last_block } else { block(@value, index) }
  if left < block_digits { digits %= power_of_ten(left) }
  write_number(digits / power_of_ten(left - count), edit out[..count])
  count
}

fn is_odd_at(value: Magnitude, position: Int) -> Bool {
  index = block_of(position)
  block(value, index) / power_of_ten(position - block_digits * index) % 2 == 1
}
