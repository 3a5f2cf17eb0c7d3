// Rounds a double to a decimal position, before any of it is written.

import ./blocks { Block, block, block_base, block_digits, block_of }
import ./double { Magnitude, powers_of_ten }

// Rounding changes one block and clears those after it, so that block is all that has to be kept.
// The ones before it are still the double's own.
pub type Rounded {
  value: Magnitude,
  pub readonly last_index: Int,
  last_block: Block,
  pub readonly leading: Int,  // The position of the first digit, after any carry.
}

// Rounds to the nearest multiple of 10^last. `leading` is the value's leading position.
pub fn round(value: Magnitude, leading: Int, last: Int) -> Rounded {
  if not value.has_digits_after(last) {
    last_index = block_of(value.final_position())
    return Rounded { value, last_index, last_block: block(value, last_index), leading }
  }

  // This is the block of the first digit that's dropped.
  var index = block_of(last - 1)
  unit = powers_of_ten[last - block_digits * index]
  exact = block(value, index)
  dropped = exact % unit
  is_up = if dropped == unit / 2 {
    value.has_digits_after(block_digits * index) or is_odd_at(value, last)
  } else {
    dropped > unit / 2
  }

  var digits = exact - dropped + unit * u64(is_up)
  while digits == block_base {
    index += 1
    digits = block(value, index) + 1
  }

  new_leading = if index < block_of(leading) {
    leading
  } else if digits == 0 {
    0
  } else {
    block_digits * index + digits.ilog10()
  }

  Rounded { value, last_index: index, last_block: digits, leading: new_leading }
}

pub fn Rounded.block(self, index: Int) -> Block {
  require index >= @last_index

  if index == @last_index { @last_block } else { block(@value, index) }
}

fn is_odd_at(value: Magnitude, position: Int) -> Bool {
  index = block_of(position)
  block(value, index) / powers_of_ten[position - block_digits * index] % 2 == 1
}
