// Rounds a double to a decimal position. That comes before any of it is written, so that its size
// is known in time, and a carry never has to go back over the caller's buffer.

part proofs/rounding

import ./blocks { Block, block, block_base, block_digits, block_of, exact_block }
import ./blocks { highest_block, lowest_block, write_block }
import ./digits { write_number }
import ./double { Magnitude, max_leading, min_leading, power_of_ten }
import ./meaning { digit, is_whole, rounded, scaled }
import ./proofs/numerals { first_position, is_same }
import ./proofs/reading
import ./proofs/scaling

// Rounding changes one block and clears those after it, so that block is all that has to be kept.
// The ones before it are still the double's own.
pub type Rounded {
  value: Magnitude,
  last_index: Int,
  last_block: Block,
  pub readonly leading: Int,  // The position of the first digit, after any carry.
}

// What `round` makes sure of, and `write_digits` needs.
pub spec fn Rounded.is_sound(self) -> Bool {
  lowest_block <= @last_index <= highest_block
    and min_leading <= @leading < block_digits * (highest_block + 1)
    and @leading == first_position(@number(), block_digits * @last_index)
}

// The number that it stands for, in units of the last block.
spec fn Rounded.number(self) -> Int { above(@value, @last_index) * block_base + @last_block }

pub spec fn Rounded.digit_at(self, position: Int) -> u8 {
  opaque

  digit(@number(), position - block_digits * @last_index)
}

// Whether the first `count` bytes are its digits, from the position `first` downward.
pub spec fn Rounded.fills(self, out: [u8], count: Int, first: Int) -> Bool {
  count <= out.size and every i in 0..count { out[i] == @digit_at(first - i) }
}

// Rounds to the nearest multiple of 10^last. `leading` is the value's leading position.
pub fn round(value: Magnitude, leading: Int, last: Int) -> Rounded {
  spec is_valid = leading == meaning.leading(value.mantissa, value.exponent)
    and min_leading <= leading <= max_leading
    and last <= max_leading
  spec number = rounded(value.mantissa, value.exponent, last)
  claim if is_valid {
    result.is_sound() and result.leading == first_position(number, last)
  }

  claim if is_valid {
    every position: Int { result.digit_at(position) == digit(number, position - last) }
  }

  if not value.has_digits_after(last) {
    last_index = block_of(value.final_position())
    proof needs_no_rounding(value, last, value.final_position(), last_index)
    return Rounded { value, last_index, last_block: block(value, last_index), leading }
  }

  // This is the block of the first digit that's dropped.
  var index = block_of(last - 1)
  unit = power_of_ten(last - block_digits * index)
  exact = block(value, index)
  dropped = exact % unit
  is_up = if dropped == unit / 2 {
    value.has_digits_after(block_digits * index) or is_odd_at(value, last)
  } else {
    dropped > unit / 2
  }

  prove is_up == rounds_up(value, last, index)
  proof rounds_in_block(value, last, index)
  proof if is_valid { highest_block_is_small(value) }
  prove if is_valid { index < highest_block or unit <= 100 } by {
    cases last - block_digits * index
  }

  var digits = exact - dropped + unit * u64(is_up)
  while digits == block_base {
    invariant lowest_block <= index <= highest_block and digits <= block_base
    invariant if is_valid { index < highest_block or digits < block_base }
    invariant is_rounded_in(value, last, index, digits)
    decreases highest_block - index

    proof carries(value, last, index)
    index += 1
    digits = block(value, index) + 1
  }

  proof scaling.zero_stays(value.exponent, -last)
  proof leads_from(value, index, digits)
  proof if digits > 0 { counts_digits(digits) }
  new_leading = if index < block_of(leading) {
    leading
  } else if digits == 0 {
    0
  } else {
    block_digits * index + digits.ilog10()
  }

  Rounded { value, last_index: index, last_block: digits, leading: new_leading }
}

// Of the numbers that lead with their units, only zero has a zero there.
pub inline fn Rounded.is_zero(self) -> Bool {
  claim if @is_sound() { result == (@leading == 0 and @digit_at(0) == '0') }

  proof if @last_block != 0 { reading.starts_with_nonzero(@number()) }
  if @last_block != 0 or @leading != 0 { return false }
  var units = [u8(0); 1]
  @write_digits(0, edit units)
  units[0] == '0'
}

// Fills `out` with the digits from the position `first` downward, and works out no other blocks.
pub fn Rounded.write_digits(self, first: Int, edit out: [u8]) {
  claim if @is_sound() { @fills(out, out.size, first) }

  var at = min(max(first - @leading, 0), out.size)
  if at > 0 { out[..at].fill('0') }
  prove every i in 0..at {
    if @is_sound() { @digit_at(first - i) == '0' }
  } by {
    @has_zeros_outside(first - i)
  }

  // Only the first block and the last can be cut short or rounded.
  var index = block_of(first - at)
  at += @write_part(index, first - at - block_digits * index + 1, edit out[at..])
  index -= 1
  while at <= out.size - block_digits and index > @last_index {
    invariant 0 <= at <= out.size
    invariant if @is_sound() { @fills(out, at, first) }
    invariant at == out.size
      or (block_digits * index <= @leading and first - at == block_digits * index + 8)
      or (index < @last_index and first - at < block_digits * @last_index)
    decreases index - @last_index

    write_block(@value, index, edit out[at..at + block_digits])
    prove every i in at..at + block_digits { out[i] == @digit_at(first - i) } by {
      @digit_is_in_block(index, at + 8 - i)
    }

    at += block_digits
    index -= 1
  }

  at += @write_part(index, block_digits, edit out[at..])
  prove if @is_sound() { @fills(out, at, first) }
  if at < out.size { out[at..].fill('0') }
  prove every i in at..out.size { @digit_at(first - i) == '0' } by { @has_zeros_outside(first - i) }
}

// Writes as many of a block's last `left` digits as fit, and returns how many that is. A block that
// rounding has cleared is left to the caller.
inline fn Rounded.write_part(self, index: Int, left: Int, edit out: [u8]) -> Int {
  require 1 <= left <= block_digits
  claim result == if index < @last_index { 0 } else { min(left, out.size) }
  claim every i in 0..result { out[i] == @digit_at(block_digits * index + left - 1 - i) }

  count = min(left, out.size)
  if count == 0 or index < @last_index { return 0 }

  var digits: u64 = if index == @last_index { @last_block } else { block(@value, index) }
  proof cuts_digits(digits, left, count)
  if left < block_digits { digits %= power_of_ten(left) }
  prove digits == @block_at(index) % pow10(left) by { prove pow10(block_digits) == block_base }
  write_number(digits / power_of_ten(left - count), edit out[..count])
  prove every i in 0..count { out[i] == @digit_at(block_digits * index + left - 1 - i) } by {
    @digit_is_in_block(index, left - 1 - i)
  }

  count
}

fn is_odd_at(value: Magnitude, position: Int) -> Bool {
  claim result == (scaled(value.mantissa, value.exponent, -position) % 2 == 1)

  index = block_of(position)
  proof parity_is_in_block(value, position, index)
  block(value, index) / power_of_ten(position - block_digits * index) % 2 == 1
}
