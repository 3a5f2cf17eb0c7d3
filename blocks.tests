import big { Nat }
import ./double { Exponent }
import ./exact { expand }
import ./helpers { Sample, bits_of, finite }

// Returns a block, and checks that `write_block` writes the same one.
fn checked_block(value: Magnitude, index: Int) -> Block {
  var out = [u8('?'); 9]
  write_block(value, index, edit out)
  expect out.utf8_lossy() == block(value, index).zero_pad(9)
  block(value, index)
}

fn every_block(bits: u64) -> List<Int> {
  List.filled_by(row_count, n => Int(checked_block(finite(bits), lowest_block + n)))
}

fn expected_blocks(bits: u64) -> List<Int> {
  expansion = expand(bits)
  List.filled_by(155, n => {
    var digits = 0
    for offset in reverse 0..9 {
      digits = digits * 10 + expansion.digit(9 * (n - 120) + offset)
    }

    digits
  })
}

test "blocks, worked by hand" {
  value = finite(bits_of("1234567890123.25"))
  expect block(value, 2) == 0
  expect block(value, 1) == 1234
  expect block(value, 0) == 567_890_123
  expect block(value, -1) == 250_000_000
  expect block(value, -2) == 0

  // A tenth is stored as 0.1000000000000000055511151231…
  expect block(finite(bits_of("0.1")), -3) == 551_115_123
}

expect block_of(8) == 0 and block_of(9) == 1 and block_of(-1) == -1 and block_of(-10) == -2

test "every block matches the full expansion" (sample: Sample) {
  expect every_block(sample.bits()) == expected_blocks(sample.bits())
}

test "the extremes, and whole numbers that end exactly at a block's edge" {
  bits = bits_of(each("0", "5e-324", "1.7976931348623157e308", "1e9", "1e18", "7e18", "1e22"))
  expect every_block(bits) == expected_blocks(bits)
}

// A random double wouldn't notice if the windows were too narrow, so the tests below cover all
// doubles at once. For a group and a block, a shifted mantissa times this ratio has the block as
// the last nine digits of its whole part.
data Ratio { top: Nat, bottom: Nat }

fn ratio(twos: Int, tens: Int) -> Ratio {
  ten = Nat.from_u64(10)
  Ratio {
    top: ten.pow(max(tens, 0)).shl(max(twos, 0)),
    bottom: ten.pow(max(-tens, 0)).shl(max(-twos, 0)),
  }
}

fn divide(top: Nat, bottom: Nat) -> (Nat, Nat) {
  division = top.div_rem(bottom) else panic("division by zero")
  (division.quotient, division.remainder)
}

// A multiplier, and how near it brings a ratio to a whole number, in units of 1 / bottom.
data Approach { multiplier: u64, distance: Nat }

// Each multiplier below 2^bits that comes nearer to a whole number than all smaller ones, without
// landing on it. These are the denominators of the ratio's continued fraction.
fn nearest_approaches(ratio: Ratio, bits: Int) -> List<Approach> {
  var approaches = List<Approach>()
  var before = Nat.zero(), multiplier = Nat.from_u64(1)
  var distance_before = copy ratio.bottom, distance = divide(ratio.top, ratio.bottom).1
  while not distance.is_zero() and multiplier.bit_length() <= bits {
    approaches.push(Approach { multiplier: multiplier.to_u64() else panic("too wide"), distance })
    (times, left) = divide(distance_before, distance)
    (before, multiplier) = (multiplier, multiplier.mul(times).add(before))
    (distance_before, distance) = (distance, left)
  }

  approaches
}

test "every window has the bits of its scaled power" {
  set_time_limit(120s)
  for index in lowest_block..=highest_block {
    for group in lowest_group..=highest_group {
      power = ratio(8 * group + 192, -9 * index - 9)
      stored = Nat.from_bytes((window_for(index, group) else []).reversed())
      expect stored == divide(power.top, power.bottom).0.low_bits(192)
    }
  }
}

test "no double is near enough to a block's edge for the slack to push it over" {
  set_time_limit(120s)
  index = each(lowest_block..highest_block + 1)
  for group in lowest_group..=highest_group {
    scale = ratio(8 * group, -9 * index)

    // A shifted mantissa has 60 bits, so here the product stays under a half.
    if scale.top.shl(61).compare(scale.bottom) < 0 { continue }

    // The slack is in units of 2^-128, and is multiplied by 10^9 along with the fraction.
    overshoot = scale.bottom.mul(Nat.from_u64(slack * block_base))
    approaches = nearest_approaches(scale, 60)
    if approaches.last() is some(nearest) {
      expect nearest.distance.shl(128).compare(overshoot) > 0
    }

    // The last two that are mantissas come from opposite sides, and need the most of the window.
    exponent = Exponent.of(8 * group) else continue
    for hard in approaches.filter(approach => approach.multiplier < 1 << 53).last_items(2) {
      whole = divide(scale.top.mul(Nat.from_u64(hard.multiplier)), scale.bottom).0
      expected = divide(whole, Nat.from_u64(1_000_000_000)).1
      value = Magnitude { mantissa: hard.multiplier, exponent }
      expect Nat.from_u64(checked_block(value, index)) == expected
    }
  }
}
