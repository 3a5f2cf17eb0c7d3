import ./double { magnitude_of }
import ./exact { Sample, bits_of, expand }

fn finite(bits: u64) -> Magnitude { magnitude_of(bits) else panic("not finite") }

fn every_block(bits: u64) -> List<Int> {
  List.filled_by(highest_block - lowest_block + 1, n => Int(block(finite(bits), lowest_block + n)))
}

fn expected_blocks(bits: u64) -> List<Int> {
  expansion = expand(bits)
  List.filled_by(155, n => {
    var digits = 0
    for offset in reverse 0..9 {
      digits = digits * 10 + expansion.digit(9 * (n - 120) + offset)
    }

    digits
  })
}

test "blocks, worked by hand" {
  value = finite(bits_of("1234567890123.25"))
  expect block(value, 2) == 0
  expect block(value, 1) == 1234
  expect block(value, 0) == 567_890_123
  expect block(value, -1) == 250_000_000
  expect block(value, -2) == 0

  // A tenth is stored as 0.1000000000000000055511151231…
  expect block(finite(bits_of("0.1")), -3) == 551_115_123
}

expect block_of(8) == 0 and block_of(9) == 1 and block_of(-1) == -1 and block_of(-10) == -2

test "every block matches the full expansion" (sample: Sample) {
  expect every_block(sample.bits()) == expected_blocks(sample.bits())
}

test "the extremes, and whole numbers that end exactly at a block's edge" {
  bits = bits_of(each("0", "5e-324", "1.7976931348623157e308", "1e9", "1e18", "7e18", "1e22"))
  expect every_block(bits) == expected_blocks(bits)
}
