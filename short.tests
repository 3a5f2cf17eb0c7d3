import big { Nat }
import ./exact { expand }
import ./helpers { Sample, bits_of, finite }

fn shortcut(bits: u64, last: Int) -> u64? {
  value = finite(bits)
  round(value, value.leading_position(), last)
}

test "everyday numbers and true ties take the shortcut" {
  expect shortcut(bits_of("1234.5678"), -2) == 123_457
  expect shortcut(bits_of("0.125"), -2) == 12 and shortcut(bits_of("0.375"), -2) == 38
  expect shortcut(bits_of("2.5e21"), 21) == 2 and shortcut(bits_of("3.5e21"), 21) == 4
  expect shortcut(bits_of("0.5"), 0) == 0 and shortcut(bits_of("1e-300"), -2) == 0
}

test "long numbers and carries into a new digit don't" {
  expect shortcut(bits_of("0.1"), -18) == 100_000_000_000_000_006
  expect shortcut(bits_of("0.1"), -19) is none
  expect shortcut(bits_of("9.996"), -2) is none and shortcut(bits_of("0.006"), -2) is none
}

test "every scale is its power of ten, rounded down to 128 bits" {
  for last in min_last..=max_last {
    scale = scale_for(last)
    stored = Nat.from_limbs([scale.low, scale.high])
    twos = 127 - log2_of_power(-last)
    top = Nat.from_u64(10).pow(max(-last, 0)).shl(max(twos, 0))
    bottom = Nat.from_u64(10).pow(max(last, 0)).shl(max(-twos, 0))
    expect stored.mul(bottom).compare(top) <= 0 and stored.mul(bottom).add(bottom).compare(top) > 0
  }
}

// Each run takes every 8th exponent, from one that's drawn. The count of digits steps through -1,
// which rounds to zero, to 19, which is one too many for the shortcut.
test "an answer is always the full expansion's, at every exponent" (sample: Sample) {
  set_time_limit(120s)
  for biased in sample.biased % 8..2047 by 8 {
    bits = Sample { ..sample, biased }.bits()
    expansion = expand(bits)
    last = min(expansion.leading() + 2 - Int(biased + sample.seed % 21) % 21, max_last)
    if shortcut(bits, last) is some(digits) { expect "{digits}" == expansion.round(last).digits }
  }
}
