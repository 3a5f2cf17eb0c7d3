import ./exact { expand }
import ./helpers { Sample, bits_of, finite }

test "bits are split into a mantissa and an exponent" {
  expect finite(0x3ff0_0000_0000_0000) == Magnitude { mantissa: 1 << 52, exponent: -52 }
  expect finite(0xbff8_0000_0000_0000) == Magnitude { mantissa: 3 << 51, exponent: -52 }
  expect finite(0x0000_0000_0000_0001) == Magnitude { mantissa: 1, exponent: -1074 }
  expect finite(0x0010_0000_0000_0000) == Magnitude { mantissa: 1 << 52, exponent: -1074 }
  expect finite(0x7fef_ffff_ffff_ffff) == Magnitude { mantissa: (1 << 53) - 1, exponent: 971 }
  expect magnitude_of(0x7ff0_0000_0000_0000) is none
  expect magnitude_of(0xfff0_0000_0000_0001) is none
}

expect is_nan(0xfff0_0000_0000_0001) and not is_nan(0xfff0_0000_0000_0000)
expect is_negative(1 << 63) and not is_negative(0x7fff_ffff_ffff_ffff)
expect finite(0).leading_position() == 0 and not finite(0).has_digits_after(5)

// The answer only steps up at these two kinds of places, so between them they cover every double.
test "the leading position on both sides of every power of ten" {
  for position in min_leading + 1..=max_leading {
    nearest = bits_of("1e{position}")
    for bits in nearest - 1..=nearest + 1 {
      expect finite(bits).leading_position() == expand(bits).leading()
    }
  }
}

test "the leading position on both sides of every power of two" {
  subnormal = List.filled_by(52, n => u64(1) << n)
  normal = List.filled_by(2046, n => u64(n + 1) << 52)
  for power in subnormal + normal {
    for bits in power - 1..=power {
      expect finite(bits).leading_position() == expand(bits).leading()
    }
  }
}

test "nonzero digits are found after the same positions as in the full expansion" (sample: Sample) {
  expansion = expand(sample.bits())
  for position in expansion.last - 2..=expansion.leading() + 2 {
    expect finite(sample.bits()).has_digits_after(position) == expansion.has_digits_after(position)
  }
}

test "a whole number may end in as many as 22 zeros" {
  for zeros in 0..=22 {
    value = finite(bits_of("1e{zeros}"))
    expect not value.has_digits_after(zeros) and value.has_digits_after(zeros + 1)
  }

  expect finite(bits_of("1e23")).has_digits_after(23)
}
