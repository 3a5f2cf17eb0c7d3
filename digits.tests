fn written(number: u64, size: Size) -> Text {
  var out = List.filled(size, u8('?'))
  write_number(number, edit out)
  out.utf8_lossy()
}

expect written(0, 0) == ""
expect written(42, 5) == "00042"
expect written(u64.max_value(), 26) == "00000018446744073709551615"

test "every size matches the library's digits" (seed: u64) {
  for size in 1..=30 {
    scrambled = seed *% 0x9e37_79b9_7f4a_7c15
    number = if size < 20 { scrambled % u64(10).pow(size) } else { scrambled }
    expect written(number, size) == number.zero_pad(size)
  }
}

test "each half of a word takes every value, with the other at both extremes" {
  for half in 0..10_000 {
    for number in [half, half * 10_000, half * 10_000 + 9999, 99_990_000 + half] {
      expect written(u64(number), 8) == number.zero_pad(8)
    }
  }
}

test "a whole block matches the library's digits" (seed: u64) {
  number = (seed *% 0x9e37_79b9_7f4a_7c15) % 1_000_000_000
  var out = [u8('?'); 9]
  write_nine(number, edit out)
  expect out.utf8_lossy() == number.zero_pad(9)
}
