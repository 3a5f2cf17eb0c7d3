// Why the vector's lanes hold the punctuated text.

part of from_vector

// What a vector that holds a plain number says about its text.
proof fn reads_the_vector(bits: u64, format: Format, number: Aligned) {
  require format.notation is :plain, number.holds(signed_text(bits, format)), number.has_its_tail()

  spec unsigned = unsigned_text(bits, format)
  claim unsigned.size == number.size - Int(bits >= 1 << 63)
  claim whole_size(unsigned) == unsigned.size - number.tail >= 1
  claim every i in 0..unsigned.size { unsigned[i] == number.text[max_size - unsigned.size + i] }
  claim shows_only_zeros(unsigned) == every k in 0..max_size { number.text[k] <= '0' }
}

// What `punctuate` puts in a lane.
spec fn lane_byte(signed: Aligned, format: Format, k: Int) -> u8 {
  require 0 <= k < max_size

  distance = if format.separator is :no_separator { 0 } else { max(max_size - signed.tail - k, 0) }
  if distance > 0 and distance % 4 == 0 { return format.separator.byte }
  marked(signed.text[k + distance / 4], format)
}

proof fn lanes_are_punctuated(unsigned: [u8], format: Format, number: Aligned) {
  spec whole = whole_size(unsigned)
  spec text = punctuated(unsigned, format)

  require has_whole_digits(unsigned, whole), whole == unsigned.size - number.tail
  require unsigned.size + separator_count(whole, format) <= max_size
  require every i in 0..unsigned.size { unsigned[i] == number.text[max_size - unsigned.size + i] }

  claim text.size == unsigned.size + separator_count(whole, format)
  claim every i in 0..text.size {
    text[i] == lane_byte(number, format, max_size - text.size + i)
  }

  punctuation.punctuated_by_index(unsigned, format)
}
