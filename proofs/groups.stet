// How the groups of whole digits, what follows them and the frame make up the whole text.

part of groups

// What `write_groups` puts at a position.
spec fn byte_in_groups(digits: [u8], count: Int, separator: u8, at: Int) -> u8 {
  past = at - (digits.size - 3 * count)
  if past >= 0 and past % 4 == 0 { return separator }
  digits.get(if past < 0 { at } else { at - past / 4 - 1 }) else 0
}

// The whole digits and their separators end at `end`.
pub spec fn has_groups(now: [u8], end: Int, whole: [u8], format: Format) -> Bool {
  start = end - whole.size - separator_count(whole.size, format)
  0 <= start
    and end <= now.size
    and every i in start..end { now[i] == grouped_byte(whole, end - i, format) }
}

pub proof fn fills_around(
  is_negative: Bool,
  unsigned: [u8],
  format: Format,
  before: [u8],
  now: [u8],
) {
  spec whole = whole_size(unsigned)
  spec size = unsigned.size + separator_count(whole, format) + Int(format.percent)
  spec end = gap_start(is_negative, size, format) + whole + separator_count(whole, format)

  require whole >= 1, is_framed(is_negative, size, format, before, now)
  require has_groups(now, end, unsigned[..whole], format)
  require every i in end..end + unsigned.size - whole {
    now[i] == marked(unsigned[whole + i - end], format)
  }

  require not format.percent or now[end + unsigned.size - whole] == '%'

  spec body = punctuated(unsigned, format) + percent_sign(format)
  claim has_put(styled(is_negative, body, format), before, now)

  punctuation.punctuated_by_index(unsigned, format)
  fills_frame(is_negative, body, format, before, now)
}
