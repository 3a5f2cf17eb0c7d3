// Plain notation, for numbers of up to 12 digits and 16 bytes.
//
// One multiplication turns a double into a 64-bit fraction whose twelfth digit is the last one
// that's wanted. All twelve go into a vector, where shuffles put in the point and line the text up
// for its stores. So a number's length and sign, which are hard to predict, cost no branch.

part proofs/narrow

import ./decades { first_bits, shift_for }
import ./double { biased_exponent, exponent_bias, scaled_power, top_aligned_mantissa }
import ./layout { DigitCount, Format, Precision, shift_if }
import ./meaning { digit, exponent, mantissa, rounded, scaled }
import ./proofs/numerals { after, nth, one, packed }
import ./proofs/scaling
import ./proofs/writing { has_put, puts_or_declines, signed_text }
import ./tables { Tables }

const digits = 12
pub const max_size = 16
pub const min_column = 8

// With a sign, these fill the vector. Negative places are zeros that follow the digits.
pub const max_places = max_size - "-0.".size
const min_places = "-1".size - max_size

// Twelve significant digits would need every bit of the fraction, and one more for the product.
pub const max_significant = digits - 1

// Half of the last digit, which rounds the fraction. That's rounded down by under one unit of the
// last bit, and the fraction by under two, so three are added back. Their sum is then too large, by
// less than 2^margin_bits once the digits have been taken off it.
const half: u64 = (1 << 63) / 1_000_000_000_000 + 3
const margin_bits = 42

pub type Vector = [u8; max_size]
type Lane = u8 where it < max_size
pub type Shuffle = [Lane; max_size]  // For each byte of a new vector, where it comes from.

// The digits start as four triples, and these go in the bytes between them.
const marks: [u32; 4] = [u32('.') << 24, u32('0') << 24, 0, 0]
const point_lane = 3
const zero_lane = 7

// What's needed to write a certain number of places. It's 64 bytes, so that a shift indexes it.
data Places {
  order: Shuffle,           // Puts the digits and the point at the right-hand end.
  lengths: [Length; 32],    // For each count of digits, the text's size without its sign.
  scale: Scale,             // The first 64 bits of 10^(places - 12).
  scale_shift: ScaleShift,  // `shift_for` that power.
}

type Length = u8 where 1 <= it < 2 * max_size
type Scale = u64 where it <= u64.max_value() - half
type ScaleShift = Int where 0 <= it <= 2 * exponent_bias

// A fraction that was shifted by a certain amount has `count` digits, or one more from `edge` up.
data Estimate { edge: u64, count: EstimatedCount }

type EstimatedCount = u64 where it < digits

pub type Layouts {
  places: [Places; max_places - min_places + 1],
  estimates: [Estimate; 64],
  edges: [u64; digits],  // For each count of digits, the least fraction that has more.

  // Each half has what goes before a number, and then bytes that are above any character. Taking
  // the lesser of each pair of bytes turns leading zeros into spaces, and the last into a sign.
  fronts: [u8; 4 * max_size],

  // For each size, these gather the text into two or four stores, which overlap to cover it.
  halves: [Shuffle; max_size + 1],
  quarters: [Shuffle; max_size + 1],
}

pub spec fn Layouts.is_right(self) -> Bool {
  opaque

  (every index in 0..@places.size { @places[index].is_right(index + min_places) })
    and (every shift in 0..64 { @estimates[shift].is_right(shift) })
    and (every count in 0..digits { is_edge(@edges[count], count) })
    and (every index in 0..@fronts.size { @fronts[index] == front_at(index) })
    and every size in 1..max_size + 1 { @gathers(size) }
}

// A number at the right-hand end of a vector, after spaces. Its last `tail` bytes are the point and
// the places.
pub data Aligned { text: Vector, size: Int, tail: Int where 0 <= it < max_size }
  where 1 <= size <= max_size

// These return a size, or 0 to decline the number, as quick.stet describes.
pub simd fn write_places(tables: Tables, bits: u64, places: Size, edit buffer: [u8]) -> Size {
  require places <= max_places
  spec text = signed_text(bits, Format { precision: :places(places) })
  claim result == 0 or meaning.is_finite(bits)
  claim puts_or_declines(result, text, old buffer, buffer)
  claim result <= max_size

  number = align_places(tables, bits, places, false, max_size) else return 0
  store(tables, number, edit buffer)
}

pub simd fn write_significant(tables: Tables, bits: u64, count: Size, edit buffer: [u8]) -> Size {
  require 1 <= count <= max_significant
  spec text = signed_text(bits, Format { precision: :significant(DigitCount(count)) })
  claim result == 0 or meaning.is_finite(bits)
  claim puts_or_declines(result, text, old buffer, buffer)
  claim result <= max_size

  number = align_significant(tables, bits, count, false) else return 0
  store(tables, number, edit buffer)
}

// Writes a number at the right of a column, and declines one that's too wide for it.
pub simd fn write_column(
  tables: Tables,
  bits: u64,
  places: Size,
  width: Size,
  edit buffer: [u8],
) -> Size {
  require places <= max_places, min_column <= width <= max_size
  spec text = signed_text(bits, Format { precision: :places(places) })
  claim result == 0 or meaning.is_finite(bits)
  claim puts_or_declines(result, repeated_byte(' ', width - text.size) + text, old buffer, buffer)

  number = align_places(tables, bits, places, false, width) else return 0
  if width <= buffer.size { store_column(tables, number.text, width, edit buffer) }
  width
}

// Lays out a number and its sign for a caller who has more to do before it's stored. Returns none
// to decline it. A percentage is laid out without its "%".
pub inline fn align_plain(
  tables: Tables,
  bits: u64,
  precision: Precision,
  percent: Bool,
) -> Aligned? {
  claim if result is some(number) {
    meaning.is_finite(bits)
      and number.holds(signed_text(bits, Format { precision, percent }))
      and number.has_its_tail()
  }

  match precision {
    :places(places) if places + shift_if(percent) <= max_places => {
      align_places(tables, bits, places, percent, max_size)
    }
    :significant(count) if count <= max_significant => {
      align_significant(tables, bits, count, percent)
    }
    else => none
  }
}

inline fn align_places(
  tables: Tables,
  bits: u64,
  places: Size,
  percent: Bool,
  room: Size,
) -> Aligned? {
  require places + shift_if(percent) <= max_places, room <= max_size
  spec text = signed_text(bits, Format { precision: :places(places), percent })
  claim if result is some(number) {
    meaning.is_finite(bits) and number.size <= room and number.holds(text) and number.has_its_tail()
  }

  (fraction, shift) = try round(tables, bits, places + shift_if(percent))
  estimate = tables.layouts.estimates[shift]
  count = Int(estimate.count) + Int(fraction >= estimate.edge)
  prove estimate.is_right(shift)
  proof if is_clear(fraction) {
    is_the_text_to_places(bits, fraction, places, count, percent)
  }

  align(tables, bits, fraction, places, count, room)
}

inline fn align_significant(tables: Tables, bits: u64, count: Size, percent: Bool) -> Aligned? {
  require 1 <= count <= max_significant
  spec text = signed_text(bits, Format { precision: :significant(DigitCount(count)), percent })
  claim if result is some(number) {
    meaning.is_finite(bits) and number.holds(text) and number.has_its_tail()
  }

  // This also rules out zeros, subnormals, infinities and NaNs.
  places = count - 1 - tables.decades.leading_position(bits, biased_exponent(bits) - exponent_bias)
  if not (min_places + shift_if(percent) <= places <= max_places) { return none }
  proof decades.normal_has_top_bit(bits)

  (fraction, _) = try round(tables, bits, places)
  if fraction >= tables.layouts.edges[count] { return none }
  proof if is_clear(fraction) {
    is_the_text_to_digits(bits, fraction, places, DigitCount(count), percent)
  }

  align(tables, bits, fraction, places - shift_if(percent), count, max_size)
}

inline fn Layouts.for_places(self, places: Int) -> read Places {
  claim if @is_right() { result.is_right(places) }

  @places[places - min_places]
}

// Returns the rounded fraction, and how far it was shifted. Returns none if it might not be
// below 1.
inline fn round(tables: Tables, bits: u64, places: Int) -> (u64, Int)? {
  require min_places <= places <= max_places
  claim if result is some((fraction, shift)) {
    meaning.is_finite(bits)
      and 0 <= shift < 64
      and (1 << 62) >> shift <= fraction <= ((one() - 1) >> shift) + half
      and if is_clear(fraction) {
        rounded(mantissa(bits), exponent(bits), -places) == digits_of(fraction)
      }
  }

  entry = tables.layouts.for_places(places)
  wanted_shift = entry.scale_shift - biased_exponent(bits)
  if wanted_shift < 0 { return none }

  // Shifting by 63 already leaves a number that rounds to zero, as zeros and subnormals should.
  shift = min(wanted_shift, 63)
  fraction = (top_aligned_mantissa(bits).mul_high(entry.scale) >> shift) + half
  proof fraction_is_right(bits, entry, places, shift, fraction)
  (fraction, shift)
}

// Lays out a fraction that has `count` digits. Returns none if it needs more room, or is near a
// tie.
inline fn align(
  tables: Tables,
  bits: u64,
  fraction: u64,
  places: Int,
  count: Int,
  room: Size,
) -> Aligned? {
  require min_places <= places <= max_places, 0 <= count <= digits, room <= max_size
  claim if result is some(number) {
    is_clear(fraction)
      and number.size <= room
      and number.holds(laid_out(bits, fraction, places, count))
  }

  claim if result is some(number) { number.has_its_tail() }

  entry = tables.layouts.for_places(places)
  length = Int(entry.lengths[count])
  sign_size = Int(bits >> 63)
  if length + sign_size > room { return none }

  var rest = fraction
  characters = take_digits(tables, edit rest)
  ordered = shuffle(characters, entry.order)
  if rest >> margin_bits == 0 { return none }
  prove every k in 0..max_size { ordered[k] == byte_at(fraction, places, max_size - 1 - k) } by {
    is_ordered(characters, fraction, places, max_size - 1 - k)
  }

  Aligned {
    text: with_front(tables, ordered, sign_size, length),
    size: length + sign_size,
    tail: if places > 0 { 1 + places } else { 0 },
  }
}

// Takes twelve digits off a fraction.
inline fn take_digits(tables: Tables, edit fraction: u64) -> Vector {
  claim has_triples(result, old fraction)
  claim fraction == old fraction * 1_000_000_000_000 % one()

  proof numerals.next_three(fraction, 3)
  proof numerals.next_three(fraction, 6)
  proof numerals.next_three(fraction, 9)
  characters = with_marks([
    tables.triples.next(edit fraction),
    tables.triples.next(edit fraction),
    tables.triples.next(edit fraction),
    tables.triples.next(edit fraction),
  ])

  characters
}

inline fn with_marks(triples: [u32; 4]) -> Vector {
  claim if every word in triples { word < 1 << 24 } {
    result[point_lane] == '.' and result[zero_lane] == '0' and every k in 0..4 {
      triples[k] == packed(result[4 * k], result[4 * k + 1], result[4 * k + 2])
    }
  }

  var words = triples
  for k in 0..4 { words[k] |= marks[k] }
  var characters: Vector = [0; max_size]
  for k in 0..max_size { characters[k] = u8.wrap(words[k / 4] >> (8 * (k % 4))) }
  characters
}

// Puts spaces, and any sign, in place of all but the last `length` bytes.
inline fn with_front(tables: Tables, ordered: Vector, sign_size: Int, length: Int) -> Vector {
  require 0 <= sign_size <= 1, 1 <= length <= max_size - sign_size
  spec start = max_size - length
  claim every k in 0..max_size {
    ordered[k] < '-'
      or result[k]
        == if k >= start { ordered[k] } else if k >= start - sign_size { '-' } else { ' ' }
  }

  var text = ordered
  front = 2 * max_size * sign_size + length

  for k in 0..max_size { text[k] = min(text[k], tables.layouts.fronts[front + k]) }
  text
}

pub inline fn store(tables: Tables, number: Aligned, edit buffer: [u8]) -> Size {
  claim result == number.size
  claim has_put(number.text[max_size - number.size..], old buffer, buffer)

  size = number.size
  if size > buffer.size { return size }

  quarters = shuffle(number.text, tables.layouts.quarters[size])
  prove tables.layouts.gathers(size) by { unfold tables.layouts.is_right() }
  prove every k in 0..if size < 4 { 3 } else { max_size } {
    quarters[k] == number.text[max_size - size + quarter_at(size, k)]
  }

  if size >= 4 {
    inset = inset_for(size)
    for k in 0..4 { buffer[k] = quarters[k] }
    for k in 0..4 { buffer[inset + k] = quarters[4 + k] }
    for k in 0..4 { buffer[size - 4 - inset + k] = quarters[8 + k] }
    for k in 0..4 { buffer[size - 4 + k] = quarters[12 + k] }
  } else {
    buffer[0] = quarters[0]
    buffer[size / 2] = quarters[1]
    buffer[size - 1] = quarters[2]
  }

  size
}

inline fn store_column(tables: Tables, text: Vector, width: Size, edit buffer: [u8]) {
  require min_column <= width <= max_size, width <= buffer.size
  claim has_put(text[max_size - width..], old buffer, buffer)

  halves = shuffle(text, tables.layouts.halves[width])
  prove every k in 0..max_size { halves[k] == text[max_size - width + half_at(width, k)] }
  for k in 0..8 { buffer[k] = halves[k] }
  for k in 0..8 { buffer[width - 8 + k] = halves[8 + k] }
}

// How far the middle two quarters are from the ends.
inline fn inset_for(size: Int) -> Int { (size >> 3) << 2 }

pub inline fn shuffle(from: Vector, order: Shuffle) -> Vector {
  claim every k in 0..max_size { result[k] == from[order[k]] }

  var to: Vector = [0; max_size]
  for k in 0..max_size { to[k] = from[order[k]] }
  to
}

pub fn build_layouts() -> Layouts {
  var layouts = Layouts {
    places: [places_of(0); max_places - min_places + 1],
    estimates: [estimate_of(0); 64],
    edges: [0; digits],
    fronts: [0xff; 4 * max_size],
    halves: [[0; max_size]; max_size + 1],
    quarters: [[0; max_size]; max_size + 1],
  }

  for places in min_places..=max_places { layouts.places[places - min_places] = places_of(places) }
  for shift in 0..64 { layouts.estimates[shift] = estimate_of(shift) }
  for count in 0..digits { layouts.edges[count] = edge_of(count) }
  layouts.fronts[..max_size].fill(' ')
  layouts.fronts[2 * max_size..3 * max_size].copy_from("-".pad_start(max_size))
  for size in 1..4 {
    layouts.quarters[size] = gather(size, [0, size / 2, size - 1], 1)
  }

  for size in 4..=max_size {
    inset = inset_for(size)
    layouts.quarters[size] = gather(size, [0, inset, size - 4 - inset, size - 4], 4)
    if size >= min_column { layouts.halves[size] = gather(size, [0, size - 8], 8) }
  }

  layouts
}

fn places_of(places: Int) -> Places {
  var from_right = List.filled(max(-places, 0), zero_lane)
  for digit in reverse 0..digits { from_right.push(digit + digit / 3) }
  from_right.grow_by(max_size - digits, zero_lane)
  if places > 0 { from_right.insert(places, point_lane) }

  var order: Shuffle = [0; max_size], lengths: [Length; 32] = [1; 32]
  for k in 0..max_size { order[k] = u8(from_right[max_size - 1 - k]) }
  for count in 0..=digits {
    lengths[count] = u8(max(count - places, 1) + if places > 0 { 1 + places } else { 0 })
  }

  tens = places - digits
  Places { order, lengths, scale: first_bits(tens).high, scale_shift: shift_for(tens, 64) }
}

// Before the shift, a product has 63 or 64 bits. So it's within a factor of four of the least, and
// there's room for one edge between them, even after rounding.
fn estimate_of(shift: Int) -> Estimate {
  least = (u64(1) << 62) >> shift
  var count = 0
  while count < digits - 1 and edge_of(count) <= least { count += 1 }
  Estimate { edge: edge_of(count), count: u64(count) }
}

// 10^(count - 12) as a fraction, rounded up.
fn edge_of(count: Int) -> u64 {
  (scaled_power(count - digits, 64).to_u64() else panic("it's below 1")) + 1
}

// The shuffle that gathers the runs of `run` bytes at `starts`, in an aligned text of that size.
fn gather(size: Int, starts: [Int], run: Int) -> Shuffle {
  var order: Shuffle = [0; max_size]
  for k in 0..starts.size * run { order[k] = u8(max_size - size + starts[k / run] + k % run) }
  order
}
