// The slow and obvious way to get a double's digits, for tests to compare the package with. It
// calls nothing of the package's.

import big { Nat }

// The digits of a whole number, and the position of the last of them.
pub data Expansion { digits: Text, last: Int }

// Writes out the whole of a finite double, without its sign.
pub fn expand(bits: u64) -> Expansion {
  biased = Int((bits >> 52) % 2048)
  fraction = bits % (1 << 52)
  mantissa = Nat.from_u64(if biased == 0 { fraction } else { fraction + (1 << 52) })
  exponent = max(biased, 1) - 1075
  if mantissa.is_zero() { return Expansion { digits: "0", last: 0 } }
  if exponent >= 0 {
    return Expansion { digits: mantissa.shl(exponent).decimal(), last: 0 }
  }

  // To halve a number is to multiply it by five and move the point.
  Expansion { digits: mantissa.mul(Nat.from_u64(5).pow(-exponent)).decimal(), last: exponent }
}

pub fn Expansion.leading(self) -> Int { @last + @digits.size - 1 }

pub fn Expansion.digit(self, position: Int) -> Int {
  if @last <= position <= @leading() { Int(@digits[@leading() - position] - '0') } else { 0 }
}

pub fn Expansion.between(self, first: Int, last: Int) -> Text {
  var digits = ""
  for position in reverse last..first + 1 { digits.add_int(@digit(position)) }
  digits
}

pub fn Expansion.has_digits_after(self, position: Int) -> Bool {
  for later in @last..min(position, @leading() + 1) {
    if @digit(later) != 0 { return true }
  }

  false
}

// Rounds as it's taught at school, to end at the position `last`, with a tie going to even.
pub fn Expansion.round(self, last: Int) -> Expansion {
  var kept = Nat.zero()
  for position in reverse last..@leading() + 1 {
    kept = kept.mul(Nat.from_u64(10)).add(Nat.from_u64(u64(@digit(position))))
  }

  next = @digit(last - 1)
  if next > 5 or (next == 5 and (@has_digits_after(last - 1) or kept.is_odd())) {
    kept = kept.add(Nat.from_u64(1))
  }

  Expansion { digits: kept.decimal(), last: if kept.is_zero() { 0 } else { last } }
}
