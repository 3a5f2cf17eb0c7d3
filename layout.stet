// What a format asks for, and where that puts each part of a number.

pub type DigitCount = Size where it >= 1

// How many digits come after the point, or how many there are from the first that isn't zero.
pub type Precision = places(Size) | significant(DigitCount)

pub data Format { precision: Precision }

// The position to round at, for a number whose first digit is at `leading`.
pub fn last_position(format: Format, leading: Int) -> Int {
  match format.precision {
    :places(count) => -count
    :significant(count) => leading + 1 - count
  }
}

// The sizes of a number's parts.
pub data Layout { whole: Int, fraction: Int }

// Give this the leading position from after rounding, since a carry changes the layout.
pub fn arrange(format: Format, leading: Int) -> Layout {
  Layout { whole: max(leading, 0) + 1, fraction: max(-last_position(format, leading), 0) }
}

// The size of the digits and the point.
pub fn Layout.size(self) -> Int { @whole + Int(@fraction > 0) + @fraction }
