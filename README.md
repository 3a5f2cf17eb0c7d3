# floatprint
Prints doubles to any number of decimal places or significant digits, in plain, scientific or engineering notation, into a buffer of yours. The digits are those of the exact binary value, rounded once, and only true ties go to even.

Add it to a project with `stet add DIR local/floatprint`, where DIR is this folder.

```stet
import local/floatprint { Format }

fn main() {
  var buffer = [u8(0); 32]
  size = floatprint.write(9.996, Format { precision: :places(2), width: 8 }, edit buffer)
  Console.print(buffer[..size].utf8_lossy())  // "   10.00"
}
```

`write` puts the number at the start of the buffer, in ASCII, and returns its size. `write_bits` does the same for a double's 64 bits. If the buffer is too short, they write nothing and fail with `ShortBuffer { needed }`, so an empty buffer measures a number. demo/main.stet builds the lines of a report, and grows a buffer when it has to.

## Formats
A `Format` has a `precision`, and a `notation` that's `:plain` by default. For 12345.678:

| | `:plain` | `:scientific` | `:engineering` |
|-|-|-|-|
| `:places(2)` | 12345.68 | 1.23e+04 | 12.35e+03 |
| `:places(0)` | 12346 | 1e+04 | 12e+03 |
| `:significant(4)` | 12350 | 1.235e+04 | 12.35e+03 |
| `:significant(1)` | 10000 | 1e+04 | 10e+03 |

It can also have a `width`, which is filled out as `padding` says: `:spaces_before` (the default), `:spaces_after`, or `:zeros` after the sign. A longer number is never cut.

Infinities and NaNs are `inf`, `-inf` and `nan`. A negative number that rounds to zero keeps its sign, as in `-0.00`.

## How it works
Any block of nine digits takes one wide multiplication against a table of scaled powers of ten, without the digits before it (blocks.stet). The last digit is settled first, by testing the mantissa's factors for anything nonzero that follows (rounding.stet), so the size is known before a byte is written. Up to 18 digits come from a single multiplication (short.stet).

That's the general way, which can write anything. The usual formats first try a quick writer (quick.stet), which needs only one word of a scaled power:
- narrow.stet writes plain numbers of up to 12 digits, laid out in a vector.
- exponential.stet writes scientific and engineering notation, to 17 digits.
- long.stet writes 9 to 64 places of a number between 2^-12 and 2^52.

A quick writer declines what it can't settle, such as a near tie, and that number goes the general way. The tables take about 45 KB in all, and are built when the program is compiled.

## Speed
bench/report.stet writes a million rows of ten doubles into a 64 KB page, with each column's format chosen at run time. That takes about 11 ns a number.

bench/main.stet times each kind of number alone. These are the best of many short runs on one core of a shared Xeon, where a busy spell can double them. glibc's `snprintf` was timed separately, on similar numbers.

| Numbers | Format | floatprint | `snprintf` |
|-|-|-:|-:|
| Amounts of up to 8 whole digits | 2 places | 9 ns | 280 ns |
| The same | 30 places | 15 ns | 680 ns |
| Any double | scientific, 17 digits | 13 ns | 630 ns |
| Any double | scientific, 100 digits | 126 ns | 2,000 ns |
| Any double | 1,074 places | 212 ns | 9,200 ns |

## What's proved
These hold for every double and format, in any call that doesn't panic.
- A call that's refused leaves the buffer as it was, and asks for a longer one.
- The size that's asked for is exact. The same call succeeds with any buffer that long, and returns that size. This is proved of `write_bits`, which is all that `write` calls.
- A number takes at least its width, and nothing in the buffer after it changes.
- Every call ends. In a native build none allocates, which the compiler checks.

## What's only tested
**Which characters are written isn't proved.** That covers the digits, ties, carries, exponents and padding.
- They're compared with a slow model that writes out the whole value, on generated doubles, ties and their neighbors, the doubles at every power of ten, and the extremes.
- The quick writers are also compared with the general way: at every exponent, beside decimal ties, wherever a number gets longer, and at each width that they take.
- An optimized build is compared with Python on a million numbers, and on two with 100 million places.
- The general way's tables of scaled powers are checked entry by entry. For every exponent and block, a test shows by continued fractions that no mantissa needs more bits than the block table has.

**That no call panics isn't proved either.** Some indexes and sums are checked at run time.
