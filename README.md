# floatprint
This is a Stet package for programs that print many floating-point numbers, such as report writers. It prints a double to any number of decimal places or significant digits, in plain, scientific or engineering notation. It can also punctuate amounts as a ledger does, and show ratios as percentages.

The digits are those of the double's exact binary value, rounded once, and only true ties go to even. They're written into a buffer of yours, without allocating. The text is proved right for every double and format, and the last two sections say just what's proved and what's only tested.

## Printing a number
Add the package to your project with `stet add DIR local/floatprint`, where DIR is this folder. This program then prints a number to two places, in a column that's eight characters wide.

```stet
import local/floatprint { Format }

fn main() {
  var buffer = [u8(0); 32]
  size = floatprint.write(9.996, Format { precision: :places(2), width: 8 }, edit buffer)
  Console.print(buffer[..size].utf8_lossy())
}
```
```text
   10.00
```

`write` puts the number at the start of the buffer, in ASCII, and returns its size. `write_bits` does the same for a double's 64 bits. If the buffer is too short, they write nothing and fail with `ShortBuffer { needed }`, so an empty buffer measures a number. demo/main.stet builds the lines of a report, a ledger and a table of percentages, and grows a buffer when it has to.

## Formats
A `Format` has a `precision`, and a `notation` that's `:plain` by default. This table shows how they print 12345.678.

| | `:plain` | `:scientific` | `:engineering` |
|-|-|-|-|
| `:places(2)` | 12345.68 | 1.23e+04 | 12.35e+03 |
| `:places(0)` | 12346 | 1e+04 | 12e+03 |
| `:significant(4)` | 12350 | 1.235e+04 | 12.35e+03 |
| `:significant(1)` | 10000 | 1e+04 | 10e+03 |

It can also have a `width`, which is filled out as `padding` says: `:spaces_before` (the default), `:spaces_after`, or `:zeros` after the sign. A longer number is never cut.

`:significant` needs at least one digit, no count or width can be negative, and none can be above 2^56. Building a `Format` with any other number panics in your own code, so check one that comes from input with `DigitCount.of` or `Size.of`.

**Those checks allow sizes that no machine can hold,** since a finite number is at least as long as its count and its width. A count of 2^50 places passes, and a short buffer is then told to grow to over a petabyte. So if you take a count or a width from input, set a limit of your own on it, or refuse too large a `needed` before you grow a buffer.

The default spelling is `printf`'s, except that a NaN never has a sign. So infinities and NaNs are `inf`, `-inf` and `nan`, and a negative number that rounds to zero keeps its sign, as in `-0.00`.

A `Format` may gain fields in later versions, with defaults that leave your text as it is. So if you take one apart with a pattern, end the pattern with `..`. One that lists exactly today's fields would stop compiling.

## Ledgers
This program prints a column of amounts, with commas between the thousands and parentheses around a negative one.

```stet
import local/floatprint { Format }

const column = Format {
  precision: :places(2),
  width: 16,
  separator: :comma,
  sign: :parentheses,
  unsigned_zero: true,
}

fn main() {
  var buffer = [u8(0); 32]
  for amount in [1_234_567.891, -1234.5, -0.004] {
    size = floatprint.write(amount, column, edit buffer)
    Console.print("|{buffer[..size].utf8_lossy()}|")
  }
}
```
```text
|   1,234,567.89 |
|      (1,234.50)|
|           0.00 |
```

A ledger's four choices combine with each other, and with every notation, precision, width and padding.
- `mark` is `:point` (the default) or `:comma`.
- `separator` is `:no_separator` (the default), `:comma`, `:point`, `:space` or `:apostrophe`. It goes between each three of the whole digits, but not among the zeros that pad to a width, as in `0001,234.50`.
- `unsigned_zero: true` writes a negative number whose digits are all zeros just as it writes positive zero.
- `sign` is one of these. Infinities take it as numbers do.

| `sign` | 1.5 | -1.5 | NaN |
|-|-|-|-|
| `:minus` (the default) | `"1.5"` | `"-1.5"` | `"nan"` |
| `:plus` | `"+1.5"` | `"-1.5"` | `" nan"` |
| `:space` | `" 1.5"` | `"-1.5"` | `" nan"` |
| `:parentheses` | `"1.5 "` | `"(1.5)"` | `"nan "` |

Separators, signs, parentheses and the spaces in that table all count toward the width, and toward the size that a short buffer is told.

The separator and the mark can't be the same character, even with no places, and building a `Format` in which they are panics in your own code. If they come from input, call `format.with_punctuation(separator, mark)`, which returns the new format, or none if they clash.

## Percentages
This program prints a column of ratios as percentages.

```stet
import local/floatprint { Format }

const margin = Format { precision: :places(2), width: 10, sign: :parentheses, percent: true }

fn main() {
  var buffer = [u8(0); 32]
  for ratio in [0.1234, -0.056, 1.0] {
    size = floatprint.write(ratio, margin, edit buffer)
    Console.print("|{buffer[..size].utf8_lossy()}|")
  }
}
```
```text
|   12.34% |
|   (5.60%)|
|  100.00% |
```

`percent: true` shows a hundred times the value, and combines with every other choice. Pass the ratio itself. Its exact value is scaled and then rounded once, where multiplying the double by 100 would round it twice, and could overflow.
- The places or significant digits, the separators and the exponent are those of the number shown, and so are the digits that `unsigned_zero` looks at. So in scientific notation 0.1234 is `1.23e+01%`, and zero is `0.00e+00%`.
- The `%` comes straight after the last digit or the exponent, inside any parentheses and padding. It counts toward the width, and toward the size that a short buffer is told.
- Infinities and NaNs get no `%`.

## How it works
floatprint.stet is the whole interface, and only picks a writer. A format that makes none of a ledger's choices, and isn't a percentage, is *bare*.

Any block of nine digits takes one wide multiplication against a table of scaled powers of ten, without the digits before it (blocks.stet). The last digit is settled first, by testing the mantissa's factors for anything nonzero that follows (rounding.stet), so the size is known before a byte is written. Up to 18 digits come from a single multiplication (short.stet).

That's the general way, which can write any double in a bare format (general.stet). The usual bare formats first try a quick writer (quick.stet), which needs only one word of a scaled power:
- narrow.stet writes plain numbers of up to 12 digits, laid out in a vector.
- exponential.stet writes scientific and engineering notation, to 17 digits.
- long.stet writes 9 to 64 places of a number between 2^-12 and 2^52.

A quick writer declines what it can't settle, such as a near tie, and that number goes the general way. The tables take about 45 KB in all, and are built when the program is compiled.

A ledger's amount or a percentage gets its digits from the same code, and then has them punctuated. A percentage has its value's own digits, rounded two positions further right. ledger.stet and percentage.stet each try these writers in turn:
- from_vector.stet punctuates a plain number of up to 16 bytes in narrow.stet's vector.
- from_line.stet has a longer amount written on the stack, and copies it out. Percentages skip this one.
- from_blocks.stet writes any other finite number straight from the blocks.

frame.stet puts the sign and the padding around a number, groups.stet puts in its separators, and not_finite.stet writes infinities and NaNs.

## Speed
These times are for one number, and were all measured together on one core of a shared Xeon. Each is the best of six rounds, and a busy spell can double it. Each round ran bench/main.stet, bench/report.stet, and a C loop that gave similar numbers to glibc's `snprintf`.

| Numbers | Format | floatprint | `snprintf` |
|-|-|-:|-:|
| Amounts of up to 8 whole digits, in a bare format | 2 places | 9 ns | 300 ns |
| | 2 places, in a column | 9 ns | |
| | 6 significant digits | 11 ns | |
| | 10 places | 13 ns | |
| | 30 places | 14 ns | 700 ns |
| The same, with comma separators, parentheses and unsigned zero | 2 places | 20 ns | |
| | 2 places, in a column | 24 ns | |
| | 6 significant digits | 24 ns | |
| | 10 places | 33 ns | |
| Ratios between -5 and 5, as percentages with those choices | 2 places | 20 ns | |
| | 2 places, in a column | 22 ns | |
| | 6 significant digits | 24 ns | |
| | 10 places | 46 ns | |
| | scientific, 2 places | 91 ns | |
| Any double, in a bare format | scientific, 17 digits | 14 ns | 660 ns |
| | scientific, 100 digits | 128 ns | 2,100 ns |
| | 1,074 places | 215 ns | 10,000 ns |
| A report of a million rows of ten doubles | a mix, chosen at run time | 12 ns | |

So a ledger's choices take two to three times as long as a bare format, and an everyday percentage costs about the same as they do. A percentage that the vector declines takes about as long as the scientific one. That includes a tie, and one with more than 12 digits or 11 places.

## What's proved
meaning.stet defines the text for a double and a format, in exact arithmetic and without the code's help. These hold for `write` and `write_bits`, for every double, format and buffer.
- **The characters are right.** If the buffer is long enough, the call writes exactly that text, and returns its size. That covers the digits, ties, carries, exponent, mark, separators, percent sign, sign and padding, whichever writer takes the number.
- **A buffer that's too short is left as it was,** and you're told the text's exact size, so a buffer that long will do.
- A number takes at least its width, and nothing in the buffer after it changes.
- **No call panics,** once its `Format` has been built, and every call ends. In a native build none allocates, which the compiler checks.

So the error bounds of the quick writers, the shortcut and the blocks are proved for all doubles. The prover checks the tables of both ways entry by entry. For each window of the block table, it also shows by Euclid's algorithm that no mantissa needs more bits.

A slip that meaning.stet shared with the code would leave all of that true. So proved.stet checks meaning.stet from the other side, by reading its text back.
- A number is rounded to the nearest last digit, and a true tie goes to the even one. It's never rounded to fewer digits than were asked for.
- The digits and the exponent read back as the rounded number, in the notation and to the `:places` or the `:significant` digits that were asked for, even after a carry. For a percentage, that number is rounded from exactly a hundred times the value.
- A ledger's choices never change a finite number's digits, where its mark falls among them, or its exponent. Only padding with zeros adds any, in front.
- With any one format in plain notation, to a set number of places and padded in front, every finite number that fits the width has its last digit in the same position.
- A negative number starts with a minus or a parenthesis, after any spaces, unless unsigned zero is on and all of its digits are zeros. Negative zero and minus infinity count as negative. No other number has a parenthesis, or a minus outside its exponent.
- Every finite percentage has exactly one `%`, and no other number has any. It's straight after a digit, and only a closing parenthesis and spaces can follow it. Asking for a percentage changes nothing about an infinity or a NaN.

`with_punctuation` refuses just the pairs that clash, and changes nothing else in the format.

The lemmas are in proofs/. `stet prove` takes a minute or two on a new machine.

### Where the proofs stop
- They're about the source, and trust the compiler, the tables that it computes, and std's claims.
- Some indexes and sums are still checked at run time, though those checks can't fail in a call of `write` or `write_bits`. `stet add` counts them as unproved guards, along with the checks and `panic` calls of the code that builds the tables, which only runs when the program is compiled.
- A program that adds the package has nothing to prove. To rely on no call panicking, it can put `claim never panics` on the function that calls `write`, and its first release then proves that again.
- A program that says `must not panic` can't be released if it calls the package, even through such a function. It can say `must only panic explicitly` instead.

## What's only tested
- **That the rest of meaning.stet says what this page does:** how it reads a double's bits, which character is each separator and where it goes, and the rest of how it spells a sign, padding, an exponent or an infinity. The package is compared with a slow model that writes out the whole value, on generated doubles, ties and their neighbors, the doubles at every power of ten, and the extremes.
- **That optimized and vector code does what the source says.** An optimized build is compared with Python on a million numbers in bare formats, 400,000 in a ledger's formats, 300,000 percentages, and four with 100 million places. That compares just the text, on the processor that runs the test.
- **That the quick writers, the shortcut and from_vector.stet take the numbers that they're for.** One that declined them all would be right, and only slow.
- **That this page's examples print what it shows.** Each is released and run in a new project that adds the package.
- **That the benchmarks, the demo and the tests' own programs refuse what they can't read,** and say which argument or line it was.
