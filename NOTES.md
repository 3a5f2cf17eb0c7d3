# Notes

## Rules that must always hold
1. The digits that I get are those of the double's exact value, or of exactly a hundred times it for a percentage, rounded once, however many I ask for. Only a true tie goes to the even digit, so anything nonzero after the 5, however far away, rounds up.
2. When rounding carries into a new digit, I still get the precision, the notation and the width that I asked for.
3. Nothing in my buffer changes beyond the number that was written. If the buffer is too short, none of it changes, and I'm told the exact size that will do.
4. Printing a number never allocates, hangs or crashes, whatever its bits.
5. My choice of mark, separator, sign style and unsigned zero never changes a digit. Apart from separators, mark, sign and padding, I get the same digits and exponent as without them.
6. My column lines up. With one format in plain notation, to a set number of places and padded in front, every finite number that fits the width has its last digit in the same position, whatever its sign, and even after a carry.
7. A negative number, including minus infinity, always reads as negative, unless I asked for unsigned zero and it's a finite number that shows only zeros. No other number ever does.
8. Every percentage of a finite value has exactly one `%`, even if a hundred times the value is too large for a double. No other number has any.
9. A program that comes with the package never ignores or guesses at an argument or a word that it can't read. It refuses, and quotes the first such argument, or gives the first such line's number, counting from 1.

## Other rules
- An exponent always has its sign, and at least two digits. The sign style doesn't change that sign, and parentheses enclose the exponent.
- Zero has the exponent `e+00`, and its first zero counts as a significant digit, so three digits give `0.00`.
- Padding with spaces goes outside a sign, its space or parentheses, and padding with zeros goes after the sign, space or opening parenthesis. An infinity or a NaN gets spaces before it where a number would get zeros.
- Separators go among the rounded number's whole digits, including the zeros that follow significant digits. None goes next to the zeros that pad to a width.
- bench/report.stet takes no formats or ten, with `--print` anywhere among them. It refuses anything else before it times or prints, and quotes an argument that it can't read even if the count is wrong too.
- The demo, bench/main.stet and support/driver.stet take no arguments.
- support/driver.stet stops at a line that it can't read. The lines before it have been printed.
