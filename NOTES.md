# Notes

## Open question
Should support/driver.stet have a limit of its own on a count or a width? It takes both from input and grows its buffer, so a line that asks for 2^50 places ends it with "out of memory". It has none for now, since only tests use it, and they ask for very long numbers on purpose.

## Rules that must always hold
1. The digits that I get are those of the double's exact value, rounded once, however many I ask for. A percentage's are those of exactly a hundred times that value.
2. Only a true tie goes to the even digit. Anything nonzero after the 5, however far away, rounds up.
3. When rounding carries into a new digit, I still get the precision, the notation and the width that I asked for.
4. If my buffer is too short, it's left as it was, and I'm told the exact size that will do.
5. Nothing in my buffer changes beyond the number that was written.
6. Printing a number never allocates, hangs or crashes, whatever its bits.
7. My choice of mark, separator, sign style and unsigned zero never changes a digit. Apart from separators, mark, sign and padding, I get the same digits and exponent as without them.
8. My column lines up. With one format in plain notation, to a set number of places and padded in front, every finite number that fits the width has its last digit in the same position, whatever its sign, and even after a carry.
9. A negative number always reads as negative, unless I asked for unsigned zero and every digit shown is zero. No other number ever does.
10. Every finite percentage has exactly one `%`, and no other number has any.
11. A format that doesn't ask for a percentage gives the same text as it did before there were percentages, as fast.
12. A program that comes with the package never ignores or guesses at an argument or a word that it can't read. It refuses, and says which argument or line.

## Other rules
- An exponent always has its sign, and at least two digits. The sign style doesn't change that sign, and parentheses enclose the exponent.
- Zero has the exponent `e+00`, and its first zero counts as a significant digit, so three digits give `0.00`.
- An infinity or a NaN is padded with spaces before it where a number would get zeros.
- A NaN never has a sign. It gets a space where a positive number would get a plus or a space.
- Minus infinity stays negative with unsigned zero, since it isn't a zero.
- Separators go between the rounded number's whole digits, including the zeros that follow significant digits. They never go among or next to the zeros that pad to a width.
- A format can't have the same character as separator and mark, even with no places.
- Signs, their spaces, parentheses and separators count toward the width and the size. Padding with spaces goes outside them, and padding with zeros goes after the sign, space or opening parenthesis.
- A percentage's places, significant digits, separators, exponent and unsigned zero all go by the number shown. Zero keeps the exponent `e+00`.
- The `%` comes straight after the last digit or the exponent, before a closing parenthesis, its space or any padding. It counts toward the width and the size.
- A finite value is a finite percentage, even if a hundred times it is too large for a double.
- bench/report.stet takes no formats or ten, with `--print` anywhere among them. It refuses anything else before it times or prints, and quotes the first argument that it can't read, even if the count is wrong too.
- The demo, bench/main.stet and support/driver.stet take no arguments, and quote the first that they're given.
- support/driver.stet stops at the first line that it can't read, and gives its number, counting from 1. The lines before it have been printed.
