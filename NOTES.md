# Notes

## Open questions
- **What is the "padding" that a carry corrects?** It could be the zeros that fill out the digits, or the spaces that fill out a column. The package has both, and works both out after rounding.
- **How are exponents, infinities and a negative zero spelled?** SPEC.md doesn't say. They follow C's `printf`, so that a report can change over without its text changing. The one difference is that a NaN never has a sign.
- **What should zero significant digits, or a negative width, do?** A `Format` can't hold them, so a caller who builds one panics. `printf` would print one digit, and pad on the right.

## Rules that must always hold
1. The digits that I get are those of the double's exact value, rounded once, however many I ask for.
2. Only a true tie goes to the even digit. Anything nonzero after the 5, however far away, rounds up.
3. When rounding carries into a new digit, I still get the precision, the notation and the width that I asked for.
4. If my buffer is too short, it's left as it was, and I'm told the exact size that will do.
5. Nothing in my buffer changes beyond the number that was written.
6. Printing a number never allocates, hangs or crashes, whatever its bits.

## Other rules
- An exponent always has its sign, and at least two digits.
- Zero has the exponent `e+00`, and its first zero counts as a significant digit, so three digits give `0.00`.
- An infinity or a NaN is padded with spaces before it where a number would get zeros.
