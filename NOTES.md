# Notes

## Open questions
- **Does "512-bit" count the whole number or its significand?** Here it's the significand. The sign
  and the exponent are kept beside it.
- **Is `0.1` a tenth, or the double nearest to a tenth?** Here it's a tenth. The shadow reads the
  digits as they were written, so reading a number is a rounding that can be blamed.
- **Is a rearrangement "algebraically equal" if it divides by something that may be zero?** Here it
  is, wherever both forms are defined, and the report names each new divisor.

## Rules that must always hold
1. The shadow's sum, difference, product, quotient and square root are the exact answer, rounded
   once to the nearest 512-bit number, with ties going to the even one.
2. Shadowing never changes my ordinary result, by so much as a bit.
3. A suggested rearrangement is algebraically equal to what I wrote.
4. The blame for an error adds up to the error, and what can't be traced is shown as untraced.
5. I'm told of every branch that the shadow would have taken differently.
6. Tracing a long loop takes no more memory than tracing a short one.
7. The error that a suggestion is ranked by was measured, by running the very text that I'm shown.
