# Notes

## Rules that must always hold
1. The shadow's sum, difference, product, quotient and square root are the exact answer, rounded
   once to the nearest 512-bit number, with ties going to the even one.
2. Shadowing never changes my ordinary result, by so much as a bit.
3. A suggested rearrangement is algebraically equal to what I wrote, in every figure and every cell
   shown, and at every angle where both are defined, not only those tried. `asin(sin(a))` isn't `a`.
   A form that really changes my balance check, even from 0 to 1e-30, is never suggested.
4. The blame for an error adds up to the error, however large some shares are, and what can't be
   traced is shown as untraced.
5. I'm told of every branch that the shadow would have taken differently.
6. Tracing memory has a limit that's set by my formula and its tables, however long a loop runs.
7. The error that a suggestion is ranked by was measured, by running the very text that I'm shown. A
   loop is only skipped if the original has run that same loop from the same values.
8. A formula that runs on my hull is never refused because of a copy that `improve` made.
9. Every hull that I asked to rank on is either measured or counted as left out, with the reason.
10. `sin`, `cos`, `tan`, `asin`, `acos` and `atan` give the exact value rounded once, at both
    precisions and in either unit, however tiny or huge the angle.
11. `angles in degrees` changes the unit of my angles and nothing else, in every command.
12. Sides of an `if` or a `while` that count as equal are equal in every run of the shadow. `run`
    doesn't use that rule.
13. Each share is listed under the subtraction or call that really magnified it most. I accept two
    limits on this:
    - A share remembers eight places that magnified it: the strongest and the latest. So if more
      than seven take turns in a loop, their passes may not be multiplied.
    - When more than 32 places have rounded a value, the smallest shares are pooled, and the pool may
      hold part of a share that's also listed by itself. If only one side of a subtraction has pooled
      it, the two parts offset each other, and both are listed as magnified by that subtraction.

## Other rules
**Numbers**
- The 512 bits are the significand. The sign and the exponent are kept beside it, and the binary
  exponent runs to about ±2^40. Past that a wide float becomes infinity or zero.
- `0.1` is a tenth. The shadow reads the digits as they were written, so reading a number is a
  rounding that can be blamed.
- A written number that's too large or too small for a double is refused. One below 2.2e-308, which
  a double holds with fewer digits, is accepted.
- Dividing by zero, or the root of a negative number, gives an infinity or a NaN, and the run goes on.
- `min(a, b)` is `a` if `a <= b`, and otherwise `b`. `max` is alike, and both count as branches.
- In degrees, a sine that's exactly 0 has its angle's sign, a cosine that's exactly 0 is positive, and
  the tangent there is their quotient. So `1 / sin(-180)` is -Infinity, and `tan` is Infinity at 90
  and -270, and -Infinity at -90 and 270.

**Formulas**
- A formula names its own `pi` if it gives that name to a variable, an input, a size, a table or a
  counter, even a sum's. A `pi` in the hull file doesn't count unless it's an input.
- An `angles` statement in a hull file is a mistake.
- A name that's first set in a loop, or in only one arm of an `if`, can't be used after it.
- A loop's ends are worked out once. A counter can't reuse a name that's in use.
- One expression may have 2,000 operands, and blocks may nest 500 deep, so that neither can overflow
  the stack. A table may have up to 2^32 - 1 cells, if memory allows.
- A `while` that never ends at ordinary precision, on the given hull or else on made-up hull 1, runs
  until it's interrupted.

**The shadow's path**
- The shadow follows the ordinary run's branches, so that each operation has a partner. If they'd
  have parted, the formula is also run in wide floats alone, and both answers are shown.
- That run, and any run of a rearrangement, is stopped after 50 times the original's steps plus
  100,000. Each is also stopped before it makes a table with more cells than twice the ordinary
  run's largest, plus 1,000,000.
- A table has another size if its rows or its columns differ, but all empty tables are alike.
- Comparisons that are too close to call are listed in the formula's order. `trace` warns of those on
  either path, even one that was stopped. `improve` warns only of those on the shadow's own path, on
  the hulls that it ranked on, and not on the search's hulls or on one that was left out.

**Tracing**
- Looking up an operation that's repeated on the very same operands counts as shadowing it.
- A figure with 15 or more right digits isn't explained. Otherwise up to ten shares are listed, each
  of at least 1%, and a cancellation or a call is named if it magnified one at least fourfold.
- An error that's infinite, undefined or too small for a double has no shares, so the error in `atan`
  of an ordinary infinity is untraced. The report names where a value left a double's range, unless
  that came from a written number below 2.2e-308, as in `1 / 1e-310`. A call that gives NaN where the
  shadow doesn't is named even if it was given an infinity or a NaN.
- Each place where the runs part, or where a value leaves a double's range, is described the first
  time and counted after that.
- If the shadow has a figure, or the gap between a branch's sides, within its own rounding of 0, the
  report says that the true value may be 0, and an ordinary 0 then gets no shares. If no ordinary
  rounding has a share, it says that the difference may be the shadow's own rounding.
- A step magnifies a share by as much as it raises that share's relative error, and one place's
  passes are multiplied. Roundings that pile up in a loop aren't magnified by that.
- A step that only undoes a dilution, as in `x + large - large`, isn't named for x's shares, unless
  they had become as small as a few roundings of `large`. Nor is one whose work is later undone.
- A share that many passes add to is listed by its largest part, or the first of those that tie. The
  numbers shown are from the pass that magnified that part most, for the largest share in the group.
- A table's cells are ranked by their right digits, so all that have none are tied.

**The hulls that `improve` measures on**
- The search uses eight hulls of its own, and the ranking uses others. If the search is left with
  none of its own, it uses the first that the ranking measures on.
- In rescaling a given hull, a number or a table that's written wholly in whole numbers is left alone,
  since it may be a count. Write `7.0` to have it rescaled. The report names the inputs that didn't
  vary, and if that's all of them, the formula is measured once.
- A hull is left out, and counted as not finishing, in any of these cases:
  - The shadow's own path is stopped on it, or makes a mistake that the ordinary run doesn't, such as
    showing over 10,000 cells.
  - The ordinary run takes over 20,000,000 steps, and over 50 times the first hull's plus 100,000.
  - It's a rescaled copy that would make a table with more cells than twice the given hull's largest,
    plus 1,000,000.
- If no hull is left to measure on, `improve` says why and exits with 1.

**Suggestions**
- The rank is by the mean number of right digits, where the truth is the original formula in wide
  floats on its own path. At most five are shown. Each halves the error, and halves that of any
  simpler form of the same idea.
- A result has none of its digits right when its error is at least as large as the shadow's value.
  So 4e-150 for 3e-150 has half a digit right, and doesn't count as 0.
- On a hull where the shadow leaves a figure infinite or undefined, no form gets any digits right,
  and none can be gained. The report counts those hulls. An empty table has all its digits right.
- A suggestion changes one assignment, or adds one after a loop. Conditions aren't rearranged. The
  report gives whole lines to type, with any other statements that share them.
- A loop's total is treated as a `sum` only if the loop adds to it once in each pass, outside any
  `if`, and the term doesn't depend on earlier passes.
- A form may divide by something new, if the report names that divisor. A form that changes a shown
  table's size is left out.
- In the last check on a form, each figure or cell has to match the original's in the shadow to 200
  bits of its wide or its ordinary value, whichever is larger. One that's below 1e-31 may never change
  by that much. One that the original leaves infinite or undefined isn't compared, so a suggestion may
  change it, as from Infinity to NaN.
- So an equal form can be left out because of the shadow's own rounding. That happens if it
  takes a figure that was 0 in doubles, and 0 or nearly so in the shadow, to 1e-100 or more, or if the
  quantities in a balance check are above about 1e120. The report counts the forms that were left out.
