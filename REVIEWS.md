# Reviews

## 2027-01-07, second review: blame, exact ties and given hulls

**Four bugs found.** The worst is first. Each was seen on made-up hull 1, or on the default 32 hulls.

### Bugs

1. **`improve` suggests a change that halves a right figure, and says that it gains 15.9 digits.**

       input length, beam
       depth = 4.3 + 5.4 + 4.7
       if depth <= 14.4 { area = length * beam } else { area = length * beam / 2 }
       show area

   - *Right:* the depth is exactly 14.4, so `area` is 7362.965, as `run` prints. Nothing needs changing.
   - *Seen:* `improve` says that 0.0 digits are right, and suggests `depth = 4.7 + 5.4 + 4.3`, with
     "15.9 of 16 digits" and "Better on 32 hulls, worse on 0". After `--apply 1`, `area` is 3681.4825,
     and `trace` says that 16.0 digits agree and that no branch differs.

   NOTES.md takes the shadow's own path as the truth, but no owner could want this. It also promises
   that a report says when the shadow's own rounding may have decided a comparison. `trace` of the
   original does, and `improve` has only its usual last line. `0.3 + 5.9 + 2.7` against `8.9` gets
   the same advice.

2. **`trace` blames a subtraction that didn't magnify the error, and leaves out the one that did.**

       input draught
       rise = draught + 1e-6 - draught
       gap = rise - 0.99999e-6
       r = gap * 1.00000001 - gap
       show gap, r

   - *Right:* line 2. NOTES.md lists a share under whichever subtraction did the most to magnify it.
     The relative error is 7.5e-5 in `gap`, and still 7.5e-5 in `r`, so line 4 didn't magnify it.
   - *Seen:* for `r`, only line 4 is named: it "cancels about 8.0 digits" and "magnified" 100% of the
     error. Mending it, as `r = gap * 1e-8`, leaves the same 4.1 digits, and only then is line 2 named.

   It also happens if examples/stability.calc ends with `extra = gm_long * 1.00000001 - gm_long` and
   `show extra`. The shares that line 37 magnified are put under the new line, and its cancellation
   isn't named.

3. **A loop that runs once too often gets a clean report.** Take examples/steps.calc, and change
   `depth < 1` to `depth < 5`.
   - *Right:* 50 passes and `volume = 36814.825`, or else a warning. After 50 passes the shadow's depth
     is 3e-153 short of 5. NOTES.md says of a comparison that the shadow's own rounding may have
     decided, "The report says so when the gap is small enough for that".
   - *Seen:* 51 passes and `volume = 37551.121499999994`, which is 2% too large. `trace` says that 15.8
     digits agree and that "The shadow would have taken every branch the same way", with only its usual
     last line. `improve` says that 15.3 digits are right.

   Of 28 such loops, with steps from 0.001 to 0.2 and depths of 1, 2, 3 and 5, 12 ran once too often.
   Eight of those got a clean report.

4. **In a loop or a sum, the numbers shown for a cancellation can be ones that hardly cancel.**

       table w = [8200.3, 0.002, 0.001]
       spare = 8200.31
       for i in 1..3 { spare = spare - w[i] }
       show spare

   - *Right:* the digits go in the first pass, in `8200.31 - 8200.3`. The numbers are the only clue to
     which weight or station it was.
   - *Seen:* the right line, but it "cancels about 6.0 digits, in `0.008000000000218279 - 0.001`",
     which loses less than 0.1 of a digit. The sum of `[482315.7, -482315.6, -0.0001]` is likewise
     said to cancel 6.5 digits in `0.1000000000349246 - 0.0001`.

### Gaps for the owner to decide

1. **`improve` can keep far more for each hull than README.md's 100 bytes a shown cell.** This shows one
   figure, and took 34 MB on 32 hulls, 0.6 GB on 1,000 and 6 GB on 10,000:

       input draught, z[m], y[n, m]
       table t[4000]
       for k in 1..4000 { t[k] = sum(j in 1..m: y[11, j] * z[j] * k / 4000 + draught) }
       r = t[4000] - t[3999]
       show r

2. **Roundings that cancel each other can fill the ten shares.** A number that's written on both sides
   of a difference is blamed twice, as in +956% and -956% for reading `1.12`. With the same twelve
   lines written out for two draughts, eight of the ten shares were such pairs, and the ninth was the
   pool. The "smaller roundings" came to -1357%.

### What else was tried, with no bug found
- About 650 generated formulas on hull files of up to 600 stations, with long loops and tables that
  change, against a separate model. The figures at both precisions, the counts of operations and of
  differing branches, and the sizes of about 2,000 listed shares all agreed.
- `improve --hull` on 700 more, with CRLF, comments, and statements that share or span lines. For about
  300 suggestions, typing in the report's lines gave the same formula as `--apply`. Each was equal to
  its original at 1,200 bits on a hull of another size, but for one where an exact tie decided a branch.
- A GZ curve by iteration, elimination on 120 unknowns, a relaxation grid, a list of 300 weights and a
  hull of a million offsets took seconds. The slowest was `improve` on a table of 2,000,000 cells, at 29 s.
- By hand: odd numerals, the options' limits, pipes and links, a cut hull, and files given twice over.

## 2027-01-07, after `angles in degrees`

**No bug found.**

### What was tried
- 324 generated formulas with loops, tables, branches and angles, against a separate model in exact
  fractions. The ordinary figures, the shadow's, those on its own path and the counts of differing
  branches all agreed. The first suggestions were equal to their originals on a hull not ranked on.
- About 18,000 calls in both units, on tiny, huge and ordinary angles and next to zeros and poles.
  Each matched that model, as a double and to all 512 bits.
- About 2,500 more formulas, for whether the digits that `improve` reports, before and after
  `--apply`, are those that `trace` finds. The 1,500 with no `angles` statement got the same `trace`
  and `improve` reports as from the build before that ticket.
- About 900 more, many with overflows, divisions by zero and NaN. None crashed. Five with many
  calls took `improve` over 20 s (see gap 4).
- By hand: misplaced and misspelled `angles` statements, CRLF, a byte order mark, Latin-1, empty and
  cut files, the tool's output piped back in, a full disk, formulas of 2,400 lines or nested 1,990
  deep, and memory over 42 million operations.

### Gaps for the owner to decide
README.md or NOTES.md allows each of these, but each could hurt a user. The worst is first.

1. **A suggestion can turn an infinite cell into NaN, and the report doesn't say so.**

       angles in degrees
       input beam
       table area[9]
       for k in 1..9 { area[k] = sum(i in 1..100 * k: beam * tan(i / 10)) }
       show area

   `run` gives `area[9] = Infinity`. `improve` suggests `careful_sum`, with 15.8 digits "at worst",
   and after `--apply 1` that cell is NaN. Infinite cells are passed over, but unlike cells that count
   as 0, they get no line in the report unless no other cell is measured. In degrees, any curve that
   takes `tan(90)` has one.

2. **One cell at a pole can cost a curve all its suggestions.**

       angles in degrees
       table g[901]
       h = 0
       for k in 1..901 { g[k] = 1 / cos(h) - 1  h = h + 0.1 }
       show g

   The last cell is truly infinite, but the shadow's own rounding just misses 90 and gives 5.7e151.
   That's taken as the truth, so `improve` says that 0.0 digits are right, suggests nothing, and
   doesn't name the cell. With 900 cells it finds 10.2 digits and a better form.

3. **A balance check under a square root can cost an equal form.**

       input beam
       after = sqrt(beam + 1e-9)
       rise = after - sqrt(beam)
       check = sqrt(abs(sqrt(beam) + rise - after))
       show rise, check

   `improve` suggests nothing, and says that one form "gave other figures when checked". Without the
   outer `sqrt` it gives `rise = 1e-9 / (after + sqrt(beam))`, for 15.9 digits in place of 5.8. The
   root of the shadow's own rounding is about 1e-77, which is over the limit of 1e-100.

4. **Calls in a long loop make `improve` take minutes.** A roll simulation of 300,000 steps, with a
   `sin` and a `tan` in each, is 3.6 million operations. It took 0.2 s to run, 15 s to trace and 164 s
   to improve, which printed nothing meanwhile. That fits README.md's cost of a call. Repeating the
   same angles doesn't always help: 60,000 passes over a table of seven heels took 0.3 s to trace in
   degrees, and 9 s with `heel[k] * pi / 180`.

5. **Cells that are truly 0 can use up a table's three explanations.** If three cells are 0 but for
   rounding, they have no right digits and come first. In a table of six, `trace` explained those, and
   none of the three others, which had lost about half their digits to `1 - cos(h * 1e-6)`.
