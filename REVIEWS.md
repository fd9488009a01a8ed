# Reviews

## 2027-01-07, after `angles in degrees`

**No bug found.**

### What was tried
- 324 generated formulas with loops, tables, branches and angles, against a separate model in exact
  fractions. The ordinary figures, the shadow's, those on its own path and the counts of differing
  branches all agreed. The first suggestions were equal to their originals on a hull not ranked on.
- About 18,000 calls in both units, on tiny, huge and ordinary angles and next to zeros and poles.
  Each matched that model, as a double and to all 512 bits.
- About 2,500 more formulas, for whether the digits that `improve` reports, before and after
  `--apply`, are those that `trace` finds. The 1,500 with no `angles` statement got the same `trace`
  and `improve` reports as from the build before that ticket.
- About 900 more, many with overflows, divisions by zero and NaN. None crashed. Five with many
  calls took `improve` over 20 s (see gap 4).
- By hand: misplaced and misspelled `angles` statements, CRLF, a byte order mark, Latin-1, empty and
  cut files, the tool's output piped back in, a full disk, formulas of 2,400 lines or nested 1,990
  deep, and memory over 42 million operations.

### Gaps for the owner to decide
README.md or NOTES.md allows each of these, but each could hurt a user. The worst is first.

1. **A suggestion can turn an infinite cell into NaN, and the report doesn't say so.**

       angles in degrees
       input beam
       table area[9]
       for k in 1..9 { area[k] = sum(i in 1..100 * k: beam * tan(i / 10)) }
       show area

   `run` gives `area[9] = Infinity`. `improve` suggests `careful_sum`, with 15.8 digits "at worst",
   and after `--apply 1` that cell is NaN. Infinite cells are passed over, but unlike cells that count
   as 0, they get no line in the report unless no other cell is measured. In degrees, any curve that
   takes `tan(90)` has one.

2. **One cell at a pole can cost a curve all its suggestions.**

       angles in degrees
       table g[901]
       h = 0
       for k in 1..901 { g[k] = 1 / cos(h) - 1  h = h + 0.1 }
       show g

   The last cell is truly infinite, but the shadow's own rounding just misses 90 and gives 5.7e151.
   That's taken as the truth, so `improve` says that 0.0 digits are right, suggests nothing, and
   doesn't name the cell. With 900 cells it finds 10.2 digits and a better form.

3. **A balance check under a square root can cost an equal form.**

       input beam
       after = sqrt(beam + 1e-9)
       rise = after - sqrt(beam)
       check = sqrt(abs(sqrt(beam) + rise - after))
       show rise, check

   `improve` suggests nothing, and says that one form "gave other figures when checked". Without the
   outer `sqrt` it gives `rise = 1e-9 / (after + sqrt(beam))`, for 15.9 digits in place of 5.8. The
   root of the shadow's own rounding is about 1e-77, which is over the limit of 1e-100.

4. **Calls in a long loop make `improve` take minutes.** A roll simulation of 300,000 steps, with a
   `sin` and a `tan` in each, is 3.6 million operations. It took 0.2 s to run, 15 s to trace and 164 s
   to improve, which printed nothing meanwhile. That fits README.md's cost of a call. Repeating the
   same angles doesn't always help: 60,000 passes over a table of seven heels took 0.3 s to trace in
   degrees, and 9 s with `heel[k] * pi / 180`.

5. **Cells that are truly 0 can use up a table's three explanations.** If three cells are 0 but for
   rounding, they have no right digits and come first. In a table of six, `trace` explained those, and
   none of the three others, which had lost about half their digits to `1 - cos(h * 1e-6)`.
