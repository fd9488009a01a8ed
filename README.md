# Rounding Error Detective

Runs a hull-stability formula in ordinary doubles while a 512-bit software float shadows every
operation. It shows which subtraction lost the digits, which earlier roundings it magnified and which
branches the shadow would take differently. Then it looks for an algebraically equal form that keeps
the digits. The shadow rounds too, so a report is evidence about the inputs that were tried.

    stet build -o tmp/detective
    tmp/detective run examples/stability.calc        # the figures alone
    tmp/detective trace examples/layer.calc          # where their digits went
    tmp/detective trace examples/steps.calc          # a loop that runs once too often
    tmp/detective trace examples/gz.calc             # a curve of righting levers, cell by cell
    tmp/detective improve examples/stability.calc    # rearrangements, the most accurate first
    tmp/detective improve examples/layer.calc --apply 1 > tmp/better.calc
    tmp/detective hull 7 > tmp/my.hull               # a made-up hull, to edit
    tmp/detective trace tmp/better.calc --hull tmp/my.hull

`trace` on examples/layer.calc begins like this. The shares are signed, and add up to the error.

    weight = 0.006645541911348118
      The shadow gives 0.0066455419222475: 8.8 of 16 digits agree (relative error 1.6e-9).
      Line 10: `after - before` cancels about 7.1 digits, in
          73003.71579516953 - 73003.709311714
        It magnified these shares of the error:
           +46%  line 9, rounding `draught + sinkage`
           +44%  line 8, rounding `dx * sum(i in 1..n: 2 * y[i, m] * draught)`

`improve` on the same file begins:

    weight, over 32 hulls: as written, 9.0 of 16 digits are right on average, and 8.2 at worst.

    1. Change line 10 to
         weight = density * (dx * sum(i in 1..n: 2 * y[i, m] * sinkage))
       Steps: subtract only what differs.
       15.7 of 16 digits are right on average, and 15.3 at worst. Better on 32 hulls, worse on 0.

`trace` shadows about 7 million operations a second, and ten times as many when a formula goes over
its tables again and again, as a bisection does, since it looks up what it has already worked out.
Keeping that work takes memory, up to [a limit](#the-limit-on-memory) that depends on the formula and
its tables. A loop over no table takes about 3 MB. `improve` runs the formula thousands
of times, and takes less with a lower `--hulls` (32 by default, and more than 10,000 is a wrong
option) and `--tries`. It works on the figure with the most digits to gain, unless `--figure` names
another. To combine several suggestions, apply one and run it again.
`bench/run.sh` times these jobs, which took the following on four cores:

| Job | Time | Memory |
|-|-|-|
| `trace` of bench/hydrostatics.calc, on 201 stations by 41 waterlines | 0.4 s | 60 MB |
| `improve` of it, on the made-up hulls | 0.4 s | 26 MB |
| `improve` of examples/stability.calc, on 1,001 stations by 201 waterlines | 1.1 s | 32 MB |

The exit code is 1 for a mistake in a formula or a hull, 2 for a wrong option or an unreadable file,
3 if the output couldn't be written, 102 if memory ran out and 141 if a pipe's reader has gone.

## Formulas

    input beam, x[n], y[n, m]       # from the hull; n and m are set to the tables' sizes
    table simpson = [1, 4, 1]       # or rows, as in [[1, 2], [3, 4]]
    table widest[n]                 # filled with zeros; indexes start at 1

    for i in 1..n {                 # includes both ends; `in reverse 1..n` counts down
      widest[i] = max(y[i, 1], y[i, m])
    }
    mean = sum(k in 1..3: simpson[k] * widest[k + 1]) / 6

    side = beam
    while side^2 > 2 * mean and side > 1 { side = side / 2 }
    if side < 1 or mean == 0 { side = 0 } else { side = sqrt(abs(side)) }
    show mean, side                 # the figures to report on

Expressions have `+ - * /`, `^` with a plain whole number, `sqrt`, `abs`, `min`, `max`, `sum`, and
`careful_sum`, which carries its roundings along. `and` binds more tightly than `or`. `input`,
`table` and `show` can't be inside a block. Counts and indexes have to come out whole.

## Angles

`sin`, `cos`, `tan`, `asin`, `acos` and `atan` work in radians, unless the formula begins with

    angles in degrees

Then the first three take degrees, and their inverses give degrees. In either unit, each gives the
exact value rounded once, to a double in the ordinary run and to 512 bits in the shadow. So does `pi`,
which is always 3.14159….

- `angles in radians` may be written too, and changes nothing. Only comments and blank lines may come
  before either statement. Anywhere else, or with any other unit, it's a mistake.
- In degrees, `sin(30)` is exactly 0.5 and `cos(90)` is exactly 0. `tan(90)` is Infinity, as a
  division by zero is. `trace` and `improve` quote the formula as it's written, and `--apply` keeps
  the statement.
- `asin` and `acos` outside -1..1 give NaN, as do `sin`, `cos` and `tan` from 2^1024 in size, and the
  run goes on. `atan` of an infinity is ±π/2, or ±90 in degrees. `sin`, `tan`, `asin` and `atan`
  keep a zero's sign.
- These words aren't reserved, and nor are `angles`, `degrees` and `radians`, so `sin = sin(phi)` is
  fine. A formula that names its own `pi` anywhere has no built-in one, even on earlier lines.
- `trace` can blame a call's own rounding, and the reading of `pi`. Earlier shares pass through a
  call, however large the error. A call that magnifies a share at least fourfold, such as `cos` near
  a right angle or `acos` near 1, is named with its line, as a canceling subtraction is. So is one
  that gives NaN where the shadow doesn't. Tracing 100,000 calls on different angles takes 1 to 4 s.
- `improve` has better forms of `1 - cos(a)`, `1 / cos(a) - 1`, `1 - sin(a)^2` and their like, and of
  differences of two nearby sines, cosines or tangents. Each holds at every angle where both forms
  are defined. It never takes `asin(sin(a))` for `a`.

## Curves

`show` may name a table, and takes its cells as they are at that point. This is from examples/gz.calc:

    angles in degrees
    input beam, draught
    bm = beam^2 / (12 * draught)
    gm = 0.3 * bm

    table gz[7]
    for k in 1..7 {
      phi = (k - 1) * 5
      gz[k] = sin(phi) * (gm + bm / 2 * tan(phi)^2)
    }
    show gz

- `run` prints each cell on its own line, row by row, as `gz[2] = 0.5` or `kn[1, 2] = 4`. An empty
  table prints nothing. Showing one of over 10,000 cells is a mistake.
- `trace` gives every cell that same line, and its digits. It explains only the three least accurate
  cells of each table, with ties going to the first.
- `improve` treats a table as one figure, which `--figure` can name. Its digits on a hull are its
  worst cell's. Cells that [count as 0](#figures-that-are-truly-0), or that the shadow leaves infinite
  or undefined, are passed over unless all are, so GZ upright doesn't hide the rest. The report has
  a line for each table that says on how many hulls some cell counted as 0, if any did.
- If the shadow's own path gives a shown table another size, `trace` says so, and `improve` leaves
  that hull out and counts it.

`improve` keeps about 100 bytes for each shown cell on each hull. With a call in each of 10,000
cells, it took 2 s and 70 MB on 32 hulls, and 12 s and 330 MB on 300.

## Hulls

A made-up hull has `length`, `beam`, `draught`, `kg`, 21 stations `x`, 11 waterlines `z` and
half-breadths `y[station, waterline]`. It's a Wigley form, a tanker, a trawler or a barge. Your own
hull file may use any names, on lines such as `kg = 7.25` and `table x = [0.0, 2.5]`. Given one,
`improve` measures on that hull and on copies that are up to 5% larger or smaller. A copy on which
the formula as written makes a mistake is left out. The report counts those of the ranking, and
gives the first one's mistake. A mistake on your own hull, or on a made-up one, stops `improve`.

## Exact ties

The shadow rounds too, so it may put `4.3 + 5.4 + 4.7` a hair above `14.4`. So wherever it decides an
`if` or a `while`, in `trace` and `improve` alike, two finite sides *count as equal* if they differ
by less than 1e-120 times the size of the larger. Sides further apart are compared exactly, as are
those of `min` and `max`. The ordinary run doesn't use the rule, which has its limits:

- Sides that truly differ by less than that are taken as equal, so `1 + 1e-130 > 1` is false.
- Sides that are truly equal are still told apart if cancellation has cost the shadow over 30 or so
  of its 154 digits, as in `1e40 + 0.1 - 1e40 == 0.1`.
- It can't settle a comparison with 0. If one side is 0 in the shadow, and the other is below 1e-120
  in size but isn't 0, they're compared exactly, and the report warns you just before its last line:

      Line 3: `left > 0` is too close for the shadow to call.

  There's one such line for each comparison, whether or not the runs agree, and `trace` then doesn't
  say that every branch would be the same. `left > 0.05` is a safer way to count down by 0.1.
- A true 0 that the shadow misses by 1e-120 or more gets no warning, as can happen with quantities
  above about 1e30. Nor do two sides that are truly 0, if the shadow misses both.

## Figures that are truly 0

The shadow rounds too, so for a balance check such as `before + layer - after` it may give 1e-150
and not 0. For `improve`, a figure *counts as 0* on a hull if, for the formula as written, the shadow
gives exactly 0, or gives less than 1e-100 in size while the ordinary result has none of its digits
right. A tiny figure that has some digits right doesn't count as 0. Where a figure counts as 0:

- It has no digits to gain when `improve` chooses a figure. `--figure` can still name it, and a tie
  goes to the first that's shown.
- A result of exactly 0 has all its digits right, and any other has none.
- A form isn't left out on its account if the form's wide value is below 1e-100 in size too.

The report names each figure that counted as 0, and on how many hulls. The rule has a limit: a true
value below 1e-100 can be taken for 0. `run` and `trace` don't use it.

## How far it can be trusted

No proof rules out a crash, which only the tests look for, and a trace can run out of memory on a
table that `run` has room for. Most of the proofs are about one step of the work. Unless it's said
otherwise below, it's only tested that each step is given the right values, and that its answer
reaches the report. `stet prove --list-claims` lists the claims.

**The wide float** (src/rounding.stet says what "correctly" means)
- *Proved:* every sum, difference, product, quotient and square root is the exact answer, rounded
  once to 512 bits with ties to even, on the quick paths and the slow ones. That includes overflow,
  underflow, zeros, infinities and NaN. Comparisons are exact.
- *Only tested,* against exact working in big integers: reading a decimal, and that a conversion to
  or from a double gives the nearest value. The proofs don't cover `abs` either, or the shortcut that
  `trace` takes for small whole numbers.

**Angles**
- *Checked on every call:* a value is worked out to more bits than it needs, and only used if both
  ends of its margin of error round to the same number. If not, it's worked out to more, and past
  4,608 bits the tool would crash rather than guess. A double that 75 bits don't settle is the
  nearest to the 512-bit value, which could only be wrong if that were exactly a tie.
- *Only tested:* that those margins hold, and the shortcuts for tiny angles and whole right angles,
  which skip that check. So it's only tested that each function is the exact value rounded once.
  The wide values are compared with a slow model in big integers, and the doubles with the wide
  values, in both units, on tiny, huge and ordinary angles and next to each zero and pole.
- *Only tested:* that `angles in degrees` reaches every call in each command, and changes nothing
  else. Generated formulas with no calls get the same reports with it as without it, and so do any
  with `angles in radians`.

**The ordinary result**
- *Proved:* for the same compiled formula and inputs, the report of `trace` has each figure's or
  cell's line just as `run` prints it, from the very same double. It stops with a mistake just when
  `run` does, and with the same one. That the two commands pass on the same formula and hull, and
  print what they get back, is only tested. So are copying a shown table, and listing and naming its
  cells, which the two share.
- *Proved:* each piece of the shadow's work ends, and the shadow is only given more while the
  ordinary run is still going. So a trace can't hang on a formula that `run` finishes. Stet can't
  state that last step as one claim, so it rests on reading the short loop in `shadow.follow`.
- *Checked on every trace:* the doubles that blame is worked out from give the same figures as the
  ordinary run, in the same number of steps. If not, it crashes rather than explain some other run.

**Rearrangements**
- *Proved:* splitting a sum into terms, canceling opposite terms, reordering them and joining them
  again never changes how many times each term is added or subtracted.
- *Proved:* to save time, `improve` may skip a loop and reuse an earlier result. It only picks the
  result of a matching loop that had tables of the same sizes and started from the same values.
  Telling which loops match, listing the values that one reads and comparing two are only tested.
- *Checked before a suggestion is shown:* its text is compiled and run on each hull it was ranked on.
  In doubles, with no loop skipped, it has to get just the digits that it was ranked by. In wide
  floats, with no loop skipped on the first hull, each figure or cell has to match the original's to
  200 bits of its wide or its ordinary value, whichever is larger. There are three special cases:
  - One that's below 1e-31 may never change by that much.
  - One that [counts as 0](#figures-that-are-truly-0) is also matched by any value below 1e-100.
  - One that the original leaves infinite or undefined isn't compared, so a suggestion may change
    it, as from Infinity to NaN.
- *Proved:* the last step of choosing suggestions keeps only forms that pass that check. The check
  itself is only tested. So is that the report and `--apply` show the very form that passed, by
  typing in what the report says.
- *Only tested:* that the other rewrites are equal. Each rule is multiplied out exactly, with three
  terms for a `sum` and with angles as any points on a circle, and is applied to expressions of its
  shape. Seeing through names and loops is tested exactly, on generated formulas in whole numbers.

**Blame**
- *Proved:* when two operands' shares are merged, each place in the formula gets one share, the
  weighted total of what it had, unless that's zero or overflows. Small ones may be pooled afterward.
- *Proved:* where the report lists shares, each is either listed or counted among the smaller
  roundings. Those get a line if they come to 1% or more, and so does the untraced part.
- *Only tested:* that the weights, the roundings and the pooling are right, so that little is left
  untraced; that the printed percentages add up to 100; and that the right subtraction or call is
  named, with the right pass's numbers, on generated chains whose gains are known. The untraced part
  is whatever the shares leave when they're totaled exactly, so a slip in those would show there.

**Branches**
- *Proved:* a comparison that the shadow would decide the other way is recorded, or else the passes
  of the loop that it's in are set aside to be run again one at a time. No record is dropped as the
  run goes on, and the report's ending describes each record that it's given.
- *Only tested:* that every comparison is reached, that those passes are run again, and the count of
  how often a branch differed. So it's only tested that you're told of every branch that differs. The
  tests compare what a trace records with a separate count.
- *Proved:* the quick comparisons never overrule [the rule on ties](#exact-ties). A comparison that
  it finds too close to call is recorded, or its passes are set aside in the same way, and the ending
  of `trace` has a line for each that it's given.
- *Only tested:* that the rule draws its lines at 1e-120, against exact working; that each kind of
  run in wide floats follows it; and that the close calls of each path and hull reach the report.

**Memory**
- *Proved:* the ledger, where a trace keeps its recent values, stays within
  [the limits below](#the-limit-on-memory), and no value has more than 32 shares. The places that
  magnified them have a fixed limit too.
- *Checked as it runs:* the tables that may change fit in the cells that those limits count.
- *Only tested:* that the cells and the sweep in those limits don't grow as a loop runs, and that
  nothing else does, such as the lists used in working out blame. The tests run thousands of sweeps
  within a fixed allowance, and test/memory.sh measures the built tool. That the shadow's own path,
  or a rearrangement, is stopped before it makes a far larger table than the ordinary run is only
  tested too.

**The rest is only tested**
- For all its shortcuts, `trace` finds exactly the wide values, shares and differing branches that a
  slow, plain shadow does. Running eight hulls at once, and skipping a loop that a form shares with
  the original, give exactly what plain runs do. These are compared on generated formulas.
- The parser, the compiler, the ranking and the reports' wording.
- `improve` leaves out a hull that the formula doesn't end on, and counts no digit of a NaN as right.
  It leaves out and counts a copy that makes a mistake or a far larger table, as plain runs of
  generated formulas confirm. Which figures count as 0, and what follows from it, is only tested too.
- Which of a table's cells are explained or passed over, and noticing that one has been resized.

### The limit on memory

Nearly all of a trace's memory is its ledger. An entry takes 124 bytes. A value's blame takes 40 for
each of its shares, of which it has up to 32, and 48 for each of up to eight places that magnified a
share. However long a loop runs, a ledger has at most

    2,068 + 2 × instructions + 5 × cells + 4 × sweep    entries
    1,024 + 4 × cells + sweep / 32                      values' blame

The instructions are those of the formula's plan. The cells are its variables and intermediate
values, 64 more for each of those in its largest batched loop, and its tables' cells, twice if
shown. The sweep is how many values it may make in going once through the tables that it goes
through repeatedly. It's never counted as more than 524,288, so its part of a ledger is under 300
MB. There's a second ledger if the shadow takes its own path, and for a moment a new one beside the
old when either is renewed.

Room takes no memory until it's used, so the peak creeps up until the ledgers have been renewed. On
201 stations by 41 waterlines, bench/hydrostatics.calc has two ledgers of about 505,000 entries:

| Conditions | 1 | 12 | 120 | 600 | 2,400 | 14,400 |
|-|-|-|-|-|-|-|
| Peak memory | 38 MB | 60 MB | 76 MB | 95 MB | 94 MB | 105 MB |

## The code

| In src/ | Does |
|-|-|
| limbs, wide, numeral | the 512-bit float, and reading decimals into it |
| rounding, proofs/ | what correct rounding is, and the lemmas that prove it |
| trig, quick_trig | the functions of angles, in wide floats and in doubles |
| parser, syntax, expr, compiler, program | the formula language |
| hull, numbers, shipyard, layout | the inputs |
| shown | the figures and cells that a formula shows |
| machine, plain_shadow | plain runs at either precision, and the shadow that the tests compare with |
| plan, batch, liveness, notebook | a program arranged for speed, and notes of what its loops gave |
| squad, lanes | running in doubles on eight hulls at once |
| ledger, tracer | running in wide floats, with repeats looked up and blame put off |
| ties | when the shadow takes two sides as equal, or as too close to call |
| shadow, blame, culprits, evidence, accuracy, trace_report | `trace` |
| rules, terms, rewrite, targets | equal forms of a formula |
| trial, search, improve, improve_report | `improve` |

src/main.counts tells the compiler which code is busiest. bench/train.sh says how to take it again.
