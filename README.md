# Rounding Error Detective

A stability figure that comes from subtracting large, nearly equal quantities can lose most of its
digits without any sign of it. This tool tells you how many digits of such a figure are right, which
line lost the rest, and how to write that line so that it keeps them.

You write the calculation in a [small formula language](#formulas). The tool runs it in ordinary
doubles, which hold about 16 digits, and repeats every operation in a 512-bit float, which holds
about 154. That second run is called the *shadow*. It rounds too, so a report is evidence about the
inputs that were tried.

## From a doubtful figure to a better formula

Build the tool with `stet build -o tmp/detective`. The formula in examples/layer.calc takes the
difference of two displacements:

    # The weight that sinks a hull by one micrometre, from the difference of two displacements.
    input length, draught, x[n], y[n, m]

    density = 1.025
    sinkage = 0.000001
    dx = length / (n - 1)

    before = dx * sum(i in 1..n: 2 * y[i, m] * draught)
    after = dx * sum(i in 1..n: 2 * y[i, m] * (draught + sinkage))
    weight = density * (after - before)
    show weight

Its inputs come from a made-up hull, unless you give it [your own](#hulls). The `run` command prints
the figure as an ordinary program would.

    $ tmp/detective run examples/layer.calc
    weight = 0.006645541911348118

To find out how much of that is right, use `trace`.

    $ tmp/detective trace examples/layer.calc
    weight = 0.006645541911348118
      The shadow gives 0.0066455419222475: 8.8 of 16 digits agree (relative error 1.6e-9).
      Line 10: `after - before` cancels about 7.1 digits, in
          73003.71579516953 - 73003.709311714
        It magnified these shares of the error:
           +46%  line 9, rounding `draught + sinkage`
           +44%  line 8, rounding `dx * sum(i in 1..n: 2 * y[i, m] * draught)`
           -30%  line 9, rounding `dx * sum(i in 1..n: 2 * y[i, m] * (draught + sinkage))`
           +15%  line 8, rounding `sum(i in 1..n: 2 * y[i, m] * draught)`
           +12%  line 9, rounding `sum(i in 1..n: 2 * y[i, m] * (draught + sinkage))`
            +8%  line 9, rounding `2 * y[i, m] * (draught + sinkage)`
            +6%  line 8, rounding `2 * y[i, m] * draught`

    The shadow would have taken every branch the same way.
    153 operations were shadowed. The shadow rounds too, so this is evidence about these inputs only.

Only about nine digits are right. Lines 8 and 9 made tiny roundings, and the subtraction on line 10
magnified them. Each percentage is one place's *share* of the error. Shares can pull in opposite
directions, and together they add up to the whole error.

Next, `improve` tries forms that are algebraically equal, and ranks them by their measured error on
many hulls.

    $ tmp/detective improve examples/layer.calc
    weight, over 32 hulls: as written, 9.0 of 16 digits are right on average, and 8.2 at worst.

    1. Change line 10 to
         weight = density * (dx * sum(i in 1..n: 2 * y[i, m] * sinkage))
       Steps: subtract only what differs.
       15.7 of 16 digits are right on average, and 15.3 at worst. Better on 32 hulls, worse on 0.

    160 rearrangements were tried.
    The shadow rounds too, so this is evidence about the inputs tried.

You can type that line in yourself, or have `--apply` print the whole formula with the change made.
Tracing the new formula shows that the digits are back.

    $ tmp/detective improve examples/layer.calc --apply 1 > tmp/better.calc
    $ tmp/detective trace tmp/better.calc
    weight = 0.0066455419222474985
      The shadow gives 0.0066455419222475: 15.6 of 16 digits agree (relative error 2.3e-16).

    The shadow would have taken every branch the same way.
    216 operations were shadowed. The shadow rounds too, so this is evidence about these inputs only.

If a formula shows several figures, `improve` works on the one with the most digits to gain, unless
`--figure` names another. To combine several suggestions, apply one and run `improve` again.

There are three more examples to try. examples/stability.calc finds metacentric heights,
examples/gz.calc has a curve of righting levers, and examples/steps.calc has a loop that rounding
sends round once too often.

The exit code is 1 for a mistake in a formula or a hull, 2 for a wrong option or an unreadable file,
3 if the output couldn't be written, 102 if memory ran out and 141 if a pipe's reader has gone.

## Formulas

    input beam, x[n], y[n, m]       # from the hull; n and m are set to the tables' sizes
    table simpson = [1, 4, 1]       # or rows, as in [[1, 2], [3, 4]]
    table widest[n]                 # filled with zeros; indexes start at 1

    for i in 1..n {                 # includes both ends; `in reverse 1..n` counts down
      widest[i] = max(y[i, 1], y[i, m])
    }
    mean = sum(k in 1..3: simpson[k] * widest[k + 1]) / 6

    side = beam
    while side^2 > 2 * mean and side > 1 { side = side / 2 }
    if side < 1 or mean == 0 { side = 0 } else { side = sqrt(abs(side)) }
    show mean, side                 # the figures to report on

Expressions have `+ - * /`, `^` with a plain whole number, `sqrt`, `abs`, `min`, `max`, `sum`, and
`careful_sum`, which carries its roundings along. `and` binds more tightly than `or`. `input`,
`table` and `show` can't be inside a block. Counts and indexes have to come out whole.

## Angles

`sin`, `cos`, `tan`, `asin`, `acos` and `atan` work in radians, unless the formula begins with

    angles in degrees

Then the first three take degrees, and their inverses give degrees. In either unit, each gives the
exact value rounded once, to a double in the ordinary run and to 512 bits in the shadow. So does `pi`,
which is always 3.14159….

- `angles in radians` may be written too, and changes nothing. Only comments and blank lines may come
  before either statement. Anywhere else, or with any other unit, it's a mistake.
- In degrees, `sin(30)` is exactly 0.5 and `cos(90)` is exactly 0. `tan(90)` is Infinity, as a
  division by zero is. `trace` and `improve` quote the formula as it's written, and `--apply` keeps
  the statement.
- `asin` and `acos` outside -1..1 give NaN, as do `sin`, `cos` and `tan` from 2^1024 in size, and the
  run goes on. `atan` of an infinity is ±π/2, or ±90 in degrees. `sin`, `tan`, `asin` and `atan`
  keep a zero's sign.
- These words aren't reserved, and nor are `angles`, `degrees` and `radians`, so `sin = sin(phi)` is
  fine. A formula that names its own `pi` anywhere has no built-in one, even on earlier lines.
- `trace` can blame a call's own rounding, and the reading of `pi`. Earlier shares pass through a
  call, however large the error. A call that magnifies a share at least fourfold, such as `cos` near
  a right angle or `acos` near 1, is named with its line, as a canceling subtraction is. So is one
  that gives NaN where the shadow doesn't.
- `improve` has better forms of `1 - cos(a)`, `1 / cos(a) - 1`, `1 - sin(a)^2` and their like, and of
  differences of two nearby sines, cosines or tangents. Each holds at every angle where both forms
  are defined. It never takes `asin(sin(a))` for `a`.

## Curves

`show` may name a table, and takes its cells as they are at that point. This is from examples/gz.calc:

    angles in degrees
    input beam, draught
    bm = beam^2 / (12 * draught)
    gm = 0.3 * bm

    table gz[7]
    for k in 1..7 {
      phi = (k - 1) * 5
      gz[k] = sin(phi) * (gm + bm / 2 * tan(phi)^2)
    }
    show gz

- `run` prints each cell on its own line, row by row, as `gz[2] = 0.5` or `kn[1, 2] = 4`. An empty
  table prints nothing. Showing one of over 10,000 cells is a mistake.
- `trace` gives every cell that same line, and its digits. It explains only the three least accurate
  cells of each table, with ties going to the first.
- `improve` treats a table as one figure, which `--figure` can name. Its digits on a hull are its
  worst cell's. Cells that [count as 0](#figures-that-are-truly-0), or that the shadow leaves infinite
  or undefined, are passed over unless all are, so GZ upright doesn't hide the rest. The report has
  a line for each table that says on how many hulls some cell counted as 0, if any did.
- If the shadow's own path gives a shown table another size, `trace` says so, and `improve` leaves
  that hull out and counts it.

## Hulls

A made-up hull has `length`, `beam`, `draught`, `kg`, 21 stations `x`, 11 waterlines `z` and
half-breadths `y[station, waterline]`. It's a Wigley form, a tanker, a trawler or a barge. `run` and
`trace` use made-up hull 1, and `tmp/detective hull 7` prints number 7 as a file that you can edit.

To use a hull file, add `--hull FILE` to `run`, `trace` or `improve`. The file may use any names, on
lines such as `kg = 7.25` and `table x = [0.0, 2.5]`. Given one, `improve` measures on that hull and
on copies that are up to 5% larger or smaller. A copy on which the formula as written makes a mistake
is left out. The report counts those of the ranking, and gives the first one's mistake. A mistake on
your own hull, or on a made-up one, stops `improve`.

## Exact ties

The shadow rounds too, so it may put `4.3 + 5.4 + 4.7` a hair above `14.4`. So wherever it decides an
`if` or a `while`, in `trace` and `improve` alike, two finite sides *count as equal* if they differ
by less than 1e-120 times the size of the larger. Sides further apart are compared exactly, as are
those of `min` and `max`. The ordinary run doesn't use the rule, which has its limits:

- Sides that truly differ by less than that are taken as equal, so `1 + 1e-130 > 1` is false.
- Sides that are truly equal are still told apart if cancellation has cost the shadow over 30 or so
  of its 154 digits, as in `1e40 + 0.1 - 1e40 == 0.1`.
- It can't settle a comparison with 0. If one side is 0 in the shadow, and the other is below 1e-120
  in size but isn't 0, they're compared exactly, and the report warns you just before its last line:

      Line 3: `left > 0` is too close for the shadow to call.

  There's one such line for each comparison, whether or not the runs agree, and `trace` then doesn't
  say that every branch would be the same. `left > 0.05` is a safer way to count down by 0.1.
- A true 0 that the shadow misses by 1e-120 or more gets no warning, as can happen with quantities
  above about 1e30. Nor do two sides that are truly 0, if the shadow misses both.

## Figures that are truly 0

The shadow rounds too, so for a balance check such as `before + layer - after` it may give 1e-150
and not 0. For `improve`, a figure *counts as 0* on a hull if, for the formula as written, the shadow
gives exactly 0, or gives less than 1e-100 in size while the ordinary result has none of its digits
right. A tiny figure that has some digits right doesn't count as 0. Where a figure counts as 0:

- It has no digits to gain when `improve` chooses a figure. `--figure` can still name it, and a tie
  goes to the first that's shown.
- A result of exactly 0 has all its digits right, and any other has none.
- A form isn't left out on its account if the form's wide value is below 1e-100 in size too.

The report names each figure that counted as 0, and on how many hulls. The rule has a limit: a true
value below 1e-100 can be taken for 0. `run` and `trace` don't use it.

## What's proved and what's only tested

What's proved holds for every formula and hull, but no proof rules out a crash or running out of
memory. Most proofs cover one step of the work, and it's only tested that the steps are joined up
rightly. `stet prove --list-claims` gives their exact terms.

**The shadow's arithmetic.** It's proved that every sum, difference, product, quotient and square
root is the exact answer, rounded once to 512 bits, and that comparisons of two such numbers are
exact. Reading decimals, converting to and from doubles, `abs` and a shortcut for small whole numbers
are only tested. That the functions of angles are rounded once is also only tested, against slow
working in big integers, though most calls check their own rounding as well.

**Your ordinary result.** It's proved that, for the same compiled formula and inputs, `trace` reports
each figure just as `run` prints it, and stops at a mistake just when `run` does. Reading the formula
and the hull, and listing a table's cells, are only tested. Every trace checks that the run that it
explains gave those same figures.

**Suggestions.** It's proved that reordering a sum and canceling its opposite terms keep it equal.
The other rewrites are only tested, by multiplying each rule out exactly. So before a suggestion is
shown, its text is run again on every hull that it was ranked on, and has to give the original's
figures in the shadow, within the margins in NOTES.md. It's proved that only forms that pass this
check are kept. The check itself, the ranking and the printing of a suggestion are only tested.

**The hulls measured.** It's proved that the tally of hulls counts each one as either measured or
left out. That the reason given is the right one is only tested. To save time, `improve` may reuse
a loop's result. It's proved that it only takes one from a matching loop that began with the same
values, but telling which loops and values match is only tested.

**Blame.** It's proved that combining two operands' shares loses none and counts none twice, unless
one is too large for a double. Where a report lists shares, it's proved that each is either listed or
counted among the smaller roundings. It's only tested that the shares are the right size, that
pooling the smallest loses nothing, and that the right line and pass are named. Whatever the shares
leave unexplained is shown as untraced, so a slip in their sizes would show there.

**Branches.** It's proved that when the shadow would decide a comparison the other way, or finds it
[too close to call](#exact-ties), that's recorded or the passes around it are set aside to be run
again. It's also proved that no record is dropped, and that the report of `trace` describes each one
that it's given. That every comparison is reached, that those passes are run again, and that ties are
judged at 1e-120 are only tested. So it's only tested that you're told of every branch that differs.

**Memory.** It's proved that the store of a trace's recent values stays within
[the limits below](#the-limit-on-a-traces-memory). It's only tested that the quantities in those
limits don't grow as a loop runs, and that nothing else does.

Everything else is only tested. In particular, the shortcuts that make `trace` and `improve` fast are
compared with slow, plain versions on generated formulas.

## Time and memory

`trace` shadows about 7 million operations a second. It's ten times as fast when a formula goes over
its tables again and again, as a bisection does, since it looks up what it has already worked out.
`improve` runs the formula thousands of times. It takes less with a lower `--tries`, or a lower
`--hulls`, which is 32 by default. More than 10,000 hulls is a wrong option.

These jobs took the following on four cores. `bench/run.sh tmp/detective` runs the first five.

| Job | Time | Memory |
|-|-|-|
| `trace` of bench/hydrostatics.calc, on 201 stations by 41 waterlines | 0.4 s | 50 MB |
| `trace` of a loop of 4 million additions and subtractions | 0.4 s | 4 MB |
| `trace` of a table of 500,000 cells that have each cancelled | 0.7 s | 260 MB |
| `improve` of bench/hydrostatics.calc, on the made-up hulls | 0.3 s | 26 MB |
| `improve` of examples/stability.calc, on 1,001 stations by 201 waterlines | 1.1 s | 31 MB |
| `trace` of 100,000 calls on different angles | 2.1 s | 4 MB |
| `improve` of 10,000 shown cells with a call in each, on 32 hulls | 1.7 s | 80 MB |
| The same on 300 hulls | 9 s | 330 MB |

`improve` keeps about 100 bytes for each shown cell on each hull, but it can keep far more, since it
also remembers what long loops left in their tables. This formula shows only one figure, and took
35 MB on 32 hulls and 0.6 GB on 1,000:

    input draught, z[m], y[n, m]
    table t[4000]
    for k in 1..4000 { t[k] = sum(j in 1..m: y[11, j] * z[j] * k / 4000 + draught) }
    r = t[4000] - t[3999]
    show r

### The limit on a trace's memory

Nearly all of a trace's memory is its *ledger*, where it keeps recent values. An entry takes 124
bytes. A value's blame takes 32 for each of its shares, of which it has up to 32, and 48 for each of
up to eight places that magnified a share. However long a loop runs, a ledger has at most

    2,068 + 2 × instructions + 5 × cells + 4 × sweep    entries
    1,280 + 4 × cells + sweep / 32                      values' blame

The instructions are those of the compiled formula. The cells are its variables and intermediate
values, 64 more for each of those in the largest loop whose passes are run together, and its tables'
cells, twice if shown. The sweep is how many values it may make in going once through the tables that
it goes through repeatedly. It's never counted as more than 524,288, so its part of a ledger is under
300 MB. There's a second ledger if the shadow takes its own path, and for a moment a new one beside
the old when either is renewed. So a trace can run out of memory on a table that `run` has room for.

Room takes no memory until it's used, so the peak creeps up until the ledgers have been renewed. This
is bench/hydrostatics.calc on 201 stations by 41 waterlines, with its range of loadings divided among
more or fewer conditions:

| Conditions | 1 | 12 | 120 | 600 | 2,400 | 14,400 |
|-|-|-|-|-|-|-|
| Peak memory | 49 MB | 50 MB | 55 MB | 94 MB | 96 MB | 112 MB |

## The code

| In src/ | Does |
|-|-|
| limbs, wide, numeral | the 512-bit float, and reading decimals into it |
| rounding, proofs/ | what correct rounding is, and the lemmas that prove it |
| trig, quick_trig | the functions of angles, in wide floats and in doubles |
| parser, syntax, expr, compiler, program | the formula language |
| hull, numbers, shipyard, layout | the inputs |
| shown | the figures and cells that a formula shows |
| machine, plain_shadow | plain runs at either precision, and the shadow that the tests compare with |
| plan, batch, liveness, notebook | a program arranged for speed, and notes of what its loops gave |
| squad, lanes | running in doubles on eight hulls at once |
| ledger, tracer | running in wide floats, with repeats looked up and blame put off |
| ties | when the shadow takes two sides as equal, or as too close to call |
| effects, blame, culprits | what an operation does to an error, its shares, and what magnified them |
| shadow, evidence, accuracy, trace_report | `trace` |
| rules, terms, rewrite, targets | equal forms of a formula |
| fleets, trial | choosing the hulls for `improve`, and measuring a form on them |
| search, improve, improve_report | `improve` |

The tests of whole commands are in src/main.tests and src/main_*.tests, by subject.
src/main.counts tells the compiler which code is busiest. bench/train.sh says how to take it again.
