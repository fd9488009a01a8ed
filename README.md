# Rounding Error Detective

Runs a hull-stability formula in ordinary doubles while a 512-bit software float shadows every
operation. It shows which subtraction lost the digits, which earlier roundings it magnified and which
branches the shadow would take differently. Then it looks for an algebraically equal form that keeps
the digits. The shadow rounds too, so a report is evidence about the inputs that were tried.

    stet build -o tmp/detective
    tmp/detective run examples/stability.calc        # the figures alone
    tmp/detective trace examples/layer.calc          # where their digits went
    tmp/detective trace examples/steps.calc          # a loop that runs once too often
    tmp/detective improve examples/stability.calc    # rearrangements, the most accurate first
    tmp/detective improve examples/layer.calc --apply 1 > tmp/better.calc
    tmp/detective hull 7 > tmp/my.hull               # a made-up hull, to edit
    tmp/detective trace tmp/better.calc --hull tmp/my.hull

`trace` on examples/layer.calc begins like this. The shares are signed, and add up to the error.

    weight = 0.006645541911348118
      The shadow gives 0.0066455419222475: 8.8 of 16 digits agree (relative error 1.6e-9).
      Line 10: `after - before` cancels about 7.1 digits, in
          73003.71579516953 - 73003.709311714
        It magnified these shares of the error:
           +46%  line 9, rounding `draught + sinkage`
           +44%  line 8, rounding `dx * sum(i in 1..n: 2 * y[i, m] * draught)`

`improve` on the same file begins:

    weight, over 32 hulls: as written, 9.0 of 16 digits are right on average, and 8.2 at worst.

    1. Change line 10 to
         weight = density * (dx * sum(i in 1..n: 2 * y[i, m] * sinkage))
       Steps: subtract only what differs.
       15.7 of 16 digits are right on average, and 15.3 at worst. Better on 32 hulls, worse on 0.

`trace` shadows about 7 million operations a second, and ten times as many when a formula goes over
its tables again and again, as a bisection does, since it looks up what it has already worked out.
Keeping that work takes memory, up to a limit that depends on the formula and its tables, and never
on how long a loop runs. A loop over no table takes about 3 MB. `improve` runs the formula thousands
of times, and takes less with a lower `--hulls` and `--tries`. `bench/run.sh` times these jobs, which
took the following on four cores:

| Job | Time | Memory |
|-|-|-|
| `trace` of bench/hydrostatics.calc, on 201 stations by 41 waterlines | 0.35 s | 58 MB |
| `improve` of it, on the made-up hulls | 0.35 s | 25 MB |
| `improve` of examples/stability.calc, on 1,001 stations by 201 waterlines | 1 s | 25 MB |

The exit code is 1 for a mistake in a formula or a hull, 2 for a wrong option or an unreadable file,
and 3 if the output couldn't be written.

## Formulas

    input beam, x[n], y[n, m]       # from the hull; n and m are set to the tables' sizes
    table simpson = [1, 4, 1]       # or rows, as in [[1, 2], [3, 4]]
    table widest[n]                 # filled with zeros; indexes start at 1

    for i in 1..n {                 # includes both ends; `in reverse 1..n` counts down
      widest[i] = max(y[i, 1], y[i, m])
    }
    mean = sum(k in 1..3: simpson[k] * widest[k + 1]) / 6

    side = beam
    while side^2 > 2 * mean and side > 1 { side = side / 2 }
    if side < 1 or mean == 0 { side = 0 } else { side = sqrt(abs(side)) }
    show mean, side                 # the figures to report on

Expressions have `+ - * /`, `^` with a plain whole number, `sqrt`, `abs`, `min`, `max`, `sum`, and
`careful_sum`, which carries its roundings along. `and` binds more tightly than `or`. `input`,
`table` and `show` can't be inside a block. Counts and indexes have to come out whole.

## Hulls

A made-up hull has `length`, `beam`, `draught`, `kg`, 21 stations `x`, 11 waterlines `z` and
half-breadths `y[station, waterline]`. It's a Wigley form, a tanker, a trawler or a barge. Your own
hull file may use any names, on lines such as `kg = 7.25` and `table x = [0.0, 2.5]`. Given one,
`improve` measures on that hull and on copies that are up to 5% larger or smaller.

## How far it can be trusted

**Proved**
- In the plain shadow, shadowing never changes an ordinary result. When both finish, its trace holds
  bit for bit the figures of a plain run. The tool itself uses a faster tracer, for which this is
  only tested.
- No value ever carries more than 32 shares of blame, however long a loop runs. That the rest of the
  tracer doesn't grow is only tested.
- Splitting a sum into terms, canceling opposite terms, reordering them and joining them again never
  changes how many times each term is added or subtracted.

**Checked on every run**
- Before a rearrangement is shown, its text is compiled and run in 512-bit floats on every hull that
  it was ranked on, except that a loop which is the same as the original's, and starts from the same
  values, takes the original's results. It's left out unless each figure matches the original's to
  200 bits, counted from the larger of its wide and ordinary values. A figure that the original
  leaves infinite or undefined is skipped.

**Only tested**
- The wide float's sum, difference, product, quotient, square root and conversions are compared with
  exact working in big integers, on inputs that favor ties and long carries.
- Each rewrite rule is multiplied out exactly, with three terms for a `sum`, and shown to be an
  identity. Matching the rules, and seeing through names and loops, are tested on generated formulas.
- The tracer finds exactly the figures, shares and incidents that the plain shadow does. Running
  eight hulls at once, running a loop in batches, and skipping a loop that a form shares with the
  original give exactly what plain runs do. These are compared on generated formulas.
- The shares add up to the error, the right subtraction is named, and no differing branch is missed.
- The parser, the compiler, the ranking and the reports.

## The code

| In src/ | Does |
|-|-|
| limbs, wide, numeral | the 512-bit float, and reading decimals into it |
| parser, syntax, expr, compiler, program | the formula language |
| hull, numbers, shipyard, layout | the inputs |
| machine, plain_shadow | plain runs at either precision, and the shadow that the tests compare with |
| plan, batch, notebook | a program arranged for speed, and notes of what its loops gave |
| squad, lanes | running in doubles on eight hulls at once |
| ledger, tracer | running in wide floats, with repeats looked up and blame put off |
| shadow, blame, evidence, accuracy, trace_report | `trace` |
| rules, terms, rewrite, targets | equal forms of a formula |
| trial, search, improve, improve_report | `improve` |

src/main.counts tells the compiler which code is busiest. bench/train.sh says how to take it again.
