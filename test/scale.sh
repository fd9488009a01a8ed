#!/bin/sh
# Runs the built program, $PROGRAM, on long loops and large formulas.
set -eu

# Five million operations should take seconds. The limit leaves room for a slow, busy machine.
cat > long.calc <<'END'
total = 0
for i in 1..1000000 { total = total + (sqrt(i + 1) - sqrt(i)) }
show total
END
timeout 30 "$PROGRAM" trace long.calc > out
grep -q '^5,000,000 operations were shadowed' out

# The sum telescopes to sqrt(1000001) - 1.
grep -q 'The shadow gives 999.000499999875:' out
"$PROGRAM" run long.calc > plain
head -n 1 out | diff - plain

# One expression with nearly as many parts as the language allows.
{
  printf 'input beam  r = 1e9 * beam'
  for i in $(seq 990); do printf ' - beam * %s.1' "$i"; done
  echo ' - 1e9 * beam  show r'
} > chain.calc
timeout 50 "$PROGRAM" improve chain.calc --hulls 4 --tries 20 > out
grep -q '^1\. Change line 1' out

# Two million operations, in 400 loops that each go over the hull several times.
{
  echo 'input y[n, m]  r = 0'
  for k in $(seq 400); do
    echo "for c in 1..5 { s = 0  for i in 1..n { for j in 1..m { s = s + y[i, j] * (c + r) / 3 } }"
    echo "  r = (r + s) / 1e4 }"
  done
  echo 'show r'
} > sweeps.calc
timeout 10 "$PROGRAM" trace sweeps.calc > out
grep -q '^1,852,000 operations were shadowed' out

# The most hulls that may be asked for.
cat > layer.calc <<'END'
input length, beam, draught
area = length * beam * 0.8
sinkage = 0.000001
before = area * draught
after = area * (draught + sinkage)
layer = after - before
show layer
END
timeout 30 "$PROGRAM" improve layer.calc --hulls 10000 --apply 1 > out
sed 's/after - before/area * sinkage/' layer.calc | diff - out
