#!/bin/sh
# Runs each kind of work, for the counts in src/main.counts. To take them again, from the project's
# top: stet build --profile -- bench/train.sh tmp/main
set -eu
program=$1
bench/run.sh "$program"

# A loop over no table, one that can't be batched, and one that stores at worked-out indexes.
cat > tmp/loops.calc <<'END'
input beam
table t[100]
total = 0
for i in 1..50000 { total = total + (sqrt(i + beam) - sqrt(i)) / 3 }
side = beam
while side < 10000 { side = side + abs(-0.3) * max(side / 9000, 1) }
for pass in 1..100 { for i in 1..50 { t[2 * i] = t[2 * i] + total / (i + pass) } }
last = t[100]
show total, side, last
END

for formula in examples/*.calc tmp/loops.calc; do
  for command in run trace improve; do "$program" $command "$formula" > /dev/null; done
done
"$program" run bench/hydrostatics.calc --hull tmp/fine.hull > /dev/null
"$program" trace examples/stability.calc --hull tmp/survey.hull > /dev/null
"$program" improve tmp/loops.calc --hulls 1 --tries 100 > /dev/null

# Many angles.
cat > tmp/angles.calc <<'END'
total = 0
for i in 1..1000 { total = total + sin(i / 99) * cos(i) + tan(i / 999) + acos(1 / i) + atan(i / 7) }
show total
END
"$program" trace tmp/angles.calc > /dev/null
(echo 'angles in degrees'; cat tmp/angles.calc) > tmp/degrees.calc
"$program" trace tmp/degrees.calc > /dev/null
