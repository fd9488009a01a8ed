#!/bin/sh
# Runs the built program, $PROGRAM, on many angles and on the largest table that can be shown. Each
# job should take seconds. The limits leave room for a slow, busy machine.
set -eu

# Over 100,000 calls, each on another angle.
cat > calls.calc <<'END'
total = 0
for i in 1..16667 {
  a = i / 16668
  total = total + sin(7 * a) + cos(1e300 * a) + tan(a) + asin(a) + acos(-a / 3) + atan(9 * a)
}
show total
END
timeout 30 "$PROGRAM" trace calls.calc > out
"$PROGRAM" run calls.calc > plain
head -n 1 out | diff - plain
grep -q 'Line 4: `cos(1e300 \* a)` loses every digit' out
if grep untraced out; then exit 1; fi

# As many in degrees, and sines of angles too tiny for pairs of doubles.
(echo 'angles in degrees'; sed 's/7 \* a/700 * a) + sin(1e-200 * a/' calls.calc) > degrees.calc
timeout 30 "$PROGRAM" trace degrees.calc > out
"$PROGRAM" run degrees.calc > plain
head -n 1 out | diff - plain
grep -q 'Line 5: `cos(1e300 \* a)` loses every digit' out
if grep untraced out; then exit 1; fi

cat > grid.calc <<'END'
input beam
table rise[100, 100]
for i in 1..100 { for j in 1..100 { rise[i, j] = beam * (1 - cos((100 * i + j - 101) / 1e7)) } }
show rise
END
"$PROGRAM" run grid.calc > plain
[ "$(wc -l < plain)" -eq 10000 ]
timeout 30 "$PROGRAM" trace grid.calc > out
grep '^rise' out | diff - plain
[ "$(grep -c 'of 16 digits agree' out)" -eq 10000 ]
[ "$(grep -c 'cancels about' out)" -eq 3 ]
(echo 'angles in degrees'; cat grid.calc) > grid_in_degrees.calc
for formula in grid.calc grid_in_degrees.calc; do
  timeout 50 "$PROGRAM" improve $formula --hulls 4 --tries 20 > out
  grep -q '^   15\.. of 16 digits are right on average' out
done
