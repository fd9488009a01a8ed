#!/bin/sh
# Traces long formulas with the built program, $PROGRAM. However their few million operations are
# laid out, that should take seconds. The limit leaves room for a slow, busy machine.
set -eu

# Repeats a piece 600 times, with its number for each K. It's tried bare, and inside a loop.
try_piece() {
  for passes in '' 3; do
    {
      echo 'input y[n, m]  table t[n]  r = 0.1'
      [ -z "$passes" ] || echo "for pass in 1..$passes {"
      seq 600 | awk -v piece="$1" '{ line = piece; gsub(/K/, $1, line); print line }'
      [ -z "$passes" ] || echo '}'
      echo 'show r'
    } > long.calc
    timeout 10 "$PROGRAM" trace long.calc > out || {
      echo "too slow, or it failed: $1, in ${passes:-no} outer passes"
      exit 1
    }
  done
}

total='sum(i in 1..n: sum(j in 1..m: y[i, j] * r / 3))'
try_piece 'vK = r * 1.0001 + 0.K  r = sqrt(vK * vK + 1) - r / 3'
try_piece 'sK = 0  for i in 1..999 { sK = sK + r / i }  r = sK / 7'
try_piece 'for i in 1..n { t[i] = t[i] / 2 + r * y[i, 3] }  r = t[5] / 99'
try_piece 'for i in 1..499 { if 1e16 + r / i > 1e16 { r = r + 0.K } }'
try_piece "r = $total / 999"
try_piece "k = 0  while k < 2 { k = k + 1  r = $total / 999 }"
try_piece "for c in 1..2 { r = 0.K + $total / 999 }"
