#!/bin/sh
# Traces the same sweeps over a table a few thousand times and then five times as often, and checks
# that the built program, $PROGRAM, has taken no more memory.
set -eu

if ! env time -f %M true 2> /dev/null; then
  echo "GNU time isn't installed" > "$SKIP_FILE"
  exit 0
fi

# Prints the peak in KB. The rows of `past` outlast many passes, so the ledger keeps being renewed.
peak() {
  cat > sweeps.calc <<END
input draught, z[m], y[n, m]
table past[50]
k = 1
for condition in 1..$1 {
  level = draught * (0.5 + condition / 70001)
  shell = 0
  for i in 1..n { for j in 2..m { if z[j - 1] < level {
    depth = min(z[j], level) - z[j - 1]
    shell = shell + sqrt(depth^2 + (y[i, j] - y[i, j - 1])^2)
  } } }
  past[k] = past[k] + shell
  if k < 50 { k = k + 1 } else { k = 1 }
}
total = sum(i in 1..50: past[i])
show total
END
  env time -o peak -f %M "$PROGRAM" trace sweeps.calc > out
  grep -q 'operations were shadowed' out
  cat peak
}

short=$(peak 6000)
long=$(peak 30000)
if [ "$long" -gt $((short + 1024)) ] || [ "$long" -gt 16384 ]; then
  echo "6,000 passes took $short KB, and 30,000 took $long KB"
  exit 1
fi
