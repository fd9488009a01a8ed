#!/bin/sh
# Times five heavy jobs, and prints a checksum of each report so that two builds can be compared.
# Run it from the project's top: bench/run.sh tmp/main
set -eu
program=$1
mkdir -p tmp
awk -v stations=201 -v waterlines=41 -f bench/hull.awk > tmp/fine.hull
awk -v stations=1001 -v waterlines=201 -f bench/hull.awk > tmp/survey.hull

cat > tmp/subtractions.calc <<'END'
r = 1000000.1
for i in 1..1000000 { r = r - 0.1  r = r - (i + 0.23 - i) }
show r
END

cat > tmp/cells.calc <<'END'
input beam
table t[500000]
for i in 1..500000 { t[i] = beam + i * 1e-7 - beam }
r = sum(i in 1..500000: t[i])
show r
END

job() {
  echo "$*"
  env time -f '  %e s, %M KB' "$program" "$@" | cksum | sed 's/^/  report /'
}

job trace bench/hydrostatics.calc --hull tmp/fine.hull
job trace tmp/subtractions.calc
job trace tmp/cells.calc
job improve bench/hydrostatics.calc
job improve examples/stability.calc --hull tmp/survey.hull
