#!/bin/sh
# Times three heavy jobs, and prints a checksum of each report so that two builds can be compared.
# Run it from the project's top: bench/run.sh tmp/main
set -eu
program=$1
mkdir -p tmp
awk -v stations=201 -v waterlines=41 -f bench/hull.awk > tmp/fine.hull
awk -v stations=1001 -v waterlines=201 -f bench/hull.awk > tmp/survey.hull

job() {
  echo "$*"
  env time -f '  %e s, %M KB' "$program" "$@" | cksum | sed 's/^/  report /'
}

job trace bench/hydrostatics.calc --hull tmp/fine.hull
job improve bench/hydrostatics.calc
job improve examples/stability.calc --hull tmp/survey.hull
