#!/bin/sh
# Tests the output and exit codes of the built program, $PROGRAM. It runs in an empty folder.
set -eu

# Runs a command, saves what it prints in the files out and err, and checks its exit code.
expect_exit() {
  expected_code=$1
  shift
  code=0
  "$@" > out 2> err || code=$?
  if [ "$code" != "$expected_code" ]; then
    echo "$*: expected exit code $expected_code, but got $code: $(cat err)"
    exit 1
  fi
}

expect_text() {
  grep -qF -- "$2" "$1" || { echo "expected '$2' in $1, but got: $(cat "$1")"; exit 1; }
}

echo 'input beam  half = beam / 2  show half' > half.calc
echo 'beam = 7' > hull
expect_exit 0 "$PROGRAM" run half.calc --hull hull
expect_text out 'half = 3.5'

expect_exit 1 "$PROGRAM" run hull
expect_text err 'line 1: the formula has no result'

expect_exit 2 "$PROGRAM" run missing
expect_text err 'no such file or folder'

expect_exit 0 "$PROGRAM" --help
expect_text out usage

# This bisection ends on the given hull. From a draught of 8, doubles are too far apart for it to.
cat > bisect.calc <<'END'
input draught
low = 0
high = 2 * draught
while high - low > 1e-15 {
  middle = (low + high) / 2
  if middle < draught { low = middle } else { high = middle }
}
layer = (low + 1e-9) - low
show layer
END
echo 'draught = 7.9' > hull
expect_exit 0 timeout 30 "$PROGRAM" improve bisect.calc --hull hull --hulls 8
expect_text out 'layer = 1e-9'

# A hull isn't left out for taking a few million operations, however quick the first one was.
cat > uneven.calc <<'END'
input draught
total = 0
if draught > 7.9 { for i in 1..1500000 { total = total + i / 2 } }
layer = (draught + 1e-9) - draught
show layer
END
expect_exit 0 timeout 30 "$PROGRAM" improve uneven.calc --hull hull --hulls 8 --tries 5
expect_text out 'layer, over 8 hulls'
