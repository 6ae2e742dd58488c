#!/bin/sh
# Tests the output and exit codes of the built program, $PROGRAM. It runs in an empty folder.
set -eu

# Runs a command, saves what it prints in the files out and err, and checks its exit code.
expect_exit() {
  expected_code=$1
  shift
  code=0
  "$@" > out 2> err || code=$?
  if [ "$code" != "$expected_code" ]; then
    echo "$*: expected exit code $expected_code, but got $code: $(cat err)"
    exit 1
  fi
}

expect_text() {
  grep -qF -- "$2" "$1" || { echo "expected '$2' in $1, but got: $(cat "$1")"; exit 1; }
}

expect_exit 0 "$PROGRAM" -w 10 -k 18 --step 0.01 -f 999.9
expect_text out 'Fine gold     23.9976k     999.9                7.51'

expect_exit 1 "$PROGRAM" -w 10 -k 24 --step 0.01 -f 999.9
expect_text err 'the fine gold is only 23.9976k'

expect_exit 2 "$PROGRAM" -w 10 -k 25 --step 0.01 -f 999.9
expect_text err 'expected a karat'

expect_exit 0 "$PROGRAM" --help
expect_text out usage

if [ -w /dev/full ]; then
  expect_exit 3 sh -c '"$PROGRAM" -w 10 -k 18 --step 0.01 -f 999.9 > /dev/full'
  expect_text err 'the recipe is incomplete'
fi

# The largest weights on the finest scale, with as many lots as fit easily on a command line.
lots=$(yes -- -s1000000000000@12k | head -n 20000)
expect_exit 0 "$PROGRAM" -w 1000000000000 -k 18 --step 0.000001 -f 24k $lots
[ "$(grep -c ' 500000000000\.000000$' out)" = 2 ]
expect_text out 'Purity: 18k (750 fine), exactly the target'

# Rounding the largest weight up to a step nearly doubles it.
expect_exit 0 "$PROGRAM" -w 1000000000000 -k 18 --step 999999999999.999999 -f 24k
expect_text out 'Weight: 1999999999999.999998,'

# As many pieces as lots, which make exactly a trillion once they're brought up.
pieces=$(yes -- --piece=25000000@12k | head -n 20000)
expect_exit 0 "$PROGRAM" -k 18 --step 0.000001 -f 24k $pieces $lots
[ "$(grep -c '^Piece .* 25000000\.000000$' out)" = 20000 ]
expect_text out 'Weight: 1000000000000.000000'
expect_text out 'Purity: 18k (750 fine), exactly the target'

sed '$s/$/; stamp it 750/' out > stamped
expect_exit 0 "$PROGRAM" -k 18 --step 0.000001 -f 24k $pieces $lots --stamp
cmp out stamped

expect_exit 1 "$PROGRAM" -k 18 --step 0.000001 -f 24k $pieces --piece 0.000001@18k $lots
expect_text err 'over a trillion'

# The heaviest pieces, with the most gold, at the lowest karat.
pieces=$(yes -- --piece=1000000000000@24k | head -n 20000)
expect_exit 1 "$PROGRAM" -k 0.000001k --step 0.000001 -f 24k $pieces
expect_text err 'over a trillion'
expect_exit 1 "$PROGRAM" -k 0.000001k --step 0.000001 -f 24k --piece 1000000000000@24k
expect_text err 'over a trillion'
