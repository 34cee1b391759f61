#!/bin/sh
# Tests the output and exit codes of the built program, $PROGRAM. It runs in an empty folder.
set -eu

# Runs a command, saves what it prints in the files out and err, and checks its exit code.
expect_exit() {
  expected_code=$1
  shift
  code=0
  "$@" > out 2> err || code=$?
  if [ "$code" != "$expected_code" ]; then
    echo "$*: expected exit code $expected_code, but got $code: $(cat err)"
    exit 1
  fi
}

expect_text() {
  grep -qF -- "$2" "$1" || { echo "expected '$2' in $1, but got: $(tail "$1")"; exit 1; }
}

scenarios=$(dirname "$0")/../scenarios

expect_exit 0 "$PROGRAM" run "$scenarios/cascade.txt"
order=$(sed -n 's/.* ms, \(.\) replaced \(.\).*/\1\2/p' out | tr '\n' ' ')
[ "$order" = "AB BC CD " ] || { echo "wrong repair order: $order"; exit 1; }

expect_exit 0 "$PROGRAM" run - --writes < "$scenarios/false-suspicion.txt"
expect_text out 'a1 suspects b1, which is in fact up'
expect_text out '100 globex, on chain B'

expect_exit 1 "$PROGRAM" run "$scenarios/stuck-ring.txt"
expect_text out 'STOPPED: no chain can authorize a repair'

expect_exit 2 "$PROGRAM" run missing
expect_text err 'no such file or folder'

# Every write to this device fails, as on a full disk.
if [ -w /dev/full ]; then
  expect_exit 3 sh -c '"$PROGRAM" run "$1" > /dev/full' sh "$scenarios/one-crash.txt"
  expect_text err 'the output is incomplete'
fi

expect_exit 0 "$PROGRAM" --help
expect_text out 'at MS crash SERVER'
expect_text out 'at MS refill CHAIN for MS'
expect_text out 'at MS cancel CHAIN'
expect_text out 'at MS cancel all'
