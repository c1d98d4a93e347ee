#!/bin/sh
# Tests the output and exit codes of the built program, $PROGRAM. It runs in an empty folder.
set -eu

# Runs a command, and checks its exit code and all that it prints on standard output.
expect() {
  expected_code=$1
  printf "$2" > expected
  shift 2
  code=0
  "$PROGRAM" "$@" > out 2> err || code=$?
  if [ "$code" != "$expected_code" ]; then
    echo "$*: expected exit code $expected_code, but got $code: $(cat err)"
    exit 1
  fi
  diff expected out
}

printf 'rule burn\ncard fireball Burn 3.\nlink fireball burn\nend\n' > first.txt
printf 'delete burn\nend\n' > refused.txt

expect 2 '' game status
expect 0 '' game init
expect 0 'committed batch 1\n' game commit first.txt
expect 1 '' game commit < refused.txt
expect 0 'rule burn\n<- card fireball\n' game neighbors burn
expect 0 'batches 1\ncards 1\nrules 1\nreferences 1\n' game status
printf 'delete fireball\nend\n' | expect 0 'committed batch 2\n' game commit

# backup.py restores a store from each of these.
printf 'junk' > game/head
expect 3 '' game status

rm game/head
expect 3 '' game status
expect 3 '' game init
