#!/bin/sh
# Tests the output and exit codes of the built program, $PROGRAM. It runs in an empty folder.
set -eu

# Runs a command, saves what it prints in the files out and err, and checks its exit code.
expect_exit() {
  expected_code=$1
  shift
  code=0
  "$@" > out 2> err || code=$?
  if [ "$code" != "$expected_code" ]; then
    echo "$*: expected exit code $expected_code, but got $code: $(cat err)"
    exit 1
  fi
}

expect_text() {
  grep -qF -- "$2" "$1" || { echo "expected '$2' in $1, but got: $(cat "$1")"; exit 1; }
}

printf 'Central: LS1-6, LS11 5-9, !LS4 2\nNorth: LS6-8\n' > leeds
printf '2 Mill St, Leeds ls115ab\n' > addresses
printf 'served\tLS11 5AB\tCentral\t2 Mill St, Leeds ls115ab\n' > expected
expect_exit 0 "$PROGRAM" assign leeds addresses
diff expected out

printf 'LS6 1AA\nLS4 2AB\n' > postcodes
expect_exit 1 "$PROGRAM" check leeds postcodes
expect_text err '2 postcodes: 0 served, 1 conflict, 1 gap'

expect_exit 0 "$PROGRAM" transfer leeds 'LS4 2, LS6' --to North --write
printf 'Central: LS1-5, LS11 5-9, !LS4 2\nNorth: LS4 2, LS6-8\n' > expected
diff expected leeds
expect_exit 0 "$PROGRAM" check leeds postcodes

expect_exit 2 "$PROGRAM" assign missing addresses
expect_text err 'no such file or folder'

expect_exit 0 "$PROGRAM" --help
expect_text out usage

# Twenty real processes save at once, and none of their transfers is lost.
printf 'Giver: LS1-21\nTaker:\n' > shared
for district in $(seq 20); do
  "$PROGRAM" transfer shared "LS$district" --to Taker --write 2> "err$district" &
done
wait
printf 'Giver: LS21\nTaker: LS1-20\n' > expected
diff expected shared

# Twenty more each remove a line at once, and the lines with no name are still called what they were.
{ seq -f 'LS%g' 20; echo Taker:; } > shared
for district in $(seq 20); do
  "$PROGRAM" transfer shared "LS$district" --to Taker --drop-empty --write 2> "err$district" &
done
wait
echo 'Taker: LS1-20' | diff - shared
for district in $(seq 20); do
  grep -q "; removed: line $district\$" "err$district" || { cat "err$district"; exit 1; }
done
