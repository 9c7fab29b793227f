#!/bin/sh
# Moving thousands of places takes about as long as moving one, in a file that spells out 624,000
# postcodes.
set -eu

awk 'BEGIN {
  for (a = 0; a < 120; a++) {
    area = sprintf("%c%c", 65 + int(a / 26), 65 + a % 26)
    print area > "areas"
    for (d = 1; d <= 25; d++) {
      district = area d
      print district > "districts"
      print district " 0" > "sectors"
      print district " 0AA" > "postcodes"
      printf "Lockers %s: %s 0AA-HZ\n", district, district > "territories"
    }
  }
}'
echo "Rest: $(paste -s -d , areas)" >> territories

start=$(date +%s)
"$PROGRAM" transfer territories AA1 --to Rest > moved 2> summary
cpu_seconds=$((4 * ($(date +%s) - start + 1)))

# Moves the places in the file $1, and expects each of the 3,000 givers' lines to end in $2.
expect_quick() {
  (
    ulimit -t "$cpu_seconds"
    "$PROGRAM" transfer territories "$(paste -s -d , "$1")" --to Rest > moved 2> summary
  ) || { echo "moving the $1 failed, or took over $cpu_seconds s"; exit 1; }
  test "$(grep -c "^Lockers.*$2\$" moved)" -eq 3000
}

expect_quick areas ':'
expect_quick districts ':'
expect_quick sectors ':'
expect_quick postcodes ' 0AB-HZ'

# Dropping all 3,000 givers' lines is as quick.
(
  ulimit -t "$cpu_seconds"
  "$PROGRAM" transfer territories "$(paste -s -d , areas)" --to Rest --drop-empty --write 2> summary
) || { echo "dropping the lines failed, or took over $cpu_seconds s"; exit 1; }
test "$(cut -d : -f 1 territories)" = Rest
test "$(tail -n 1 summary)" = "removed: $(sed 's/^/Lockers /' districts | paste -s -d , - | sed 's/,/, /g')"
