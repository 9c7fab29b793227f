#!/bin/sh
# Runs each command on as much as the whole country has: 1.8 million postcodes, in 3,000 districts.
set -e

# Each district is a territory, which also has sector 3 of the next district.
# So in each of the 120 areas, district 1's sector 3 is a gap.
awk 'BEGIN {
  for (a = 0; a < 120; a++) for (d = 1; d <= 25; d++) {
    area = sprintf("%c%c", 65 + int(a / 26), 65 + a % 26)
    printf "Lockers %s%d: %s%d, %s%d 3, !%s%d 3\n", area, d, area, d, area, d + 1, area, d > "territories"
    for (s = 0; s < 4; s++) for (u = 0; u < 150; u++)
      printf "%s%d%d%c%c\n", area, d, s, 65 + int(u / 26), 65 + u % 26 > "postcodes"
  }
}'

code=0
"$PROGRAM" check territories postcodes > problems 2> summary || code=$?
test "$code" -eq 1
{
  for d in EC1 EC2 EC3 EC4; do echo "warning: $d doesn't cover ${d}A-Z"; done
  echo "1,800,000 postcodes: 1,782,000 served, 0 conflicts, 18,000 gaps"
} | diff - summary
test "$(wc -l < problems)" -eq 18000

gaps=$(cut -f 2 problems | sed 's/..$//' | uniq | paste -s -d , -)
cp territories before
"$PROGRAM" transfer --list postcodes territories "$gaps" --to Mobile --new --write 2> moved
"$PROGRAM" changes before territories postcodes > compared 2>&1
test "$(tail -n 1 compared)" = "1 change: 18,000 of 1,800,000 listed postcodes"
head -n 2 moved | diff compared -
"$PROGRAM" assign territories postcodes > rows
test "$(grep -c '^served' rows)" -eq 1800000
test "$(grep -c Mobile rows)" -eq 18000

# Every district changes hands, but for one postcode in each of four sectors. So the rows' ranges
# are made from 8 million possible postcodes.
awk '/^Lockers/ {
  d = substr($2, 1, length($2) - 1)
  printf "New %s: %s\n", d, d
  printf "Lockers %s: %s 0AA, %s 1AA, %s 2AA, %s 4AA\n", d, d, d, d, d
}' before > after
code=0
(ulimit -t 60; "$PROGRAM" changes before after - < postcodes > rows 2> summary) || code=$?
test "$code" -eq 1
test "$(cat summary)" = "6,120 changes: 1,791,000 of 1,800,000 listed postcodes"
places='AA1 0AB-ZZ, AA1 1AB-ZZ, AA1 2AB-ZZ, AA1 4AB-ZZ, AA1 5-9'
test "$(head -n 1 rows)" = "$(printf 'served\t%s\tLockers AA1\tNew AA1\t447' "$places")"
