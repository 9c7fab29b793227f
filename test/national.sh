#!/bin/sh
# Runs each command on as much as the whole country has: 1.8 million postcodes, in 3,000 districts.
set -e

# Each district is a territory, which also has sector 3 of the next district.
# So in each of the 120 areas, district 1's sector 3 is a gap.
awk 'BEGIN {
  for (a = 0; a < 120; a++) for (d = 1; d <= 25; d++) {
    area = sprintf("%c%c", 65 + int(a / 26), 65 + a % 26)
    printf "Lockers %s%d: %s%d, %s%d 3, !%s%d 3\n", area, d, area, d, area, d + 1, area, d > "territories"
    for (s = 0; s < 4; s++) for (u = 0; u < 150; u++)
      printf "%s%d%d%c%c\n", area, d, s, 65 + int(u / 26), 65 + u % 26 > "postcodes"
  }
}'

code=0
"$PROGRAM" check territories postcodes > problems 2> summary || code=$?
test "$code" -eq 1
test "$(cat summary)" = "1,800,000 postcodes: 1,782,000 served, 0 conflicts, 18,000 gaps"
test "$(wc -l < problems)" -eq 18000

gaps=$(cut -f 2 problems | sed 's/..$//' | uniq | paste -s -d , -)
"$PROGRAM" transfer territories "$gaps" --to Mobile --new --write
"$PROGRAM" assign territories postcodes > rows
test "$(grep -c '^served' rows)" -eq 1800000
test "$(grep -c Mobile rows)" -eq 18000
