#!/bin/sh
# Tests many lifters at once, and how long the slowest take.
. "$(dirname "$0")/helpers.sh"

# There's no limit on how many are compared, so try a whole club, and again with the longest loop.
echo "$header" > club.csv
for n in $(seq 200); do
  echo "Lifter $n,42,$((35 + n % 20)),50,25,70,$n,$((20 + n % 30)),145,135"
done >> club.csv
expect_exit 0 "$PROGRAM" club.csv --out club.svg
[ "$(grep -c "class='stage'" club.svg)" = 200 ]
sed '1s/$/,down_s/; 2,$s/$/,10/' club.csv > slow.csv
expect_exit 0 "$PROGRAM" slow.csv --out slow.svg
[ "$(grep -c '>10 s down<' slow.svg)" = 200 ]

# Twenty lifters with a goal take under ten seconds. These are the slowest kinds that were found: one
# for whom most changes work, and one for whom every freer knee looks as if it would.
for row in 45,48,53,22,95,177,19,180,180,8,front:45 60,46.9282,20,24,80,100,35,100,180,0,high:5; do
  echo "$header,heel_mm,bar_position" > twenty.csv
  for n in $(seq 20); do echo "Lifter $n,${row%:*}"; done >> twenty.csv
  expect_exit 0 timeout 10 "$PROGRAM" twenty.csv --goal "${row#*:}" --out twenty.svg
  [ "$(grep -c 'misses the goal' out)" = 20 ]
done
