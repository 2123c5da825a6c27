#!/bin/sh
# Tests files with very many columns, or a very long cell.
. "$(dirname "$0")/helpers.sh"

run_plain_team

# Every ignored column is named, however many there are, and never in the animation itself.
extras=$(seq -s , -f 'extra_%g' 500)
sed "1s/\$/,$extras/; 2,\$s/\$/,$(seq -s , 500)/" team.csv > wide.csv
echo "squat: ignoring unknown columns: $extras" | sed 's/,/, /g' > warning
expect_exit 0 "$PROGRAM" wide.csv --out wide.svg
cmp wide.svg squat.svg
cmp out report
cmp err warning
expect_exit 0 "$PROGRAM" wide.csv --out /dev/stdout
cmp out squat.svg
cat warning report | cmp - err
expect_exit 0 "$PROGRAM" wide.csv --out /dev/stderr
cmp err squat.svg
cat warning report | cmp - out

# A note may be of any length.
{ sed '1s/$/,notes/; 2s/$/,/; 3d' team.csv; printf '%s,' "$(tail -n 1 team.csv)"; seq -s ' ' 500000; } > noted.csv
expect_exit 0 "$PROGRAM" noted.csv --out noted.svg
cmp out report
