#!/bin/sh
# Sends the animation to files, pipes and the standard streams.
. "$(dirname "$0")/helpers.sh"

run_plain_team

# Wherever the animation goes, it and the report each arrive whole, once, and with nothing added.
# The arguments are the output's name, and the files where the two should end up.
expect_apart() {
  cmp "$2" squat.svg && cmp "$3" report || { echo "with --out $1"; exit 1; }
}

ln -s /dev/stdout link
for name in /dev/stdout /dev/fd/1 link; do
  expect_exit 0 "$PROGRAM" team.csv --out $name
  expect_apart $name out err
  "$PROGRAM" team.csv --out $name 2> err | cat > piped
  expect_apart $name piped err
done

expect_exit 0 "$PROGRAM" team.csv --out out
expect_apart out out err
expect_exit 0 "$PROGRAM" team.csv --out /dev/stderr
expect_apart /dev/stderr err out
"$PROGRAM" team.csv --out /dev/fd/3 3>&1 > out | cat > piped
expect_apart /dev/fd/3 piped out
expect_exit 0 "$PROGRAM" team.csv --out plain.svg
expect_apart plain.svg plain.svg out
[ ! -s err ]
