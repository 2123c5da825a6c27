#!/bin/sh
# Tests the output and exit codes of the built program, $PROGRAM. It runs in an empty folder.
set -eu

# Runs a command, saves what it prints in the files out and err, and checks its exit code.
expect_exit() {
  expected_code=$1
  shift
  code=0
  "$@" > out 2> err || code=$?
  if [ "$code" != "$expected_code" ]; then
    echo "$*: expected exit code $expected_code, but got $code: $(cat err)"
    exit 1
  fi
}

expect_text() {
  grep -qF -- "$2" "$1" || { echo "expected '$2' in $1, but got: $(cat "$1")"; exit 1; }
}

cat > team.csv <<'END'
name,shin_cm,thigh_cm,torso_cm,foot_cm,body_kg,bar_kg,ankle_deg,knee_deg,hip_deg
Ana,42,38,54,25,70,80,36,145,135
Ben,40,48,46,25,70,80,36,145,135
END
expect_exit 0 "$PROGRAM" team.csv
expect_text out 'Ben is limited by the ankle'
expect_text squat.svg 'limited by the ankle'
cp out report

# Wherever the animation goes, it and the report each arrive whole, once, and with nothing added.
# The arguments are the output's name, and the files where the two should end up.
expect_apart() {
  cmp "$2" squat.svg && cmp "$3" report || { echo "with --out $1"; exit 1; }
}

ln -s /dev/stdout link
for name in /dev/stdout /dev/fd/1 link; do
  expect_exit 0 "$PROGRAM" team.csv --out $name
  expect_apart $name out err
  "$PROGRAM" team.csv --out $name 2> err | cat > piped
  expect_apart $name piped err
done

expect_exit 0 "$PROGRAM" team.csv --out out
expect_apart out out err
expect_exit 0 "$PROGRAM" team.csv --out /dev/stderr
expect_apart /dev/stderr err out
"$PROGRAM" team.csv --out /dev/fd/3 3>&1 > out | cat > piped
expect_apart /dev/fd/3 piped out
expect_exit 0 "$PROGRAM" team.csv --out plain.svg
expect_apart plain.svg plain.svg out
[ ! -s err ]

# Every ignored column is named, however many there are, and never in the animation itself.
extras=$(seq -s , -f 'extra_%g' 500)
sed "1s/\$/,$extras/; 2,\$s/\$/,$(seq -s , 500)/" team.csv > wide.csv
echo "squat: ignoring unknown columns: $extras" | sed 's/,/, /g' > warning
expect_exit 0 "$PROGRAM" wide.csv --out wide.svg
cmp wide.svg squat.svg
cmp out report
cmp err warning
expect_exit 0 "$PROGRAM" wide.csv --out /dev/stdout
cmp out squat.svg
cat warning report | cmp - err
expect_exit 0 "$PROGRAM" wide.csv --out /dev/stderr
cmp err squat.svg
cat warning report | cmp - out

# A note may be of any length.
{ sed '1s/$/,notes/; 2s/$/,/; 3d' team.csv; printf '%s,' "$(tail -n 1 team.csv)"; seq -s ' ' 500000; } > noted.csv
expect_exit 0 "$PROGRAM" noted.csv --out noted.svg
cmp out report

# There's no limit on how many are compared, so try a whole club, and again with the longest loop.
head -n 1 team.csv > club.csv
for n in $(seq 200); do
  echo "Lifter $n,42,$((35 + n % 20)),50,25,70,$n,$((20 + n % 30)),145,135"
done >> club.csv
expect_exit 0 "$PROGRAM" club.csv --out club.svg
[ "$(grep -c "class='stage'" club.svg)" = 200 ]
sed '1s/$/,down_s/; 2,$s/$/,10/' club.csv > slow.csv
expect_exit 0 "$PROGRAM" slow.csv --out slow.svg
[ "$(grep -c '>10 s down<' slow.svg)" = 200 ]

# Twenty lifters with a goal take under ten seconds. These are the slowest kinds that were found: one
# for whom most changes work, and one for whom every freer knee looks as if it would.
for row in 45,48,53,22,95,177,19,180,180,8,front:45 60,46.9282,20,24,80,100,35,100,180,0,high:5; do
  echo "$(head -n 1 team.csv),heel_mm,bar_position" > twenty.csv
  for n in $(seq 20); do echo "Lifter $n,${row%:*}"; done >> twenty.csv
  expect_exit 0 timeout 10 "$PROGRAM" twenty.csv --goal "${row#*:}" --out twenty.svg
  [ "$(grep -c 'misses the goal' out)" = 20 ]
done

expect_exit 2 "$PROGRAM" missing
expect_text err 'no such file or folder'

expect_exit 0 "$PROGRAM" --help
expect_text out usage
