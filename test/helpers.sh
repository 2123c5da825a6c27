# Shared by the shell scripts, which run the built program, $PROGRAM, each in an empty folder.
set -eu

header=name,shin_cm,thigh_cm,torso_cm,foot_cm,body_kg,bar_kg,ankle_deg,knee_deg,hip_deg

# Runs a command, saves what it prints in the files out and err, and checks its exit code.
expect_exit() {
  expected_code=$1
  shift
  code=0
  "$@" > out 2> err || code=$?
  if [ "$code" != "$expected_code" ]; then
    echo "$*: expected exit code $expected_code, but got $code: $(cat err)"
    exit 1
  fi
}

expect_text() {
  grep -qF -- "$2" "$1" || { echo "expected '$2' in $1, but got: $(cat "$1")"; exit 1; }
}

# Writes team.csv and runs it plainly, which leaves squat.svg and report to compare other runs with.
run_plain_team() {
  cat > team.csv <<END
$header
Ana,42,38,54,25,70,80,36,145,135
Ben,40,48,46,25,70,80,36,145,135
END
  expect_exit 0 "$PROGRAM" team.csv
  cp out report
}
