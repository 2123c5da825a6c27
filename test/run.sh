#!/bin/sh
# Tests a plain run of the built program, a missing file and --help.
. "$(dirname "$0")/helpers.sh"

run_plain_team
expect_text out 'Ben is limited by the ankle'
expect_text squat.svg 'limited by the ankle'

expect_exit 2 "$PROGRAM" missing
expect_text err 'no such file or folder'

expect_exit 0 "$PROGRAM" --help
expect_text out usage
