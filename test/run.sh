#!/bin/sh
# Tests the output and exit codes of the built program, $PROGRAM. It runs in an empty folder.
set -eu
. "$(dirname "$0")/helpers.sh"

expect_refusal 'taps init' . count
expect_answer 'Wrote steps.txt' . init
expect_answer 'in all' . count

expect_answer usage . --help
expect_answer undo . --help
