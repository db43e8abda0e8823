#!/bin/sh
# Tests the output and exit codes of the built program, $PROGRAM. It runs in an empty folder.
set -eu

# Runs a command, saves what it prints in the files out and err, and checks its exit code.
expect_exit() {
  expected_code=$1
  shift
  code=0
  "$@" > out 2> err || code=$?
  if [ "$code" != "$expected_code" ]; then
    echo "$*: expected exit code $expected_code, but got $code: $(cat err)"
    exit 1
  fi
}

expect_text() {
  grep -qF -- "$2" "$1" || { echo "expected '$2' in $1, but got: $(cat "$1")"; exit 1; }
}

expect_exit 1 "$PROGRAM" count
expect_text err 'taps init'

expect_exit 0 "$PROGRAM" init
expect_exit 0 "$PROGRAM" count
expect_text out 'in all'

expect_exit 0 "$PROGRAM" --help
expect_text out usage
expect_text out undo

# A rules.txt may be a link within its folder, but not out of it, or to nothing.
expect_exit 0 "$PROGRAM" init --folder studio
echo 'starts | 1/7' | tee outside.txt > studio/inside.txt
cd studio
ln -s inside.txt rules.txt
expect_exit 1 "$PROGRAM" deal
expect_text err 'fewer rules in rules.txt'

for target in ../outside.txt missing.txt rules.txt; do
  rm rules.txt
  ln -s "$target" rules.txt
  expect_exit 1 "$PROGRAM" deal
  expect_text err "rules.txt can't be read"
  [ ! -s out ]
  [ ! -e practiced.json ]
  expect_exit 0 "$PROGRAM" count --no-rules
done
