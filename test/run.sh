#!/bin/sh
# Tests the output and exit codes of the built program, $PROGRAM. It runs in an empty folder.
set -eu

# Runs a command, saves what it prints in the files out and err, and checks its exit code.
expect_exit() {
  expected_code=$1
  shift
  code=0
  "$@" > out 2> err || code=$?
  if [ "$code" != "$expected_code" ]; then
    echo "$*: expected exit code $expected_code, but got $code: $(cat err)"
    exit 1
  fi
}

expect_text() {
  grep -qF -- "$2" "$1" || { echo "expected '$2' in $1, but got: $(cat "$1")"; exit 1; }
}

printf 'group LOCA\nkey LOCA_ID\n' > dictionary
printf '"GROUP",LOCA\r\n' > faulty.ags
expect_exit 1 "$PROGRAM" -d dictionary faulty.ags
expect_text out "line 1: field 2 isn't in double quotes"

expect_exit 2 "$PROGRAM" -d dictionary missing
expect_text err 'no such file or folder'

# A report that's lost mustn't look like a verdict on the file.
if [ -w /dev/full ]; then
  expect_exit 3 sh -c '"$PROGRAM" -d dictionary faulty.ags > /dev/full'
  expect_text err 'the report is incomplete'
fi

expect_exit 0 "$PROGRAM" --help
expect_text out usage
expect_text out '-b, --borehole ID'
