#!/bin/sh
# Checks faulty files of a few megabytes in odd shapes. Each takes about a second if the work grows
# in step with the file, and minutes if it grows with the square.
set -eu
. "$(dirname "$0")/writer.sh"
size=200000

printf 'group LOCA\nkey LOCA_ID\nshow LOCA_FDEP\n' > dictionary

functions='
  function group(name) { header(name, "LOCA_ID", "", "ID") }
  function wide(start, field, end,    at) {
    printf "\"%s\"", start
    for (at = 0; at < size; at++) printf ",\"" field "\"", at
    printf ",\"%s\"\r\n", end
  }'

# Takes the shape's name, its number of marked lines, and awk statements that write it.
expect_report() {
  write_ags "$size" "$3" "$functions" > shape.ags

  code=0
  timeout 30 "$PROGRAM" -d dictionary shape.ags > report || code=$?
  if [ "$code" != 1 ] || [ "$(grep -c '^!' report)" != "$2" ]; then
    echo "$1: exit code $code (124 is too slow), with $(grep -c '^!' report) marked lines"
    exit 1
  fi
}

expect_report "short rows under many headings" "$size" '
  line("GROUP|LOCA"); wide("HEADING", "H%d", "LOCA_ID")
  wide("UNIT", "", ""); wide("TYPE", "X", "X")
  for (i = 0; i < size; i++) line("DATA|BH1")'

expect_report "many headings, with the key first and no column to show" "$size" '
  line("GROUP|LOCA"); wide("HEADING\",\"LOCA_ID", "H%d", "H")
  for (i = 0; i < size; i++) line("DATA|BH1")'

expect_report "one key on every row" "$size" '
  group("LOCA"); for (i = 0; i < size; i++) line("DATA|BH1")'

expect_report "a header line after every row" "$size" '
  group("LOCA"); for (i = 0; i < size; i++) { line("DATA|BH" i); line("UNIT|") }'

expect_report "one group over and over" "$((size - 1))" '
  for (i = 0; i < size; i++) { group("LOCA"); line("DATA|BH" i) }'

expect_report "many unknown groups" "$size" '
  for (i = 0; i < size; i++) { group("G" i); line("DATA|BH1") }'

expect_report "two unknown groups by turns" "$size" '
  for (i = 0; i < size; i++) { group("G" i % 2); line("DATA|BH1") }'

expect_report "one line of stray quotes" 1 '
  group("LOCA"); wide("DATA", "6\" casing %d", "")'

expect_report "UTF-8 and a stray byte on every row" "$size" '
  group("LOCA"); for (i = 0; i < size; i++) line("DATA|BH\303\205" i "\260")'
