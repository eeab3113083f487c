#!/bin/sh
# Checks the depths of one borehole with very many rows. Each file takes about a second, and would
# take minutes if every pair of layers were compared, or a long depth were read again for each row.
set -eu
. "$(dirname "$0")/writer.sh"
size=${ROWS:-200000}

cat > dictionary <<'END'
group LOCA
  key ID
  depth BASE
group GEOL
  parent LOCA
  key ID REF
  layers TOP BASE
group LNMC
  parent GEOL
  key ID REF TOP
  extent TOP BASE
END

functions='
  function group(name) { header(name, "ID|REF|TOP|BASE", "||m|m", "X|X|U|U") }
  function row(reference, top, base) { line("DATA|BH1|" reference "|" top "|" base) }
  function borehole(end) { group("LOCA"); row("", 0, end); group("GEOL") }'

# Takes the shape's name, words that each of its faults has, their number, and awk statements that
# write it.
expect_faults() {
  write_ags "$size" "$4" "$functions" > shape.ags

  code=0
  timeout 30 "$PROGRAM" -d dictionary shape.ags > report || code=$?
  all=$(grep -c '^  line ' report || true)
  matching=$(grep -c "^  line .*$2" report || true)
  if [ "$code" != "$(($3 > 0))" ] || [ "$all" != "$3" ] || [ "$matching" != "$3" ]; then
    echo "$1: exit code $code (124 is too slow), with $all faults, of which $matching have '$2'"
    exit 1
  fi
}

expect_faults "sound layers, from the bottom up" "" 0 '
  borehole(size); for (i = size; i > 0; i--) row(i, i - 1, i)'

expect_faults "every layer the same" "overlaps" "$size" '
  borehole(1); for (i = 0; i < size; i++) row(i, 0, 1)'

expect_faults "layers that overlap in pairs" "overlaps" "$size" '
  borehole(size / 2); for (i = 0; i < size; i++) row(i, int(i / 2), int(i / 2) + 1)'

expect_faults "layers with no thickness" "gap" "$size" '
  borehole(size); for (i = 0; i < size; i++) row(i, i, i)'

expect_faults "a very long end, and a parent with that base" "" 0 '
  for (zeros = "0"; length(zeros) < size; ) zeros = zeros zeros
  end = zeros size "." zeros "1"
  borehole(end); row(1, 0, end)
  group("LNMC"); for (i = 0; i < size; i++) row(1, i, size)'
