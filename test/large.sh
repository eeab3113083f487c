#!/bin/sh
# Checks a file far larger than a real site's, with every child above its parent. A check that
# compared every pair of rows wouldn't finish.
set -eu
. "$(dirname "$0")/writer.sh"
boreholes=${BOREHOLES:-2000}

cat > dictionary <<'END'
group LOCA
  key LOCA_ID
  show LOCA_FDEP Depth
group SAMP
  parent LOCA
  key LOCA_ID SAMP_TOP
  show SAMP_TOP Top
group LNMC
  parent SAMP
  key LOCA_ID SAMP_TOP
END

functions='
  function samples(more,    hole, top) {
    for (hole = 1; hole <= size; hole++)
      for (top = 0; top < 50; top++) line("DATA|BH" hole "|" top ".50" more)
  }'

write_ags "$boreholes" '
  header("LNMC", "LOCA_ID|SAMP_TOP|LNMC_MC", "|m|%", "ID|2DP|2SF")
  line("DATA|BH1|50.50|9.0")
  samples("|9.0")
  header("SAMP", "LOCA_ID|SAMP_TOP", "|m", "ID|2DP")
  samples("")
  line("DATA|BH1|0.50")
  header("LOCA", "LOCA_ID|LOCA_FDEP", "|m", "ID|2DP")
  for (hole = 1; hole <= size; hole++) line("DATA|BH" hole "|50.00")' "$functions" > large.ags

code=0
"$PROGRAM" -d dictionary large.ags > report || code=$?
test "$code" = 1

# One orphan, and the two rows of one duplicate.
test "$(tail -n 1 report)" = "3 faults found."
grep -q '^  line 5: no parent' report
test "$(grep -c '^!' report)" = 2
test "$(grep -c '^Borehole ' report)" = "$boreholes"
test "$(grep -c '\.50 m' report)" = "$((boreholes * 50 + 1))"

# BH1's orphan is now there 1,000 times, and each copy is a duplicate too.
awk 'NR == 5 { for (i = 1; i < 1000; i++) print } { print }' large.ags > repeated.ags

# Takes an ID, the number of faults that are listed, and the number of samples.
expect_borehole() {
  code=0
  "$PROGRAM" -d dictionary -b "$1" repeated.ags > report || code=$?
  test "$code" = 1
  test "$(tail -n 1 report)" = "2,002 faults found, $2 listed."
  test "$(grep -c '^  line ' report)" = "$(echo "$2" | tr -d ,)"
  test "$(grep '^Borehole ' report)" = "Borehole $1"
  test "$(grep -c '\.50 m' report)" = "$3"
}

expect_borehole BH1 2,002 51
expect_borehole BH10 0 50
