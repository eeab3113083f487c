#!/bin/sh
# Checks a file far larger than a real site's, with every child above its parent. A check that
# compared every pair of rows wouldn't finish.
set -eu
boreholes=${BOREHOLES:-2000}

cat > dictionary <<'END'
group LOCA
  key LOCA_ID
  show LOCA_FDEP Depth
group SAMP
  parent LOCA
  key LOCA_ID SAMP_TOP
  show SAMP_TOP Top
group LNMC
  parent SAMP
  key LOCA_ID SAMP_TOP
END

awk -v boreholes="$boreholes" '
  function line(fields) { gsub(/\|/, "\",\"", fields); printf "\"%s\"\r\n", fields }
  function header(name, headings, units, types) {
    line("GROUP|" name); line("HEADING|" headings); line("UNIT|" units); line("TYPE|" types)
  }
  function samples(more,    hole, top) {
    for (hole = 1; hole <= boreholes; hole++)
      for (top = 0; top < 50; top++) line("DATA|BH" hole "|" top ".50" more)
  }
  BEGIN {
    header("LNMC", "LOCA_ID|SAMP_TOP|LNMC_MC", "|m|%", "ID|2DP|2SF")
    line("DATA|BH1|50.50|9.0")
    samples("|9.0")
    header("SAMP", "LOCA_ID|SAMP_TOP", "|m", "ID|2DP")
    samples("")
    line("DATA|BH1|0.50")
    header("LOCA", "LOCA_ID|LOCA_FDEP", "|m", "ID|2DP")
    for (hole = 1; hole <= boreholes; hole++) line("DATA|BH" hole "|50.00")
  }' > large.ags

code=0
"$PROGRAM" -d dictionary large.ags > report || code=$?
test "$code" = 1

# One orphan, and the two rows of one duplicate.
test "$(tail -n 1 report)" = "3 faults found."
grep -q '^  line 5: no parent' report
test "$(grep -c '^!' report)" = 2
test "$(grep -c '^Borehole ' report)" = "$boreholes"
test "$(grep -c '\.50 m' report)" = "$((boreholes * 50 + 1))"
