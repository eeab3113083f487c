# Writes AGS files for the scripts beside it. It has no #! line, so it isn't run as a test.

# Prints a file. Takes a number, which awk calls `size`, the awk statements that write the file, and
# optionally more functions for them to call. As in the Stet tests, "DATA|BH1|" stands for
# "DATA","BH1","".
write_ags() {
  awk -v size="$1" '
    function line(fields) { gsub(/\|/, "\",\"", fields); printf "\"%s\"\r\n", fields }
    function header(name, headings, units, types) {
      line("GROUP|" name); line("HEADING|" headings); line("UNIT|" units); line("TYPE|" types)
    }
    '"${3:-}"'
    BEGIN { '"$2"' }'
}
