# agscheck

Checks an AGS 4.1 ground investigation file, and reports its faults by line.
