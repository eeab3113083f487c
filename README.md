# agscheck

Checks an AGS 4.1 ground investigation file before it goes to a client. It reports faults in syntax,
keys, parent links and declared precision by line, and then lists each borehole's depth, soil layers
and samples.

    stet build
    tmp/main --dictionary examples/site.dict examples/faulty.ags

That prints:

```
Faults
  line 11: GEOL_BASE "4.2" isn't a number with 2 decimal places
  line 13: no parent: no LOCA row has LOCA_ID "BH7"
  line 19: duplicate of line 21: both have LOCA_ID "BH1", SAMP_TOP "1.00", SAMP_REF "1", SAMP_TYPE "U", SAMP_ID ""
  line 21: duplicate of line 19: both have LOCA_ID "BH1", SAMP_TOP "1.00", SAMP_REF "1", SAMP_TYPE "U", SAMP_ID ""

Borehole BH1
  Location
    Line  Depth    Ground level  Type
       5  12.00 m  23.40 m       CP
  Soil layers
    Line  Top     Base     Description
!     11  0.00 m  4.2 m    Firm CLAY    FAULTY
      12  4.20 m  12.00 m  Weak CHALK
  Samples
    Line  Top     Reference  Type
!     19  1.00 m  1          U     FAULTY
      20  1.00 m  2          D
!     21  1.00 m  1          U     FAULTY

Rows that match no borehole
  Soil layers
    Line  Top     Base    Description
!     13  0.00 m  0.30 m  TOPSOIL      FAULTY

Not checked: the standard dictionary, pick lists, record links and file attachments.
4 faults found.
```

A row that starts with `!` has a fault, on its own line or in its group's header. In a cell, `-` is
an empty value, and `?` is one that the row or its group doesn't have. The exit code is 0 if there
are no faults, 1 if there are, 2 if the arguments, the dictionary or the file couldn't be read, and 3
if the report couldn't be written.

A row is *left out* if it has no GROUP line, or the dictionary doesn't name its group. The program
doesn't guess which group was meant. If any row is left out, each `none` in the summary becomes
`none found (see "Rows in no known group")`, and the summary ends with a line for each group that has
such rows, in the file's order. A name that's used twice gets two lines.

```
Rows in no known group
! 2 rows on lines 12 to 13
! 1 row on line 19
```

## The dictionary
It needs an entry for LOCA, which holds the boreholes, and for every other group in the file.
[examples/site.dict](examples/site.dict) is one to start from. `#` begins a comment.

    group LOCA
      key LOCA_ID
      show LOCA_FDEP Depth

    group GEOL
      parent LOCA
      key LOCA_ID GEOL_TOP GEOL_BASE
      title Soil layers
      show GEOL_TOP Top
      show GEOL_DESC Description

| Setting | Meaning |
|-|-|
| `key` | The headings that identify a row. Every group needs this. |
| `parent` | The group in which each row needs a match, under all the headings of that group's key. Under LOCA, `parent PROJ` is the same as no parent, whether or not the dictionary or the file has PROJ, since boreholes don't name their project. |
| `show` | A column for the summary, and optionally its label. Rows are sorted by the number in the first. The group has to be LOCA, or descend from it. |
| `title` | The group's title in the summary. |

## What it checks
- **Syntax:** ASCII, CR LF, quotes and commas, the order of GROUP, HEADING, UNIT, TYPE and DATA
  lines, the number of fields, and the length and characters of names.
- **Keys and parents,** compared as written, in any order of rows, columns and groups.
- **Data types:** nDP, nSF, nSCI, U, DT, T, DMS and YN. MC only has to be a number. X, XN, ID, PA,
  PT, PU and RL take any text, and any value may be empty. `0.0120` is 3SF and 4DP, `5` isn't 2SF,
  and `1200` passes as 2SF, 3SF or 4SF. `.5`, `5.` and `+5` are numbers only under U and MC.

**Left out:** the standard AGS dictionary and file attachments. So it doesn't check which groups and
fields are required, the order of headings or their prefixes, pick lists (ABBR, UNIT and TYPE),
record links or the FILE folder, and a file that passes here may still fail a client's full check.

The whole file is held in memory. One of 4 million rows (115 MB) took 6 seconds and 1.4 GB. The
report is held too, and one very long value can widen every row of its table.

## What's proved
These hold for any file and any dictionary that's accepted. The proofs start from the file's lines
as they're split into fields, and from the dictionary as it's read.

- **A row with no fault is sound.** If neither its line nor its header has a fault, it has a value
  for each column, and each value fits its column's type. It has all its key fields, and no other
  row of its group matches it in all of them. If its group has a parent, one of that parent's rows
  matches it on the parent's whole key. PROJ never counts as LOCA's parent.
- **A file that passes has no stray rows.** If it has no faults, each row of a summarized group
  matches one of its boreholes.
- **No group descends from itself,** so rows can't vouch for each other as parents.
- **No false alarms.** Syntax aside, a line has a fault exactly when its row has a
  value that doesn't fit, is a duplicate by its group's own key or has no such parent row, or when
  it starts a group that lacks a key's heading or isn't in the dictionary.
- **Precision.** A column has the type that its code on the TYPE line declares. nDP, nSF and nSCI
  accept exactly the numbers that are written with that precision, with no leading `+`, and with
  digits on both sides of any point. U and MC accept exactly an optional sign, then one or more
  digits with at most one point before, among or after them, then an optional exponent. Zero counts
  as having any number of significant figures, and an empty value fits every type.
- **No row of a group is lost.** Each DATA line becomes one row, with that line's values. The
  summary lists each row of a summarized group once, under the borehole that it matches, or else
  among the rows that match none.
- **Each row that's left out is counted once** under "Rows in no known group", and no row of a group
  that the dictionary names is. A group with no rows under a borehole reads a plain `none` exactly
  when no row was left out.
- **A listed row is marked `!`** exactly when one of the printed faults is on its line or in its
  header.
- **Every fault that's found is printed,** and counted in the last line. Once a file has been
  checked, the exit code is 0 if it has no faults and 1 if it has any, unless it's 3, for lost
  output. A file that wasn't checked never gets 0, except with `--help`.
- **No input crashes the program,** short of running out of memory, or makes the checks or the
  report loop forever.

Where the proofs stop, these are only tested:
- Opening the files that the command names, reading the dictionary's text, and splitting the file
  into lines and fields. That a sound dictionary is accepted, and keeps every link but LOCA's to
  PROJ, is only tested too.
- That each mistake in syntax is reported, and that sound syntax never is. The proofs only show that
  a row which can't be checked has a fault.
- Which dates, times and angles are valid. The proofs only show that DT, T and DMS get those checks.
- The text that's printed for each fault, including its line number, and the order of faults and
  of rows.
- That the rows left out get one line for each group, in the file's order, with the right line
  numbers.
- The text of the summary's headings and values, and its alignment, which a library does.

No rule is left to a check at run time. The tests compare whole reports with two plain models. One
of them draws the dictionary, the columns, their types and damage to the lines at random. Other
tests compare each unmarked row of a damaged file with that file's bytes, and run random files, and
large ones of several shapes.
