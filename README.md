# agscheck

Checks an AGS 4.1 ground investigation file before it goes to a client. It reports faults in syntax,
keys, parent links and declared precision by line, and then lists each borehole's depth, soil layers
and samples.

    stet build
    tmp/main --dictionary examples/site.dict examples/faulty.ags

That prints:

```
Faults
  line 11: GEOL_BASE "4.2" isn't a number with 2 decimal places
  line 13: no parent: no LOCA row has LOCA_ID "BH7"
  line 19: duplicate of line 21: both have LOCA_ID "BH1", SAMP_TOP "1.00", SAMP_REF "1", SAMP_TYPE "U", SAMP_ID ""
  line 21: duplicate of line 19: both have LOCA_ID "BH1", SAMP_TOP "1.00", SAMP_REF "1", SAMP_TYPE "U", SAMP_ID ""

Borehole BH1
  Location
    Line  Depth    Ground level  Type
       5  12.00 m  23.40 m       CP
  Soil layers
    Line  Top     Base     Description
!     11  0.00 m  4.2 m    Firm CLAY    FAULTY
      12  4.20 m  12.00 m  Weak CHALK
  Samples
    Line  Top     Reference  Type
!     19  1.00 m  1          U     FAULTY
      20  1.00 m  2          D
!     21  1.00 m  1          U     FAULTY

Rows that match no borehole
  Soil layers
    Line  Top     Base    Description
!     13  0.00 m  0.30 m  TOPSOIL      FAULTY

Not checked: the standard dictionary, pick lists, record links and file attachments.
4 faults found.
```

A row that starts with `!` has a fault, on its own line or in its group's header. In a cell, `-` is
an empty value, and `?` is one that the row or its group doesn't have. The exit code is 0 if there
are no faults, 1 if there are, 2 if the arguments, the dictionary or the file couldn't be read, and 3
if the report couldn't be written.

## The dictionary
It needs an entry for LOCA, which holds the boreholes, and for every other group in the file.
[examples/site.dict](examples/site.dict) is one to start from. `#` begins a comment.

    group LOCA
      key LOCA_ID
      show LOCA_FDEP Depth

    group GEOL
      parent LOCA
      key LOCA_ID GEOL_TOP GEOL_BASE
      title Soil layers
      show GEOL_TOP Top
      show GEOL_DESC Description

| Setting | Meaning |
|-|-|
| `key` | The headings that identify a row. Every group needs this. |
| `parent` | The group in which each row needs a match, under all the headings of that group's key. Give LOCA none, since its rows don't name their project. |
| `show` | A column for the summary, and optionally its label. Rows are sorted by the number in the first. |
| `title` | The group's title in the summary. |

## What it checks
- **Syntax:** ASCII, CR LF, quotes and commas, the order of GROUP, HEADING, UNIT, TYPE and DATA
  lines, the number of fields, and the form of names.
- **Keys and parents,** compared as written, in any order of rows, columns and groups.
- **Data types:** nDP, nSF, nSCI, U, DT, T, DMS and YN. MC only has to be a number. X, XN, ID, PA,
  PT, PU and RL take any text, and any value may be empty. `0.0120` is 3SF and 4DP, `5` isn't 2SF,
  and `1200` passes as 2SF, 3SF or 4SF.

**Left out:** the standard AGS dictionary and file attachments. So it doesn't check which groups and
fields are required, the order of headings, pick lists (ABBR, UNIT and TYPE), record links or the
FILE folder, and a file that passes here may still fail a client's full check.

The whole file is held in memory. One of 4 million rows (115 MB) took 6 seconds and 1.4 GB.

## What's proved
- Given a group's rows and key, a row gets a duplicate fault exactly when another row matches it in
  every key field.
- Given a group's rows and its parent's, a row that has all the parent's key fields gets an orphan
  fault exactly when no one parent row matches it in all of them.
- The checks for nDP and nSF accept exactly the numbers that are written with that precision.
  Zero counts as having any number of significant figures.
- The cells for a row of the summary start with `!` exactly when a fault was found on its line or one
  of its header's.
- No index or lookup in the program's own code can fail on any input, apart from two lookups that are
  checked at run time.

The rest is only tested: reading lines, groups and the dictionary, giving each check the right rows,
key and type, the other data types, placing rows under their boreholes, and printing. The tests
compare whole reports with a simple model's, and run damaged and random files.
