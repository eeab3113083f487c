# agscheck

agscheck checks an AGS 4.1 ground investigation file before a geotechnical engineer passes it to a
client. It reports each fault in syntax, keys, parent links, declared precision and depths by its
line. Then it summarizes each borehole's depth, soil layers and samples, and marks the faulty rows.

An AGS file holds tables, which are called *groups*. Each has a *header* of GROUP, HEADING, UNIT and
TYPE lines, and then a DATA line for each row. The group LOCA has a row for each borehole.

## Checking a file
Build the program, and then give it a dictionary and a file. The dictionary describes the file's
groups, and the next section says how to write one. Run these from the project's top folder:

    stet build
    tmp/main --dictionary examples/site.dict examples/faulty.ags

The second command prints this report:

```
Faults
  line 11: GEOL_BASE "4.2" isn't a number with 2 decimal places
  line 13: no parent: no LOCA row has LOCA_ID "BH7"
  line 19: duplicate of line 21: both have LOCA_ID "BH1", SAMP_TOP "1.00", SAMP_REF "1", SAMP_TYPE "U", SAMP_ID ""
  line 21: duplicate of line 19: both have LOCA_ID "BH1", SAMP_TOP "1.00", SAMP_REF "1", SAMP_TYPE "U", SAMP_ID ""

Borehole BH1
  Location
    Line  Depth    Ground level  Type
       5  12.00 m  23.40 m       CP
  Soil layers
    Line  Top     Base     Description
!     11  0.00 m  4.2 m    Firm CLAY    FAULTY
      12  4.20 m  12.00 m  Weak CHALK
  Samples
    Line  Top     Reference  Type
!     19  1.00 m  1          U     FAULTY
      20  1.00 m  2          D
!     21  1.00 m  1          U     FAULTY

Rows that match no borehole
  Soil layers
    Line  Top     Base    Description
!     13  0.00 m  0.30 m  TOPSOIL      FAULTY

Not checked: the standard dictionary, pick lists, record links and file attachments.
4 faults found.
```

A row that starts with `!` has a fault, on its own line or in its group's header. In a cell, `-` is
an empty value, and `?` is one that the row or its group doesn't have. For a file with no faults,
try [examples/clean.ags](examples/clean.ags).

| Exit code | Meaning |
|-|-|
| 0 | The file has no faults. |
| 1 | The file has faults. |
| 2 | The arguments, the dictionary or the file couldn't be read, or `--borehole` was refused. |
| 3 | The report couldn't be written. |

## The dictionary
The dictionary is a text file that gives each group's key, its parent and the columns to summarize.
It needs an entry for LOCA, and a group of the file that has no entry is a fault. A comment begins
with `#`. You can start from [examples/site.dict](examples/site.dict), whose entries look like
these:

    group LOCA
      key LOCA_ID
      depth LOCA_FDEP
      show LOCA_FDEP Depth

    group GEOL
      parent LOCA
      key LOCA_ID GEOL_TOP GEOL_BASE
      layers GEOL_TOP GEOL_BASE
      title Soil layers
      show GEOL_TOP Top
      show GEOL_DESC Description

| Setting | Meaning |
|-|-|
| `key` | The headings that identify a row. Every group needs this. |
| `parent` | The group in which each row needs a match, under all the headings of that group's key. Under LOCA, `parent PROJ` is the same as no parent, whether or not the dictionary or the file has PROJ, since boreholes don't name their project. |
| `show` | A column for the summary, and optionally its label. Rows are sorted by the number in the first. The group has to be LOCA, or descend from it. |
| `title` | The group's title in the summary. |
| `depth` | Under LOCA only, the column that says where the borehole ends. |
| `extent` | The columns of a row's top and, optionally, its base, as in `extent SAMP_TOP SAMP_BASE` or `extent SPEC_DPTH`. |
| `layers` | The columns of the top and the base, for rows that must also fill their borehole. |

A group may have one of the last three. `extent` and `layers` suit any group but LOCA that could be
shown.

## What it checks
**Syntax.** The file has to be ASCII, with CR LF line endings and quoted, comma-separated fields.
Each group needs its GROUP, HEADING, UNIT, TYPE and DATA lines in that order, with the right number
of fields, and with names of the right length and characters. The file has to have a LOCA group.

**Keys and parents.** Rows are duplicates if all their key fields match, and then each of them has a
fault. A child row has to match a row of its parent on that parent's whole key. The order of rows,
columns and groups makes no difference. Keys are compared as written, with case and spaces, so `1.0`
and `1.00` differ. A key field may be empty or have a space inside it, but may not begin or end with
one.

**Data types.** Values are checked under nDP, nSF, nSCI, U, DT, T, DMS and YN, and one under MC only
has to be a number. X, XN, ID, PA, PT, PU and RL take any text, and any value may be empty. Numbers
are judged as written, so `0.0120` is 3SF and 4DP, `5` isn't 2SF, and `1200` passes as 2SF, 3SF or
4SF. `.5`, `5.` and `+5` are numbers only under U and MC.

**Depths.** These are checked in the groups that have a depth setting. They compare by exact value,
so `4.2` meets `4.20`. Each of these is a fault:

1. A named column is missing, or isn't in `m`. An extent's base column may be missing.
2. A depth isn't digits with at most one point. It may be empty, except under `layers`.
3. A base is above its top.
4. A depth is below its borehole's end. That's known only if exactly one LOCA row matches, and
   gives a depth.
5. A depth is outside the top and base of its parent row, if exactly one matches.
6. A layer overlaps another of its borehole and group. The fault names the first, by top, base and
   then line.
7. A borehole's layers leave a gap. The fault is on the layer below the gap, or on the LOCA row if
   they stop short of the end. A borehole with no layers has no gap.

A row is *set aside* if it has the wrong width, or if it or its header breaks one of the first
three rules. Later rules don't judge it or compare anything with it, and no gaps are reported in
its borehole and group, so run the check again once it's mended. The last two rules skip rows that
match no borehole.

On one line, the faults of syntax and type come first, and then the spaces in key fields, in the
key's order. Duplicates and missing parents follow, and the depths come last, in the order above.

## Reporting on one borehole
With `--borehole ID`, or `-b ID`, the whole file is still checked, but the report hides what is
another borehole's.

    tmp/main --dictionary examples/site.dict --borehole BH1 examples/faulty.ags

- A row is another borehole's if the dictionary names its group, shown or not, and under LOCA's key
  heading it has a different ID, which some LOCA row has. IDs match as written, with case and
  spaces.
- "Faults" lists every fault but those on such rows. That includes the faults of the whole file, of
  every header, and of rows that name no known borehole, such as PROJ's.
- The summary has that borehole's section, and then "Rows that match no borehole" and "Rows in no
  known group" whole, since any of those rows may be its own.
- The last line counts the whole file's faults and then those listed, as in
  `4 faults found, 3 listed.` If the file has none, it's `No faults found.`
- The exit code is the whole file's, so it's 1 even if every fault is in another borehole.

If no LOCA row has the ID, or LOCA's key has more than one heading, there's no report, and the exit
code is 2. Write an ID that starts with a dash as `--borehole=-A`.

## Damaged files
A row is *ungrouped* if it has no GROUP line, or the dictionary doesn't name its group. The program
doesn't guess which group was meant. If any row is ungrouped, each `none` in the summary becomes
`none found (see "Rows in no known group")`, and the summary ends with a line for each group that
has such rows, in the file's order. A name that's used twice gets two lines.

```
Rows in no known group
! 2 rows on lines 12 to 13
! 1 row on line 19
```

A character that isn't ASCII is a fault, but it's still read. Whatever is valid UTF-8 is read as
UTF-8, and each other byte as Latin-1. So `Å` matches `Å`, however each was saved.

## Limits
**The standard AGS dictionary and file attachments aren't checked.** So the program doesn't know
which groups and fields are required, such as PROJ and TRAN. Nor does it check the order of headings
or their prefixes, pick lists (ABBR, UNIT and TYPE), record links or the FILE folder. A file that
passes here may still fail a client's full check.

**Some mistakes pass with no fault.**
- A file that's cut at the end of a line, anywhere after its first borehole, can't always be told
  from a whole one. Any later rows and groups are missing, so check the summary against what was
  drilled.
- If a borehole's end is empty, its rows may go to any depth.
- If the heading of an extent's base is misspelt, the column counts as missing, and its depths
  aren't checked.
- If a sample has no base, a test on it may be any distance below its top, down to the borehole's
  end.
- If a group's entry has no `parent` line, its rows needn't match any parent.
- A key may be empty, or be in another unit than its parent's.

**Some faults are reported in a misleading way.** The file still fails in each of these cases.
- A group that loses both its GROUP and HEADING lines is read as more of the group above. So is one
  that loses only its GROUP line, if the group above has no rows. Its rows are then listed, marked
  faulty, under that upper group. If the dictionary names the upper group they aren't ungrouped, so
  a borehole can still read a plain `none`.
- A unit that T or DT doesn't support, such as `dd/mm/yyyy`, is blamed on the values. Each one is
  said not to be in the form of its unit, and nothing says to change the unit.

**`--borehole` reports on just one ID.** Of two `-b` options, the last is used. A row whose ID is
mistyped as that of another borehole in the file counts as that one's, and is hidden.

**The whole file and its report are held in memory.**
- A file of 4 million rows (115 MB) took 6 seconds and 1.4 GB. One of 4 million layers (136 MB) took
  10 seconds and 2.3 GB with its depths checked.
- Memory also grows with the number of boreholes times the number of shown columns, even for groups
  that the file lacks. With 15 columns shown in each of 150 groups, 20,000 boreholes took over 4 GB.
- One very long value can widen every row of its table, and so swell the report.

## What's proved
The program is written in Stet, whose compiler proves claims about code for every input.
These hold for any file and any dictionary that's accepted. The proofs start from the file's lines
as they're split into fields, and from the dictionary as it's read.

- **A row with no fault is sound.** If neither its line nor its header has a fault, it has a value
  for each column, and each value fits its column's type. It has all its key fields, none of them
  begins or ends with a space, and no other row of its group matches it in all of them. If its group
  has a parent, one of that parent's rows matches it on the parent's whole key. PROJ never counts as
  LOCA's parent.
- **A file that passes has a borehole, and no stray rows.** If it has no faults, it has a LOCA row,
  and each row of a summarized group matches one of its boreholes.
- **No group descends from itself,** so rows can't vouch for each other as parents.
- **No false alarms about values, keys or parents.** Syntax and depths aside, a row has a fault
  exactly when a value doesn't fit its type, a key field begins or ends with a space, the row is a
  duplicate, or no parent row matches it. A group has one exactly when it isn't in the dictionary,
  or lacks a heading of its own key or its parent's.
- **Precision.** A column has the type that its code on the TYPE line declares. nDP, nSF and nSCI
  accept exactly the numbers that are written with that precision, with no leading `+`, and with
  digits on both sides of any point. U and MC accept exactly an optional sign, then one or more
  digits with at most one point before, among or after them, then an optional exponent. Zero counts
  as having any number of significant figures, and an empty value fits every type.
- **A file that passes has depths that fit.** If it has no faults, no row under `extent` or `layers`
  is set aside, or has a depth below its borehole's known end. If a borehole has a known end and any
  rows in a `layers` group, each depth from the surface down to that end is in exactly one of them.
  A layer includes its top, but not its base.
- **Both of two overlapping layers have a fault,** wherever they are in the file, if they're in one
  borehole and group, and neither is set aside.
- **Depths are exact.** A depth is exactly one or more digits with at most one point, and any two
  compare as their values do, however long they are.
- **The depth checks only add faults.** Every fault that another check finds is kept as it is.
- **No row of a group is lost.** Each DATA line becomes one row, with that line's values. The
  summary lists each row of a summarized group once, under the borehole that it matches, or else
  among the rows that match none. `--borehole` hides the other boreholes' sections, and nothing
  else.
- **Each ungrouped row is counted once** under "Rows in no known group", and no row of a group
  that the dictionary names is. A group with no rows under a borehole reads a plain `none` exactly
  when no row is ungrouped. A borehole can still read `none` if its only row has a damaged ID, since
  that row goes under "Rows that match no borehole".
- **A listed row is marked `!`** exactly when one of the file's faults is on its line or in its
  header, with or without `--borehole`.
- **Without `--borehole`, every fault that's found is printed,** and counted in the last line.
- **With `--borehole`, a fault is hidden exactly when it's on another borehole's row.** So every
  fault on a row with that ID is printed. They keep their text and order, and the last line counts
  the file's faults and those listed. It goes by the ID that a row has, even if that's mistyped.
- **`--borehole` is refused** exactly when LOCA's key has several headings, or no LOCA row has the
  ID. Then there's no report, and the exit code is 2.
- **A file with a fault never passes,** whichever borehole is asked for. Apart from `--help`, exit
  code 0 means that the file was checked, it has no faults, and its report was printed. A file with
  a fault gets its report and exit code 1, unless `--borehole` is refused or the report is lost.
- **No input crashes the program,** short of running out of memory, or makes the checks or the
  report loop forever.

## What's only tested
The proofs don't cover these, so they rest on the tests:
- Opening the files that the command names, reading the dictionary's text, and splitting the file
  into lines and fields.
- How bytes are read as characters, in the file and in the ID after `--borehole`. That includes the
  rule that how a value reads never depends on the bytes in another value.
- That a sound dictionary is accepted, and that `parent PROJ` under LOCA is the only link ignored.
- That each mistake in syntax is reported, and that sound syntax never is. The proofs only show that
  a row which can't be checked has a fault.
- Whether a file with no LOCA group is told `it has no LOCA group` or `it has no groups`. The proofs
  only show that just those files get that check's fault.
- That sound depths never get a fault, and that each bad one gets the right fault on the right line.
  The proofs only show that the file fails, and that overlapping layers are both faulty.
- The check against a parent's depths, gaps in a borehole with no known end, and that the surface is
  at 0 m.
- That the other checks ignore the depth settings.
- Which dates, times and angles are valid. The proofs only show that DT, T and DMS get those checks.
- The text that's printed for each fault, including its line number, and the order of faults and
  of rows.
- That the ungrouped rows get one line for each group, in the file's order, with the right line
  numbers.
- The message for a refused `--borehole`, and that exit code 3 is given only when the report
  couldn't be written.
- The text of the summary's headings and values, and its alignment, which a library does.

No rule is left to a check at run time. The tests compare whole reports with two plain models. One
of them draws the dictionary, the columns, their types and damage to the lines at random, and checks
each borehole's report too. A third model gives the exact text and order of the depth faults. Other
tests compare each unmarked row of a damaged file with that file's bytes, look for each line of its
report in some borehole's, and run random files, and large ones of several shapes.

## Working on the code
`stet test --scripts` runs the tests, and `stet prove` proves the claims. [NOTES.md](NOTES.md) has
the rules that must always hold, and the finer ones that this page doesn't give. A file goes through
the modules of src/ in this order, and `validation` runs the three middle steps:

| Step | Modules |
|-|-|
| Read the arguments and the dictionary. | `main`, `dictionary` |
| Split the file into groups, and check its syntax. | `lines`, `gathering`, `blocks`, `block_checks`, `headers` |
| Check the values, keys and parents. | `values`, `data_types`, `numbers`, `times`, `relations`, `keys` |
| Check the depths. | `depth_checks`, `extents`, `layers`, `depths` |
| Write the report. | `report`, `boreholes`, `layout`, `summary` |

The types that they share are in `groups` and `faults`. A module has its code first, and then the
terms that its claims use. Its lemmas are in the file of the same name in src/proofs/, and its tests
are beside it, in a .tests file. The tests share `helpers`, `fixtures` and `runs`. The slow models
are `model`, which checks the sites that `sites` draws, and `depth_model`. The scripts in test/ run
the built program on large files.
