# Notes

## Open questions about the spec
None.

## Rules that must always hold
1. Two rows are called duplicates when all their key fields match, and only then.
2. But for LOCA under PROJ, a child row passes only if one parent row matches it on the parent's
   whole key. It makes no difference where in the file that parent is.
3. A number passes only if, as written, it has its column's decimal places or significant figures.
4. A row in the summary is marked if it, or its group's header, has a fault.
5. No fault, and no row of a summarized group, is missing from a report, unless it's another
   borehole's and `--borehole` hides it. No row is shown under the wrong borehole.
6. Every row of a file is in a group that the dictionary names, or is counted under "Rows in no
   known group", and never both. If any is counted there, the summary never says a plain `none`.
7. A damaged line never stops the check or crashes it, and its fault names the right line.
8. A file with a fault anywhere never passes, whichever borehole is asked for.
9. A file that passes has a borehole, and no key field that begins or ends with a space.
10. In a file that passes, a borehole's layers, if it has any, cover each depth from 0 to its known
    end exactly once, and no checked depth lies below that end.
11. Both of two overlapping layers are faulty, wherever they are in the file.
12. Depth settings never remove or change another fault.
13. How a value reads never depends on the bytes in another value.

## Other rules
### Lines and groups
- A line that doesn't end with CR LF has a fault, even if it's the last. But LF throughout is one
  fault for the whole file, as is a byte-order mark, and neither marks any row.
- A tab is allowed in a value, and is printed as U+FFFD, like any other control character.
- A misquoted line is read as well as it can be. A row of the wrong width has its keys matched, but
  its values aren't checked.
- A line of no known kind is a faulty row with no values. So stray text above the first GROUP line
  is counted under "Rows in no known group". A large count has commas, as in `1,200 rows`.
- A repeated group is a fault, and its rows are matched together with those of the first.
- A second HEADING line below a row starts a group that has lost its GROUP line. Above the first
  row it's a fault in the header, and the first HEADING line names the columns.
- Only an empty or blank file gets `it has no groups`. One with text but no GROUP line gets
  `it has no LOCA group`. A LOCA group with no rows gets neither, since it lacks a DATA line.

### Values
- Under nDP and nSF, a number may have a minus sign and leading zeros, but no exponent. So `007.50`
  is 2DP, and `1e3` is a fault.
- nSCI is such a number and an exponent. It has one digit before the point, which is 0 only in zero,
  and n digits after it.
- DT needs an ISO 8601 unit: `yyyy-mm-ddThh:mm:ss.sss`, from its year or its hour up to any later
  part. A time's unit may end with a zone, such as `Z(+hh:mm)`, and then its values need `Z` or an
  offset. T needs `hh:mm:ss`, `hh:mm` or `mm:ss`. YN takes either case.

### Keys and parents
- Only the group's own key is checked for a space at either end, even in a row of the wrong width.
  A tab there is allowed. If a key heading is repeated, its first column is the key field.
- An empty key field matches only another empty one. A row that's cut short before a key field
  matches nothing.
- A faulty row still counts as a parent, and doesn't make its children faulty or marked.

### Depths
- Each header of a repeated group needs its own depth columns in m, and only the rows under one that
  lacks them are set aside. If a UNIT line is missing or has the wrong width, no column is in m.
- A row that's set aside still counts toward "exactly one" matching LOCA row or parent row. So if
  one of two duplicates is set aside, the other gives no end and sets no limit.
- A borehole whose LOCA row is duplicated or set aside has no known end, but its layers are still
  checked for overlaps, and for gaps above the deepest base.
- A row that's cut short before its borehole's key is in no borehole, so it hides no gap.
- A layer with no thickness overlaps one that it's strictly inside, and splits a gap in two.
- A row is compared with its own parent only, even if that has no depths and the next one up does.

### The dictionary
- A dictionary that isn't UTF-8 is refused.
- A second `parent` line in an entry is refused, even if one of them is LOCA's `parent PROJ`.
- A column to show that the file doesn't have isn't a fault, since most headings are optional.
- A group can be shown, or have `extent` or `layers`, only if the key of each group on the way up to
  LOCA has LOCA's key fields. A refused depth setting is named by its own line.

### One borehole
- The ID after `--borehole` is read as the file's values are, so it may be UTF-8 or Latin-1.
- A row can be another borehole's even if it's damaged, or its group doesn't descend from LOCA. One
  that's cut short before the ID, or is of no known kind, is no borehole's.
