# Reviews

## 2027-01-06, of 171d2db
**No bug found.**

### What was tried, on the built program
- 135,000 garbled numbers, dates, times and angles, against patterns written for this review.
- 3,000 random sites full of tied depths, near-miss IDs and shuffled groups and columns, against a
  new model of the keys, parents, depths and marks. Each ran whole and with `--borehole` for four IDs.
- examples/clean.ags cut at every byte, damaged at random 4,000 times, doubled, in UTF-16 and Latin-1,
  with other line endings, with terminal escapes and AGS text in its values, and through a link and a
  pipe. Also the program's own report as input, odd dictionaries and arguments, and a full disk.
- 300,000 rows in several shapes, such as one borehole each, all overlapping, or a header on each.
  None took over 2 seconds.

### For the owner to decide
The program follows its documents in each of these, but they could hurt a user. Each starts from
examples/clean.ags and examples/site.dict. The worst is first.

1. **`--borehole` can hide a borehole's damaged row, and say `none`.** On line 21, BH2's only layer,
   write `"Data"` for `"DATA"`. With `-b BH2` the report says `Soil layers: none` and
   `1 fault found, 0 listed.`, just as if the fault were another borehole's. A space before `"BH2"`,
   a lost quote after it, or `LOCA_1D` on line 15 hides the row too. No borehole's report lists the
   fault, though the exit code is 1. Should such rows be owned up to, as those in no known group are?
2. **A fault in the header of a group that isn't shown can hide bad values** (the open question in
   NOTES.md). Write `2FS` for `2SF` on line 33, and `abc` for `9.0` on line 35. With `-b BH1` nothing
   is listed or marked, and the last line is `1 fault found, 0 listed.`
3. **A file that's cut short at the end of a line can pass.** The first 20 lines give
   `No faults found.`, though BH2 is 6.50 m deep and has lost its layer. So do the first 5, which have
   no borehole at all. Should either be a fault?
4. **Some depths go unchecked without a word.** Empty BH1's LOCA_FDEP, and its last layer can end at
   `120.00`. Head a sample's base `SAMP_BAS`, and it can be `99.00` in a 12 m borehole. Both pass.
5. **A lost GROUP line below a group with no rows misfiles the next group.** Delete lines 18 to 23.
   BH1's samples are listed, marked faulty, as its soil layers, above a plain `Samples: none`.
6. **Keys ignore units, and may be empty.** Change SAMP_TOP's unit to `ft` on line 32, and the tests
   still match their samples in `m`. Replace each `"BH2"` with `""`, and a borehole has no name. Both
   pass.
7. **One long value swells the report.** A description of 100,000 characters among 2,000 faulty
   layers turns a 170 KB file into a 200 MB report.

## 2027-01-06, of fbbe2f0
A second look, where the review above didn't go. **One bug found, a small one.** No faulty file passed.

### Bug: one stray byte in another borehole's row makes `--borehole` deny an ID that's there
Name a borehole `BHÅ` in UTF-8, and put a Windows-1252 degree sign in one of BH1's descriptions:

    LC_ALL=C sed 's/BH2/BH\xc3\x85/; s/TOPSOIL/TOPSOIL 5\xb0/' examples/clean.ags > tmp/mixed.ags
    tmp/main -d examples/site.dict -b BHÅ tmp/mixed.ags

- **The right answer** is BHÅ's report, with its two "isn't ASCII" faults on lines 12 and 21,
  `3 faults found, 2 listed.` and exit code 1. Line 12 has that ID byte for byte, and README.md says
  that an ID matches as written, and is refused only if no LOCA row has it. Without the degree sign,
  the program does list those two faults.
- **The program** prints no report, says `no LOCA row has LOCA_ID "BHÅ"`, and exits with 2. Without
  `-b`, it calls the borehole `BHÃ�`. A file that's all UTF-8 is refused in the same way if it's cut
  short in the middle of a character, such as the `Å` on line 21.

### What else was tried, on the built program
- Every string of up to 9 quotes, commas, spaces and `a`s as the end of a row, under three widths of
  header, against a pattern for sound quoting. Also 17,000 orders of up to 6 kinds of line.
- 4,200 copies of the examples with a line moved or repeated, or one or two lost. Each report matched
  that of d0cab85, from before `--borehole`, and kept every fault found without the depth settings.
- 29 awkward IDs, such as `null`, `--help` and an empty one, in each way of writing `-b`.
- Sorting by `NaN`, `inf`, `-0`, `+.5e+1` and very long numbers. Only those past 15 figures or 1e308
  were out of order. Also week dates, long years, a spreadsheet's CSV, and a line break in a value.
- A file replaced or rewritten during 200 runs, input and output stalled for 35 seconds, and no
  standard output at all.
- A 2.2 GB file, a key of 500 columns, and a chain of 5,000 parents. None took over 6 seconds.

### For the owner to decide
These add to the seven above, and start from the same two files. The worst is first.

8. **A group that loses its GROUP and HEADING lines is misfiled, even below a group that has rows.**
   Delete lines 23 and 24, or write `Group` and `Heading` on them. BH1's samples are listed, marked
   faulty, as its soil layers, above a plain `Samples: none`. The file fails. It's the harm of item 5,
   which README.md calls the one case that can't be told apart. Should a second UNIT or TYPE line below
   a row start a lost group, as a second HEADING line does?
9. **A trailing space hides a duplicate.** Repeat line 28 with `"2 "` for `"2"`. Keys match as written,
   so the file passes, and the summary lists two samples that look the same. Should a space at either
   end of a key be a fault?
10. **A forgotten `parent` line turns the check off without a word.** Take `parent` and `extent` out of
    LNMC's entry, and a test from a borehole `BH9`, which doesn't exist, passes.
11. **A sample with no base sets no lower limit on its tests.** On line 34, write `11.10` for `1.10`.
    The specimen is 10 m below the top of its sample, and passes.
12. **A unit that isn't supported is blamed on the values.** Under T with the unit `hh:mm:ss.s`,
    `00:00:01.5` "isn't an elapsed time in the form of its unit". Nothing says to change the unit.
13. **Memory grows with boreholes times shown columns, even for groups that the file lacks.** With a
    dictionary that shows 15 columns in each of 150 groups, a 350 KB file of 20,000 boreholes took
    4.9 GB.
