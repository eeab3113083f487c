# Reviews

## 2027-01-06, of 171d2db
**No bug found.**

### What was tried, on the built program
- 135,000 garbled numbers, dates, times and angles, against patterns written for this review.
- 3,000 random sites full of tied depths, near-miss IDs and shuffled groups and columns, against a
  new model of the keys, parents, depths and marks. Each ran whole and with `--borehole` for four IDs.
- examples/clean.ags cut at every byte, damaged at random 4,000 times, doubled, in UTF-16 and Latin-1,
  with other line endings, with terminal escapes and AGS text in its values, and through a link and a
  pipe. Also the program's own report as input, odd dictionaries and arguments, and a full disk.
- 300,000 rows in several shapes, such as one borehole each, all overlapping, or a header on each.
  None took over 2 seconds.

### For the owner to decide
The program follows its documents in each of these, but they could hurt a user. Each starts from
examples/clean.ags and examples/site.dict. The worst is first.

1. **`--borehole` can hide a borehole's damaged row, and say `none`.** On line 21, BH2's only layer,
   write `"Data"` for `"DATA"`. With `-b BH2` the report says `Soil layers: none` and
   `1 fault found, 0 listed.`, just as if the fault were another borehole's. A space before `"BH2"`,
   a lost quote after it, or `LOCA_1D` on line 15 hides the row too. No borehole's report lists the
   fault, though the exit code is 1. Should such rows be owned up to, as those in no known group are?
2. **A fault in the header of a group that isn't shown can hide bad values** (the open question in
   NOTES.md). Write `2FS` for `2SF` on line 33, and `abc` for `9.0` on line 35. With `-b BH1` nothing
   is listed or marked, and the last line is `1 fault found, 0 listed.`
3. **A file that's cut short at the end of a line can pass.** The first 20 lines give
   `No faults found.`, though BH2 is 6.50 m deep and has lost its layer. So do the first 5, which have
   no borehole at all. Should either be a fault?
4. **Some depths go unchecked without a word.** Empty BH1's LOCA_FDEP, and its last layer can end at
   `120.00`. Head a sample's base `SAMP_BAS`, and it can be `99.00` in a 12 m borehole. Both pass.
5. **A lost GROUP line below a group with no rows misfiles the next group.** Delete lines 18 to 23.
   BH1's samples are listed, marked faulty, as its soil layers, above a plain `Samples: none`.
6. **Keys ignore units, and may be empty.** Change SAMP_TOP's unit to `ft` on line 32, and the tests
   still match their samples in `m`. Replace each `"BH2"` with `""`, and a borehole has no name. Both
   pass.
7. **One long value swells the report.** A description of 100,000 characters among 2,000 faulty
   layers turns a 170 KB file into a 200 MB report.
