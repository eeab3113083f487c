# Notes

## Open questions about the spec
- **Do `1.0` and `1.00` match in a key?** Here they don't. Key fields are compared as written, with
  case and spaces, since the client's database may do the same.
- **How many significant figures has `1200`?** The text can't say, so it passes as 2SF, 3SF or 4SF.
  Zero has none, and passes as any nSF however many zeros it's written with.
- **Is a group that the dictionary doesn't name a fault?** Here it is. Its keys can't be checked,
  and a misspelled `GEOL` would otherwise pass with no soil layers.
- **What goes with the standard dictionary?** We took it to include the rules about particular
  standard groups: that PROJ, TRAN, UNIT, TYPE and ABBR are there, and that they list what's used.

## Rules that must always hold
1. Two rows are called duplicates when all their key fields match, and only then.
2. A child row passes only if one parent row matches it on the parent's whole key. It makes no
   difference where in the file that parent is.
3. A number passes only if, as written, it has its column's decimal places or significant figures.
4. A row in the summary is marked if it, or its group's header, has a fault.
5. No layer or sample is dropped from the summary, or shown under another borehole.
6. A damaged line never stops the check or crashes it, and its fault names the right line.
