# Reviews

## 2027-01-08, of 2282d7f
I found three bugs, all in loading readings. None is fixed yet.

### What I tried
All of it was on the built program, in a terminal.
- 1,000 noisy random plates under the four fits, against separate arithmetic for ranges,
  concentrations, doubts, n, means and SDs, with a grid search for a better 4pl curve. Another 1,000
  had ties and extreme numbers. Each went through every pane and an export, some on tiny screens.
  There was no wrong result and no panic. One 4pl well that read almost exactly A agreed only to four
  digits, where README.md expects about six.
- About 70 files and pastes: titles, notes, parts of plates, doubled, cut short, and 30 MB of noise.
- Turning once, twice, with an exclusion and after an export, and undoing it.
- Signals and a closed terminal just after a change, two sessions, links, damaged worksheets, an
  export over the worksheet, and names and reasons that look like formulas.

### Bugs, worst first
**1. A line of readings is dropped without warning if it has spaces for separators.**
- Input: load this file. Pasting it with tabs for the commas does the same.

      A1,0.5
      A2 0.6
      A3,0.7

- Right: a refusal. NOTES.md says that a file is refused if a line that would be passed over "has a
  number and is among the readings".
- Seen: "Loaded 2 readings.", and A2 has none. A grid loses a whole row. With spaces for the commas
  in row D of demo/readings.csv, and README.md's labels, it says "Loaded 84 readings." Control then
  has n 7 and the mean 67.51, in place of 8 and 65.49, and the standard 50 is out of the fit.

**2. A last row that has lost its letter is dropped without warning, unless it has all 12 readings.**
- Input: load this file. A paste loses such rows too.

      ,1,2,3
      A,0.1,0.2,0.3
      ,0.4,0.5,0.6

- Right: a refusal, as for such a row in the middle of a grid, or one of 12 readings. README.md says
  "A file is refused if some of its readings have no place on the plate", and its limits except only
  an odd name at the end of a list. NOTES.md's finer rule ("has 12 numbers") lets this row through,
  so that needs to change too.
- Seen: "Loaded 3 readings." With columns 1 to 9 of demo/readings.csv and the letter H taken out, it
  says "Loaded 63 readings.", of 72. The range then ends at 200 and not 250, and Control's n is 7. A
  full grid loses its last row in the same way if one of that row's cells is empty.

**3. A bare grid is refused if it has a title or a note.**
- Input: the line `Absorbance 450 nm`, and then 8 lines of 12 numbers with commas between them. Or
  those 8 lines, and then `Read by Ann`.
- Right: 96 readings, as without that line. README.md allows "a bare grid of 8 by 12", and both it and
  NOTES.md say that titles and notes are passed over.
- Seen: "It has no grid of 8 by 12 readings, and no lines such as A1,0.25." Nothing is lost.

### Known gaps that could hurt, for the owner to decide
README.md or NOTES.md names each of these, and I saw each happen.
- **A square block.** In 3 by 3 wells, with a specimen in each row and the dilutions `1 10 100` meant
  for the columns, the dilutions go by rows. Wells are then up to 100 times off.
- **Pasted specimens.** A column of eight names pasted into Specimens is one name, so n is 1 and not
  8. A pasted row is one name too.
- **Thousands.** `A1;1.234` beside `A2;987` loads as 1.234, and `A1;12,345` as 12.345.
- **A cut or oddly named list.** A file that's cut at `A2,1.` gives A2 the reading 1. A last line of
  `Std1,0.7` is dropped. Neither gives a warning.
- **A specimen that's partly out of range.** With a top standard of 20, wells that read as 19.9, 21
  and 21 give the specimen 19.9, which is too low. The two that are left out are counted as such.
- **Turning with an exclusion** (the open question in NOTES.md). She has to include the well first,
  which drops its reason. After the turn, the bad reading counts in the opposite well until she
  remembers to exclude that.
- **A link out of the working folder.** No change is saved. The screen says "NOT SAVED" and "access is
  denied", but not that the real path would work.

One limit in README.md is milder than it reads. The version before the fits (bec96d6) doesn't lose a
worksheet's fit and Recovery %: it refuses to open that worksheet.
