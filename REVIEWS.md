# Reviews

## 2027-01-08, of 2282d7f
I found three bugs, all in loading readings. None is fixed yet.

### What I tried
All of it was on the built program, in a terminal.
- 1,000 noisy random plates under the four fits, against separate arithmetic for ranges,
  concentrations, doubts, n, means and SDs, with a grid search for a better 4pl curve. Another 1,000
  had ties and extreme numbers. Each went through every pane and an export, some on tiny screens.
  There was no wrong result and no panic. One 4pl well that read almost exactly A agreed only to four
  digits, where README.md expects about six.
- About 70 files and pastes: titles, notes, parts of plates, doubled, cut short, and 30 MB of noise.
- Turning once, twice, with an exclusion and after an export, and undoing it.
- Signals and a closed terminal just after a change, two sessions, links, damaged worksheets, an
  export over the worksheet, and names and reasons that look like formulas.

### Bugs, worst first
**1. A line of readings is dropped without warning if it has spaces for separators.**
- Input: load this file. Pasting it with tabs for the commas does the same.

      A1,0.5
      A2 0.6
      A3,0.7

- Right: a refusal. NOTES.md says that a file is refused if a line that would be passed over "has a
  number and is among the readings".
- Seen: "Loaded 2 readings.", and A2 has none. A grid loses a whole row. With spaces for the commas
  in row D of demo/readings.csv, and README.md's labels, it says "Loaded 84 readings." Control then
  has n 7 and the mean 67.51, in place of 8 and 65.49, and the standard 50 is out of the fit.

**2. A last row that has lost its letter is dropped without warning, unless it has all 12 readings.**
- Input: load this file. A paste loses such rows too.

      ,1,2,3
      A,0.1,0.2,0.3
      ,0.4,0.5,0.6

- Right: a refusal, as for such a row in the middle of a grid, or one of 12 readings. README.md says
  "A file is refused if some of its readings have no place on the plate", and its limits except only
  an odd name at the end of a list. NOTES.md's finer rule ("has 12 numbers") lets this row through,
  so that needs to change too.
- Seen: "Loaded 3 readings." With columns 1 to 9 of demo/readings.csv and the letter H taken out, it
  says "Loaded 63 readings.", of 72. The range then ends at 200 and not 250, and Control's n is 7. A
  full grid loses its last row in the same way if one of that row's cells is empty.

**3. A bare grid is refused if it has a title or a note.**
- Input: the line `Absorbance 450 nm`, and then 8 lines of 12 numbers with commas between them. Or
  those 8 lines, and then `Read by Ann`.
- Right: 96 readings, as without that line. README.md allows "a bare grid of 8 by 12", and both it and
  NOTES.md say that titles and notes are passed over.
- Seen: "It has no grid of 8 by 12 readings, and no lines such as A1,0.25." Nothing is lost.

### Known gaps that could hurt, for the owner to decide
README.md or NOTES.md names each of these, and I saw each happen.
- **A square block.** In 3 by 3 wells, with a specimen in each row and the dilutions `1 10 100` meant
  for the columns, the dilutions go by rows. Wells are then up to 100 times off.
- **Pasted specimens.** A column of eight names pasted into Specimens is one name, so n is 1 and not
  8. A pasted row is one name too.
- **Thousands.** `A1;1.234` beside `A2;987` loads as 1.234, and `A1;12,345` as 12.345.
- **A cut or oddly named list.** A file that's cut at `A2,1.` gives A2 the reading 1. A last line of
  `Std1,0.7` is dropped. Neither gives a warning.
- **A specimen that's partly out of range.** With a top standard of 20, wells that read as 19.9, 21
  and 21 give the specimen 19.9, which is too low. The two that are left out are counted as such.
- **Turning with an exclusion** (the open question in NOTES.md). She has to include the well first,
  which drops its reason. After the turn, the bad reading counts in the opposite well until she
  remembers to exclude that.
- **A link out of the working folder.** No change is saved. The screen says "NOT SAVED" and "access is
  denied", but not that the real path would work.

One limit in README.md is milder than it reads. The version before the fits (bec96d6) doesn't lose a
worksheet's fit and Recovery %: it refuses to open that worksheet.

## 2027-01-08, of aab4be0
A second look at the same code. I found three more bugs, again all in loading or pasting readings. None
is fixed. They're numbered on from the three above.

### What I tried
All of it was on the built program, in a terminal.
- 300 random sessions of about 50 commands each, against a separate model: labeling blocks from lists,
  typing, pasting, clearing, excluding, including, turning, undo and redo. At the end of each I checked
  the saved worksheet, and the wells that disagree, read-backs and verdicts by separate arithmetic. I
  compared the grid's numbers and marks, and the tables of groups, specimens and standards, with the
  export. All agreed.
- The 122 of those with the fit `line` gave the same figure data in the version before the fits
  (bec96d6), in all that it exports, as rule 11 asks.
- About 60 more files, mostly with notes that look like column numbers or rows, and other encodings.
- Keys and pastes behind the list of keys, pastes into forms, scrolling, long names, and reasons with
  control characters.
- Exports to folders, links, a pipe and very long names. Worksheets in other folders, and one that was
  renamed, or replaced and put back, while it was open. Nothing was lost or overwritten.

### Bugs, worst first
**4. A note with small whole numbers sends readings to the wrong wells, without warning.**
- Input: load this file. Pasting it with tabs for the commas does the same.

      ,1,2,3
      Mouse,3,1,2
      A,0.1,0.2,0.3

- Right: A1, A2 and A3 read 0.1, 0.2 and 0.3, as the column numbers say, or else a refusal. README.md
  says that notes are passed over, and NOTES.md that a file is refused if one "has a number and is
  among the readings".
- Seen: "Loaded 3 readings.", and they read 0.2, 0.3 and 0.1. The same wells are filled, so nothing
  looks amiss. Take columns 1 to 9 of demo/readings.csv, with README.md's labels, and put
  `Order,1,2,3,7,8,9,4,5,6` under the column numbers. Control and Low dose change places: Control's
  mean is 124.8 and not 65.49.
- Numbers in order do it too. `Replicate,1,2,3` under `,4,5,6` puts the readings in columns 1 to 3.
  `Dilution,1,5,10` between rows A and B puts row B in B1, B5 and B10.
- So does a row of small counts that has lost its letter. The lines `,1,2,3`, `A,5,9,4`, `,2,5,9` and
  `C,7,8,6` lose the middle row, and put row C in C2, C5 and C9.

**5. A line inside a quoted note is loaded as a reading.** This should be rare.
- Input: load or paste this, which is how a spreadsheet writes one cell with three lines.

      A1,0.5
      "Last week:
      B1,0.9
      was too high"

- Right: only A1 has a reading, since the rest is one note, or else a refusal.
- Seen: "Loaded 2 readings.", and B1 reads 0.9.

**6. A lettered grid or a list is refused for a note that holds no readings.** Nothing is lost.
- Input: load or paste this.

      ,1,2,3
      A,0.1,0.2,0.3
      Treated
      B,0.4,0.5,0.6

- Right: six readings, as without the note. README.md and NOTES.md say that titles and notes are
  passed over, and this one has no number. A grid of just 12 columns does load with `Absorbance` under
  its column numbers.
- Seen: "Line 4 needs 12 readings, or column numbers above it.", though line 1 has them. `Absorbance`
  under the column numbers does the same to a grid of 9 columns, or to one of 12 with a wavelength
  after each row. So does the title `A, B and C are controls`, above a grid or a list.

Bug 2 takes the first row as well as the last. In demo/readings.csv, take out the letter A and empty
A12. It says "Loaded 84 readings.", of 95.

### Gaps that could hurt, for the owner to decide
I saw each happen. An owner could have wanted them, so I don't count them as bugs.
- **A comma in a specimen's name.** On two repeat wells, the specimen `Smith, J` is the specimens
  Smith and J, so n is 2 and not 1. NOTES.md says that commas separate specimens.
- **An old export.** Export, exclude a well, quit and reopen. The screen no longer says "changed since
  the export", though the figure data lacks that exclusion.
- **Long names.** The tables cut names at 16 columns, however wide the screen is. The groups `Treated 10
  mg/kg male` and `Treated 10 mg/kg female` look the same there. At 80 columns, a group's counts of
  excluded and out-of-range wells can be cut off too. The figure data has them all.
- **A sign before a typed reading.** On the grid, typing `>4` enters 4, `<0.05` enters 0.05, and `,5`
  enters 5, since the first key does nothing. A file with `>4` is refused.
