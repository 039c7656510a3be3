# Notes

## Open questions about the spec
None.

## Rules that must always hold
1. Repeated wells from one specimen count once in n, and weigh as one specimen in the mean.
2. Under every fit, a reading outside the standards' range is labeled, and never turned into a
   concentration.
3. An excluded well keeps its original reading and has a reason. Under every fit, that reading affects
   no result.
4. No result on the screen is stale.
5. Every exclusion is in the figure data, and no well leaves a result without the data saying so. With
   no calibration, it calls no standard used.
6. The figure data names the fit that gave its numbers, and flags every poor standard and every
   doubtful well.
7. My work isn't lost. A save replaces only the worksheet as this run read or wrote it. An export
   replaces only what this run last wrote there, unless I've said yes.
8. Nothing that I type gives a group or a specimen a second spelling.
9. Turning never loses, rounds or doubles a reading, or turns only part of a plate, and turning twice
   leaves the worksheet as it was.
10. A load or a paste gives me every reading or refuses, within README.md's limits. When the grid has
    its column numbers, no note changes which well a reading goes to.
11. No sign that I type before a reading is silently dropped.

## Other rules
These are the ones that neither SPEC.md nor README.md gives.

**Numbers and options**
- A number is 0, or from 1e-30 to 1e30 in size. A concentration isn't negative, and a dilution is at
  least 1. Readings are exported in full, and results to 8 significant digits.
- OVER, OVR, OVRFLW and OVERFLOW are readings that overflowed, and are in no result.
- A fit's name may be in any case. Recovery % and the tolerance are whole numbers from 1 to 100, which
  may have a % after them. If any option is refused, none changes. A worksheet that doesn't give them
  has the fit `line`, a Recovery % of 20 and a tolerance of 10.

**Labels**
- A specimen is a name within a group. The same name in two groups is a specimen in each.
- Like case and spaces, characters that can't be seen and the way an accent was typed don't tell names
  apart. A label is refused if it has a spelling that no well outside the block has, and there's another
  spelling of that name outside the block or in the same list. The form stays open, and gives both.
- A name that already has several spellings is shown as its first well spells it.
- A list typed for a block goes by rows if its length fits, then by columns, then by wells. Only commas
  separate specimens, so a column that's pasted from a spreadsheet is one name.

**Calibration**
- There's no calibration without a blank, with flat readings, or for a line with fewer than two
  different standards that count. Readings are flat if the standards' means are all the same, or the
  fit's R² is under a billionth.
- With no calibration, a standard that counts is "no calibration", and a blank that counts is still
  "used". The reason is in the figure data's row "No line", whatever the fit.
- A fit may rise or fall, and a line has a free intercept. Blanks aren't points. A standard of 0 is, and
  extends the range to 0. A weighted fit's R² has the same weights as the fit.
- A 4pl curve reaches A, at 0, and never reaches D. A reading beyond A is below range, and one at or
  beyond D is above. One that's within a trillionth of the range of readings from either is at it.
- A range includes its ends, and a miss that's taken for rounding counts as the end. "Below" and "above"
  are about concentration, even if the readings fall.
- If the equation's row has no room for the range, that goes on the next row, except while a form is
  open.

**Results and warnings**
- A specimen with no well in range has no value. The figure data counts the specimens that are left out.
  An SD is the sample SD.
- A standard has its read-back even if that's outside the range or negative. A standard of 0, one with
  no well that counts, and any without a calibration have no read-back, recovery or verdict.
- Doubt goes by a sample's concentration before dilution, on either side of a poor standard. A sample at
  an ok standard or at 0 isn't doubtful. Within a billionth of a standard's concentration, it's at it.
- Every well of a poor standard is marked, even one with no number. The figure data flags it under
  Standards, since "Doubtful" is only for samples.
- A well disagrees if it's further than the tolerance from the median of its repeats, and it still
  counts. Repeats are all the blanks, the standards of one concentration, or one specimen's wells at one
  dilution. They're compared by net reading, or by raw reading while there's no calibration. A
  difference within 1% of the strongest standard's net reading is never colored.

**Excluding, turning and undoing**
- Only a well with a reading can be excluded. It stays excluded when its label changes. Excluding a
  block leaves earlier reasons alone, and `x` on one excluded well rewords its reason.
- A turn that's refused names the first excluded well whose opposite reads differently, or has no
  reading. 0 and -0 are the same reading. `t` drops a marked block even if it turns nothing.
- Undo goes back to the start of the session.

**Loading and pasting**
- A load replaces all 96 readings, and a paste only those that it covers. Either is refused whole if
  it would change an excluded reading, or has a cell that isn't a reading or two readings for a well.
  Only an ordinary file can be loaded, and not a device or a named pipe.
- A decimal comma is read in a file with semicolons, or where some cell begins with "0,". Points in some
  readings and commas in others have a paste refused, as they do a file.
- A line that seems to hold readings is refused, and isn't passed over as a note. It seems to if it:
  - has a number and is among the readings, as `A2 0.6 ng` may be;
  - has 12 numbers, or a number after a name such as I or A13;
  - is a row's letter or a well's name, followed by spaces and nothing but readings; or
  - has nothing but readings and is next to a lettered row, unless it gives or repeats the column
    numbers. Blank lines between them make no difference, except to a lone number in the first cell,
    which is then a note.
- A row with readings needs a cell under every column number, even if that's empty. A number after
  column 12 is a note only if every such row has one. The numbers 1 to 12 need row letters below them.
- A line could be a row's column numbers if it gives every reading below it a column of its own, or
  numbers an earlier row, or has nothing but numbers that count up by one. The row letters start again
  at a letter that comes a second time, or at an earlier letter under a line of nothing but numbers,
  unless the rows were running backwards.
- In a file with a bare grid, a line could be a row if it has nothing but readings, or has a number
  and 11 or more cells that aren't empty, or has a number after a name such as I or A13. From the first
  such line to the last, there have to be eight of 12 cells.
- Of several faults, the one that's given goes by its kind, and not by its line. The order is a line
  with spaces for separators or more than a well and its reading, a row with no letter, a row that
  doesn't fit its column numbers, other readings with no place, two lines that could be the column
  numbers, and a number after column 12 in only some rows.

**Saving and exporting**
- A change is saved within a quarter of a second, and at the end. If that fails, or finds that
  something else has written the worksheet, the screen says NOT SAVED. If it's still unsaved at the
  end, the worksheet is printed, and the exit code is 1. That also happens if something else wrote
  the file after this session's last save. A file that was removed after it is made again.
- The limits in package.stet are what forbid a save through a link that leaves the working folder, and
  are to stay as they are.
- Ctrl-Z suspends the program, and a save that's due waits until it's resumed.
- The figure data goes in or below the working folder, and names the worksheet without its folder.
  Text that a spreadsheet would run as a formula gets a ' before it.
- `e` offers the name of this run's last export, if there was one. An export never takes the
  worksheet's own name, even before that's saved. A file's first line decides whether it's figure data.
- When the screen asks whether to replace a file, any key but a small `y`, even Esc or Ctrl-C, or a
  paste, only returns to the form. A yes is for one try, and for the file as it was: if that has
  changed, it's judged again.
