# Notes

## Open questions about the spec
None.

## Rules that must always hold
1. Repeated wells from one specimen count once in n, and weigh as one specimen in the mean.
2. Under every fit, a reading outside the standards' range is labeled, and never turned into a
   concentration.
3. An excluded well keeps its original reading, and has a reason.
4. Under every fit, an excluded well's reading affects no result. No result on the screen is stale.
5. Every exclusion is in the figure data, and no well leaves a result without the data saying so.
6. My work isn't lost, and the program doesn't overwrite a file that isn't its own without my yes.
7. Nothing that I type gives a group or a specimen a second spelling.
8. An export never replaces anything but what this run last wrote there, unless I've said yes.
9. With no calibration, the figure data calls no standard used.
10. The figure data names the fit that gave its numbers, and flags every poor standard and every
    doubtful well.
11. With the fit `line`, every result is what it was before there were other fits.
12. Turning never loses, rounds or doubles a reading, and never turns only part of a plate.
13. Pressing `t` twice leaves the worksheet as it was.
14. No note changes which well a reading goes to, when the grid has its column numbers.
15. No sign that I type before a reading is silently dropped.
16. A load or a paste gives me every reading or refuses, within README.md's limits.

## Other rules
- A specimen is a name within a group. The same name in two groups is a specimen in each.
- Spellings are of one name if they differ only in case, spaces, characters that can't be seen, or how
  an accent was typed. A label is refused if it has a spelling that no well outside the block has, and
  there's another spelling of that name outside the block or in the same list. Groups are compared
  across the plate, and specimens within their group. The form stays open, and gives both spellings.
- In a worksheet that already has several spellings of a name, they count as one, which is spelled as
  its first well is. Any that a well outside the block has can be used again.
- Fit is `line`, `weighted line`, `4pl` or `weighted 4pl`, in any case. Recovery % is a whole number
  from 1 to 100, which may have a % after it, as the tolerance may. If any option is refused, none
  changes. New and older worksheets have `line` and 20.
- There's no calibration without a blank, with flat readings, or with fewer different standards that
  count than the fit needs: two for a line and five for 4pl. No other fit is tried. A standard that
  counts is then "no calibration", and every count of standard wells used is 0. A blank that counts is
  "used". The reason is in the figure data's row "No line", whatever the fit.
- Readings are flat if the standards' means are all the same, or the fit's R² is under a billionth.
- Each fit is least squares over the standard wells that count, and may rise or fall. A line has a free
  intercept. Blanks aren't points. A standard of 0 is, and extends the range to 0.
- A weighted fit, and its R², weigh each well by 1/m². Here m is the size of its standard's mean net
  reading, but at least 1% of the largest such size.
- 4pl is the best curve with B from 0.2 to 5, and C from a thousandth of the lowest standard above 0
  to a thousand times the highest. Of a tie, a plate always gets the same one.
- A 4pl curve reaches A, at 0, and never reaches D. A reading beyond A is below range, and one at or
  beyond D is above. One that's within a trillionth of the range of readings from either is at it.
- A standard's read-back is where the fit gives its mean net reading, even if that's outside the range
  or negative. It's poor if its recovery is further than Recovery % from 100, or the curve never
  reaches its reading. A poor standard still counts. A standard of 0, one with no well that counts, and
  any without a calibration have no read-back, recovery or verdict.
- A sample well is doubtful if its concentration, before dilution, is at a poor standard, or between
  one and the next standard that counts, on either side. So it isn't if it's at an ok standard or at 0,
  or has no concentration. It still counts, and is among the wells used.
- A miss of up to a billionth of a standard's concentration is taken for rounding, both in its
  read-back and in whether a sample is at it.
- Every well of a poor standard is marked `?` unless it has another mark, even one with no number. The
  figure data flags it under Standards, since "Doubtful" is only for samples.
- The standards' range is both their readings and their concentrations. A well has to be inside both
  to get a concentration.
- The range of readings runs from the lowest to the highest mean of a standard's repeats, ends
  included. "Below" and "above" are about concentration. Excluding standards can narrow the range.
  A miss of up to a billionth of a range's width is taken for rounding, and counts as its end, unless
  the reading is beyond that of every standard well.
- A specimen's value is the mean of those of its wells that are in range. One with none has no value,
  and isn't in n. The figure data counts the wells and the specimens that are left out.
- The spreads are the sample SD and the SEM, across specimens.
- A well disagrees if it's more than 10% from the median of its repeats. She can change the 10%.
- If the equation's row has no room for the range, that goes on the next row, except while a form is
  open.
- Repeats are all the blanks, the standards of one concentration, or one specimen's wells at one
  dilution. They're compared by net reading, or by raw reading while there's no calibration. A
  difference within 1% of the strongest standard's net reading is never colored. A colored well still
  counts.
- OVER, OVR, OVRFLW and OVERFLOW are readings. They're in no result, and count as out of range.
- A number is 0, or from 1e-30 to 1e30 in size. A concentration isn't negative, and a dilution is at
  least 1. Readings are exported in full, and results to 8 significant digits.
- A list typed for a block goes by rows if its length fits, then by columns, then by wells. So in
  a square block it goes by rows, without asking, as the forms' hints say. Only commas separate
  specimens, so a column that's pasted from a spreadsheet is one name.
- Only a well with a reading can be excluded. It stays excluded when its label changes. Excluding a
  block leaves earlier reasons alone, and `x` on one excluded well rewords its reason.
- A load replaces all 96 readings, and a paste only those that it covers. Either is refused whole if
  it would change an excluded reading, or has a cell that's doubtful or two readings for a well.
- An exclusion doesn't move with its reading in a turn. A reason may be about the well or the reading,
  and only she knows which.
- A turn that's refused names the first excluded well whose opposite reads differently, or has no
  reading. An excluded well whose opposite reads the same doesn't stop a turn, and stays excluded with
  its reason. 0 and -0 are the same reading. `t` drops a marked block even if it turns nothing.
- Titles and notes in a file are passed over. It's refused if one seems to hold readings: it has a
  number and is among the readings, or has 12 numbers, or has a number after a name such as I or A13.
- A row's letter or a well's name, followed by spaces and nothing but readings, has a load or a paste
  refused, wherever it stands. Among the readings, one number is enough, as in `A2 0.6 ng`.
- So does a line of nothing but readings that's next to a lettered row, unless it gives or repeats the
  column numbers. Blank lines between them make no difference, except to a lone number in the first
  cell, which is then a note.
- A load or a paste is refused if two lines that number a row's cells differently could each be its
  column numbers. A line could be if it gives every reading below it a column of its own, or numbers
  an earlier row, or has nothing but numbers that count up by one. That's judged afresh where the row
  letters start again: at a letter that comes a second time, or at an earlier letter under a line of
  nothing but numbers, unless the rows were running backwards.
- In a file with a bare grid, a line could be a row if it has nothing but readings, or has a number
  and 11 or more cells that aren't empty, or has a number after a name such as I or A13. From the first
  such line to the last, there have to be eight of 12 cells. So a first or last row may be empty only
  if the grid is the whole file.
- A row with readings needs a cell under every column number, even if that's empty. A number after
  column 12 is a note only if every such row has one. The numbers 1 to 12 need row letters below them.
- Only an ordinary file can be loaded, and not a device or a named pipe.
- A decimal comma is read in a file with semicolons, or where some cell begins with "0,". A file or
  a paste with points in some readings and commas in others is refused. 1.234 is never a thousand.
- Undo goes back to the start of the session, so it may bring back a second spelling that the worksheet
  was opened with.
- A change is saved within a quarter of a second, and at the end. If that fails, or finds that
  something else has written the worksheet, the screen says NOT SAVED. If it's still unsaved at the
  end, the worksheet is printed, and the exit code is 1. That also happens if something else wrote
  the file after this session's last save. A file that was removed after it is made again.
- A worksheet isn't saved through a link that leaves the working folder. It opens, and is NOT SAVED.
  The limits in package.stet forbid that write, and are to stay as they are.
- Ctrl-Z suspends the program, and a save that's due waits until it's resumed.
- The figure data goes in or below the working folder, and names the worksheet without its folder.
  Text that a spreadsheet would run as a formula gets a ' before it.
- An export is refused, with no question, if the file is there and doesn't begin as an export from a
  worksheet of the same file name does. It never takes the worksheet's own name, even before that's
  saved.
- Otherwise it asks before replacing a file, unless that holds just what this run last exported to it.
  Only a small `y` replaces it. Any other key, even Esc or Ctrl-C, or a paste, only returns to the
  form. A yes is for one try, and for the file as it was: if that has changed, it's judged again.
