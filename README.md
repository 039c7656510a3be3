# Assay Plate Worksheet

This program turns the readings from a 96-well plate into concentrations for a journal figure. It fills
the terminal with a grid that's shaped like the plate. You label the blanks, standards and samples, and
load, paste or type the readings. It subtracts the blanks, fits a line or a curve, says how well each
standard reads back, and colors wells that disagree with their repeats. It then exports each group's mean
and spreads in one CSV file, together with every exclusion.

Its main rules are proved: a specimen counts once in n however many wells it has, no concentration is
extrapolated beyond the standards, and no command changes an excluded well's reading. Loading readings,
fitting the curve, printing the numbers and saving are only tested. [What's proved](#whats-proved) says
where each proof stops.

## A first plate
Run these commands in the project's folder.

    stet build
    tmp/main plate.json

The plate is saved in plate.json as you work, and is opened from there the next time. This example starts
with no plate.json and no plate-figure.csv. To mark a block, move to its first well with the arrows,
press Space, and move to its last well. In a form, press Enter after each answer.

1. Press `l`, and enter `demo/readings.csv`. The screen says "Loaded 96 readings."
2. Mark A1 to A3, and press `b` to label them as blanks.
3. Mark B1 to H3, and press `s` to label them as standards. Enter `12.5 25 50 100 150 200 250`, which is
   one concentration for each row.
4. Mark A4 to H6, and press `p` to label them as samples. Enter the group `Control` and the specimens
   `1, 2, 3, 4, 5, 6, 7, 8`. Press Enter once more, to give no dilution.
5. Label A7 to H9 in the same way, with the group `Low dose`, the same specimens and no dilution.
6. Label A10 to H12 with the group `High dose`, the same specimens and the dilution `2`.
7. C5 is yellow, because it disagrees with its repeats. Move there, press `x` to exclude it, and enter the
   reason `bubble`. Control's mean goes from 65.49 to 62.73, and its n stays 8.
8. Press `e` and Enter to export the figure data, and then `q` to quit.

That writes plate-figure.csv, which begins like this.

```csv
Assay Plate Worksheet figure data,plate.json

Groups
Group,n (specimens),Mean,SD,SEM,Unit,Specimens left out,Wells used,Wells excluded,Wells out of range,Wells with no result,Wells doubtful
Control,8,62.733821,8.9687275,3.170924,,0,23,1,0,0,0
Low dose,8,124.78185,16.815734,5.9452597,,0,24,0,0,0,0
High dose,7,362.19683,14.094355,5.3271653,,1,21,0,3,0,0

Exclusions
Well,Original reading,Reason,Role,Standard,Group,Specimen,Dilution
C5,0.806,bubble,sample,,Control,3,1
```

High dose has an n of 7, because all three wells of its specimen 7 read above the highest standard. The
rest of the file has the sections Specimens, Calibration, Standards and Wells.

## Keys
| Key | What it does |
|-|-|
| arrows | Move. With Shift, or after Space, they mark a block, which Esc drops |
| `b` `s` `p` `n` | Label the block as blanks, standards, samples or nothing |
| `l` | Load readings from a file. You can also paste cells from a spreadsheet |
| a digit or a sign, Enter, Delete | Type, edit or clear readings. Any sign or punctuation mark but `?` begins one, so `>4` is refused, and isn't taken for 4 |
| `t` | Turn all the readings round, for a plate that was read backwards: A1 changes places with H12 |
| `x` `i` | Exclude the block with a reason, or include it again |
| `v` | Show readings, net readings, concentrations or labels |
| Tab | Show groups, specimens, exclusions, the plot (`line`) or the standards. PgUp and PgDn scroll |
| `o` | Set the unit, the tolerance for repeats, the fit and Recovery %. Enter or Tab goes to the next field |
| `e` | Export the figure data |
| `u` `U` `?` `q` | Undo, redo, list the keys, quit |

A well is marked `!` if it disagrees with its repeats, `x` if it's excluded, and `<` or `>` if it's
outside the standards' range. Otherwise it's marked `?` if it's doubtful, or is a poor standard's.

`t` moves no label. An excluded well keeps its reading, so a turn that would change one is refused
whole. Include that well first, and exclude the right one afterwards.

## Loading and exporting
A readings file is separated by commas, semicolons or tabs. It holds a grid with row letters and
column numbers, a bare grid of 8 by 12, or lines such as `A1,0.25`. Titles and notes are passed over.
A file is refused if some of its readings have no place on the plate, a row is too short or has lost
its letter, or a line has spaces for separators. It's also refused if two lines that differ could each
be a row's column numbers, though those may change where the row letters start again. The same goes for
a paste that names its rows or wells. A file with a bare grid is refused unless it's plain which eight
lines are the plate.

An export replaces a file unasked only if that still holds just what this run last exported to it. If
it's other figure data from a worksheet of the same file name, the screen asks, and only `y` replaces
it. Any other file is refused.

## Fits and recoveries
The fit is `line`, `weighted line`, `4pl` or `weighted 4pl`. Each is least squares over the standard
wells that count. A weighted fit weighs a well by 1/m², where m is the size of its standard's mean net
reading, but at least 1% of the largest. 4pl is net = A + (D − A) × conc^B / (C^B + conc^B), and needs
five different standards. With fewer there's no calibration, and no other fit is tried.

A standard's recovery is the concentration at which the fit gives its mean reading, as a percentage of
its own. It's poor if that's further than Recovery % from 100, or the curve never reaches its reading.
A sample well is doubtful if it's at a poor standard, or between one and the next that counts. Both
still count until you exclude them, and the figure data flags both.

## Limits
**Fitting**
- 4pl's search tries B from 0.2 to 5, and C from a thousandth of the lowest standard above 0 to a
  thousand times the highest. If the best curve is beyond those, you get the best within them, and A
  or D may be huge. It scans B in steps of 13%, and for each B scans C^B in steps of 65%. Each scan
  follows its four lowest dips to the bottom, so it could miss a narrower dip, or a fifth. Expect about
  six of the eight exported digits to be right, and fewer in A, B, C and D if the standards barely
  bend. A plate always gets the same curve.

**Labels and names**
- Case and spaces don't tell names apart, so each name has one spelling. With a group AA on the plate,
  a label with Aa is refused, and so are the specimens `cage 1 12` and `cage 11 2` in one group. Type
  the name as it stands, or one that differs more, such as `Aa het`. To respell a name, label all of
  its wells at once, or take their labels off first. If a worksheet already has several spellings of a
  name, they count as one. A pasted name can differ from a typed one in a way that doesn't show, such
  as a no-break space, and is refused too.
- A comma always separates specimens, so `Smith, J` is two of them, and raises n.
- A list in a square block goes by rows. If yours runs by columns, give one value for each well, or
  label a column at a time.
- Tables on the screen cut the names of groups and specimens at 16 columns, however wide the screen is,
  so two long names may look the same there. The figure data has them whole.

**Loading and pasting**
- 1.234 is never a thousand, so counts with a point between the thousands are misread, unless a comma
  in another reading has the file refused.
- A load can't notice that a file was cut at a line's end or in its last number. Nor can it notice a
  reading under an odd name, such as `Std1,0.7`, or under none, at either end of a list, which it takes
  for a note.
- A first or last line with two faults may be taken for a note too. That's one with spaces for
  separators or no letter that also has a word, such as `n/a`, or a row with no letter that a note parts
  from the others. So may a line anywhere that has both spaces for separators and an odd name.
- A note of small numbers, such as `Mouse,3,1,2`, is taken for column numbers if the grid, or that half
  of it, has no others. So is a row of small counts that has lost its letter, if it reads just as the
  column numbers do, or if the row letters start again below it.
- A quoted note is read line by line, so a line such as `B1,0.9` inside one is loaded as a reading.
- Some harmless notes have a file refused, such as `Treated` between the rows of a part of a plate, or
  `Plate,2` above a single column. Take the note out. A bare grid with a note is also refused if its
  first or last row is empty, since that could be a gap.

**Saving and exporting**
- A version of this program from before there were four fits refuses to open a worksheet that this one
  has saved. It leaves the file as it is, so nothing is lost.
- A worksheet isn't saved through a link that leaves the working folder. It opens, but the screen says
  NOT SAVED. Name it by its real path.
- "changed since the export" is forgotten on quitting. After reopening, export again to be sure.

## What's proved
These hold for every plate, and under every fit unless they name some. Each says where its proof stops.

They share one gap: the proofs cover working out the results, but not printing them. That the screen
and the figure data show the right numbers is only tested, and that includes each well's concentration
and each group's n, mean and spreads. Of the figure data, only the rows and words named below are
proved. Spelling out well names and readings, and writing the rows as CSV, are only tested.

**There's always an answer**
- With `line` or `weighted line`, working out the blank, the calibration and every well's result always
  finishes without a panic. The answer may be that there's no calibration.
- With `4pl` or `weighted 4pl`, that's only tested. Under every fit, it's also only tested that the
  later steps finish: recoveries, doubts, colors, groups, the screen and the figure data.

**Specimens and n**
- Each sample well reaches its own group and specimen, once, and no other. No group or specimen is
  listed twice. Which spellings make the same name is only tested.
- No command adds a second spelling of a group's name, or of a specimen's within its group. Undo and
  redo may bring back one that the worksheet already had. That labels without a second spelling are
  accepted is only tested.
- A group's n is the number of its specimens that have a concentration, however many wells each has.
- A specimen's value is the mean of its wells' concentrations. A group's mean, SD and SEM are taken
  over one such value for each specimen. The formulas for SD and SEM are only tested.
- Each sample well is counted as used, excluded, out of range or with no result. An overflow is out
  of range.

**The blank and the range**
- The blank is the mean of the blanks that count, which are those with a number that isn't excluded.
  It's subtracted from every reading that counts.
- The calibration's ranges come from the standards that count: from the lowest concentration to the highest,
  and from the lowest mean reading of a standard to the highest.
- If there's a calibration, a sample that's outside either range is labeled below or above, on the
  right side, and gets no concentration. One that's inside both gets the fit's, times its dilution. A
  miss of a billionth of a range's width or less is left to rounding, and may go either way. But a
  sample that reads less than every standard well, or more, is always labeled.
- No concentration, before its dilution, is below the lowest standard that counts or above the
  highest.
- Fitting itself is only tested: whether there's a calibration, that it's the best line or curve, its
  weights and its R². So is reading a concentration off a 4pl curve.

**Fits, poor standards and doubtful wells**
- The wells' results are worked out with the fit that you chose, and the figure data names it. A line
  never stands in for 4pl, or 4pl for a line.
- Every standard has a row under Standards. It says "poor" exactly when the standard's mean reading
  reads back further off than Recovery %, give or take a billionth, or doesn't read back at all. No
  standard is poor if it's 0, has no mean, or there's no calibration. Working out that mean is only
  tested.
- A sample with a concentration has "yes" under Doubtful if it's at a poor standard, or between one and
  the next standard that counts. Within a billionth of that next one, it may go either way. No well is
  doubtful unless it has a concentration and some standard is poor. Finding the standards that count
  here, and that samples further from a poor one aren't flagged, are only tested.
- The blank, the fit and the wells' results that are kept for the screen are always those of the
  current plate.

**Exclusions**
- No command, undo or redo changes the reading of a well that's excluded, and nor does excluding it
  or including it again. That it's the same after reopening the worksheet is only tested.
- The blank, the fit and every well's result are the same whatever an excluded well read. Groups,
  colors, verdicts and doubts are worked out from those and the options alone.
- The figure data has a row for every excluded well, with its own reading and reason. It has one for
  every well with a label or a reading, with its status. Only a sample with a concentration, or a
  blank or a standard that counts, is "used". With no calibration, no standard is, and "Standard
  wells used" is 0. The words for the other statuses, such as "below range", are only tested.

**Turning the readings round**
- After a turn, every well has exactly the reading that its opposite had, or none if that had none.
  The labels, the options, the exclusions and the cursor stay where they are, and no block is marked.
- If that would change an excluded well's reading, the plate doesn't change at all. Nothing else stops
  readings from being turned.
- Turning twice leaves the plate as it was.
- That the key is `t`, what the screen says, and that a turn is saved and is one step to undo, are
  only tested.

**Files**
- Only saving the worksheet and exporting write files. That those two don't replace another file, and
  that an export asks when it should, is only tested.

## What's checked or tested
That a reason isn't blank is checked whenever one is typed or read from a worksheet.

The rest is tested. Every result in the figure data, with the wells that disagree, is compared with
a plain model on random plates under each fit (src/model.tests). The model is told 4pl's A, B, C and
D, and another test finds no better curve on a fine grid. The example above is typed into the built
program, and its group results are compared with exact arithmetic and with the lines shown here. Keys are
timed with 95 standards. Other tests cover reading files, the screen, undo, how soon a change is saved,
and saving through signals, full disks, power cuts and a second session.

Nothing about loading, pasting or typing a sign is proved. Random grids are loaded and pasted with a note
on each line in turn, with spaces for separators and with a letter taken off, and have to give every
reading to its own well or be refused (src/readings/). Bare grids are loaded among random notes.

NOTES.md has the finer rules.
