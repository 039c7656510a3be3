# Assay Plate Worksheet

A full-screen terminal program, shaped like a 96-well plate, that turns well readings into
concentrations. You label blanks, standards and samples, and load, paste or type the readings. It
subtracts the blanks, fits a straight line, and colors wells that disagree with their repeats. It
exports group means and spreads in one CSV file, together with every exclusion.

    stet build
    tmp/main plate.json

The plate is saved in plate.json as you work, and is opened from there the next time.

## Keys
| Key | What it does |
|-|-|
| arrows | Move. With Shift, or after Space, they mark a block, which Esc drops |
| `b` `s` `p` `n` | Label the block as blanks, standards, samples or nothing |
| `l` | Load readings from a file. You can also paste cells from a spreadsheet |
| a digit, Enter, Delete | Type, edit or clear readings |
| `x` `i` | Exclude the block with a reason, or include it again |
| `v` | Show readings, net readings, concentrations or labels |
| Tab | Show groups, specimens, exclusions or the line. PgUp and PgDn scroll |
| `o` | Set the unit, and the tolerance for repeats |
| `e` | Export the figure data |
| `u` `U` `?` `q` | Undo, redo, list the keys, quit |

A well is marked `!` if it disagrees with its repeats, `x` if it's excluded, and `<` or `>` if it's
outside the standards' range.

A readings file is separated by commas, semicolons or tabs. It holds a grid with row letters and
column numbers, a bare grid of 8 by 12, or lines such as `A1,0.25`.

## An example
1. Press `l`, type `demo/readings.csv` and press Enter.
2. Mark A1 to A3 with Space and the arrows, and press `b`.
3. Mark B1 to H3, press `s`, and enter `12.5 25 50 100 150 200 250`, which is one for each row.
4. Mark A4 to H6 and press `p`. Enter the group `Control`, the specimens `1, 2, 3, 4, 5, 6, 7, 8`,
   and no dilution. Label columns 7 to 9 and 10 to 12 as two more groups.
5. C5 is yellow. Move there, press `x` and enter `bubble`. Control's mean goes from 65.49 to 62.73,
   and its n stays 8.
6. Press `e` and Enter, which writes plate-figure.csv.

## What's proved
- A group's n is the number of different specimens that have a concentration, however many wells
  each has. Matching the spellings of names, and sorting wells into groups, are only tested.
- A concentration read off the line is never below the lowest standard or above the highest, before
  it's multiplied by the dilution. A reading outside the line's range of readings gets none. Working
  out that range, and the allowance for rounding at its ends, are only tested.
- No edit of the plate changes an excluded well's reading. Undo and reopening are only tested.
- The blank, the line and every well's result are the same whatever an excluded well read. Groups
  and colors are worked out from those alone.
- The list of exclusions has every excluded well, with its own reading and reason. Writing it to the
  screen and the file is only tested.

That a reason isn't blank is checked whenever one is typed or read from a worksheet.

The rest is tested: the fit, means and spreads (also against exact arithmetic on a full plate), the
colors, reading files, the screen, and saving through full disks, power cuts and a second session.
NOTES.md has the open questions and the finer rules.
