// Files and pastes as the user meets them: what the plate reads afterwards, or why they're refused.
import random
import ./helpers/files {
  Drawn, Way, demo_plate, drawn_grid, expect_all_or_refusal, refused, taken, written,
}

test "two lines that could each be a row's column numbers are refused" {
  (lines, line) = each(
    (",1,2,3 / Mouse,3,1,2 / A,0.1,0.2,0.3", 2),
    (",4,5,6 / Replicate,1,2,3 / A,0.1,0.2,0.3", 2),
    (",1,2,3 / A,0.1,0.2,0.3 / Dilution,1,5,10 / B,0.4,0.5,0.6", 3),
    (",1,2,3 / A,5,9,4 / ,2,5,9 / C,7,8,6", 3),
    ("Mouse,3,1,2 / ,1,2,3 / A,0.1,0.2,0.3", 2),
    (",1,2,3 / B,0.1,0.2,0.3 / Dilution,1,5,10 / A,0.4,0.5,0.6", 3),
    (",1,2 / A,0.1,0.2 / ,7,8 / Mouse,3,4 / A,0.4,0.5", 3),
    (",11,12 / Mouse,1,2,3 / A,0.1,0.2,450", 2),
    (",1,2, / A,0.1,0.2, / Mouse,1,2,3 / B,0.4,0.5, / ,3 / B,0.6", 3),
  )
  expect refused(lines, each(Way.all)).starts_with("Line {line} ")
}

test "a note doesn't stand in for column numbers that don't fit their rows" {
  heading = each("1,2,3", ",1,2", "<>,1,2,3,4", ",13,14,15")
  expect refused("{heading} / Mouse,3,1,2 / A,0.1,0.2,0.3", each(Way.all)).starts_with("Line 2 ")
}

test "a note with no numbers doesn't move a row that's padded to 12 cells" {
  lines = ",4,5,6,,,,,,,,, / Treated / A,0.1,0.2,0.3,,,,,,,,,"
  expect refused(lines, each(Way.all)).starts_with("Line 2 ")
}

test "notes that can't be column numbers, repeated ones and a plate in two halves are taken" {
  (lines, readings) = each(
    ("Flashes,10 / Plate,2 / ,4,5,6 / A,0.1,0.2,0.3 / Wavelength,450", "A4=0.1 A5=0.2 A6=0.3"),
    (
      ",1,2,3 / A,0.1,0.2,0.3 / ,1,2,3 / B,0.4,0.5,0.6",
      "A1=0.1 A2=0.2 A3=0.3 B1=0.4 B2=0.5 B3=0.6",
    ),
    (
      ",1,2,3 / A,0.1,0.2,0.3 / Right half / ,7,8,9 / A,0.4,0.5,0.6",
      "A1=0.1 A2=0.2 A3=0.3 A7=0.4 A8=0.5 A9=0.6",
    ),
    (",1 / C,0.1 / ,7 / A,0.4", "A7=0.4 C1=0.1"),
    ("Dilution,10,10 / ,1,2 / A,0.1,0.2", "A1=0.1 A2=0.2"),
    (",1,2 / Replicate,1,2 / A,0.1,0.2", "A1=0.1 A2=0.2"),
    ("Plate,2 / ,1,2 / A,0.1, / B,0.3,0.4 / C,0.5,", "A1=0.1 B1=0.3 B2=0.4 C1=0.5"),
    ("Plate,2 / ,1,2 / A,, / ,7,8 / A,0.1,0.2", "A7=0.1 A8=0.2"),
  )
  expect taken(lines, each(Way.all)) == readings
}

test "no note, wherever it stands, changes which well a reading goes to" (seed: u64) {
  var rng = random.new(seed)
  (grid, way) = (drawn_grid(edit rng), each(Way.all))
  expect taken(written(grid.lines), way) == grid.readings.join(" ")
  for at in 0..=grid.lines.size {
    var numbers = List.filled_by(12, column => column + 1), lines = copy grid.lines
    rng.shuffle(edit numbers)
    numbers.truncate([0, rng.below(13), grid.lines[0].count(it => it != "")][rng.below(3)])
    if rng.below(2) == 0 { numbers.sort() }
    lines.insert(at, [Text("Mouse")] + numbers.map(number => "{number}"))
    expect_all_or_refusal(lines, grid.readings, way)
  }
}

test "a line with spaces for separators is refused, even first or last" {
  (lines, line) = each(
    ("A1,0.5 / A2 0.6 / A3,0.7", 2),
    ("A1 0.5 / A2,0.6 / A3,0.7", 1),
    ("A1,0.5 / A2,0.6 / A3 OVER", 3),
    ("A1 0.5 / A2 0.6", 1),
    ("A1;0,5 / a02 0,6", 2),
    (`A1,0.5 / "A2" "0.6"`, 2),
  )
  expect refused(lines, each(Way.all)).starts_with("Line {line} ")
}

test "the demo plate is refused if a row has spaces for separators" {
  var lines = demo_plate()
  line = each(6, 10)
  lines[line - 1] = [lines[line - 1].join(" ")]
  expect refused(written(lines), each(Way.all)).starts_with("Line {line} ")
}

test "among the readings, such a line is refused even if it has a word too" {
  lines = "A1,0.5 / {each("A2 0.6 ng", "B 0.1 n/a 0.3")} / A3,0.7"
  expect refused(lines, each(Way.all)).starts_with("Line 2 ")
}

test "a title may begin with a row's letter or a well's name, and a cell may have spaces round it" {
  lines = each("B12 assay / A1,0.5", "A 96 well plate / A1,0.5", "A1 , 0.5 / B12 assay")
  expect taken(lines, each(Way.all)) == "A1=0.5"
}

// The same wells as lines such as A1,0.25, or the first few of them.
fn as_list(grid: Drawn) -> Drawn {
  readings = copy grid.readings.first_items(5)
  Drawn { lines: readings.map(reading => reading.split('=').map(cell => Text(cell))), readings }
}

test "a line whose cells are parted by any spaces gives its readings, or is refused" (seed: u64) {
  var rng = random.new(seed)
  (grid, way) = (drawn_grid(edit rng), each(Way.all))
  drawn = if each(true, false) { grid } else { as_list(grid) }
  for at, cells in drawn.lines {
    if not is_row(cells) { continue }

    // The first few cells run together, or all of them do. A spreadsheet may pad the line again.
    gap = [" ", "   ", "\u{a0}", "\u{2009}"][rng.below(4)]
    count = if rng.below(2) == 0 { cells.size } else { 2 + rng.below(cells.size - 1) }
    var lines = copy drawn.lines
    lines[at] = [cells[..count].join(gap)] + copy cells[count..]
    lines[at].grow_by(rng.below(3), "")
    expect_all_or_refusal(lines, drawn.readings, way)
  }
}

test "a last row with no letter is refused, however few its readings" {
  last = each(",0.4,0.5,0.6", "0.4,0.5,0.6", ",,0.5,", ",2,5,9", ",1,2,", "OVER", "0.4 0.5 0.6")
  expect refused(",1,2,3 / A,0.1,0.2,0.3 / {last}", each(Way.all)).starts_with("Line 3 ")
}

test "a row with no letter is refused for its own line, even if that's first or after a blank one" {
  (lines, line) = each(
    (",1,2,3 / ,0.1,0.2,0.3 / B,0.4,0.5,0.6", 2),
    (",1,2,3 / ,0.1,2,0.3 / B,0.4,0.5,0.6", 2),
    (",1,2,3 /  / A,0.1,0.2,0.3 /  / ,0.4,0.5,0.6", 5),
    (",1,2,3 / H,5,9,4 / G,3,3,1 / ,2,5,9 / E,7,8,6", 4),
  )
  expect refused(lines, each(Way.all)).starts_with("Line {line} ")
}

test "a reading's decimals aren't taken for repeated column numbers" {
  expect refused(";5 / A;0,1 / ;0,5", :load).starts_with("Line 3 ")
}

test "the demo plate is refused if its first or last row has lost its letter and a reading" {
  var lines = demo_plate()
  line = each(3, 10)
  (lines[line - 1][0], lines[line - 1][12]) = ("", "")
  expect refused(written(lines), each(Way.all)).starts_with("Line {line} ")
}

test "a named note below a grid, or its column numbers again, are passed over" {
  heading = each(",1,2,3", "25.1,1,2,3", ",1,2,3,25.1")
  last = each("Mean,0.1,0.2,0.3", "Mean,0.7", ",,,", " / 450", heading)
  expect taken("{heading} / A,0.1,0.2,0.3 / {last}", each(Way.all)) == "A1=0.1 A2=0.2 A3=0.3"
}

fn is_row(cells: [Text]) -> Bool { cells[0] is not "" | "<>" }

fn numbers_in(cells: [Text]) -> List<Text> { cells[1..].filter(cell => not cell.is_empty()) }

test "a grid is refused whichever of its rows loses its letter" (seed: u64) {
  var rng = random.new(seed)
  (grid, way) = (drawn_grid(edit rng), each(Way.all))
  var heading = 0
  for at, cells in grid.lines {
    if not is_row(cells) { heading = at }
    (before, after) = (grid.lines.get(at - 1), grid.lines.get(at + 1))
    if not is_row(cells) or not [before, after].any(it => it is some(line) and is_row(line)) {
      continue
    }

    // Nobody could tell small counts from column numbers that are repeated, or that are new where
    // the letters go back for the first time. README.md gives that limit.
    goes_back = at == heading + 2 and after is some(next) and is_row(next) and next[0] < cells[0]
    are_counts = numbers_in(cells).all(cell => not cell.has('.'))
    if numbers_in(cells) == numbers_in(grid.lines[heading]) or (are_counts and goes_back) {
      continue
    }

    var lines = copy grid.lines
    if rng.below(2) == 0 { lines[at][0] = "" } else { _ = lines[at].remove(0) }
    expect refused(written(lines), way).starts_with("Line ")
  }
}

test "a refusal says what's wrong, and on which lines" {
  (lines, message) = each(
    (
      ",1,2,3 / Mouse,3,1,2 / A,0.1,0.2,0.3",
      "Line 2 could be the column numbers, but so could line 1. Keep one.",
    ),
    (
      ",4,5,6,,,,,,,,, / Treated / A,0.1,0.2,0.3,,,,,,,,,",
      "Line 2 comes between a row and the column numbers on line 1.",
    ),
    (",1,2,3 / A,0.1,0.2", "Line 2 has fewer cells than there are column numbers above it."),
    (",11,12 / A,0.1,0.2,450 / B,0.3,0.4", "Line 3 doesn't have as many numbers as line 2."),
  )
  expect refused(lines, each(Way.all)) == message
}

test "which of two faults is given goes by their kinds, and not by their lines" {
  unplaced = "seems to have readings that can't be placed on a 96-well plate."
  (lines, message) = each(
    (
      ",1,2,3 / A,0.1,0.2 / B 0.4 0.5 0.6",
      "Line 3 seems to have readings with only spaces between its cells.",
    ),
    (",1,2,3 / A,0.1,0.2 / ,0.4,0.5,0.6", "Line 3 {unplaced}"),
    (
      "I1,0.9 / ,1,2,3 / A,0.1,0.2",
      "Line 3 has fewer cells than there are column numbers above it.",
    ),
    (",1,2,3 / Mouse,3,1,2 / A,0.1,0.2,0.3 / I1,0.9", "Line 4 {unplaced}"),
    (",1,2 / A,0.1,0.2 / ,0.3,0.4 / C1,0.5,0.6", "Line 4 has more than a well and its reading."),
    (
      ",10,12 / ,11,12 / A,0.1,0.2,450 / B,0.3,0.4",
      "Line 2 could be the column numbers, but so could line 1. Keep one.",
    ),
  )
  expect refused(lines, each(Way.all)) == message
}

const padding = ",,,,,,,,,,,"

fn bare_plate() -> List<List<Text>> { demo_plate()[2..].map(cells => copy cells[1..]) }

test "a bare grid loads with a title or a last note, padded or not" {
  pad = each("", padding)
  (title, note) = ("Absorbance 450 nm{pad} / ", " / Read by Ann{pad}")
  grid = written(bare_plate())
  readings = taken(each(title + grid, grid + note, title + grid + note), :load)
  expect readings == taken(written(demo_plate()), :load) and readings.count("=") == 96
  expect readings.starts_with("A1=0.049 ") and readings.ends_with(" H12=1.143")
}

test "a bare grid with a title is refused if it isn't plain which eight lines are the plate" {
  lines = bare_plate()
  (seven, eight) = (written(lines[1..]), written(lines))
  grid = each(
    seven,
    "{eight} / {lines[0].join(",")}",
    "{eight} / {lines[0][1..].join(",")}",
    "1,2,3,4,5,6,7,8,9,10,11,12 / {seven}",
    "1,2,3,4,5,6,7,8,9,10,11,12 / {eight}",
    "{padding} / {seven}",
    "{seven} / {padding} / Read by Ann",
    "{eight} / n/a,{lines[0][1..].join(",")}",
    "{eight} / {lines[0].join(" ")}",
    "{eight} / I1,0.5",
    "{written(lines[..4])} / Treated / {written(lines[4..])}",
  )
  _ = refused("Absorbance 450 nm{each("", padding)} / {grid}", :load)
}

test "bare cells with a title aren't pasted" {
  _ = refused("Absorbance 450 nm / {written(bare_plate())}", :paste)
}

const notes: List<Text> = [
  "",
  "Absorbance 450 nm",
  "Plate 2; run 3",
  `Reader 5" tray`,
  `"Smith, J",8 January`,
  "Wavelength,450",
  ",Temperature,25.1",
  "450,nm",
  "Standards,12.5,25,50,100,150,200,250",
  "Blank,S1,S2,S3,S4,S5,S6,S7,S8,S9,S10,S11",
]

fn drawn_notes(edit rng: random.Rng) -> List<List<Text>> {
  var lines = List<List<Text>>()
  for _ in 0..rng.below(4) {
    var cells = notes[rng.below(notes.size)].split(',').map(cell => Text(cell))
    if rng.below(2) == 0 { cells.grow_to(12, "") }
    lines.push(cells)
  }

  lines
}

test "among any notes, eight lines of readings load as they do alone, and seven or nine don't" (
  seed: u64,
) {
  var rng = random.new(seed)
  (above, below) = (drawn_notes(edit rng), drawn_notes(edit rng))
  var rows = bare_plate()
  for _ in 0..rng.below(30) {
    rows[rng.below(8)][rng.below(12)] = ["", "OVER", "7"][rng.below(3)]
  }

  file = written(above + rows + below).replace(",", each(",", ";", "\t"))
  expect taken(file, :load) == taken(written(rows), :load)

  at = rng.below(8)
  if each(true, false) {
    rows.insert(at + rng.below(2), copy rows[at].first_items(1 + rng.below(12)) + [Text("0.5")])
  } else {
    _ = rows.remove(at)
  }

  _ = refused(written([[Text("Absorbance 450 nm")]] + above + rows + below), :load)
}
