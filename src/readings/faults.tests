// Readings that could be lost or misplaced have a file or a paste refused.
import random
import ../helpers/files {
  Drawn, Way, demo_plate, drawn_grid, expect_all_or_refusal, found_in, one_to_twelve, refused,
  taken, twelve_readings, written,
}
import ../helpers/plates { listed }

test "a doubtful file is refused, and says why" {
  expect found_in(",1\nA,1\n\n,1\nA,2").contains("two readings for A1")
  expect found_in("A,1,2,3").contains("Line 1 needs 12 readings")
  expect found_in(",1,2\nA,1,2,3").contains("Line 2 has a cell with no column number")
  expect found_in(",11,12\nA,0,5,0,6").contains("no column number")
  expect found_in("11,12\nA,5,6").contains("doesn't line up")
  expect found_in(",11,12,13\nA,1,2,3").contains("more than 96 wells")
  expect found_in("B2,n/a").contains(`B2 has "n/a"`)
  expect found_in(each("", "1,2,3", "A1,", "hello")).contains("no grid")
}

test "a refusal says what's wrong, and on which lines" {
  (lines, message) = each(
    (
      ",1,2,3 / Mouse,3,1,2 / A,0.1,0.2,0.3",
      "Line 2 could be the column numbers, but so could line 1. Keep one.",
    ),
    (
      ",4,5,6,,,,,,,,, / Treated / A,0.1,0.2,0.3,,,,,,,,,",
      "Line 2 comes between a row and the column numbers on line 1.",
    ),
    (",1,2,3 / A,0.1,0.2", "Line 2 has fewer cells than there are column numbers above it."),
    (",11,12 / A,0.1,0.2,450 / B,0.3,0.4", "Line 3 doesn't have as many numbers as line 2."),
  )
  expect refused(lines, each(Way.all)) == message
}

test "which of two faults is given goes by their kinds, and not by their lines" {
  unplaced = "seems to have readings that can't be placed on a 96-well plate."
  (lines, message) = each(
    (
      ",1,2,3 / A,0.1,0.2 / B 0.4 0.5 0.6",
      "Line 3 seems to have readings with only spaces between its cells.",
    ),
    (",1,2,3 / A,0.1,0.2 / ,0.4,0.5,0.6", "Line 3 {unplaced}"),
    (
      "I1,0.9 / ,1,2,3 / A,0.1,0.2",
      "Line 3 has fewer cells than there are column numbers above it.",
    ),
    (",1,2,3 / Mouse,3,1,2 / A,0.1,0.2,0.3 / I1,0.9", "Line 4 {unplaced}"),
    (",1,2 / A,0.1,0.2 / ,0.3,0.4 / C1,0.5,0.6", "Line 4 has more than a well and its reading."),
    (
      ",10,12 / ,11,12 / A,0.1,0.2,450 / B,0.3,0.4",
      "Line 2 could be the column numbers, but so could line 1. Keep one.",
    ),
  )
  expect refused(lines, each(Way.all)) == message
}

test "a row with a cell too few or too many is refused, since its readings may have moved" {
  first_rows = ",{one_to_twelve}\nA,{twelve_readings}\n"
  expect found_in(
    first_rows
      + "B,"
      + each(
        twelve_readings.replace("0.2,", ""),
        twelve_readings.replace("0.2", "1,234"),
        "0.1,0.2,0.",
      )
  ).starts_with("Line 3 ")
}

type Line = Int where 0 <= it < 8
type Place = Int where 0 <= it < 12

test "no lost or extra cell puts a reading in another well" (line: Line, place: Place) {
  (has_heading, has_letters, has_notes) = (each(true, false), each(true, false), each(true, false))
  var grid = List.filled_by(8, row => List.filled_by(12, column => "{row * 12 + column + 100}"))
  if has_notes {
    for edit cells in grid { cells.push("450") }
  }

  match each(0..3) {
    0 => _ = grid[line].remove(place)
    1 => grid[line].insert(place, "77")
    else => _ = grid.pop()
  }

  if has_letters {
    for row, edit cells in grid { cells.insert(0, "ABCDEFGH"[row..row + 1]) }
  }

  heading = if has_letters { ",{one_to_twelve}\n" } else { "{one_to_twelve}\n" }
  text = (if has_heading { heading } else { "" }) + grid.map(cells => cells.join(",")).join("\n")
  updates = from_file(text) catch _ { return }
  for update in updates {
    expect update.reading is none or update.reading == :value(F64(update.well + 100))
  }
}

test "part of a 384-well plate isn't taken for this one" {
  (file, line) = each(
    ("A12,0.5\nA13,0.6\nB1,0.7", 2),
    ("H1,0.5\nI1,0.6", 2),
    (",1,2\nH,0.5,0.6\nI,0.7,0.8", 3),
    (",13,14,15,16,17,18,19,20,21,22,23,24\nA,{twelve_readings}", 1),
  )
  expect found_in(file).starts_with("Line {line} seems to have readings")
}

test "a line of readings isn't passed over as a note" {
  (file, line) = each(
    (",,{one_to_twelve}\n450 nm,A,{twelve_readings}\n,B,{twelve_readings}", 2),
    ("A,{twelve_readings}\n,{twelve_readings}\nB,{twelve_readings}", 2),
    ("C1,0.5\nC2,0.6\nS1,0.7", 3),
    ("A1,0.5\nA 2,6\nA3,0.7", 2),
    ("A1,0.5\nA2,0.6\nB2; 3", 1),
  )
  expect found_in(file).starts_with("Line {line} seems to have readings")
}

// What an instrument or a person may do to a file's lines.
type Quirk = plain | caption | other_separator | garbled_name | second_reading

// Writes some rows of a 96-well or 384-well plate, between notes that have numbers too.
fn drawn_file(seed: u64, is_list: Bool, quirk: Quirk) -> Drawn {
  var rng = random.new(seed)
  (rows, columns) = ([3, 8, 16][rng.below(3)], [2, 7, 12][rng.below(3)])
  (top, left) = (rng.below(2) * rng.below(17 - rows), [0, 0, 5, 12][rng.below(4)])
  var lines = List<List<Text>>(), readings = List<Text>()
  for row in top..top + rows {
    letter = "ABCDEFGHIJKLMNOP"[row..row + 1]
    var cells: List<Text> = [letter]
    for column in left + 1..=left + columns {
      value = "{row + 20}.{column}5"
      readings.push("{letter}{column}={value}")
      if is_list { lines.push(["{letter}{column}", value]) } else { cells.push(value) }
    }

    if not is_list { lines.push(cells) }
  }

  at = rng.below(3)
  (separator, other) = ([",", ";", "\t"][at], [";", "\t", ","][at])
  (any_line, inner_line) = (rng.below(lines.size), 1 + rng.below(lines.size - 2))
  match quirk {
    :plain => {}
    :caption => lines[any_line].insert(0, "450 nm")
    :other_separator => lines[any_line] = [lines[any_line].join(other)]
    :garbled_name => lines[inner_line][0].insert(0, "*")
    :second_reading => {
      count = if is_list { 1 } else { columns }
      lines.insert(inner_line, [Text("")] + List.filled(count, Text("0.04")))
      readings.push("another")
    }
  }

  numbers = [Text("")] + List.filled_by(columns, it => "{left + it + 1}")
  above: List<List<Text>> = [["Wavelength", "450"], if is_list { ["Well", "OD"] } else { numbers }]
  below: List<List<Text>> = [[""], ["Temperature", "25.1"], [""]]
  Drawn {
    lines: above + lines + below,
    readings,
    separator,
    fits_plate: top + rows <= 8 and left + columns <= 12,
  }
}

test "a file gives every one of its readings, each to its own well, or it's refused" (seed: u64) {
  quirk = each(Quirk.all)
  drawn = drawn_file(seed, is_list: each(false, true), quirk)
  updates = from_file(written(drawn.lines, drawn.separator)) catch _ {
    expect quirk is not :plain or not drawn.fits_plate
    return
  }

  expect listed(updates) == drawn.readings.join(" ")
}

test "a line with spaces for separators is refused, even first or last" {
  (lines, line) = each(
    ("A1,0.5 / A2 0.6 / A3,0.7", 2),
    ("A1 0.5 / A2,0.6 / A3,0.7", 1),
    ("A1,0.5 / A2,0.6 / A3 OVER", 3),
    ("A1 0.5 / A2 0.6", 1),
    ("A1;0,5 / a02 0,6", 2),
    (`A1,0.5 / "A2" "0.6"`, 2),
  )
  expect refused(lines, each(Way.all)).starts_with("Line {line} ")
}

test "the demo plate is refused if a row has spaces for separators" {
  var lines = demo_plate()
  line = each(6, 10)
  lines[line - 1] = [lines[line - 1].join(" ")]
  expect refused(written(lines), each(Way.all)).starts_with("Line {line} ")
}

test "among the readings, such a line is refused even if it has a word too" {
  lines = "A1,0.5 / {each("A2 0.6 ng", "B 0.1 n/a 0.3")} / A3,0.7"
  expect refused(lines, each(Way.all)).starts_with("Line 2 ")
}

test "a title may begin with a row's letter or a well's name, and a cell may have spaces round it" {
  lines = each("B12 assay / A1,0.5", "A 96 well plate / A1,0.5", "A1 , 0.5 / B12 assay")
  expect taken(lines, each(Way.all)) == "A1=0.5"
}

fn is_row(cells: [Text]) -> Bool { cells[0] is not "" | "<>" }

// The same wells as lines such as A1,0.25, or the first few of them.
fn as_list(grid: Drawn) -> Drawn {
  readings = copy grid.readings.first_items(5)
  Drawn { lines: readings.map(reading => reading.split('=').map(cell => Text(cell))), readings }
}

test "a line whose cells are parted by any spaces gives its readings, or is refused" (seed: u64) {
  var rng = random.new(seed)
  (grid, way) = (drawn_grid(edit rng), each(Way.all))
  drawn = if each(true, false) { grid } else { as_list(grid) }
  for at, cells in drawn.lines {
    if not is_row(cells) { continue }

    // The first few cells run together, or all of them do. A spreadsheet may pad the line again.
    gap = [" ", "   ", "\u{a0}", "\u{2009}"][rng.below(4)]
    count = if rng.below(2) == 0 { cells.size } else { 2 + rng.below(cells.size - 1) }
    var lines = copy drawn.lines
    lines[at] = [cells[..count].join(gap)] + copy cells[count..]
    lines[at].grow_by(rng.below(3), "")
    expect_all_or_refusal(lines, drawn.readings, way)
  }
}

test "a last row with no letter is refused, however few its readings" {
  last = each(",0.4,0.5,0.6", "0.4,0.5,0.6", ",,0.5,", ",2,5,9", ",1,2,", "OVER", "0.4 0.5 0.6")
  expect refused(",1,2,3 / A,0.1,0.2,0.3 / {last}", each(Way.all)).starts_with("Line 3 ")
}

test "a row with no letter is refused for its own line, even if that's first or after a blank one" {
  (lines, line) = each(
    (",1,2,3 / ,0.1,0.2,0.3 / B,0.4,0.5,0.6", 2),
    (",1,2,3 / ,0.1,2,0.3 / B,0.4,0.5,0.6", 2),
    (",1,2,3 /  / A,0.1,0.2,0.3 /  / ,0.4,0.5,0.6", 5),
    (",1,2,3 / H,5,9,4 / G,3,3,1 / ,2,5,9 / E,7,8,6", 4),
  )
  expect refused(lines, each(Way.all)).starts_with("Line {line} ")
}

test "a reading's decimals aren't taken for repeated column numbers" {
  expect refused(";5 / A;0,1 / ;0,5", :load).starts_with("Line 3 ")
}

test "the demo plate is refused if its first or last row has lost its letter and a reading" {
  var lines = demo_plate()
  line = each(3, 10)
  (lines[line - 1][0], lines[line - 1][12]) = ("", "")
  expect refused(written(lines), each(Way.all)).starts_with("Line {line} ")
}

test "a named note below a grid, or its column numbers again, are passed over" {
  heading = each(",1,2,3", "25.1,1,2,3", ",1,2,3,25.1")
  last = each("Mean,0.1,0.2,0.3", "Mean,0.7", ",,,", " / 450", heading)
  expect taken("{heading} / A,0.1,0.2,0.3 / {last}", each(Way.all)) == "A1=0.1 A2=0.2 A3=0.3"
}

fn numbers_in(cells: [Text]) -> List<Text> { cells[1..].filter(cell => not cell.is_empty()) }

test "a grid is refused whichever of its rows loses its letter" (seed: u64) {
  var rng = random.new(seed)
  (grid, way) = (drawn_grid(edit rng), each(Way.all))
  var heading = 0
  for at, cells in grid.lines {
    if not is_row(cells) { heading = at }
    (before, after) = (grid.lines.get(at - 1), grid.lines.get(at + 1))
    if not is_row(cells) or not [before, after].any(it => it is some(line) and is_row(line)) {
      continue
    }

    // Nobody could tell small counts from column numbers that are repeated, or that are new where
    // the letters go back for the first time. README.md gives that limit.
    goes_back = at == heading + 2 and after is some(next) and is_row(next) and next[0] < cells[0]
    are_counts = numbers_in(cells).all(cell => not cell.has('.'))
    if numbers_in(cells) == numbers_in(grid.lines[heading]) or (are_counts and goes_back) {
      continue
    }

    var lines = copy grid.lines
    if rng.below(2) == 0 { lines[at][0] = "" } else { _ = lines[at].remove(0) }
    expect refused(written(lines), way).starts_with("Line ")
  }
}
