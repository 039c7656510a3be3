// Which line is taken for a row's column numbers.
import random
import ../helpers/files {
  Way, drawn_grid, expect_all_or_refusal, found_in, one_to_twelve, refused, taken, twelve_readings,
  written,
}

test "part of a plate goes by its row letters and column numbers" {
  expect found_in("Plate,1\n<>,3,4\nC,0.5,OVER\nD,,2\nEnd,12:00") == "C3=0.5 C4=overflow D4=2"
  expect found_in(",,11,12\n,A,1,2,450") == "A11=1 A12=2"
}

test "titles, notes and repeated column numbers are still passed over" {
  whole_row = found_in("A,{twelve_readings}")
  expect found_in(
    each(
      "450,{one_to_twelve}\nA,{twelve_readings}\n,{one_to_twelve}",
      ",{one_to_twelve}\nAbsorbance\nA,{twelve_readings}",
      "A450,1.5\nTemperature,25\nA,{twelve_readings}\nMean,0.7",
    )
  ) == whole_row
  expect found_in(",1\nA,0.5\nRight half\n,7\nA,0.6") == "A1=0.5 A7=0.6"
}

test "notes that can't be column numbers, repeated ones and a plate in two halves are taken" {
  (lines, readings) = each(
    ("Flashes,10 / Plate,2 / ,4,5,6 / A,0.1,0.2,0.3 / Wavelength,450", "A4=0.1 A5=0.2 A6=0.3"),
    (
      ",1,2,3 / A,0.1,0.2,0.3 / ,1,2,3 / B,0.4,0.5,0.6",
      "A1=0.1 A2=0.2 A3=0.3 B1=0.4 B2=0.5 B3=0.6",
    ),
    (
      ",1,2,3 / A,0.1,0.2,0.3 / Right half / ,7,8,9 / A,0.4,0.5,0.6",
      "A1=0.1 A2=0.2 A3=0.3 A7=0.4 A8=0.5 A9=0.6",
    ),
    (",1 / C,0.1 / ,7 / A,0.4", "A7=0.4 C1=0.1"),
    ("Dilution,10,10 / ,1,2 / A,0.1,0.2", "A1=0.1 A2=0.2"),
    (",1,2 / Replicate,1,2 / A,0.1,0.2", "A1=0.1 A2=0.2"),
    ("Plate,2 / ,1,2 / A,0.1, / B,0.3,0.4 / C,0.5,", "A1=0.1 B1=0.3 B2=0.4 C1=0.5"),
    ("Plate,2 / ,1,2 / A,, / ,7,8 / A,0.1,0.2", "A7=0.1 A8=0.2"),
  )
  expect taken(lines, each(Way.all)) == readings
}

test "two lines that could each be a row's column numbers are refused" {
  (lines, line) = each(
    (",1,2,3 / Mouse,3,1,2 / A,0.1,0.2,0.3", 2),
    (",4,5,6 / Replicate,1,2,3 / A,0.1,0.2,0.3", 2),
    (",1,2,3 / A,0.1,0.2,0.3 / Dilution,1,5,10 / B,0.4,0.5,0.6", 3),
    (",1,2,3 / A,5,9,4 / ,2,5,9 / C,7,8,6", 3),
    ("Mouse,3,1,2 / ,1,2,3 / A,0.1,0.2,0.3", 2),
    (",1,2,3 / B,0.1,0.2,0.3 / Dilution,1,5,10 / A,0.4,0.5,0.6", 3),
    (",1,2 / A,0.1,0.2 / ,7,8 / Mouse,3,4 / A,0.4,0.5", 3),
    (",11,12 / Mouse,1,2,3 / A,0.1,0.2,450", 2),
    (",1,2, / A,0.1,0.2, / Mouse,1,2,3 / B,0.4,0.5, / ,3 / B,0.6", 3),
  )
  expect refused(lines, each(Way.all)).starts_with("Line {line} ")
}

test "a note doesn't stand in for column numbers that don't fit their rows" {
  heading = each("1,2,3", ",1,2", "<>,1,2,3,4", ",13,14,15")
  expect refused("{heading} / Mouse,3,1,2 / A,0.1,0.2,0.3", each(Way.all)).starts_with("Line 2 ")
}

test "a note with no numbers doesn't move a row that's padded to 12 cells" {
  lines = ",4,5,6,,,,,,,,, / Treated / A,0.1,0.2,0.3,,,,,,,,,"
  expect refused(lines, each(Way.all)).starts_with("Line 2 ")
}

test "a line of small counts between two rows isn't taken for column numbers" {
  expect found_in(",1,2\nA,500,600\n,7,3\nB,700,800").starts_with("Line 3 seems to have readings")
}

test "no note, wherever it stands, changes which well a reading goes to" (seed: u64) {
  var rng = random.new(seed)
  (grid, way) = (drawn_grid(edit rng), each(Way.all))
  expect taken(written(grid.lines), way) == grid.readings.join(" ")
  for at in 0..=grid.lines.size {
    var numbers = List.filled_by(12, column => column + 1), lines = copy grid.lines
    rng.shuffle(edit numbers)
    numbers.truncate([0, rng.below(13), grid.lines[0].count(it => it != "")][rng.below(3)])
    if rng.below(2) == 0 { numbers.sort() }
    lines.insert(at, [Text("Mouse")] + numbers.map(number => "{number}"))
    expect_all_or_refusal(lines, grid.readings, way)
  }
}
