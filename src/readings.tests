import random
import ./helpers/files { Drawn, found_in, one_to_twelve, twelve_readings, written }
import ./helpers/plates { listed }
import ./number { Number }

type Layout = bare | lettered | headed | list

fn laid_out(values: [Number], layout: Layout) -> List<List<Text>> {
  var lines = List<List<Text>>()
  if layout is :headed {
    lines.push([`Reader 5" tray, run 2; 450 nm`])
    lines.push([Text("")] + List.filled_by(12, column => "{column + 1}"))
  }

  for row in 0..8 {
    cells = values[row * 12..row * 12 + 12].map(value => "{value}")
    letter = "ABCDEFGH"[row..row + 1]
    match layout {
      :bare => lines.push(cells)
      :lettered | :headed => lines.push([Text(letter)] + cells)
      :list => for column, cell in cells { lines.push(["{letter}{column + 1}", cell]) }
    }
  }

  lines
}

test "every layout puts each reading in its own well" (drawn: List<Number>, layout: Layout) {
  values = List.filled_by(96, well => drawn.get(well) else Number(F64(well)))
  for separator in [",", ";", "\t"] {
    updates = from_file(written(laid_out(values, layout), separator, "\r\n"))
    expect updates == List.filled_by(96, well => Update { well, reading: :value(values[well]) })
  }
}

test "part of a plate goes by its row letters and column numbers" {
  expect found_in("Plate,1\n<>,3,4\nC,0.5,OVER\nD,,2\nEnd,12:00") == "C3=0.5 C4=overflow D4=2"
  expect found_in(",,11,12\n,A,1,2,450") == "A11=1 A12=2"
}

test "a list may have a heading, quotes, padded names and a byte-order mark" {
  expect found_in("Well,OD\n\"h12\",\"0.5\"\nA01, 1e3") == "A1=1000 H12=0.5"
  expect found_in("\u{feff}A1,1") == "A1=1"
  expect found_in([0xff, 0xfe, 'B', 0, '2', 0, '\t', 0, '7', 0]) == "B2=7"
}

test "a decimal comma is read only where it can't be a thousands mark" {
  expect found_in("A1;1,234") == "A1=1.234"
  expect found_in("A1\t1,234\nA2\t0,5") == "A1=1.234 A2=0.5"
  expect found_in("A1\t1,234").contains("isn't a reading")
  expect found_in("A1\t10,234").contains("isn't a reading")
  expect found_in("A1,1,234").contains("more than a well")
}

test "a file with both points and commas is refused, since one of them marks thousands" {
  expect found_in(each("A1;987,5\nA2;1.234", "A1;0.5\nA2;1,234", "A1\t0,5\nA2\t12.345"))
    .contains("both points and commas")
}

type Count = Int where 0 <= it < 100_000

test "whichever marks a spreadsheet uses, a reading is its own size or is refused" (
  counts: List<Count>,
) {
  // The first reading shows which mark is the decimal one.
  (decimal, thousands) = each((".", ","), (",", "."), (".", ""), (",", ""))
  separator = each(";", "\t")
  var text = "A1{separator}0{decimal}5", expected = "A1=0.5"
  for index, count in counts.first_items(95) {
    text.add("\n{well_name(index + 1)}{separator}{count.with_commas().replace(",", thousands)}")
    expected.add(" {well_name(index + 1)}={count}")
  }

  updates = from_file(text) catch _ {
    expect thousands != "" and counts.any(count => count >= 1000)
    return
  }

  expect listed(updates) == expected
}

test "a doubtful file is refused, and says why" {
  expect found_in(",1\nA,1\n\n,1\nA,2").contains("two readings for A1")
  expect found_in("A,1,2,3").contains("Line 1 needs 12 readings")
  expect found_in(",1,2\nA,1,2,3").contains("Line 2 has a cell with no column number")
  expect found_in(",11,12\nA,0,5,0,6").contains("no column number")
  expect found_in("11,12\nA,5,6").contains("doesn't line up")
  expect found_in(",11,12,13\nA,1,2,3").contains("more than 96 wells")
  expect found_in("B2,n/a").contains(`B2 has "n/a"`)
  expect found_in(each("", "1,2,3", "A1,", "hello")).contains("no grid")
}

test "a bare grid with a row or a cell missing is refused, since its wells can't be told" {
  row = List.filled(12, "0.5").join(",") + "\n"
  expect found_in(row.repeat(7)).contains("no grid")
  expect found_in(row.repeat(7) + row.trim_prefix("0.5,")).contains("no grid")
}

test "part of a 384-well plate isn't taken for this one" {
  (file, line) = each(
    ("A12,0.5\nA13,0.6\nB1,0.7", 2),
    ("H1,0.5\nI1,0.6", 2),
    (",1,2\nH,0.5,0.6\nI,0.7,0.8", 3),
    (",13,14,15,16,17,18,19,20,21,22,23,24\nA,{twelve_readings}", 1),
  )
  expect found_in(file).starts_with("Line {line} seems to have readings")
}

test "a line of readings isn't passed over as a note" {
  (file, line) = each(
    (",,{one_to_twelve}\n450 nm,A,{twelve_readings}\n,B,{twelve_readings}", 2),
    ("A,{twelve_readings}\n,{twelve_readings}\nB,{twelve_readings}", 2),
    ("C1,0.5\nC2,0.6\nS1,0.7", 3),
    ("A1,0.5\nA 2,6\nA3,0.7", 2),
    ("A1,0.5\nA2,0.6\nB2; 3", 1),
  )
  expect found_in(file).starts_with("Line {line} seems to have readings")
}

test "a line of small counts between two rows isn't taken for column numbers" {
  expect found_in(",1,2\nA,500,600\n,7,3\nB,700,800").starts_with("Line 3 seems to have readings")
}

test "a no-break space beside a well's name doesn't hide its line" {
  expect found_in("A1\u{a0},0.5\nA2,0.6") == "A1=0.5 A2=0.6"
}

test "titles, notes and repeated column numbers are still passed over" {
  whole_row = found_in("A,{twelve_readings}")
  expect found_in(
    each(
      "450,{one_to_twelve}\nA,{twelve_readings}\n,{one_to_twelve}",
      ",{one_to_twelve}\nAbsorbance\nA,{twelve_readings}",
      "A450,1.5\nTemperature,25\nA,{twelve_readings}\nMean,0.7",
    )
  ) == whole_row
  expect found_in(",1\nA,0.5\nRight half\n,7\nA,0.6") == "A1=0.5 A7=0.6"
}

// What an instrument or a person may do to a file's lines.
type Quirk = plain | caption | other_separator | garbled_name | second_reading

// Writes some rows of a 96-well or 384-well plate, between notes that have numbers too.
fn drawn_file(seed: u64, is_list: Bool, quirk: Quirk) -> Drawn {
  var rng = random.new(seed)
  (rows, columns) = ([3, 8, 16][rng.below(3)], [2, 7, 12][rng.below(3)])
  (top, left) = (rng.below(2) * rng.below(17 - rows), [0, 0, 5, 12][rng.below(4)])
  var lines = List<List<Text>>(), readings = List<Text>()
  for row in top..top + rows {
    letter = "ABCDEFGHIJKLMNOP"[row..row + 1]
    var cells: List<Text> = [letter]
    for column in left + 1..=left + columns {
      value = "{row + 20}.{column}5"
      readings.push("{letter}{column}={value}")
      if is_list { lines.push(["{letter}{column}", value]) } else { cells.push(value) }
    }

    if not is_list { lines.push(cells) }
  }

  at = rng.below(3)
  (separator, other) = ([",", ";", "\t"][at], [";", "\t", ","][at])
  (any_line, inner_line) = (rng.below(lines.size), 1 + rng.below(lines.size - 2))
  match quirk {
    :plain => {}
    :caption => lines[any_line].insert(0, "450 nm")
    :other_separator => lines[any_line] = [lines[any_line].join(other)]
    :garbled_name => lines[inner_line][0].insert(0, "*")
    :second_reading => {
      count = if is_list { 1 } else { columns }
      lines.insert(inner_line, [Text("")] + List.filled(count, Text("0.04")))
      readings.push("another")
    }
  }

  numbers = [Text("")] + List.filled_by(columns, it => "{left + it + 1}")
  above: List<List<Text>> = [["Wavelength", "450"], if is_list { ["Well", "OD"] } else { numbers }]
  below: List<List<Text>> = [[""], ["Temperature", "25.1"], [""]]
  Drawn {
    lines: above + lines + below,
    readings,
    separator,
    fits_plate: top + rows <= 8 and left + columns <= 12,
  }
}

test "a file gives every one of its readings, each to its own well, or it's refused" (seed: u64) {
  quirk = each(Quirk.all)
  drawn = drawn_file(seed, is_list: each(false, true), quirk)
  updates = from_file(written(drawn.lines, drawn.separator)) catch _ {
    expect quirk is not :plain or not drawn.fits_plate
    return
  }

  expect listed(updates) == drawn.readings.join(" ")
}

test "a row with a cell too few or too many is refused, since its readings may have moved" {
  first_rows = ",{one_to_twelve}\nA,{twelve_readings}\n"
  expect found_in(
    first_rows
      + "B,"
      + each(
        twelve_readings.replace("0.2,", ""),
        twelve_readings.replace("0.2", "1,234"),
        "0.1,0.2,0.",
      )
  ).starts_with("Line 3 ")
}

test "column numbers with no row letters aren't taken for readings" {
  cells = "{one_to_twelve}\n" + "{twelve_readings}\n".repeat(7)
  expect found_in(cells).contains("column numbers")
  expect from_paste(cells.replace(",", "\t"), 0) fails Refusal { .. }
}

type Line = Int where 0 <= it < 8
type Place = Int where 0 <= it < 12

test "no lost or extra cell puts a reading in another well" (line: Line, place: Place) {
  (has_heading, has_letters, has_notes) = (each(true, false), each(true, false), each(true, false))
  var grid = List.filled_by(8, row => List.filled_by(12, column => "{row * 12 + column + 100}"))
  if has_notes {
    for edit cells in grid { cells.push("450") }
  }

  match each(0..3) {
    0 => _ = grid[line].remove(place)
    1 => grid[line].insert(place, "77")
    else => _ = grid.pop()
  }

  if has_letters {
    for row, edit cells in grid { cells.insert(0, "ABCDEFGH"[row..row + 1]) }
  }

  heading = if has_letters { ",{one_to_twelve}\n" } else { "{one_to_twelve}\n" }
  text = (if has_heading { heading } else { "" }) + grid.map(cells => cells.join(",")).join("\n")
  updates = from_file(text) catch _ { return }
  for update in updates {
    expect update.reading is none or update.reading == :value(F64(update.well + 100))
  }
}

test "a paste lands at the cursor, unless it names its wells" {
  expect listed(from_paste("1\t2\r3\t4\r", 13)) == "B2=1 B3=2 C2=3 C3=4"
  expect listed(from_paste("1\n\n3", 0)) == "A1=1 C1=3"
  expect listed(from_paste("\t5\nE\t9", 13)) == "E5=9"
  expect from_paste(each("1\t2", "1\n2"), 95) fails Refusal { .. }
}

test "no file makes it panic" (bytes: List<u8>, pieces: List<u8>) {
  words = ["A", "H", "A1", "1", "12", "13", "0,5", ",", ",", ";", "\t", "\n", "\n", "\""]
  _ = found_in(bytes)
  _ = found_in(pieces.map(piece => words[piece % words.size]).join(""))
}
