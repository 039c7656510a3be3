// Grids with no row letters and no column numbers.
import random
import ../helpers/files {
  demo_plate, found_in, one_to_twelve, refused, taken, twelve_readings, written,
}

const padding = ",,,,,,,,,,,"

fn bare_plate() -> List<List<Text>> { demo_plate()[2..].map(cells => copy cells[1..]) }

test "a bare grid loads with a title or a last note, padded or not" {
  pad = each("", padding)
  (title, note) = ("Absorbance 450 nm{pad} / ", " / Read by Ann{pad}")
  grid = written(bare_plate())
  readings = taken(each(title + grid, grid + note, title + grid + note), :load)
  expect readings == taken(written(demo_plate()), :load) and readings.count("=") == 96
  expect readings.starts_with("A1=0.049 ") and readings.ends_with(" H12=1.143")
}

test "a bare grid with a row or a cell missing is refused, since its wells can't be told" {
  row = List.filled(12, "0.5").join(",") + "\n"
  expect found_in(row.repeat(7)).contains("no grid")
  expect found_in(row.repeat(7) + row.trim_prefix("0.5,")).contains("no grid")
}

test "column numbers with no row letters aren't taken for readings" {
  cells = "{one_to_twelve}\n" + "{twelve_readings}\n".repeat(7)
  expect found_in(cells).contains("column numbers")
  expect from_paste(cells.replace(",", "\t"), 0) fails Refusal { .. }
}

test "a bare grid with a title is refused if it isn't plain which eight lines are the plate" {
  lines = bare_plate()
  (seven, eight) = (written(lines[1..]), written(lines))
  grid = each(
    seven,
    "{eight} / {lines[0].join(",")}",
    "{eight} / {lines[0][1..].join(",")}",
    "1,2,3,4,5,6,7,8,9,10,11,12 / {seven}",
    "1,2,3,4,5,6,7,8,9,10,11,12 / {eight}",
    "{padding} / {seven}",
    "{seven} / {padding} / Read by Ann",
    "{eight} / n/a,{lines[0][1..].join(",")}",
    "{eight} / {lines[0].join(" ")}",
    "{eight} / I1,0.5",
    "{written(lines[..4])} / Treated / {written(lines[4..])}",
  )
  _ = refused("Absorbance 450 nm{each("", padding)} / {grid}", :load)
}

test "bare cells with a title aren't pasted" {
  _ = refused("Absorbance 450 nm / {written(bare_plate())}", :paste)
}

const notes: List<Text> = [
  "",
  "Absorbance 450 nm",
  "Plate 2; run 3",
  `Reader 5" tray`,
  `"Smith, J",8 January`,
  "Wavelength,450",
  ",Temperature,25.1",
  "450,nm",
  "Standards,12.5,25,50,100,150,200,250",
  "Blank,S1,S2,S3,S4,S5,S6,S7,S8,S9,S10,S11",
]

fn drawn_notes(edit rng: random.Rng) -> List<List<Text>> {
  var lines = List<List<Text>>()
  for _ in 0..rng.below(4) {
    var cells = notes[rng.below(notes.size)].split(',').map(cell => Text(cell))
    if rng.below(2) == 0 { cells.grow_to(12, "") }
    lines.push(cells)
  }

  lines
}

test "among any notes, eight lines of readings load as they do alone, and seven or nine don't" (
  seed: u64,
) {
  var rng = random.new(seed)
  (above, below) = (drawn_notes(edit rng), drawn_notes(edit rng))
  var rows = bare_plate()
  for _ in 0..rng.below(30) {
    rows[rng.below(8)][rng.below(12)] = ["", "OVER", "7"][rng.below(3)]
  }

  file = written(above + rows + below).replace(",", each(",", ";", "\t"))
  expect taken(file, :load) == taken(written(rows), :load)

  at = rng.below(8)
  if each(true, false) {
    rows.insert(at + rng.below(2), copy rows[at].first_items(1 + rng.below(12)) + [Text("0.5")])
  } else {
    _ = rows.remove(at)
  }

  _ = refused(written([[Text("Absorbance 450 nm")]] + above + rows + below), :load)
}
