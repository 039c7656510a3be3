// Writes files of readings, and loads or pastes them as the user would, for tests.
import random
import ../app { App }
import ../plate { Plate }
import ../readings { from_file }
import ../well { row_name }
import ./plates { listed, readings_on }

pub const one_to_twelve = "1,2,3,4,5,6,7,8,9,10,11,12"
pub const twelve_readings = "0.1,0.2,0.3,0.4,0.5,0.6,0.7,0.8,0.9,1.1,1.2,1.3"

pub fn found_in(file: [u8]) -> Text {
  listed(from_file(file)) catch refusal { refusal.message }
}

pub type Way = load | paste

// A test may write " / " between lines. A paste has tabs for the commas.
fn bring_in(edit app: App, lines: Str, way: Way) -> Text? {
  text = lines.replace(" / ", "\n")
  match way {
    :load => app.load(text) catch refusal { return refusal.message }
    :paste => app.paste(text.replace(",", "\t"))
  }

  if app.notice is :refused(message) { message } else { none }
}

// Returns the readings of a plate that had none before.
pub fn taken(lines: Str, way: Way) -> Text {
  var app = App.new("plate.json", Plate.new())
  expect bring_in(edit app, lines, way) is none
  readings_on(app.plate)
}

// Returns the refusal, which has to leave the plate as it was, with nothing more to undo.
pub fn refused(lines: Str, way: Way) -> Text {
  var app = App.new("plate.json", Plate.new())
  app.paste("H12\t7")
  message = bring_in(edit app, lines, way)
  expect readings_on(app.plate) == "H12=7"
  app.undo()
  expect app.plate == Plate.new()
  message else panic("it wasn't refused")
}

// Some lines of cells, and all the readings that were written in them, each as in "A1=0.5".
pub data Drawn {
  lines: List<List<Text>>,
  readings: List<Text>,
  separator: Text = ",",
  fits_plate: Bool = true,
}

// Any rows and columns of a plate, under their column numbers, whole or in two halves. The rows may
// run backwards, be padded or have gaps, and the readings may be small counts.
pub fn drawn_grid(edit rng: random.Rng) -> Drawn {
  var rows = List.filled_by(8, row => row), columns = List.filled_by(12, column => column + 1)
  rng.shuffle(edit rows)
  rng.shuffle(edit columns)
  rows = rows.first_items(1 + rng.below(8)).sorted()
  columns = columns.first_items([1, 2, 3, 3, 7, 12][rng.below(6)]).sorted()
  if rng.below(4) == 0 { rows.reverse() }
  (corner, are_counts, is_padded) = (["", "<>"][rng.below(2)], rng.below(2) == 0, rng.below(2) == 0)
  var lines = List<List<Text>>(), by_well = List.filled(96, Text())
  for half in columns.chunks(columns.size.ceil_div(1 + rng.below(2))) {
    lines.push([Text(corner)] + half.map(column => "{column}"))
    for row in rows {
      var cells: List<Text> = [row_name(row)]
      for column in half {
        if cells.size > 1 and rng.below(6) == 0 {
          cells.push("")
          continue
        }

        reading = if are_counts { "{1 + rng.below(12)}" } else { "{row}.{column}5" }
        cells.push(reading)
        by_well[row * 12 + column - 1] = "{cells[0]}{column}={reading}"
      }

      lines.push(cells)
    }
  }

  if is_padded {
    for edit cells in lines { cells.grow_to(13, "") }
  }

  Drawn { lines, readings: by_well.filter(reading => not reading.is_empty()) }
}

pub fn written(lines: [List<Text>], separator: Str = ",", line_end: Str = "\n") -> Text {
  lines.map(cells => cells.join(separator)).join(line_end)
}

pub fn expect_all_or_refusal(lines: [List<Text>], readings: [Text], way: Way) {
  var app = App.new("plate.json", Plate.new())
  if bring_in(edit app, written(lines), way) is some(refusal) {
    expect refusal.starts_with("Line ")
  } else {
    expect (written(lines), readings_on(app.plate)) == (written(lines), readings.join(" "))
  }
}

const demo_file: [u8] = embed "../../demo/readings.csv"

// A title, the column numbers, and then rows A to H.
pub fn demo_plate() -> List<List<Text>> {
  demo_file.utf8_lossy().lines().map(line => line.split(',').map(cell => Text(cell)))
}
