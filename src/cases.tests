// Whole plates, from the options on the screen to the figure data.
import csv
import ./desk { Desk }
import ./figure
import ./number { Number }
import ./plate { Concentration, Plate }
import ./plates { fill, sample }

// The blank is in A1, and the standards follow. From G1, each sample is a specimen of the group G.
fn plate_with(
  standards: [(Concentration, Number)],
  samples: [Number],
  blank: Number = 0.0,
) -> Desk {
  var sheet = Plate.new()
  fill(edit sheet, 0, :blank, [blank])
  for at, (level, reading) in standards { fill(edit sheet, 1 + at, :standard(level), [reading]) }
  for at, reading in samples { fill(edit sheet, 72 + at, sample("G", "s{at}"), [reading]) }
  Desk.showing(sheet)
}

fn choose_fit(edit desk: Desk, fit: Str) { _ = desk.press("o\r\r\x15{fit}\r") }

fn section(desk: Desk, title: Str) -> List<List<Text>> {
  written = figure.text(desk.app.plate, "p.json")
  rest = written.cut_text("\r\n\r\n{title}\r\n").1 else panic("there's no {title}")
  csv.rows(rest.cut_text("\r\n\r\n").0, ',')
}

fn column(desk: Desk, title: Str, heading: Str) -> List<Text> {
  rows = section(desk, title)
  at = rows[0].find_where(it => it == heading) else panic("{title} has no {heading}")
  rows[1..].map(row => row[at])
}

// The values of some rows under Calibration.
fn calibration(desk: Desk, names: [Text]) -> List<Text> {
  rows = section(desk, "Calibration")
  names.map(name => (rows.first_where(row => row[0] == name) else panic("there's no {name}"))[1])
}

// Each sample's concentration, or else why it has none.
fn samples(desk: Desk) -> List<Text> {
  rows = section(desk, "Wells").filter(row => row[6] == "sample")
  rows.map(row => if row[4] == "used" { row[3] } else { row[4] })
}

// Rounds each number in `found` to as many places as the one in `expected` has.
fn reads(found: [Text], expected: [Text]) -> Bool {
  found.size == expected.size
    and expected == List.filled_by(found.size, at => {
      places = (expected[at].cut('.').1 else "").size
      found[at].to_float().map(it => it.to_fixed(places)) else found[at]
    })
}

test "a weighted line follows the low standards" {
  var desk = plate_with([(0.0, 0.0), (1.0, 1.0), (10.0, 10.0), (100.0, 80.0)], [5.0])
  expect calibration(desk, ["Fit"]) == ["line"] and reads(samples(desk), ["5.400"])

  choose_fit(edit desk, "weighted line")
  expect reads(calibration(desk, ["Fit", "Slope", "Intercept", "R squared"]), [
    "weighted line", "0.8989", "0.04261", "0.9877",
  ])
  expect reads(samples(desk), ["5.515"])
}
