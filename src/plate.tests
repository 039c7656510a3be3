fn with_a1_excluded() -> Plate {
  var plate = Plate.new()
  plate.set_readings([Update { well: 0, reading: :value(0.5) }])
  plate.exclude(0, "bubble")
  plate
}

expect parse_reading("0.5") == :value(0.5) and parse_reading(" OVRFLW") == :overflow
expect ["OVER", "Ovr", "overflow"].all(word => parse_reading(word) == :overflow)
expect parse_reading("n/a") is none
expect ["", " \t", "\u{a0}", "\u{200b}", "\x07"].all(text => Reason.of(text) is none)
expect Reason.of("气泡") is not none

test "an excluded well's reading can't be changed or cleared, and nor can the rest of its batch" {
  var plate = with_a1_excluded()
  reading: Reading? = each(none, some(Reading.value(0.6)), some(Reading.overflow))
  updates = [Update { well: 1, reading: :value(1.0) }, Update { well: 0, reading }]
  expect plate.set_readings(updates) fails WellIsExcluded { well: 0 }
  expect plate == with_a1_excluded()
}

test "entering the same reading again leaves the well excluded" {
  var plate = with_a1_excluded()
  plate.set_readings([Update { well: 0, reading: :value(0.5) }])
  expect plate == with_a1_excluded()
}

test "a well that's included again has its original reading" {
  var plate = with_a1_excluded()
  plate.include(0)
  expect plate.entries[0] == :included(:value(0.5))
}

test "a well with no reading can't be excluded" {
  var plate = Plate.new()
  plate.exclude(0, "bubble")
  expect plate == Plate.new()
}

test "a turn reverses the rows and each row, and a second one brings the plate back" (
  rows: [[Reading?; 12]; 8],
) {
  plate = with_readings(rows.flat_map(row => row.map(reading => reading)))
  expect plate.turned() == with_readings(rows.reversed().flat_map(row => row.reversed()))
  expect plate.turned().turned() == plate
}

fn with_readings(readings: [Reading?]) -> Plate {
  var plate = Plate.new()
  for well, reading in readings { plate.set_readings([Update { well, reading }]) }
  plate
}

test "a turn can't change or clear an excluded well's reading, even for another excluded one" {
  var plate = with_a1_excluded()
  reading: Reading? = each(none, some(Reading.value(0.6)), some(Reading.overflow))
  plate.set_readings([Update { well: 95, reading }])
  if each(false, true) { plate.exclude(95, "dust") }
  expect plate.turned() fails WellIsExcluded { well: 0 }
}

test "an excluded well that reads as its opposite does stays excluded, and the rest is turned" {
  var plate = with_a1_excluded()
  plate.set_readings([
    Update { well: 95, reading: :value(0.5) },
    Update { well: 1, reading: :overflow },
  ])
  turned = plate.turned()
  expect turned.entries[..2] == [Entry.excluded(:value(0.5), "bubble"), :empty]
  expect turned.entries[94..] == [Entry.included(:overflow), :included(:value(0.5))]
}
