import ./helpers/plates { fill, sample }
import ./number { Number }
import ./plate { Plate }

// A net reading on the line is a tenth of its concentration. Only the standard 30 is poor, since it
// reads back as 39. The samples begin at well 12.
fn with_samples(readings: [Number]) -> Plate {
  var sheet = Plate.new()
  fill(edit sheet, 0, :blank, [0.1])
  for at, (level, reading) in [(10.0, 1.1), (20.0, 1.8), (30.0, 4.0), (40.0, 3.8), (50.0, 5.1)] {
    fill(edit sheet, 1 + at, :standard(level), [reading])
  }

  fill(edit sheet, 6, :standard(20.0), [1.95])
  fill(edit sheet, 7, :standard(40.0), [3.95])
  fill(edit sheet, 12, sample("g", "a", 100.0), readings)
  sheet
}

fn in_doubt(sheet: Plate) -> List<Well> {
  results = analysis.analyze(sheet)
  doubtful(results, standards(results, sheet.recovery_limit))
}

test "doubt runs from a poor standard up to its neighbors, whatever the dilution" {
  expect in_doubt(with_samples([1.5, 2.1, 2.1001, 3.1, 4.0999, 4.1, 4.5])) == [14, 15, 16]
}

test "a standard with no well that counts doesn't end the doubt" {
  var sheet = with_samples([2.2, 4.0])
  sheet.label(94, :standard(25.0))
  fill(edit sheet, 95, :standard(35.0), [3.6])
  sheet.exclude(95, "bubble")
  expect in_doubt(sheet) == [12, 13]
}

test "an excluded sample isn't doubtful, and nor is any once the poor standard is excluded" {
  var sheet = with_samples([3.0, 3.2])
  sheet.exclude(12, "bubble")
  expect in_doubt(sheet) == [13]
  sheet.exclude(3, "bubble")
  expect in_doubt(sheet).is_empty()
}
