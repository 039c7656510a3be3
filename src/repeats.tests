import ./helpers/plates { calibrated, fill, sample }
import ./number { Number }
import ./plate { Plate }

fn flagged(sheet: Plate) -> List<Well> { disagreeing(analysis.analyze(sheet), 10) }

// The repeats begin at well 12, and the blank is 0.1.
fn with_repeats(readings: [Number]) -> Plate {
  var sheet = calibrated()
  fill(edit sheet, 12, sample("g", "a"), readings)
  sheet
}

test "of three repeats only the odd one is flagged, and of two, both" {
  expect flagged(with_repeats([0.5, 0.9, 0.51])) == [13]
  expect flagged(with_repeats([0.5, 0.9])) == [12, 13]
  expect flagged(with_repeats([0.9])).is_empty()
}

test "the tolerance is of the net reading, and its edge is allowed" {
  expect flagged(with_repeats([0.6, 0.6, 0.65])).is_empty()
  expect flagged(with_repeats([0.6, 0.6, 0.651])) == [14]
}

test "noise in the blanks isn't flagged, but a dirty blank is" {
  var sheet = calibrated()
  expect flagged(sheet).is_empty()
  fill(edit sheet, 12, :blank, [0.13])
  expect flagged(sheet) == [12]
}

test "a difference of 1% of the strongest standard is never flagged, whichever way the line runs" {
  // The blank is 3. The standards' net readings are 0.5 and 2, or else -0.5 and -2.
  (weakest, strongest) = each((3.5, 5.0), (2.5, 1.0))
  var sheet = Plate.new()
  fill(edit sheet, 0, :standard(1.0), [weakest])
  fill(edit sheet, 1, :standard(4.0), [strongest])
  fill(edit sheet, 2, :blank, [3.0])
  fill(edit sheet, 12, sample("g", "a"), [3.0, 3.0, 3.0, 3.019, 3.021])
  expect flagged(sheet) == [16]
}

test "the edge is allowed even where the blank is far larger than the net readings" {
  var sheet = Plate.new()
  fill(edit sheet, 0, :blank, [3.0])
  fill(edit sheet, 1, :standard(0.0), [3.0])
  fill(edit sheet, 2, :standard(100.0), [3.1])
  fill(edit sheet, 12, sample("g", "a"), [3.01, 3.01, 3.01, 3.009, 3.011, 3.0111])
  expect flagged(sheet) == [17]
}

test "standards are compared too, even before there's a line" {
  var sheet = Plate.new()
  fill(edit sheet, 0, :standard(5.0), [1.0, 1.0, 2.0])
  expect flagged(sheet) == [2]
}

test "an excluded well is neither flagged nor compared with" {
  var sheet = with_repeats([0.5, 0.9])
  sheet.exclude(13, "bubble")
  expect flagged(sheet).is_empty()
}

test "another dilution, specimen or group isn't a repeat, but another spelling is" {
  var sheet = with_repeats([0.5])
  fill(edit sheet, 13, each(sample("g", "a", 2.0), sample("g", "b"), sample("h", "a")), [0.9])
  expect flagged(sheet).is_empty()
  fill(edit sheet, 13, sample("G", "A"), [0.9])
  expect flagged(sheet) == [12, 13]
}
