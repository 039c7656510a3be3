import ./helpers/plates { calibrated, fill, sample }
import ./plate { Update }

fn is_about(status: Status, expected: F64) -> Bool {
  status is :measured(found) and found.is_near(expected, 1e-9)
}

test "the blanks' mean is subtracted, and a dilution is multiplied back" {
  var sheet = calibrated()
  fill(edit sheet, 12, sample("g", "a", 10.0), [0.5])
  result = analyze(sheet).wells[12]
  expect result.net is some(net) and net.is_near(0.4, 1e-12)
  expect is_about(result.status, 400.0)
}

test "the blank is the mean of unequal blanks, and not any one of them" {
  var sheet = calibrated()
  fill(edit sheet, 95, :blank, [0.16])
  results = analyze(sheet)
  expect results.blank is some(blank) and blank.is_near(0.12, 1e-12)
  expect results.wells[4].net is some(net) and net.is_near(0.48, 1e-12)
}

test "readings outside the standards are labeled" {
  var sheet = calibrated()
  fill(edit sheet, 12, sample("g", "a"), [0.199, 0.2, 1.1, 1.101, 0.0])
  sheet.set_readings([Update { well: 16, reading: :overflow }])
  wells = analyze(sheet).wells
  expect wells[12].status is :below_range and wells[15].status is :above_range
  expect is_about(wells[13].status, 10.0) and is_about(wells[14].status, 100.0)
  expect wells[16].status is :overflow
}

test "excluding the top standard narrows the range" {
  var sheet = calibrated()
  fill(edit sheet, 12, sample("g", "a"), [0.9])
  sheet.exclude(6, "bubble")
  expect is_about(analyze(sheet).wells[12].status, 80.0)
  sheet.exclude(7, "bubble")
  expect analyze(sheet).wells[12].status is :above_range
}

test "excluding a blank moves every net reading, and there's no line without one" {
  var sheet = calibrated()
  fill(edit sheet, 12, sample("g", "a"), [0.5])
  sheet.exclude(0, "dust")
  expect analyze(sheet).wells[12].net is some(net) and net.is_near(0.399, 1e-12)
  sheet.exclude(1, "dust")
  expect analyze(sheet).calibration is :impossible(:no_blank)
  expect analyze(sheet).wells[12].status is :no_curve
}

test "a reading below every standard is labeled, however many decades they span" {
  var sheet = Plate.new()
  fill(edit sheet, 0, :blank, [0.0])
  fill(edit sheet, 1, :standard(0.001), [0.001])
  fill(edit sheet, 2, :standard(1e6), [1e6])
  fill(edit sheet, 12, sample("g", "a"), [0.0001, 0.001])
  wells = analyze(sheet).wells
  expect wells[12].status is :below_range and is_about(wells[13].status, 0.001)
}
