// The tables and the plot below the plate.
import ./figure
import ./helpers/desk { Desk, line_of }
import ./helpers/keys { down, page_down, set_options }
import ./helpers/plates {
  calibrated, fill, overflow, sample, with_a_poor_standard, with_every_status,
}
import ./plate { Plate }

test "on an empty plate each pane says what it lacks, and the plot's tab is line even under 4pl" {
  var desk = Desk.new()
  expect line_of(desk.press(set_options(fit: "4pl")), "Tab")
    == "Tab groups specimens exclusions (0) line standards"
  expect desk.app.plate.fit == :logistic
  hints = [
    "Mark a block with Space, and press p to label samples.",
    "No wells are labeled as samples.",
    "No wells are excluded.",
    "There's no calibration to plot yet.",
    "No wells are labeled as standards.",
  ]
  for hint in hints {
    expect desk.press("").contains(hint)
    _ = desk.press("\t")
  }
}

test "excluding a well updates its specimen, its group and the list of exclusions" {
  var sheet = calibrated()
  fill(edit sheet, 12, sample("Treated", "a"), [0.9, 0.3, 0.3])
  fill(edit sheet, 24, sample("Treated", "b"), [0.5])
  var desk = Desk.showing(sheet)
  expect line_of(desk.press(down), "Treated") == "Treated 2 of 2 40 0 0 4 used"
  expect line_of(desk.press("xbubble\r"), "Treated")
    == "Treated 2 of 2 30 14.14 10 3 used, 1 excluded"
  expect line_of(desk.press("\t"), "Treated") == "Treated a 20 0 2 used, 1 excluded"
  expect desk.press("\t").contains("B1    Treated / a 1:1  0.9      bubble")
  expect desk.press("i").contains("No wells are excluded.")
}

test "the results count each well that's left out, and a specimen with no value isn't in n" {
  var desk = Desk.showing(with_every_status(), (100, 24))
  left_out = "1 excluded, 3 out of range, 1 no result"
  expect line_of(desk.press(""), "Treated") == "Treated 1 of 2 40 - - 2 used, {left_out}"
  screen = desk.press("\t")
  expect line_of(screen, "Treated  b") == "Treated b - - 0 used, {left_out}"
  expect line_of(screen, "Treated  a") == "Treated a 40 1.414 2 used"
}

test "the screen lists every exclusion, whatever its label and its reading" {
  var sheet = calibrated()
  overflow(edit sheet, 12, sample("g", "a"))
  fill(edit sheet, 95, :unlabeled, [0.123456789])
  for well in [0, 2, 12, 95] { sheet.exclude(well, "spot {well}") }
  var desk = Desk.showing(sheet)
  screen = desk.press(down + down + "\t\t")
  expect screen.contains("exclusions (4)")
  expect ["A1", "A3", "B1", "H12"].map(name => line_of(screen, name)) == [
    "A1 blank 0.099 spot 0",
    "A3 standard 10 0.2 spot 2",
    "B1 g / a 1:1 overflow spot 12",
    "H12 unlabeled 0.123456789 spot 95",
  ]
}

test "the panes count the doubtful wells, and list the standards' recoveries" {
  var desk = Desk.showing(with_a_poor_standard())
  expect line_of(desk.press(""), "g ").ends_with(" 3 used (2 doubtful)")
  screen = desk.press("\t")
  expect line_of(screen, "g      s1") == "g s1 30 - 1 used (1 doubtful)"
  expect line_of(screen, "g      s2") == "g s2 70 - 1 used"
  listed = desk.press("\t\t\t")
  expect ["10 ", "20 ", "100 "].map(start => line_of(listed, start)) == [
    "10 0.085 8.5 85 ok 3 used",
    "20 0.26 26 130 poor 1 used, 1 excluded",
    "100 1 100 100 ok 2 used",
  ]
}

test "a table cuts a name at 16 columns, and the figure data has it whole" {
  var sheet = Plate.new()
  fill(edit sheet, 0, :blank, [0.0])
  fill(edit sheet, 1, :standard(1.0), [1.0])
  fill(edit sheet, 2, :standard(10.0), [10.0])
  fill(edit sheet, 3, sample("Treated 10 mg/kg male", "M1"), [5.0])
  var desk = Desk.showing(sheet)
  expect line_of(desk.press(""), "Treated") == "Treated 10 mg/k… 1 of 1 5 - - 1 used"
  expect figure.text(sheet, "plate.json").contains("\r\nTreated 10 mg/kg male,1,5,")
}

test "a long list of results scrolls" {
  var sheet = calibrated()
  for well in 12..96 { fill(edit sheet, well, sample("group {well}", "a"), [0.5]) }
  var desk = Desk.showing(sheet)
  expect not desk.press("").contains("group 95")
  expect desk.press(page_down.repeat(12)).contains("group 95")
}

test "the plot has the standards from the bottom left to the top right" {
  var desk = Desk.showing(calibrated())
  screen = desk.press("\t\t\t")
  expect screen.count("●") == 3 and screen.contains("0.100│●")
  expect line_of(screen, "  1.000│").ends_with("●")
}
