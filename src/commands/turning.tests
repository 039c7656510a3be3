// Turning the readings round with t.
import ../helpers/desk { Desk }
import ../helpers/keys { down, left, right }
import ../helpers/plates { fill, overflow, readings_on, sample }
import ../plate { Plate }

fn with_four_readings() -> Plate {
  var sheet = Plate.new()
  fill(edit sheet, 0, :unlabeled, [0.1])
  fill(edit sheet, 11, :unlabeled, [0.123456789012])
  overflow(edit sheet, 14, :unlabeled)
  fill(edit sheet, 41, :unlabeled, [-0.004])
  sheet
}

test "t turns the readings round, with every digit" {
  var desk = Desk.showing(with_four_readings())
  expect readings_on(desk.app.plate) == "A1=0.1 A12=0.123456789012 B3=overflow D6=-0.004"
  expect desk.press("t").contains("Turned 4 readings round.")
  expect readings_on(desk.app.plate) == "E7=-0.004 G10=overflow H1=0.123456789012 H12=0.1"
}

test "t says if there are no readings, or only one" {
  var desk = Desk.new()
  expect desk.press("t").contains("There are no readings to turn round.")
  expect desk.press("u").contains("nothing to undo")
  expect desk.press("7\rt").contains("Turned 1 reading round.")
    and readings_on(desk.app.plate) == "H12=7"
}

test "a turn that changes nothing isn't a step to undo, and doesn't end the redoing" {
  var sheet = Plate.new()
  for well in [0, 95] { fill(edit sheet, well, :unlabeled, [1.0]) }
  var desk = Desk.showing(sheet)
  expect desk.press("t").contains("Turned 2 readings round.")
  expect desk.press("u").contains("nothing to undo")
  expect desk.press("butU").contains("Redone.")
}

test "t in a form is a letter, and in the list of keys is nothing" {
  var desk = Desk.showing(with_four_readings())
  for char in "?t?ptreated\rrat\r\r".chars {
    _ = desk.press("{char}")
    expect desk.app.plate.entries == with_four_readings().entries
  }

  expect desk.app.plate.roles[0] == sample("treated", "rat")
}

test "an excluded well stops the whole turn until it's included" {
  var desk = Desk.showing(with_four_readings())
  _ = desk.press(down + right.repeat(2) + "xbubble\r")
  before = copy desk.app.plate
  expect desk.press("t").contains("Nothing changed: B3 is excluded, so it keeps its reading.")
  expect desk.app.plate == before
  expect desk.press("it").contains("Turned 4 readings round.")
}

test "an excluded well that reads as its opposite does keeps its exclusion through a turn" {
  var sheet = Plate.new()
  fill(edit sheet, 0, :unlabeled, [0.5, 0.7])
  fill(edit sheet, 95, :unlabeled, [0.5])
  var desk = Desk.showing(sheet)
  expect desk.press("xbubble\rt").contains("Turned 3 readings round.")
  expect readings_on(desk.app.plate) == "A1=0.5 H11=0.7 H12=0.5"
  expect desk.app.plate.entries[0] == :excluded(:value(0.5), "bubble")
  expect desk.app.plate.entries[95] == :included(:value(0.5))
}

test "t drops a marked block and leaves the cursor, whether or not it turns anything" {
  var desk = Desk.new()
  _ = desk.press(each("", "1\r{left}", "1\r{left}xdust\r") + " " + right + "t")
  expect desk.app.block().name() == "A2"
  _ = desk.press(right)
  expect desk.app.block().name() == "A3"
}
