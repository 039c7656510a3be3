// Excluding wells, and including them again.
import ../helpers/desk { Desk }
import ../helpers/keys { delete, left, shift_right }
import ../plate { Entry }

test "an exclusion needs a reason" {
  var desk = Desk.new()
  expect desk.press("0.5\r" + left + "x  \r").contains("An exclusion needs a reason.")
  expect desk.app.plate.entries[0] == :included(:value(0.5))
  screen = desk.press("bubble\r")
  expect screen.contains("0.500x") and screen.contains("excluded: bubble")
}

test "x on a well with no reading opens no form, and isn't a step to undo" {
  var desk = Desk.new()
  expect desk.press("x").contains("There's no reading here to exclude.") and desk.app.form is none
  expect desk.press("u").contains("There's nothing to undo.")
}

test "an excluded well can't be typed over or cleared until it's included" {
  var desk = Desk.new()
  _ = desk.press("0.5\r" + left + "xbubble\r")
  expect desk.press(each("7", "\r", delete)).contains("A1 is excluded, so it keeps its reading")
  expect desk.app.plate.entries[0] == :excluded(:value(0.5), "bubble")
  expect desk.press("i7\r").contains("7.000")
}

test "excluding a block keeps earlier reasons, and passes over empty wells" {
  var desk = Desk.new()
  _ = desk.press("1\r2\r" + left + "xbubble\r" + left + shift_right + shift_right + "xedge\r")
  expect desk.app.plate.entries[0] == :excluded(:value(1.0), "edge")
  expect desk.app.plate.entries[1] == :excluded(:value(2.0), "bubble")
  expect desk.app.plate.entries[2] == :empty
}

test "a whole block is excluded, overflows and all, and is included and cleared" {
  var desk = Desk.new()
  _ = desk.press("1\r\rover\r3\r" + left.repeat(3) + shift_right + "xedge\r")
  expect desk.app.plate.exclusions().map(it => it.well) == [0, 1]
  _ = desk.press(left + shift_right + "i")
  expect desk.app.plate.entries[..2] == [Entry.included(:value(1.0)), :included(:overflow)]
  _ = desk.press(left + shift_right + delete)
  expect desk.app.plate.entries[..3] == [Entry.empty, :empty, :included(:value(3.0))]
}

test "a new label leaves a well excluded" {
  var desk = Desk.new()
  expect desk.press("0.5\r" + left + "xbubble\r" + each("b", "n")).contains("excluded: bubble")
}
