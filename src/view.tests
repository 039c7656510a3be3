import ./desk { Desk, down, escape, left, right, shift_down, shift_right, up }

test "the plate has eight rows and twelve columns" {
  var desk = Desk.new()
  screen = desk.press("")
  expect screen.count("·") >= 96 and screen.contains("11    12") and screen.contains("\nH ")
}

test "the cursor stops at the edge" {
  var desk = Desk.new()
  expect desk.press(up + left + down + right.repeat(20)).contains("B12")
}

test "Space marks a block until Esc" {
  var desk = Desk.new()
  expect desk.press(" " + down + right + right).contains("A1:B3")
  expect not desk.press(escape).contains("A1:B3")
}

test "Shift and an arrow mark a block until a plain arrow" {
  var desk = Desk.new()
  expect desk.press(shift_down + shift_right).contains("A1:B2")
  _ = desk.press(down)
  expect desk.app.block().name() == "C2"
}

test "a narrow terminal scrolls to the cursor" {
  var desk = Desk.new((40, 24))
  expect not desk.press("").contains("12")
  expect desk.press(right.repeat(11)).contains("11    12")
}
