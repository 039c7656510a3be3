// Labeling blocks through their forms.
import ../helpers/desk { Desk }
import ../helpers/keys { right, shift_down, shift_right }

test "blocks are labeled as blanks, standards and samples" {
  var desk = Desk.new()
  _ = desk.press("b" + right + shift_right + "s12.5 25\r" + right + shift_right)
  screen = desk.press("pControl\rM1, mouse 2\r10\rvvv")
  expect screen.contains("blank S12.5   S25    M1 …se 2")
  expect screen.contains("A5  Control / mouse 2 1:10")
  expect desk.press("n").contains("A5  unlabeled")
}

test "a list of the wrong length is refused, and the block stays marked" {
  var desk = Desk.new()
  screen = desk.press(shift_down + "s1 2 3\r")
  expect screen.contains("That's 3. Give one") and screen.contains("Standards A1:B1")
}

test "the forms that take a list say which way it goes in a square block" {
  var desk = Desk.new()
  words = desk.press(each("s", "p")).replace("│", " ").words().list().join(" ")
  expect words.contains("A list in a square block goes by rows.")
}
