// Typing and pasting readings on the grid.
import unicode
import ../helpers/desk { Desk }
import ../helpers/keys { backspace, down, escape, left, pasted, right, shift_down, shift_right }
import ../helpers/plates { readings_on }
import ../plate { Plate }

test "readings are typed along the row, and a bad one stays to be corrected" {
  var desk = Desk.new()
  expect desk.press("0.5\r-.02\r\rover\r").contains("0.500 -0.02  OVER")
  expect desk.press("1.2.\r").contains("1.2. isn't a reading.")
  expect desk.press("{backspace}\r").contains("OVER 1.200")
}

test "opening a reading and accepting it changes nothing, and isn't a step to undo" {
  var desk = Desk.new()
  _ = desk.press(each("0.123456789012", "-1e-30", "\rover") + "\r" + left)
  typed = copy desk.app.plate
  _ = desk.press("\r\r")
  expect desk.app.plate == typed and desk.app.cursor == 1
  _ = desk.press("u")
  expect desk.app.plate == Plate.new()
}

test "typing doesn't run on from the last well to the first" {
  var desk = Desk.new()
  _ = desk.press(down.repeat(7) + right.repeat(11) + "1\r2\r")
  expect desk.app.plate.entries[0] == :empty
}

test "a sign that's typed before a reading is kept, and has the reading refused" {
  var desk = Desk.new()
  typed = each(">4", "<0.05", ",5", "~0.5", "\u{2212}0.004")
  expect desk.press("{typed}\r").contains("{typed} isn't a reading.") and desk.app.form is not none
  expect desk.press(escape).contains("A1  unlabeled  no reading")
}

test "a reading may begin with a minus, a plus or a point" {
  var desk = Desk.new()
  _ = desk.press("-0.5\r.5\r+2\r")
  expect readings_on(desk.app.plate) == "A1=-0.5 A2=0.5 A3=2"
}

// The marks of ASCII and Latin-1, dashes, quotes, comparisons, and the wide forms of ASCII's.
const blocks_of_signs = [
  (0x21, 0xff),
  (0x2010, 0x2030),
  (0x2212, 0x2213),
  (0x2264, 0x226b),
  (0xff0b, 0xff1e),
]

test "any sign or digit begins a reading, just as if Enter had been pressed first" {
  (first, last) = each(blocks_of_signs)
  for code in first..=last {
    char = Char.of(u32(code)) else panic("that's a character")
    if char == '?' or not (unicode.is_punctuation_or_symbol(char) or unicode.is_digit(char)) {
      continue
    }

    var direct = Desk.new(), entered = Desk.new()
    expect (char, direct.press("{char}4\r")) == (char, entered.press("\r{char}4\r"))
    expect direct.app.plate == entered.app.plate
  }
}

test "a letter that isn't a command begins no reading" {
  var desk = Desk.new()
  _ = desk.press(each("z", "é"))
  expect desk.app.form is none
}

test "a paste begins at the top left of a marked block" {
  var desk = Desk.new()
  expect desk.press(shift_down + shift_right + pasted("1\t2")).contains("A 1.000 2.000")
}

test "a paste that runs off the plate is refused whole" {
  var desk = Desk.new()
  screen = desk.press(right.repeat(11) + pasted("0.1\t0.2"))
  expect screen.contains("From A12, those cells run off the plate.")
  expect screen.contains("A12  unlabeled  no reading") and desk.app.plate == Plate.new()
}

test "a paste is one step, and can't change an excluded well" {
  var desk = Desk.new()
  expect desk.press(down + pasted("1\t2\r")).contains("B 1.000 2.000")
  expect desk.press(pasted("1\t3")).contains("Pasted 2 readings. That replaced or cleared 1")
  screen = desk.press("uxbubble\r" + pasted("5\t6"))
  expect screen.contains("B1 is excluded") and screen.contains("B 1.000x2.000")
}
