// The cursor, and the screen as a whole. Each command has its tests in commands/.
import ./helpers/desk { Desk, line_of }
import ./helpers/keys {
  delete, down, escape, left, pasted, right, set_options, shift_down, shift_right, up,
}
import ./helpers/plates { calibrated, fill, with_a_poor_standard, with_every_status }
import ./plate { Plate }

test "the cursor stops at the edge" {
  var desk = Desk.new()
  expect desk.press(up + left + down + right.repeat(20)).contains("B12")
}

test "Space marks a block until Esc" {
  var desk = Desk.new()
  expect desk.press(" " + down + right + right).contains("A1:B3")
  expect not desk.press(escape).contains("A1:B3")
}

test "Shift and an arrow mark a block until a plain arrow" {
  var desk = Desk.new()
  expect desk.press(shift_down + shift_right).contains("A1:B2")
  _ = desk.press(down)
  expect desk.app.block().name() == "C2"
}

test "q in a form is a letter, and Esc cancels the form" {
  var desk = Desk.new()
  expect desk.press("1q" + escape).contains("A1  unlabeled  no reading")
  expect not desk.session.has_quit()
}

test "the screen says why there's no line" {
  var desk = Desk.new()
  expect desk.press("").contains("No line yet: no blank")
  expect desk.press("b0.1\r").contains("two different standards")
}

test "the line's equation has the signs of its slope and its intercept" {
  var sheet = Plate.new()
  fill(edit sheet, 0, :blank, [3.0])
  fill(edit sheet, 1, :standard(1.0), [2.25])
  fill(edit sheet, 2, :standard(3.0), [1.25])
  var desk = Desk.showing(sheet)
  expect desk.press("").contains("net = -0.5 × conc - 0.25 ")
}

test "after any edits, the screen is what a new session would show for that plate" (
  choices: List<u8>,
) {
  commands = [
    "xwhy\r",
    "i",
    "u",
    "U",
    "b",
    "n",
    "s20\r",
    "pTreated\ra\r\r",
    delete,
    set_options(tolerance: "1"),
    set_options(fit: "weighted line", recovery: "1"),
    set_options(fit: "4pl"),
    "t",
    "{left.repeat(4)}{down}{right}{right}i{up}t",  // B3 is excluded at first, which stops a turn.
  ]
  var sheet = with_every_status()
  fill(edit sheet, 36, :standard(30.0), [0.45])
  fill(edit sheet, 37, :standard(70.0), [0.82])
  var desk = Desk.showing(sheet)
  for choice in choices.first_items(12) {
    command = commands[choice % commands.size]
    _ = desk.press(right.repeat(choice / commands.size % 5) + command + escape)
    var fresh = Desk.showing(desk.app.plate)
    expect desk.press(left.repeat(12)) == fresh.press("")
  }
}

test "at 80 columns, neither the legend nor the tabs nor a stale export is cut short" {
  var desk = Desk.showing(with_a_poor_standard())
  desk.app.note_export("figure.csv", "figure.csv", [])
  screen = desk.press("vv" + set_options(unit: "ng/mL", fit: "weighted 4pl"))
  expect line_of(screen, "v concentrations").ends_with("? doubt x excluded <> outside")
  expect line_of(screen, "Tab").ends_with("standards ng/mL")
  expect screen.contains("changed since the export")
}

test "? lists the keys, and takes no command while it's open" {
  var desk = Desk.new()
  expect desk.press("?b").contains("undo or redo")
  expect desk.press(escape).contains("A1  unlabeled")
}

test "the list of keys has t, and all of it shows at 80 by 24" {
  var desk = Desk.new((80, 24))
  screen = desk.press("?")
  expect screen.contains("arrows       move, or with Shift mark a block")
  expect screen.contains("t            turn all the readings round, so that A1 is H12")
  expect screen.contains("q            quit")
}

type Columns = Int where 1 <= it <= 140
type Rows = Int where 1 <= it <= 50

test "no keys make it panic, or change a reading while it stays excluded" (
  choices: List<u8>,
  size: (Columns, Rows),
) {
  keys = [
    up,
    down,
    left,
    right,
    shift_down,
    shift_right,
    escape,
    delete,
    " ",
    "\t",
    "\r",
    "v",
    "?",
    "u",
    "U",
    "b",
    "n",
    "i",
    "t",
    "xwhy\r",
    "s20\r",
    "pg\ra\r\r",
    "0.4\r",
    "-1e30\r",
    "1e-30\r",
    pasted("1\t2"),
  ]
  var desk = Desk.showing(calibrated(), (size.0, size.1))
  for choice in choices.first_items(40) {
    before = copy desk.app.plate
    _ = desk.press(keys[choice % keys.size])
    for exclusion in before.exclusions() {
      expect desk.app.plate.entries[exclusion.well].reading() == exclusion.reading
    }
  }
}
