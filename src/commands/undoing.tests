// Undo and redo.
import ../helpers/desk { Desk }
import ../helpers/keys { delete, pasted, right, set_options }
import ../helpers/plates { calibrated }
import ../plate { Plate }

test "undo and redo go a command at a time, and a new command ends the redoing" {
  var desk = Desk.new()
  expect not desk.press("1\r2\ru").contains("2.000")
  expect desk.press("U").contains("1.000 2.000")
  expect desk.press("uuu").contains("nothing to undo")
  expect desk.press("3\rU").contains("nothing to redo")
}

test "undo retraces every kind of command to the start of the session, and redo comes back" {
  commands = [
    "b",
    "s5\r",
    "pg\ra\r\r",
    "xwhy\r",
    "xother\r",
    "i",
    "n",
    delete,
    "t",
    "t",
    set_options(unit: "M"),
    set_options(fit: "weighted line"),
    set_options(fit: "line"),
    set_options(recovery: "5"),
    set_options(recovery: "6"),
    pasted("1\t2"),
  ]
  var desk = Desk.showing(calibrated())
  _ = desk.press(right.repeat(2))
  var plates: List<Plate> = [desk.app.plate]
  for _ in 0..15 {
    for keys in commands {
      _ = desk.press(keys.replace("M", "M{plates.size}"))
      expect desk.app.plate != plates.last()
      plates.push(desk.app.plate)
    }
  }

  for earlier in reverse plates[..plates.size - 1] {
    desk.app.undo()
    expect desk.app.plate == earlier
  }

  for later in plates[1..] {
    desk.app.redo()
    expect desk.app.plate == later
  }
}
