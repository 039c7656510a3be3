import extra/tui
import ./figure
import ./helpers/desk { Desk }
import ./helpers/keys {
  backspace, clear_field, delete, down, escape, left, page_down, pasted, right, set_options,
  shift_down, shift_right, up,
}
import ./helpers/plates { calibrated, fill, overflow, readings_on, sample }
import ./plate { Entry, Plate }

test "the plate has eight rows and twelve columns" {
  var desk = Desk.new()
  screen = desk.press("")
  expect screen.count("·") >= 96 and screen.contains("11    12") and screen.contains("\nH ")
}

test "the cursor stops at the edge" {
  var desk = Desk.new()
  expect desk.press(up + left + down + right.repeat(20)).contains("B12")
}

test "Space marks a block until Esc" {
  var desk = Desk.new()
  expect desk.press(" " + down + right + right).contains("A1:B3")
  expect not desk.press(escape).contains("A1:B3")
}

test "Shift and an arrow mark a block until a plain arrow" {
  var desk = Desk.new()
  expect desk.press(shift_down + shift_right).contains("A1:B2")
  _ = desk.press(down)
  expect desk.app.block().name() == "C2"
}

test "a narrow terminal scrolls to the cursor" {
  var desk = Desk.new((40, 24))
  expect not desk.press("").contains("12")
  expect desk.press(right.repeat(11)).contains("11    12")
}

test "readings are typed along the row, and a bad one stays to be corrected" {
  var desk = Desk.new()
  expect desk.press("0.5\r-.02\r\rover\r").contains("0.500 -0.02  OVER")
  expect desk.press("1.2.\r").contains("1.2. isn't a reading.")
  expect desk.press("{backspace}\r").contains("OVER 1.200")
}

test "q in a form is a letter, and Esc cancels the form" {
  var desk = Desk.new()
  expect desk.press("1q" + escape).contains("A1  unlabeled  no reading")
  expect not desk.session.has_quit()
}

test "an exclusion needs a reason" {
  var desk = Desk.new()
  expect desk.press("0.5\r" + left + "x  \r").contains("An exclusion needs a reason.")
  expect desk.app.plate.entries[0] == :included(:value(0.5))
  screen = desk.press("bubble\r")
  expect screen.contains("0.500x") and screen.contains("excluded: bubble")
}

test "x on a well with no reading opens no form, and isn't a step to undo" {
  var desk = Desk.new()
  expect desk.press("x").contains("There's no reading here to exclude.") and desk.app.form is none
  expect desk.press("u").contains("There's nothing to undo.")
}

test "an excluded well can't be typed over or cleared until it's included" {
  var desk = Desk.new()
  _ = desk.press("0.5\r" + left + "xbubble\r")
  expect desk.press(each("7", "\r", delete)).contains("A1 is excluded, so it keeps its reading")
  expect desk.app.plate.entries[0] == :excluded(:value(0.5), "bubble")
  expect desk.press("i7\r").contains("7.000")
}

test "excluding a block keeps earlier reasons, and passes over empty wells" {
  var desk = Desk.new()
  _ = desk.press("1\r2\r" + left + "xbubble\r" + left + shift_right + shift_right + "xedge\r")
  expect desk.app.plate.entries[0] == :excluded(:value(1.0), "edge")
  expect desk.app.plate.entries[1] == :excluded(:value(2.0), "bubble")
  expect desk.app.plate.entries[2] == :empty
}

test "a whole block is excluded, overflows and all, and is included and cleared" {
  var desk = Desk.new()
  _ = desk.press("1\r\rover\r3\r" + left.repeat(3) + shift_right + "xedge\r")
  expect desk.app.plate.exclusions().map(it => it.well) == [0, 1]
  _ = desk.press(left + shift_right + "i")
  expect desk.app.plate.entries[..2] == [Entry.included(:value(1.0)), :included(:overflow)]
  _ = desk.press(left + shift_right + delete)
  expect desk.app.plate.entries[..3] == [Entry.empty, :empty, :included(:value(3.0))]
}

test "opening a reading and accepting it changes nothing, and isn't a step to undo" {
  var desk = Desk.new()
  _ = desk.press(each("0.123456789012", "-1e-30", "\rover") + "\r" + left)
  typed = copy desk.app.plate
  _ = desk.press("\r\r")
  expect desk.app.plate == typed and desk.app.cursor == 1
  _ = desk.press("u")
  expect desk.app.plate == Plate.new()
}

test "typing doesn't run on from the last well to the first" {
  var desk = Desk.new()
  _ = desk.press(down.repeat(7) + right.repeat(11) + "1\r2\r")
  expect desk.app.plate.entries[0] == :empty
}

test "a paste begins at the top left of a marked block" {
  var desk = Desk.new()
  expect desk.press(shift_down + shift_right + pasted("1\t2")).contains("A 1.000 2.000")
}

test "a paste that runs off the plate is refused whole" {
  var desk = Desk.new()
  screen = desk.press(right.repeat(11) + pasted("0.1\t0.2"))
  expect screen.contains("From A12, those cells run off the plate.")
  expect screen.contains("A12  unlabeled  no reading") and desk.app.plate == Plate.new()
}

test "undo and redo go a command at a time, and a new command ends the redoing" {
  var desk = Desk.new()
  expect not desk.press("1\r2\ru").contains("2.000")
  expect desk.press("U").contains("1.000 2.000")
  expect desk.press("uuu").contains("nothing to undo")
  expect desk.press("3\rU").contains("nothing to redo")
}

test "undo retraces every kind of command to the start of the session, and redo comes back" {
  commands = [
    "b",
    "s5\r",
    "pg\ra\r\r",
    "xwhy\r",
    "xother\r",
    "i",
    "n",
    delete,
    "t",
    "t",
    set_options(unit: "M"),
    set_options(fit: "weighted line"),
    set_options(fit: "line"),
    set_options(recovery: "5"),
    set_options(recovery: "6"),
    pasted("1\t2"),
  ]
  var desk = Desk.showing(calibrated())
  _ = desk.press(right.repeat(2))
  var plates: List<Plate> = [desk.app.plate]
  for _ in 0..15 {
    for keys in commands {
      _ = desk.press(keys.replace("M", "M{plates.size}"))
      expect desk.app.plate != plates.last()
      plates.push(desk.app.plate)
    }
  }

  for earlier in reverse plates[..plates.size - 1] {
    desk.app.undo()
    expect desk.app.plate == earlier
  }

  for later in plates[1..] {
    desk.app.redo()
    expect desk.app.plate == later
  }
}

test "blocks are labeled as blanks, standards and samples" {
  var desk = Desk.new()
  _ = desk.press("b" + right + shift_right + "s12.5 25\r" + right + shift_right)
  screen = desk.press("pControl\rM1, mouse 2\r10\rvvv")
  expect screen.contains("blank S12.5   S25    M1 …se 2")
  expect screen.contains("A5  Control / mouse 2 1:10")
  expect desk.press("n").contains("A5  unlabeled")
}

test "a list of the wrong length is refused, and the block stays marked" {
  var desk = Desk.new()
  screen = desk.press(shift_down + "s1 2 3\r")
  expect screen.contains("That's 3. Give one") and screen.contains("Standards A1:B1")
}

test "the forms that take a list say which way it goes in a square block" {
  var desk = Desk.new()
  words = desk.press(each("s", "p")).replace("│", " ").words().list().join(" ")
  expect words.contains("A list in a square block goes by rows.")
}

test "a new label leaves a well excluded" {
  var desk = Desk.new()
  expect desk.press("0.5\r" + left + "xbubble\r" + each("b", "n")).contains("excluded: bubble")
}

test "a tall screen has each well's label under its reading" {
  var desk = Desk.new((80, 40))
  lines = desk.press("b0.5\r").lines().map(line => Text(line))
  expect lines[2].starts_with("A 0.500") and lines[3].starts_with("  blank")
}

test "the grid shows readings, net readings and concentrations, and marks what's out of range" {
  var sheet = calibrated()
  fill(edit sheet, 12, sample("g", "a", 10.0), [0.5, 0.15, 2.0])
  var desk = Desk.showing(sheet)
  screen = desk.press(down)
  expect screen.contains("B 0.500 0.150<2.000>")
  expect screen.contains("B1  g / a 1:10  0.5  net 0.4  → 400")
  expect screen.contains("net = 0.01 × conc + 0   R² 1.0000   range 10 to 100")
  expect desk.press("v").contains("B 0.400 0.050<1.900>")
  expect desk.press("v").contains("B 400.0   low< high>")
}

test "the screen says why there's no line" {
  var desk = Desk.new()
  expect desk.press("").contains("No line yet: no blank")
  expect desk.press("b0.1\r").contains("two different standards")
}

test "among the concentrations, a standard shows its label even with no line" {
  var desk = Desk.new()
  expect desk.press("s5\r1\rpg\ra\r\r2\rvv").contains("A    S5     · ")
}

test "a well that disagrees is colored and marked, until it's excluded or tolerated" {
  var sheet = calibrated()
  fill(edit sheet, 12, sample("g", "a"), [0.7, 0.5, 0.5])
  var desk = Desk.showing(sheet)
  expect desk.press("").contains("B 0.700!0.500 0.500")
  expect colored_text(desk.frame()) == ["0.700!"]
  expect desk.press(down).contains("→ 60  disagrees")
  _ = desk.press(each("xbubble\r", set_options(tolerance: "60")))
  expect colored_text(desk.frame()).is_empty()
}

fn colored_text(frame: tui.Frame) -> List<Text> {
  runs = frame.runs().flat_map(line => line).filter(run => run.style.background == :yellow)
  runs.filter_map(run => if run.text.contains(".") { run.text } else { none })
}

test "the options set the unit, and refuse a tolerance that isn't a percentage" {
  var desk = Desk.new()
  expect desk.press(set_options(unit: "ng/mL", tolerance: "1000")).contains("from 1 to 100")
  tab_to_tolerance = "\t\t"
  _ = desk.press("{tab_to_tolerance}{clear_field}15%\r\r\r")
  expect desk.app.plate.unit == "ng/mL" and desk.app.plate.tolerance == 15
}

test "the options take a fit in any case, and change nothing if it's refused" {
  var desk = Desk.showing(calibrated())
  expect desk.press("").contains("\nline, 0 poor   net =")
  expect desk.press(set_options(unit: "nM", fit: each("cubic", "", "weighted_line")))
    .contains("The fit is line")
  expect desk.app.plate == calibrated()
  tab_to_fit = "\t\t\t"
  expect desk.press("{tab_to_fit}{clear_field} Weighted LINE\r\r")
    .contains("\nweighted line, 0 poor   net =")
  expect line_of(desk.press("o"), "│Fit") == "│Fit weighted line │"
}

test "the options take a recovery limit from 1 to 100, and the whole form fits with a refusal" {
  var desk = Desk.showing(calibrated())
  desk.app.save_problem = "the disk is full"
  screen = desk.press(set_options(fit: "4pl", recovery: each("0", "101", "19.5", "")))
  expect screen.contains("Recovery % is a whole number") and desk.app.plate == calibrated()
  expect screen.contains("Recovery % off.") and screen.contains("Enter accept")
  limit = each(1, 100)
  _ = desk.press("{clear_field}{limit}\r")
  expect desk.app.plate.recovery_limit == limit and desk.app.plate.fit == :logistic
}

// Returns the words of the first line that starts so.
fn line_of(screen: Str, start: Str) -> Text {
  line = screen.lines().first_where(it => it.starts_with(start)) else return ""
  line.words().list().join(" ")
}

test "excluding a well updates its specimen, its group and the list of exclusions" {
  var sheet = calibrated()
  fill(edit sheet, 12, sample("Treated", "a"), [0.9, 0.3, 0.3])
  fill(edit sheet, 24, sample("Treated", "b"), [0.5])
  var desk = Desk.showing(sheet)
  expect line_of(desk.press(down), "Treated") == "Treated 2 of 2 40 0 0 4 used"
  expect line_of(desk.press("xbubble\r"), "Treated")
    == "Treated 2 of 2 30 14.14 10 3 used, 1 excluded"
  expect line_of(desk.press("\t"), "Treated") == "Treated a 20 0 2 used, 1 excluded"
  expect desk.press("\t").contains("B1    Treated / a 1:1  0.9      bubble")
  expect desk.press("i").contains("No wells are excluded.")
}

// Specimen a has two wells in range. Those of b are below it, above it, overflowed, excluded and
// unread.
fn with_every_status() -> Plate {
  var sheet = calibrated()
  fill(edit sheet, 12, sample("Treated", "b"), [0.15, 2.0, 0.5])
  overflow(edit sheet, 15, sample("Treated", "b"))
  sheet.label(16, sample("Treated", "b"))
  sheet.exclude(14, "bubble")
  fill(edit sheet, 24, sample("Treated", "a"), [0.49, 0.51])
  sheet
}

test "the results count each well that's left out, and a specimen with no value isn't in n" {
  var desk = Desk.showing(with_every_status(), (100, 24))
  left_out = "1 excluded, 3 out of range, 1 no result"
  expect line_of(desk.press(""), "Treated") == "Treated 1 of 2 40 - - 2 used, {left_out}"
  screen = desk.press("\t")
  expect line_of(screen, "Treated  b") == "Treated b - - 0 used, {left_out}"
  expect line_of(screen, "Treated  a") == "Treated a 40 1.414 2 used"
}

test "a well with no concentration is labeled in the grid and under it" {
  var desk = Desk.showing(with_every_status())
  expect line_of(desk.press("vv"), "B ").starts_with("B low< high> --x OVER · ·")
  expect line_of(desk.press(down), "B1") == "B1 Treated / b 1:1 0.15 net 0.05 below range disagrees"
  expect line_of(desk.press(right), "B2") == "B2 Treated / b 1:1 2 net 1.9 above range disagrees"
  struck = desk.frame().runs().flat_map(line => line).filter(run => run.style.strike)
  expect struck.map(run => Text(run.text.trim())) == ["--x"]
}

test "the screen lists every exclusion, whatever its label and its reading" {
  var sheet = calibrated()
  overflow(edit sheet, 12, sample("g", "a"))
  fill(edit sheet, 95, :unlabeled, [0.123456789])
  for well in [0, 2, 12, 95] { sheet.exclude(well, "spot {well}") }
  var desk = Desk.showing(sheet)
  screen = desk.press(down + down + "\t\t")
  expect screen.contains("exclusions (4)")
  expect ["A1", "A3", "B1", "H12"].map(name => line_of(screen, name)) == [
    "A1 blank 0.099 spot 0",
    "A3 standard 10 0.2 spot 2",
    "B1 g / a 1:1 overflow spot 12",
    "H12 unlabeled 0.123456789 spot 95",
  ]
}

test "the line's equation has the signs of its slope and its intercept" {
  var sheet = Plate.new()
  fill(edit sheet, 0, :blank, [3.0])
  fill(edit sheet, 1, :standard(1.0), [2.25])
  fill(edit sheet, 2, :standard(3.0), [1.25])
  var desk = Desk.showing(sheet)
  expect desk.press("").contains("net = -0.5 × conc - 0.25 ")
}

test "after any edits, the screen is what a new session would show for that plate" (
  choices: List<u8>,
) {
  commands = [
    "xwhy\r",
    "i",
    "u",
    "U",
    "b",
    "n",
    "s20\r",
    "pTreated\ra\r\r",
    delete,
    set_options(tolerance: "1"),
    set_options(fit: "weighted line", recovery: "1"),
    set_options(fit: "4pl"),
    "t",
    "{left.repeat(4)}{down}{right}{right}i{up}t",  // B3 is excluded at first, which stops a turn.
  ]
  var sheet = with_every_status()
  fill(edit sheet, 36, :standard(30.0), [0.45])
  fill(edit sheet, 37, :standard(70.0), [0.82])
  var desk = Desk.showing(sheet)
  for choice in choices.first_items(12) {
    command = commands[choice % commands.size]
    _ = desk.press(right.repeat(choice / commands.size % 5) + command + escape)
    var fresh = Desk.showing(desk.app.plate)
    expect desk.press(left.repeat(12)) == fresh.press("")
  }
}

// The line is as in `calibrated`, but the standard 20 reads back as 26. The samples are 15, 30
// and 70.
fn with_a_poor_standard() -> Plate {
  var sheet = calibrated()
  fill(edit sheet, 8, :standard(10.0), [0.155])
  fill(edit sheet, 9, :standard(50.0), [0.585])
  fill(edit sheet, 12, :standard(20.0), [0.36, 0.9])
  sheet.exclude(13, "bubble")
  overflow(edit sheet, 14, :standard(20.0))
  for at, reading in [0.25, 0.4, 0.8] { fill(edit sheet, 24 + at, sample("g", "s{at}"), [reading]) }
  sheet
}

test "doubtful wells and a poor standard's wells are marked ?, unless they have another mark" {
  var sheet = with_a_poor_standard()
  fill(edit sheet, 36, sample("g", "split"), [0.3, 0.5])
  var desk = Desk.showing(sheet)
  screen = desk.press(down)
  expect not line_of(screen, "A ").contains("?") and screen.contains("\nline, 1 poor   net =")
  expect screen.contains("B 0.360?0.900x OVER?") and screen.contains("C 0.250?0.400?0.800 ")
  expect screen.contains("D 0.300!0.500!") and line_of(screen, "B1").ends_with(" poor")
  expect line_of(desk.press(down.repeat(2)), "D1").ends_with(" doubtful disagrees")
}

test "the panes count the doubtful wells, and list the standards' recoveries" {
  var desk = Desk.showing(with_a_poor_standard())
  expect line_of(desk.press(""), "g ").ends_with(" 3 used (2 doubtful)")
  screen = desk.press("\t")
  expect line_of(screen, "g      s1") == "g s1 30 - 1 used (1 doubtful)"
  expect line_of(screen, "g      s2") == "g s2 70 - 1 used"
  listed = desk.press("\t\t\t")
  expect ["10 ", "20 ", "100 "].map(start => line_of(listed, start)) == [
    "10 0.085 8.5 85 ok 3 used",
    "20 0.26 26 130 poor 1 used, 1 excluded",
    "100 1 100 100 ok 2 used",
  ]
}

test "at 80 columns, neither the legend nor the tabs nor a stale export is cut short" {
  var desk = Desk.showing(with_a_poor_standard())
  desk.app.note_export("figure.csv", "figure.csv", [])
  screen = desk.press("vv" + set_options(unit: "ng/mL", fit: "weighted 4pl"))
  expect line_of(screen, "v concentrations").ends_with("? doubt x excluded <> outside")
  expect line_of(screen, "Tab").ends_with("standards ng/mL")
  expect screen.contains("changed since the export")
}

test "on an empty plate each pane says what it lacks, and the plot's tab is line even under 4pl" {
  var desk = Desk.new()
  expect line_of(desk.press(set_options(fit: "4pl")), "Tab")
    == "Tab groups specimens exclusions (0) line standards"
  expect desk.app.plate.fit == :logistic
  hints = [
    "Mark a block with Space, and press p to label samples.",
    "No wells are labeled as samples.",
    "No wells are excluded.",
    "There's no calibration to plot yet.",
    "No wells are labeled as standards.",
  ]
  for hint in hints {
    expect desk.press("").contains(hint)
    _ = desk.press("\t")
  }
}

test "a table cuts a name at 16 columns, and the figure data has it whole" {
  var sheet = Plate.new()
  fill(edit sheet, 0, :blank, [0.0])
  fill(edit sheet, 1, :standard(1.0), [1.0])
  fill(edit sheet, 2, :standard(10.0), [10.0])
  fill(edit sheet, 3, sample("Treated 10 mg/kg male", "M1"), [5.0])
  var desk = Desk.showing(sheet)
  expect line_of(desk.press(""), "Treated") == "Treated 10 mg/k… 1 of 1 5 - - 1 used"
  expect figure.text(sheet, "plate.json").contains("\r\nTreated 10 mg/kg male,1,5,")
}

test "a long list of results scrolls" {
  var sheet = calibrated()
  for well in 12..96 { fill(edit sheet, well, sample("group {well}", "a"), [0.5]) }
  var desk = Desk.showing(sheet)
  expect not desk.press("").contains("group 95")
  expect desk.press(page_down.repeat(12)).contains("group 95")
}

test "? lists the keys, and takes no command while it's open" {
  var desk = Desk.new()
  expect desk.press("?b").contains("undo or redo")
  expect desk.press(escape).contains("A1  unlabeled")
}

test "a paste is one step, and can't change an excluded well" {
  var desk = Desk.new()
  expect desk.press(down + pasted("1\t2\r")).contains("B 1.000 2.000")
  expect desk.press(pasted("1\t3")).contains("Pasted 2 readings. That replaced or cleared 1")
  screen = desk.press("uxbubble\r" + pasted("5\t6"))
  expect screen.contains("B1 is excluded") and screen.contains("B 1.000x2.000")
}

fn with_four_readings() -> Plate {
  var sheet = Plate.new()
  fill(edit sheet, 0, :unlabeled, [0.1])
  fill(edit sheet, 11, :unlabeled, [0.123456789012])
  overflow(edit sheet, 14, :unlabeled)
  fill(edit sheet, 41, :unlabeled, [-0.004])
  sheet
}

test "t turns the readings round, with every digit" {
  var desk = Desk.showing(with_four_readings())
  expect readings_on(desk.app.plate) == "A1=0.1 A12=0.123456789012 B3=overflow D6=-0.004"
  expect desk.press("t").contains("Turned 4 readings round.")
  expect readings_on(desk.app.plate) == "E7=-0.004 G10=overflow H1=0.123456789012 H12=0.1"
}

test "t says if there are no readings, or only one" {
  var desk = Desk.new()
  expect desk.press("t").contains("There are no readings to turn round.")
  expect desk.press("u").contains("nothing to undo")
  expect desk.press("7\rt").contains("Turned 1 reading round.")
    and readings_on(desk.app.plate) == "H12=7"
}

test "a turn that changes nothing isn't a step to undo, and doesn't end the redoing" {
  var sheet = Plate.new()
  for well in [0, 95] { fill(edit sheet, well, :unlabeled, [1.0]) }
  var desk = Desk.showing(sheet)
  expect desk.press("t").contains("Turned 2 readings round.")
  expect desk.press("u").contains("nothing to undo")
  expect desk.press("butU").contains("Redone.")
}

test "t in a form is a letter, and in the list of keys is nothing" {
  var desk = Desk.showing(with_four_readings())
  for char in "?t?ptreated\rrat\r\r".chars {
    _ = desk.press("{char}")
    expect desk.app.plate.entries == with_four_readings().entries
  }

  expect desk.app.plate.roles[0] == sample("treated", "rat")
}

test "an excluded well stops the whole turn until it's included" {
  var desk = Desk.showing(with_four_readings())
  _ = desk.press(down + right.repeat(2) + "xbubble\r")
  before = copy desk.app.plate
  expect desk.press("t").contains("Nothing changed: B3 is excluded, so it keeps its reading.")
  expect desk.app.plate == before
  expect desk.press("it").contains("Turned 4 readings round.")
}

test "an excluded well that reads as its opposite does keeps its exclusion through a turn" {
  var sheet = Plate.new()
  fill(edit sheet, 0, :unlabeled, [0.5, 0.7])
  fill(edit sheet, 95, :unlabeled, [0.5])
  var desk = Desk.showing(sheet)
  expect desk.press("xbubble\rt").contains("Turned 3 readings round.")
  expect readings_on(desk.app.plate) == "A1=0.5 H11=0.7 H12=0.5"
  expect desk.app.plate.entries[0] == :excluded(:value(0.5), "bubble")
  expect desk.app.plate.entries[95] == :included(:value(0.5))
}

test "t drops a marked block and leaves the cursor, whether or not it turns anything" {
  var desk = Desk.new()
  _ = desk.press(each("", "1\r{left}", "1\r{left}xdust\r") + " " + right + "t")
  expect desk.app.block().name() == "A2"
  _ = desk.press(right)
  expect desk.app.block().name() == "A3"
}

test "the list of keys has t, and all of it shows at 80 by 24" {
  var desk = Desk.new((80, 24))
  screen = desk.press("?")
  expect screen.contains("arrows       move, or with Shift mark a block")
  expect screen.contains("t            turn all the readings round, so that A1 is H12")
  expect screen.contains("q            quit")
}

test "the plot has the standards from the bottom left to the top right" {
  var desk = Desk.showing(calibrated())
  screen = desk.press("\t\t\t")
  expect screen.count("●") == 3 and screen.contains("0.100│●")
  expect line_of(screen, "  1.000│").ends_with("●")
}

type Columns = Int where 1 <= it <= 140
type Rows = Int where 1 <= it <= 50

test "no keys make it panic, or change a reading while it stays excluded" (
  choices: List<u8>,
  size: (Columns, Rows),
) {
  keys = [
    up,
    down,
    left,
    right,
    shift_down,
    shift_right,
    escape,
    delete,
    " ",
    "\t",
    "\r",
    "v",
    "?",
    "u",
    "U",
    "b",
    "n",
    "i",
    "t",
    "xwhy\r",
    "s20\r",
    "pg\ra\r\r",
    "0.4\r",
    "-1e30\r",
    "1e-30\r",
    pasted("1\t2"),
  ]
  var desk = Desk.showing(calibrated(), (size.0, size.1))
  for choice in choices.first_items(40) {
    before = copy desk.app.plate
    _ = desk.press(keys[choice % keys.size])
    for exclusion in before.exclusions() {
      expect desk.app.plate.entries[exclusion.well].reading() == exclusion.reading
    }
  }
}

test "a sign that's typed before a reading is kept, and has the reading refused" {
  var desk = Desk.new()
  typed = each(">4", "<0.05", ",5", "~0.5", "\u{2212}0.004")
  expect desk.press("{typed}\r").contains("{typed} isn't a reading.") and desk.app.form is not none
  expect desk.press(escape).contains("A1  unlabeled  no reading")
}

test "a reading may begin with a minus, a plus or a point" {
  var desk = Desk.new()
  _ = desk.press("-0.5\r.5\r+2\r")
  expect readings_on(desk.app.plate) == "A1=-0.5 A2=0.5 A3=2"
}

// The marks of ASCII and Latin-1, dashes, quotes, comparisons, and the wide forms of ASCII's.
const blocks_of_signs = [
  (0x21, 0xff),
  (0x2010, 0x2030),
  (0x2212, 0x2213),
  (0x2264, 0x226b),
  (0xff0b, 0xff1e),
]

test "any sign or digit begins a reading, just as if Enter had been pressed first" {
  (first, last) = each(blocks_of_signs)
  for code in first..=last {
    char = Char.of(u32(code)) else panic("that's a character")
    if char == '?' or not (unicode.is_punctuation_or_symbol(char) or unicode.is_digit(char)) {
      continue
    }

    var direct = Desk.new(), entered = Desk.new()
    expect (char, direct.press("{char}4\r")) == (char, entered.press("\r{char}4\r"))
    expect direct.app.plate == entered.app.plate
  }
}

test "a letter that isn't a command begins no reading" {
  var desk = Desk.new()
  _ = desk.press(each("z", "é"))
  expect desk.app.form is none
}
