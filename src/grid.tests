// The wells' numbers, marks and colors.
import ./helpers/desk { Desk, line_of }
import ./helpers/keys { down, right, set_options }
import ./helpers/plates { calibrated, fill, sample, with_a_poor_standard, with_every_status }

test "the plate has eight rows and twelve columns" {
  var desk = Desk.new()
  screen = desk.press("")
  expect screen.count("·") >= 96 and screen.contains("11    12") and screen.contains("\nH ")
}

test "a narrow terminal scrolls to the cursor" {
  var desk = Desk.new((40, 24))
  expect not desk.press("").contains("12")
  expect desk.press(right.repeat(11)).contains("11    12")
}

test "a tall screen has each well's label under its reading" {
  var desk = Desk.new((80, 40))
  lines = desk.press("b0.5\r").lines().map(line => Text(line))
  expect lines[2].starts_with("A 0.500") and lines[3].starts_with("  blank")
}

test "the grid shows readings, net readings and concentrations, and marks what's out of range" {
  var sheet = calibrated()
  fill(edit sheet, 12, sample("g", "a", 10.0), [0.5, 0.15, 2.0])
  var desk = Desk.showing(sheet)
  screen = desk.press(down)
  expect screen.contains("B 0.500 0.150<2.000>")
  expect screen.contains("B1  g / a 1:10  0.5  net 0.4  → 400")
  expect screen.contains("net = 0.01 × conc + 0   R² 1.0000   range 10 to 100")
  expect desk.press("v").contains("B 0.400 0.050<1.900>")
  expect desk.press("v").contains("B 400.0   low< high>")
}

test "among the concentrations, a standard shows its label even with no line" {
  var desk = Desk.new()
  expect desk.press("s5\r1\rpg\ra\r\r2\rvv").contains("A    S5     · ")
}

test "a well with no concentration is labeled in the grid and under it" {
  var desk = Desk.showing(with_every_status())
  expect line_of(desk.press("vv"), "B ").starts_with("B low< high> --x OVER · ·")
  expect line_of(desk.press(down), "B1") == "B1 Treated / b 1:1 0.15 net 0.05 below range disagrees"
  expect line_of(desk.press(right), "B2") == "B2 Treated / b 1:1 2 net 1.9 above range disagrees"
  struck = desk.frame().runs().flat_map(line => line).filter(run => run.style.strike)
  expect struck.map(run => Text(run.text.trim())) == ["--x"]
}

fn colored_text(frame: Frame) -> List<Text> {
  runs = frame.runs().flat_map(line => line).filter(run => run.style.background == :yellow)
  runs.filter_map(run => if run.text.contains(".") { run.text } else { none })
}

test "a well that disagrees is colored and marked, until it's excluded or tolerated" {
  var sheet = calibrated()
  fill(edit sheet, 12, sample("g", "a"), [0.7, 0.5, 0.5])
  var desk = Desk.showing(sheet)
  expect desk.press("").contains("B 0.700!0.500 0.500")
  expect colored_text(desk.frame()) == ["0.700!"]
  expect desk.press(down).contains("→ 60  disagrees")
  _ = desk.press(each("xbubble\r", set_options(tolerance: "60")))
  expect colored_text(desk.frame()).is_empty()
}

test "doubtful wells and a poor standard's wells are marked ?, unless they have another mark" {
  var sheet = with_a_poor_standard()
  fill(edit sheet, 36, sample("g", "split"), [0.3, 0.5])
  var desk = Desk.showing(sheet)
  screen = desk.press(down)
  expect not line_of(screen, "A ").contains("?") and screen.contains("\nline, 1 poor   net =")
  expect screen.contains("B 0.360?0.900x OVER?") and screen.contains("C 0.250?0.400?0.800 ")
  expect screen.contains("D 0.300!0.500!") and line_of(screen, "B1").ends_with(" poor")
  expect line_of(desk.press(down.repeat(2)), "D1").ends_with(" doubtful disagrees")
}
