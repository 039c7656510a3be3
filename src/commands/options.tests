// The form for the unit, the tolerance, the fit and Recovery %.
import ../helpers/desk { Desk, line_of }
import ../helpers/keys { clear_field, set_options }
import ../helpers/plates { calibrated }

test "the options set the unit, and refuse a tolerance that isn't a percentage" {
  var desk = Desk.new()
  expect desk.press(set_options(unit: "ng/mL", tolerance: "1000")).contains("from 1 to 100")
  tab_to_tolerance = "\t\t"
  _ = desk.press("{tab_to_tolerance}{clear_field}15%\r\r\r")
  expect desk.app.plate.unit == "ng/mL" and desk.app.plate.tolerance == 15
}

test "the options take a fit in any case, and change nothing if it's refused" {
  var desk = Desk.showing(calibrated())
  expect desk.press("").contains("\nline, 0 poor   net =")
  expect desk.press(set_options(unit: "nM", fit: each("cubic", "", "weighted_line")))
    .contains("The fit is line")
  expect desk.app.plate == calibrated()
  tab_to_fit = "\t\t\t"
  expect desk.press("{tab_to_fit}{clear_field} Weighted LINE\r\r")
    .contains("\nweighted line, 0 poor   net =")
  expect line_of(desk.press("o"), "│Fit") == "│Fit weighted line │"
}

test "the options take a recovery limit from 1 to 100, and the whole form fits with a refusal" {
  var desk = Desk.showing(calibrated())
  desk.app.save_problem = "the disk is full"
  screen = desk.press(set_options(fit: "4pl", recovery: each("0", "101", "19.5", "")))
  expect screen.contains("Recovery % is a whole number") and desk.app.plate == calibrated()
  expect screen.contains("Recovery % off.") and screen.contains("Enter accept")
  limit = each(1, 100)
  _ = desk.press("{clear_field}{limit}\r")
  expect desk.app.plate.recovery_limit == limit and desk.app.plate.fit == :logistic
}
