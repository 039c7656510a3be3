// Each fit on a whole plate, from choosing it on the screen to the figure data.
import json
import ./figure
import ./helpers/desk { Desk }
import ./helpers/keys { down, right, set_options }
import ./helpers/plates { fill, sample }
import ./helpers/sections { cells_under }
import ./number { Number }
import ./plate { Concentration, Plate }
import ./worksheet

// The blank is in A1, and the standards follow. From G1, each sample is a specimen of the group G.
fn plate_with(
  standards: [(Concentration, Number)],
  samples: [Number],
  blank: Number = 0.0,
) -> Desk {
  var sheet = Plate.new()
  fill(edit sheet, 0, :blank, [blank])
  for at, (level, reading) in standards { fill(edit sheet, 1 + at, :standard(level), [reading]) }
  for at, reading in samples { fill(edit sheet, 72 + at, sample("G", "s{at}"), [reading]) }
  Desk.showing(sheet)
}

fn choose_fit(edit desk: Desk, fit: Str) { _ = desk.press(set_options(fit: fit)) }

fn column(desk: Desk, title: Str, heading: Str) -> List<Text> {
  rows = cells_under(title, desk.app.plate)
  at = rows[0].find_where(it => it == heading) else panic("{title} has no {heading}")
  rows[1..].map(row => row[at])
}

// The values of some rows under Calibration.
fn calibration(desk: Desk, names: [Text]) -> List<Text> {
  rows = cells_under("Calibration", desk.app.plate)
  names.map(name => (rows.first_where(row => row[0] == name) else panic("there's no {name}"))[1])
}

fn recoveries(desk: Desk) -> List<Text> { column(desk, "Standards", "Recovery (%)") }

fn verdicts(desk: Desk) -> List<Text> { column(desk, "Standards", "Verdict") }

fn doubts(desk: Desk) -> List<Text> {
  cells_under("Wells", desk.app.plate).filter(row => row[6] == "sample").map(row => row[11])
}

// Each sample's concentration, or else why it has none.
fn samples(desk: Desk) -> List<Text> {
  rows = cells_under("Wells", desk.app.plate).filter(row => row[6] == "sample")
  rows.map(row => if row[4] == "used" { row[3] } else { row[4] })
}

// Rounds each number in `found` to as many places as the one in `expected` has.
fn reads(found: [Text], expected: [Text]) -> Bool {
  found.size == expected.size
    and expected == List.filled_by(found.size, at => {
      places = (expected[at].cut('.').1 else "").size
      found[at].to_float().map(it => it.to_fixed(places)) else found[at]
    })
}

fn bent_plate() -> Desk {
  levels = [
    (15.625, 0.058, 0.054),
    (31.25, 0.109, 0.117),
    (62.5, 0.236, 0.224),
    (125.0, 0.431, 0.459),
    (250.0, 0.851, 0.809),
    (500.0, 1.46, 1.55),
    (1000.0, 2.16, 2.06),
  ]
  var standards = List<(Concentration, Number)>()
  for (level, one, other) in levels { standards.extend([(level, one), (level, other)]) }
  plate_with(standards, [0.075, 0.185, 0.83])
}

test "standards that bend, by a line, from a worksheet that has no fit" {
  older = worksheet.encode(bent_plate().app.plate).replace(`,"fit":"line","recovery_limit":20`, "")
  expect older.ends_with("\"tolerance\":10}\n")
  var desk = Desk.showing(json.decode_saved<Plate>(older))
  expect reads(calibration(desk, ["Fit", "Recovery limit (%)", "R squared"]), [
    "line", "20", "0.9537",
  ])
  expect reads(recoveries(desk), ["-283.3", "-56.2", "59.6", "110.4", "127.3", "126.9", "91.8"])
  expect verdicts(desk) == ["poor", "poor", "poor", "ok", "poor", "poor", "ok"]
  expect desk.press("").contains("\nline, 5 poor ")
  expect reads(samples(desk), ["below range", "16.17", "318.4"])
  expect column(desk, "Groups", "n (specimens)") == ["2"]
  expect column(desk, "Groups", "Wells doubtful") == ["2"]
  expect column(desk, "Specimens", "Wells doubtful") == ["0", "1", "1"]
}

test "standards that bend, by 4pl" {
  var desk = bent_plate()
  choose_fit(edit desk, "4pl")
  expect reads(calibration(desk, ["Fit", "A", "B", "C", "D"]), [
    "4pl", "0.04198", "1.327", "509.1", "2.962",
  ])
  expect not cells_under("Calibration", desk.app.plate).any(row => row[0] is "Slope" | "Intercept")
  expect reads(samples(desk), ["17.53", "54.47", "240.5"]) and doubts(desk) == ["yes", "", ""]
  expect verdicts(desk) == ["poor", "ok", "ok", "ok", "ok", "ok", "ok"]
  expect reads(recoveries(desk)[..1], ["58.5"])
}

test "standards that bend, by weighted 4pl, with an exclusion, undo and a new session" {
  var desk = bent_plate()
  choose_fit(edit desk, "4pl")
  by_4pl = figure.text(desk.app.plate, "p.json")
  choose_fit(edit desk, "Weighted 4PL")
  expect reads(calibration(desk, ["Fit", "B", "C", "R squared"]), [
    "weighted 4pl", "1.103", "764.6", "0.9977",
  ])
  expect reads(samples(desk), ["20.93", "50.98", "243.9"])
  expect verdicts(desk).all(it => it == "ok")

  expect desk.press(down + "xbubble\r").contains("standard 500  1.55  excluded")
  expect reads(samples(desk), ["20.86", "50.75", "248.0"])
  expect cells_under("Standards", desk.app.plate)[6][..3] == ["500", "1", "1"]

  _ = desk.press("uu")
  expect figure.text(desk.app.plate, "p.json") == by_4pl
  reopened = json.decode_saved<Plate>(worksheet.encode(desk.app.plate))
  expect figure.text(reopened, "p.json") == by_4pl
}

test "4pl doesn't extrapolate, and with four standards no other fit takes its place" {
  standards: List<(Concentration, Number)> = [
    (25.0, 0.5),
    (100.0, 1.1),
    (300.0, 1.6),
    (400.0, 1.7),
    (900.0, 1.9),
  ]
  var sheet = plate_with(standards, [1.3, 2.0], blank: 0.1).app.plate
  sheet.label(72, sample("G", "s0", 10.0))
  var desk = Desk.showing(sheet)
  choose_fit(edit desk, "4pl")
  expect calibration(desk, ["A", "B", "C", "D"]) == ["0", "1", "100", "2"]
  expect samples(desk) == ["1500", "above range"]

  why = "it needs readings for five different standards"
  expect desk.press(right.repeat(3) + "xbubble\r").contains("No 4pl yet: {why}.")
  expect calibration(desk, ["Fit", "Standard wells used", "No line"]) == ["4pl", "0", why]
  expect column(desk, "Wells", "Status")[1..].all(it => it is "no calibration" | "excluded")
  expect verdicts(desk) == ["", "", "", "", ""] and recoveries(desk).all(it => it == "")
  expect column(desk, "Standards", "Wells used").all(it => it == "0")
}

test "a plate that was read backwards gets its 4pl curve once it's turned" {
  var sheet = Plate.new()
  sheet.fit = :logistic
  sheet.label(0, :blank)
  for at, level in [25.0, 100.0, 300.0, 400.0, 900.0] { sheet.label(1 + at, :standard(level)) }
  sheet.label(6, sample("G", "s0", 10.0))
  fill(edit sheet, 89, :unlabeled, [1.3, 1.9, 1.7, 1.6, 1.1, 0.5, 0.1])
  var desk = Desk.showing(sheet)
  expect desk.press("").contains("No 4pl yet")
  expect desk.press("t").contains("\n4pl, 0 poor ") and samples(desk) == ["1500"]
}

test "4pl may fall, and may have a standard of 0" {
  var desk = plate_with(
    [(0.0, 2.0), (25.0, 1.6), (100.0, 1.0), (300.0, 0.5), (400.0, 0.4), (900.0, 0.2)],
    [0.8, 2.1, 0.1],
  )
  choose_fit(edit desk, "4pl")
  expect reads(samples(desk), ["150.0", "below range", "above range"])
  expect verdicts(desk) == ["", "ok", "ok", "ok", "ok", "ok"]
}

test "standards that hook back down, beyond what 4pl reaches" {
  var desk = plate_with(
    [(10.0, 0.1), (30.0, 0.4), (100.0, 1.2), (300.0, 1.8), (1000.0, 2.1), (3000.0, 1.9)],
    [2.05, 1.5, 1.9],
  )
  choose_fit(edit desk, "4pl")
  expect reads(calibration(desk, ["D"]), ["2.011"])
  expect reads(samples(desk), ["above range", "150.5", "446.1"]) and doubts(desk) == ["", "", "yes"]
  expect cells_under("Standards", desk.app.plate)[5] == ["1000", "1", "0", "2.1", "", "", "poor"]
  expect verdicts(desk)[5] == "poor" and reads(recoveries(desk)[5..], ["14.9"])
}

test "the screen has the fit's numbers and its range, and plots its curve" {
  var desk = bent_plate()
  choose_fit(edit desk, "4pl")
  screen = desk.press("\t\t\t")
  expect screen.contains("A 0.04198  B 1.327  C 509.1  D 2.962   R² 0.9980")
  expect screen.contains("range 15.625 to 1000")

  // The curve flattens, so it stays longer in a high row of the plot than in a low one.
  plot = screen.lines().filter(row => row.contains("│"))
  expect plot[1].count("·") > 2 * plot[plot.size - 2].count("·")

  choose_fit(edit desk, "weighted 4pl")
  expect desk.press("").contains("\nrange 15.625 to 1000")
}

test "a weighted line follows the low standards" {
  var desk = plate_with([(0.0, 0.0), (1.0, 1.0), (10.0, 10.0), (100.0, 80.0)], [5.0])
  expect calibration(desk, ["Fit"]) == ["line"] and reads(samples(desk), ["5.400"])
  expect doubts(desk) == ["yes"]
  expect verdicts(desk) == ["", "poor", "ok", "ok"] and reads(recoveries(desk)[1..2], ["36.3"])

  choose_fit(edit desk, "weighted line")
  expect reads(calibration(desk, ["Fit", "Slope", "Intercept", "R squared"]), [
    "weighted line", "0.8989", "0.04261", "0.9877",
  ])
  expect reads(samples(desk), ["5.515"]) and doubts(desk) == [""]
  expect reads(recoveries(desk), ["", "106.5", "110.8", "88.9"])
}

test "a recovery at the limit is ok, and a poor standard still counts" {
  var desk =
    plate_with([(10.0, 12.0), (20.0, 16.0), (30.0, 32.0), (40.0, 40.0)], [14.0, 25.0, 35.0])
  expect reads(recoveries(desk), ["120", "80", "106.7", "100"])
  expect verdicts(desk) == ["ok", "ok", "ok", "ok"] and doubts(desk) == ["", "", ""]

  _ = desk.press(set_options(recovery: "19"))
  expect verdicts(desk) == ["poor", "poor", "ok", "ok"] and samples(desk) == ["14", "25", "35"]
  expect doubts(desk) == ["yes", "yes", ""]
}
