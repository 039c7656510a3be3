import random
import ./helpers/plates { calibrated, fill, overflow, sample }
import ./helpers/sections { lines_under }
import ./model { Cell, Label, ModelWell, Raw }
import ./number { Number }
import ./plate { Fit, Reason, Update }
import ./well { Well }

test "the whole of a small plate's figure data" {
  var sheet = calibrated()
  sheet.unit = "ng/mL"
  fill(edit sheet, 12, sample("Treated", "a", 10.0), [0.3, 0.9123456789012])
  fill(edit sheet, 14, sample("Treated", "b", 10.0), [0.4, 0.6])
  fill(edit sheet, 16, sample("Treated", "c"), [1.5])
  fill(edit sheet, 17, :unlabeled, [0.7])
  sheet.exclude(13, "bubble, large")
  expect text(sheet, "p.json").replace("\r\n", "\n").trim() == """
    \u{feff}Assay Plate Worksheet figure data,p.json

    Groups
    Group,n (specimens),Mean,SD,SEM,Unit,Specimens left out,Wells used,Wells excluded,Wells out of range,Wells with no result,Wells doubtful
    Treated,2,300,141.42136,100,ng/mL,1,3,1,1,0,0

    Exclusions
    Well,Original reading,Reason,Role,Standard,Group,Specimen,Dilution
    B2,0.9123456789012,"bubble, large",sample,,Treated,a,10

    Specimens
    Group,Specimen,Mean,SD of wells,Wells,Wells used,Wells excluded,Wells out of range,Wells with no result,Wells doubtful
    Treated,a,200,,B1 B2,1,1,0,0,0
    Treated,b,400,141.42136,B3 B4,2,0,0,0,0
    Treated,c,,,B5,0,0,1,0,0

    Calibration
    Blank mean,0.1
    Standard wells used,6
    Repeat tolerance (%),10
    Fit,line
    Recovery limit (%),20
    Slope,0.01
    Intercept,0
    R squared,1
    Standards from and to,10,100
    Net readings from and to,0.1,1

    Standards
    Standard,Wells used,Wells excluded,Mean net,Read-back,Recovery (%),Verdict
    10,2,0,0.1,10,100,ok
    50,2,0,0.5,50,100,ok
    100,2,0,1,100,100,ok

    Wells
    Well,Reading,Net,Concentration,Status,Disagrees with repeats,Role,Standard,Group,Specimen,Dilution,Doubtful
    "A1","0.099","-0.001","","used","","blank","","","","",""
    A2,0.101,0.001,,used,,blank,,,,,
    A3,0.2,0.1,,used,,standard,10,,,,
    A4,0.2,0.1,,used,,standard,10,,,,
    A5,0.6,0.5,,used,,standard,50,,,,
    A6,0.6,0.5,,used,,standard,50,,,,
    A7,1.1,1,,used,,standard,100,,,,
    A8,1.1,1,,used,,standard,100,,,,
    B1,0.3,0.2,200,used,,sample,,Treated,a,10,
    B2,0.9123456789012,,,excluded,,sample,,Treated,a,10,
    B3,0.4,0.3,300,used,yes,sample,,Treated,b,10,
    B4,0.6,0.5,500,used,yes,sample,,Treated,b,10,
    B5,1.5,1.4,,above range,,sample,,Treated,c,1,
    B6,0.7,0.6,,unlabeled,,unlabeled,,,,,
    """
}

test "a well that gives no concentration says why, and is counted under that" {
  var sheet = calibrated()
  fill(edit sheet, 12, sample("g", "a"), [0.15, 1.5])
  overflow(edit sheet, 14, sample("g", "a"))
  sheet.label(15, sample("g", "a"))
  expect lines_under("Wells", sheet).last_items(4) == [
    "B1,0.15,0.05,,below range,yes,sample,,g,a,1,",
    "B2,1.5,1.4,,above range,yes,sample,,g,a,1,",
    "B3,overflow,,,overflow,,sample,,g,a,1,",
    "B4,,,,no reading,,sample,,g,a,1,",
  ]
  expect lines_under("Groups", sheet) == ["g,0,,,,,1,0,0,3,1,0"]
  expect lines_under("Specimens", sheet) == ["g,a,,,B1 B2 B3 B4,0,0,3,1,0"]
}

test "a sample with no line to read it from says so" {
  var sheet = Plate.new()
  fill(edit sheet, 12, sample("g", "a"), [0.5])
  expect lines_under("Wells", sheet) == ["B1,0.5,,,no calibration,,sample,,g,a,1,"]
  expect lines_under("Groups", sheet) == ["g,0,,,,,1,0,0,0,1,0"]
}

test "standards aren't used until there's a blank" {
  var sheet = Plate.new()
  fill(edit sheet, 0, :standard(1.0), [1.0])
  fill(edit sheet, 1, :standard(2.0), [2.0])
  expect lines_under("Wells", sheet)
    == ["A1,1,,,no calibration,,standard,1,,,,", "A2,2,,,no calibration,,standard,2,,,,"]
  expect lines_under("Calibration", sheet).has("Standard wells used,0")
  fill(edit sheet, 2, :blank, [0.0])
  expect lines_under("Wells", sheet)
    == ["A1,1,1,,used,,standard,1,,,,", "A2,2,2,,used,,standard,2,,,,", "A3,0,0,,used,,blank,,,,,"]
  expect lines_under("Calibration", sheet).has("Standard wells used,2")
}

test "with one standard there's no line, and only the blank is used" {
  var sheet = Plate.new()
  fill(edit sheet, 0, :blank, [0.1])
  fill(edit sheet, 1, :standard(5.0), [1.0])
  expect lines_under("Wells", sheet)
    == ["A1,0.1,0,,used,,blank,,,,,", "A2,1,0.9,,no calibration,,standard,5,,,,"]
  expect lines_under("Calibration", sheet).has("Standard wells used,0")
}

test "an excluded overflow is in the list of exclusions, whatever its label" {
  (role, label) = each(
    (Role.unlabeled, "unlabeled,,,,"),
    (Role.blank, "blank,,,,"),
    (Role.standard(5.0), "standard,5,,,"),
    (sample("g", "a"), "sample,,g,a,1"),
  )
  var sheet = calibrated()
  overflow(edit sheet, 95, role)
  sheet.exclude(95, "glare")
  expect lines_under("Exclusions", sheet) == ["H12,overflow,glare,{label}"]
  expect lines_under("Wells", sheet).last_items(1) == ["H12,overflow,,,excluded,,{label},"]
}

test "an empty plate says that it has no exclusions and no line" {
  written = text(Plate.new(), "p.json")
  expect written.contains("Dilution\r\nnone\r\n") and written.contains("No line,no blank")
}

test "Standards has every concentration on the plate, and a verdict only where one can be given" {
  var sheet = calibrated()
  fill(edit sheet, 12, :standard(0.0), [0.098, 0.102])
  fill(edit sheet, 14, :standard(200.0), [2.1])
  sheet.exclude(14, "bubble")
  overflow(edit sheet, 15, :standard(200.0))
  sheet.label(16, :standard(5.0))
  rows = lines_under("Standards", sheet)
  expect rows[..3] == ["0,2,0,0,,,", "5,0,0,,,,", "10,2,0,0.1,10,100,ok"]
  expect rows[5..] == ["200,0,1,,,,"]
}

test "a reason can't run as a formula" {
  var sheet = calibrated()
  sheet.exclude(0, "=1+1")
  expect text(sheet, "p.json").contains("'=1+1")
}

test "every exclusion can be read back, whatever the plate holds" (
  wells: List<(Well, Role, Number, Reason?)>,
) {
  var sheet = calibrated(), expected = Map<Text, (F64, Text)>()
  for (well, role, reading, reason) in wells {
    if expected.has(well_name(well)) { continue }
    fill(edit sheet, well, role, [reading])
    if reason is some(why) {
      sheet.exclude(well, why)
      expected[well_name(well)] = (reading, why)
    }
  }

  rows = csv.rows(text(sheet, "p.json"), ',')
  start = rows.find_where(row => row == ["Exclusions"]) else panic("there's no list")
  listed = rows[start + 2..start + 2 + expected.size]
  for name, (reading, why) in expected {
    row = listed.first_where(it => it[0] == name) else panic("{name} is missing")
    expect row[1].to_float() == reading and csv.unescape_formula(row[2]) == why
  }
}

fn pick<T: Copy + Owned>(edit rng: random.Rng, choices: [T]) -> T {
  choices[rng.below(choices.size)]
}

// Few names and coarse readings, so that wells are often repeats, and often tie.
fn random_wells(edit rng: random.Rng, fit: Fit) -> List<ModelWell> {
  levels: List<Int> = if fit.is_logistic { [0, 10, 20, 35, 50, 100] } else { [0, 10, 50, 100] }
  bend = if fit is :line { 0 } else { pick(edit rng, [0, 4, 7]) }
  filled = pick(edit rng, [10, 25, 50, 96])
  (background, slope) = pick(edit rng, [(100, 10), (3000, -20), (-50, 5), (3000, 1), (500, 0)])
  noise = pick(edit rng, [0, 1, 10, 50])
  (groups, specimens): (List<Text>, List<Text>) =
    (["Low dose", "lowdose", "High"], ["M 1", "m1", "M2", "M3"])
  List.filled_by(96, well => {
    name = "{"ABCDEFGH"[well / 12..well / 12 + 1]}{well % 12 + 1}"
    if rng.below(96) >= filled {
      return ModelWell { name, label: :none_yet, raw: :missing, reason: none }
    }

    level = pick(edit rng, levels)
    (label, amount): (Label, Int) = match rng.below(12) {
      0 => (:none_yet, level)
      1 | 2 => (:blank, 0)
      3..=5 => (:standard(level), level)
      else => (
        :sample(pick(edit rng, groups), pick(edit rng, specimens), pick(edit rng, [1, 1, 4])),
        pick(edit rng, [-5, 0, 10, 11, 45, 50, 55, 100, 105]),
      )
    }

    raw: Raw = match rng.below(12) {
      0 => :missing
      1 => :overflow
      else => :value(
        background + slope * (amount - bend * amount * amount / 1000) + noise * (rng.below(7) - 3)
      )
    }

    is_excluded = raw is not :missing and rng.below(6) == 0
    ModelWell { name, label, raw, reason: if is_excluded { "smudge, \"{name}\"" } else { none } }
  })
}

fn plate_of(wells: [ModelWell]) -> Plate {
  var sheet = Plate.new()
  for well, drawn in wells {
    role: Role = match drawn.label {
      :none_yet => :unlabeled
      :blank => :blank
      :standard(level) => :standard(F64(level))
      :sample(group, specimen, fold) => sample(group, specimen, F64(fold))
    }

    match drawn.raw {
      :missing => sheet.label(well, role)
      :overflow => overflow(edit sheet, well, role)
      :value(reading) => fill(edit sheet, well, role, [F64(reading) / 1000.0])
    }

    if drawn.reason is some(reason) { sheet.exclude(well, reason) }
  }

  sheet
}

// Results have 8 significant digits.
fn agrees(written: Str, cell: Cell) -> Bool {
  match cell {
    :word(word) => written == word
    :number(exact) =>
      written.to_float() is some(x) and (x - exact).abs() <= exact.abs() * 6e-8 + 1e-10
  }
}

fn abcd_of(sheet: Plate) -> [F64; 4]? {
  :fitted(curve) = analysis.analyze(sheet).calibration else return none
  if curve.shape is :logistic(it) { [it.a, it.b, it.c, it.d] } else { none }
}

// Returns the first row in which the figure data of a random plate isn't the model's.
fn difference_from_model(seed: u64, fit: Fit) -> Text? {
  var rng = random.new(seed)
  wells = random_wells(edit rng, fit)
  var sheet = plate_of(wells)
  (sheet.unit, sheet.tolerance) = ("ng/mL", pick(edit rng, [1, 10, 25]))
  (sheet.fit, sheet.recovery_limit) = (fit, pick(edit rng, [1, 10, 20, 100]))
  options = model.Options {
    unit: sheet.unit,
    tolerance: sheet.tolerance,
    fit: fit.title,
    limit: sheet.recovery_limit,
    abcd: abcd_of(sheet),
  }

  parts = text(sheet, "p.json").split_text("\r\n\r\n").map(part => Text(part))
  for index, (title, expected) in model.sections(wells, options) {
    rows = csv.rows(parts[index + 1], ',')
    found = rows[if title == "Calibration" { 1 } else { 2 }..]
    if rows[0] != [title] or found.size != expected.size {
      return "{title}: {rows}, not {expected}"
    }

    for at, row in found {
      if row.size != expected[at].size { return "{title}: {row}, not {expected[at]}" }
      for column, cell in row {
        if not agrees(cell, expected[at][column]) { return "{title}: {row}, not {expected[at]}" }
      }
    }
  }

  none
}

test "a random plate's figure data is the plain model's, cell by cell" (seed: u64) {
  for fit in Fit.all { expect difference_from_model(seed, fit) is none }
}

test "so is that of 200 fixed plates for each fit, which between them reach every outcome" {
  fit = each(Fit.all)
  var reached = Set<Text>()
  for seed in 0..200 {
    expect difference_from_model(u64(seed), fit) is none
    var rng = random.new(u64(seed))
    var sheet = plate_of(random_wells(edit rng, fit))
    sheet.fit = fit
    results = analysis.analyze(sheet)
    reached.extend(results.wells.map(well => Text(analysis.status_text(well.status))))
    reached.add(match results.calibration {
      :fitted(curve) => if curve.rises() { "rising" } else { "falling" }
      :impossible(reason) => reason.name
    })

    standards = recovery.standards(results, 20)
    reached.extend(standards.filter_map(it => Text(try it.verdict())))
    if not recovery.doubtful(results, standards).is_empty() { reached.add("doubtful") }
  }

  // Eight statuses, two directions, three reasons for no calibration, two verdicts and doubt.
  expect reached.size == 16
}

test "under every fit, any numbers give figure data with only finite numbers" (seed: u64) {
  var rng = random.new(seed), sheet = Plate.new()
  odd: List<Number> = [
    0.0, 1e-30, 1.0000000000000002e-30, 1e-9, 1.0, 1.0000000000000002, 2.0, 1e9, 1e30,
  ]
  (is_crowded, readings) = (
    rng.below(3) == 0,
    List.filled_by(2 + rng.below(6), _ => pick(edit rng, odd) * pick(edit rng, [1.0, -1.0])),
  )
  fill(edit sheet, 0, :blank, [pick(edit rng, [0.0, readings[0]])])
  for well in 1..12 {
    level = if is_crowded { 1.0 + F64(rng.below(7)) * F64.epsilon() } else { pick(edit rng, odd) }
    fill(edit sheet, well, :standard(level), [pick(edit rng, readings)])
    fill(edit sheet, 12 + well, sample("g", "s{well}", 1e30), [pick(edit rng, readings)])
  }

  for fit in Fit.all {
    sheet.fit = fit
    written = text(sheet, "p.json")
    expect not written.contains("inf") and not written.lower_ascii().contains("nan")
  }
}
