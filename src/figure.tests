import ./number { Number }
import ./plate { Reason }
import ./plates { calibrated, fill, overflow, sample }
import ./well { Well }

test "the whole of a small plate's figure data" {
  var sheet = calibrated()
  sheet.unit = "ng/mL"
  fill(edit sheet, 12, sample("Treated", "a", 10.0), [0.3, 0.9123456789012])
  fill(edit sheet, 14, sample("Treated", "b", 10.0), [0.4, 0.6])
  fill(edit sheet, 16, sample("Treated", "c"), [1.5])
  fill(edit sheet, 17, :unlabeled, [0.7])
  sheet.exclude(13, "bubble, large")
  expect text(sheet, "p.json").replace("\r\n", "\n").trim() == """
    \u{feff}Assay Plate Worksheet figure data,p.json

    Groups
    Group,n (specimens),Mean,SD,SEM,Unit,Specimens left out,Wells used,Wells excluded,Wells out of range,Wells with no result
    Treated,2,300,141.42136,100,ng/mL,1,3,1,1,0

    Exclusions
    Well,Original reading,Reason,Role,Standard,Group,Specimen,Dilution
    B2,0.9123456789012,"bubble, large",sample,,Treated,a,10

    Specimens
    Group,Specimen,Mean,SD of wells,Wells,Wells used,Wells excluded,Wells out of range,Wells with no result
    Treated,a,200,,B1 B2,1,1,0,0
    Treated,b,400,141.42136,B3 B4,2,0,0,0
    Treated,c,,,B5,0,0,1,0

    Calibration
    Blank mean,0.1
    Standard wells used,6
    Repeat tolerance (%),10
    Slope,0.01
    Intercept,0
    R squared,1
    Standards from and to,10,100
    Net readings from and to,0.1,1

    Wells
    Well,Reading,Net,Concentration,Status,Disagrees with repeats,Role,Standard,Group,Specimen,Dilution
    "A1","0.099","-0.001","","used","","blank","","","",""
    A2,0.101,0.001,,used,,blank,,,,
    A3,0.2,0.1,,used,,standard,10,,,
    A4,0.2,0.1,,used,,standard,10,,,
    A5,0.6,0.5,,used,,standard,50,,,
    A6,0.6,0.5,,used,,standard,50,,,
    A7,1.1,1,,used,,standard,100,,,
    A8,1.1,1,,used,,standard,100,,,
    B1,0.3,0.2,200,used,,sample,,Treated,a,10
    B2,0.9123456789012,,,excluded,,sample,,Treated,a,10
    B3,0.4,0.3,300,used,yes,sample,,Treated,b,10
    B4,0.6,0.5,500,used,yes,sample,,Treated,b,10
    B5,1.5,1.4,,above range,,sample,,Treated,c,1
    B6,0.7,0.6,,unlabeled,,unlabeled,,,,
    """
}

// Returns the lines of a section, without its title and its headings.
fn lines_under(title: Str, sheet: Plate) -> List<Text> {
  written = text(sheet, "p.json").replace("\r\n", "\n")
  rest = written.cut_text("\n\n{title}\n").1 else panic("there's no {title}")
  rest.cut_text("\n\n").0.lines()[1..].map(line => Text(line))
}

test "a well that gives no concentration says why, and is counted under that" {
  var sheet = calibrated()
  fill(edit sheet, 12, sample("g", "a"), [0.15, 1.5])
  overflow(edit sheet, 14, sample("g", "a"))
  sheet.label(15, sample("g", "a"))
  expect lines_under("Wells", sheet).last_items(4) == [
    "B1,0.15,0.05,,below range,yes,sample,,g,a,1",
    "B2,1.5,1.4,,above range,yes,sample,,g,a,1",
    "B3,overflow,,,overflow,,sample,,g,a,1",
    "B4,,,,no reading,,sample,,g,a,1",
  ]
  expect lines_under("Groups", sheet) == ["g,0,,,,,1,0,0,3,1"]
  expect lines_under("Specimens", sheet) == ["g,a,,,B1 B2 B3 B4,0,0,3,1"]
}

test "a sample with no line to read it from says so" {
  var sheet = Plate.new()
  fill(edit sheet, 12, sample("g", "a"), [0.5])
  expect lines_under("Wells", sheet) == ["B1,0.5,,,no calibration,,sample,,g,a,1"]
  expect lines_under("Groups", sheet) == ["g,0,,,,,1,0,0,0,1"]
}

test "an excluded overflow is in the list of exclusions, whatever its label" {
  (role, label) = each(
    (Role.unlabeled, "unlabeled,,,,"),
    (Role.blank, "blank,,,,"),
    (Role.standard(5.0), "standard,5,,,"),
    (sample("g", "a"), "sample,,g,a,1"),
  )
  var sheet = calibrated()
  overflow(edit sheet, 95, role)
  sheet.exclude(95, "glare")
  expect lines_under("Exclusions", sheet) == ["H12,overflow,glare,{label}"]
  expect lines_under("Wells", sheet).last_items(1) == ["H12,overflow,,,excluded,,{label}"]
}

test "an empty plate says that it has no exclusions and no line" {
  written = text(Plate.new(), "p.json")
  expect written.contains("Dilution\r\nnone\r\n") and written.contains("No line,no blank")
}

test "a reason can't run as a formula" {
  var sheet = calibrated()
  sheet.exclude(0, "=1+1")
  expect text(sheet, "p.json").contains("'=1+1")
}

test "every exclusion can be read back, whatever the plate holds" (
  wells: List<(Well, Role, Number, Reason?)>,
) {
  var sheet = calibrated(), expected = Map<Text, (F64, Text)>()
  for (well, role, reading, reason) in wells {
    if expected.has(well_name(well)) { continue }
    fill(edit sheet, well, role, [reading])
    if reason is some(why) {
      sheet.exclude(well, why)
      expected[well_name(well)] = (reading, why)
    }
  }

  rows = csv.rows(text(sheet, "p.json"), ',')
  start = rows.find_where(row => row == ["Exclusions"]) else panic("there's no list")
  listed = rows[start + 2..start + 2 + expected.size]
  for name, (reading, why) in expected {
    row = listed.first_where(it => it[0] == name) else panic("{name} is missing")
    expect row[1].to_float() == reading and csv.unescape_formula(row[2]) == why
  }
}
