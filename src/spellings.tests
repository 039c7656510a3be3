import json
import ./analysis
import ./groups
import ./helpers/desk { Desk }
import ./helpers/keys { escape, left, right, shift_right }
import ./helpers/plates { fill, sample }
import ./number { rounded }
import ./worksheet

// A1 to A3 give a line on which a reading is its concentration. A4 to A6 read 2, 5 and 8.
fn with_three_readings() -> Plate {
  var sheet = Plate.new()
  fill(edit sheet, 0, :blank, [0.0])
  fill(edit sheet, 1, :standard(1.0), [1.0])
  fill(edit sheet, 2, :standard(10.0), [10.0])
  fill(edit sheet, 3, :unlabeled, [2.0, 5.0, 8.0])
  sheet
}

// Labels some columns of row A, and returns the screen.
fn label(edit desk: Desk, first: Int, last: Int, group: Str, specimens: Str) -> Text {
  block = escape + left.repeat(12) + right.repeat(first - 1) + shift_right.repeat(last - first)
  desk.press("{block}p{group}\r{specimens}\r\r")
}

fn accept(edit desk: Desk, first: Int, last: Int, group: Str, specimens: Str) {
  _ = label(edit desk, first, last, group, specimens)
  expect desk.app.form is none
}

// Nothing changes, the form keeps what she typed, and the screen has all of the message.
fn refusal(edit desk: Desk, first: Int, last: Int, group: Str, specimens: Str) -> Text {
  before = copy desk.app.plate
  screen = label(edit desk, first, last, group, specimens)
  expect desk.app.plate == before
  asked = desk.app.form else panic("the form has closed")
  expect asked.answers[0] == group and asked.answers[1] == specimens
  expect screen.replace("│", " ").words().list().join(" ").contains(asked.problem)
  asked.problem
}

// Each group's name, n, mean and SD.
fn summary(desk: Desk) -> List<Text> {
  groups.summarize(analysis.analyze(desk.app.plate), []).map(group => {
    numbers = [group.mean, group.deviation].map(value => value.map(x => rounded(x, 4)) else "-")
    "{group.name}: {group.n} {numbers.join(" ")}"
  })
}

test "groups that differ only in case aren't merged" {
  var desk = Desk.showing(with_three_readings())
  accept(edit desk, 4, 4, "AA", "1")
  message = refusal(edit desk, 5, 5, "Aa", "1")
  expect message.contains("AA") and message.contains("Aa")
  accept(edit desk, 5, 5, "Aa het", "1")
  accept(edit desk, 6, 6, "aa null", "1")
  expect summary(desk) == ["AA: 1 2 -", "Aa het: 1 5 -", "aa null: 1 8 -"]
}

test "specimens in one list that differ only in their spaces aren't merged" {
  var desk = Desk.showing(with_three_readings())
  message = refusal(edit desk, 4, 6, "G", "cage 1 12, cage 11 2, cage 2 1")
  expect message.contains("cage 1 12") and message.contains("cage 11 2")
  accept(edit desk, 4, 6, "G", "cage 1-12, cage 11-2, cage 2-1")
  expect summary(desk) == ["G: 3 5 3"]
}

test "specimens are compared within their group, and a name can be respelled on all its wells" {
  var desk = Desk.showing(with_three_readings())
  accept(edit desk, 4, 4, "Control", "M1")
  accept(edit desk, 5, 5, "Control", "M1")
  message = refusal(edit desk, 6, 6, "Control", "m 1")
  expect message.contains("M1") and message.contains("m 1")
  accept(edit desk, 6, 6, "Treated", "m 1")
  _ = refusal(edit desk, 7, 7, "Control", "m 1")
  accept(edit desk, 4, 5, "control", "m1")
  expect summary(desk) == ["control: 1 3.5 -", "Treated: 1 8 -"]
}

test "a worksheet with mixed spellings keeps its results, and gains no more of them" {
  var sheet = with_three_readings()
  sheet.label(3, sample("Control", "M1"))
  sheet.label(4, sample("control", "m1"))
  sheet.label(5, sample("Control", "M2"))
  var desk = Desk.showing(json.decode_saved<Plate>(worksheet.encode(sheet)))
  expect summary(desk) == ["Control: 2 5.75 3.182"]
  _ = refusal(edit desk, 7, 7, "CONTROL", "M3")
  accept(edit desk, 7, 7, "Control", "M3")
  accept(edit desk, 8, 9, "control", "M1, m1")
}

// A plain model of which labels are refused. The first three of these spell one name, and the rest
// another.
const names: List<Text> = ["ab", "Ab", "a b", "c", "C"]

type NameIndex = Int where 0 <= it < 5
type Column = Int where 1 <= it <= 4

data Drawn { group: NameIndex, specimen: NameIndex }

fn is_merged(a: NameIndex, b: NameIndex) -> Bool { (a < 3) == (b < 3) }

fn is_new_spelling(name: NameIndex, outside: [NameIndex], listed: [NameIndex]) -> Bool {
  not outside.has(name)
    and (outside + listed).any(other => other != name and is_merged(other, name))
}

fn is_refused(group: NameIndex, specimens: [NameIndex], outside: [Drawn]) -> Bool {
  in_group = outside.filter(it => is_merged(it.group, group)).map(it => it.specimen)
  is_new_spelling(group, outside.map(it => it.group), [])
    or specimens.any(specimen => is_new_spelling(specimen, in_group, specimens))
}

fn labeled(wells: [Drawn?]) -> Plate {
  var sheet = Plate.new()
  for well, drawn in wells {
    if drawn is some(it) {
      sheet.label(well, sample(names[it.group], names[it.specimen]))
    }
  }

  sheet
}

test "a label is refused just when it brings in a new spelling, whatever the worksheet had" (
  saved: [Drawn?; 4],
  steps: List<(Column, Column, NameIndex, [NameIndex; 4])>,
) {
  var wells = saved, desk = Desk.showing(labeled(saved))
  for (corner, opposite, group, drawn) in steps.first_items(3) {
    (first, last) = (min(corner, opposite), max(corner, opposite))
    specimens = drawn[first - 1..last]
    typed = specimens.map(it => names[it]).join(", ")
    if is_refused(group, specimens, (wells[..first - 1] + wells[last..]).filter_map(it => it)) {
      _ = refusal(edit desk, first, last, names[group], typed)
    } else {
      accept(edit desk, first, last, names[group], typed)
      for well in first - 1..last { wells[well] = Drawn { group, specimen: drawn[well] } }
    }

    expect desk.app.plate == labeled(wells)
  }
}
