import ./helpers/plates { calibrated, fill, sample }
import ./plate { Name, Plate }

fn groups_of(sheet: Plate) -> List<Group> { summarize(analysis.analyze(sheet), []) }

fn is_about(value: F64?, expected: F64) -> Bool { value is some(x) and x.is_near(expected, 1e-9) }

test "a specimen with many wells counts and weighs as one" {
  var sheet = calibrated()
  fill(edit sheet, 12, sample("g", "a"), [0.29, 0.3, 0.3, 0.31])
  fill(edit sheet, 24, sample("g", "b"), [0.5])
  group = groups_of(sheet)[0]
  expect group.n == 2 and group.tally.used == 5 and is_about(group.mean, 30.0)
  expect is_about(group.deviation, 200.0.sqrt()) and is_about(group.standard_error, 10.0)
}

test "other dilutions, blocks and spellings of a specimen are still one specimen" {
  var sheet = calibrated()
  fill(edit sheet, 12, sample("Control", "Mouse 1"), [0.9])
  fill(edit sheet, 95, sample("control", "mouse1", 4.0), [0.3])
  [group] = groups_of(sheet) else panic("there's one group")
  expect group.name == "Control" and group.n == 1 and is_about(group.mean, 80.0)
  expect group.deviation is none and group.standard_error is none
}

// Returns the n of each group, for two wells whose specimens differ, and then whose groups do.
fn sizes_with(name: Name, other: Name) -> List<List<Size>> {
  [sample(name, other), sample(other, name)].map(second => {
    var sheet = calibrated()
    fill(edit sheet, 12, sample(name, name), [0.3])
    fill(edit sheet, 13, second, [0.5])
    groups_of(sheet).map(group => group.n)
  })
}

test "names are the same whatever their case, their spaces or how an accent was typed" {
  (name, other) =
    each(("Épi 1", "épi1"), ("é", "e\u{301}"), ("M 1", "M\u{a0}1"), ("M1", "M\u{200b}1"))
  expect sizes_with(name, other) == [[1], [1]]
}

test "any other difference makes two names" {
  (name, other) =
    each(("1.1", "11"), ("KO-", "KO"), ("KO+", "KO-"), ("α", "β"), ("é", "e"), ("1", "01"))
  expect sizes_with(name, other) == [[2], [1, 1]]
}

test "one name in two groups is a specimen in each" {
  var sheet = calibrated()
  fill(edit sheet, 12, sample("g", "1"), [0.3])
  fill(edit sheet, 13, sample("h", "1"), [0.5])
  expect groups_of(sheet).map(group => group.n) == [1, 1]
}

test "a specimen with no usable well leaves n, and stays in the list" {
  var sheet = calibrated()
  fill(edit sheet, 12, sample("g", "a"), [0.3, 5.0])
  fill(edit sheet, 24, sample("g", "b"), [0.5, 0.0])
  sheet.label(26, sample("g", "b"))
  sheet.exclude(24, "bubble")
  group = groups_of(sheet)[0]
  expect group.n == 1 and is_about(group.mean, 20.0) and group.specimens[1].mean is none
  expect group.tally
    == Tally { used: 1, excluded: 1, out_of_range: 2, without_result: 1, doubtful: 0 }
}

// A plain model in whole numbers. Each well is a specimen, a reading in hundredths, and whether
// it's excluded. On the calibrated plate, h hundredths is a concentration of h - 10.
type SpecimenNumber = Int where 0 <= it < 4
type Hundredths = Int where 0 <= it <= 130

test "a group agrees with a plain model" (drawn: List<(SpecimenNumber, Hundredths, Bool)>) {
  wells = drawn.first_items(84)
  var sheet = calibrated(), sums = [0; 4], counts = [0; 4]
  for index, (specimen, hundredths, is_excluded) in wells {
    fill(edit sheet, 12 + index, sample("g", "s{specimen}", 2.0), [F64(hundredths) / 100.0])
    if is_excluded {
      sheet.exclude(12 + index, "why")
    } else if 20 <= hundredths <= 110 {
      sums[specimen] += (hundredths - 10) * 2
      counts[specimen] += 1
    }
  }

  if wells.is_empty() { return }
  var n = 0.0, total = 0.0, squares = 0.0
  for specimen in 0..4 {
    if counts[specimen] == 0 { continue }
    value = F64(sums[specimen]) / F64(counts[specimen])
    (n, total, squares) = (n + 1.0, total + value, squares + value * value)
  }

  group = groups_of(sheet)[0]
  expect F64(group.n) == n
  expect if n == 0.0 { group.mean is none } else { is_about(group.mean, total / n) }
  variance = group.deviation.map(it => it * it)
  expect if n < 2.0 {
    variance is none
  } else {
    is_about(variance, (squares - total * total / n) / (n - 1.0))
  }
}
