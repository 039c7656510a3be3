// Fills plates and lists their readings, for tests.
import ../number { Number }
import ../plate { Dilution, Name, Plate, Role, Sample, Update }
import ../well { Well, well_name }

pub fn sample(group: Name, specimen: Name, dilution: Dilution = 1.0) -> Role {
  :sample(Sample { group, specimen, dilution })
}

pub fn fill(edit sheet: Plate, first: Well, role: Role, readings: [Number]) {
  for offset, reading in readings {
    sheet.label(first + offset, role)
    sheet.set_readings([Update { well: first + offset, reading: :value(reading) }]) catch _ {
      panic("that well is excluded")
    }
  }
}

pub fn overflow(edit sheet: Plate, well: Well, role: Role) {
  sheet.label(well, role)
  sheet.set_readings([Update { well, reading: :overflow }]) catch _ {
    panic("that well is excluded")
  }
}

// Row A has two blanks and three standards in duplicate. A reading is 0.1 + concentration / 100,
// from 10 to 100.
pub fn calibrated() -> Plate {
  var sheet = Plate.new()
  fill(edit sheet, 0, :blank, [0.099, 0.101])
  fill(edit sheet, 2, :standard(10.0), [0.2, 0.2])
  fill(edit sheet, 4, :standard(50.0), [0.6, 0.6])
  fill(edit sheet, 6, :standard(100.0), [1.1, 1.1])
  sheet
}

// Specimen a has two wells in range. Those of b are below it, above it, overflowed, excluded and
// unread.
pub fn with_every_status() -> Plate {
  var sheet = calibrated()
  fill(edit sheet, 12, sample("Treated", "b"), [0.15, 2.0, 0.5])
  overflow(edit sheet, 15, sample("Treated", "b"))
  sheet.label(16, sample("Treated", "b"))
  sheet.exclude(14, "bubble")
  fill(edit sheet, 24, sample("Treated", "a"), [0.49, 0.51])
  sheet
}

// The line is as in `calibrated`, but the standard 20 reads back as 26. The samples are 15, 30
// and 70.
pub fn with_a_poor_standard() -> Plate {
  var sheet = calibrated()
  fill(edit sheet, 8, :standard(10.0), [0.155])
  fill(edit sheet, 9, :standard(50.0), [0.585])
  fill(edit sheet, 12, :standard(20.0), [0.36, 0.9])
  sheet.exclude(13, "bubble")
  overflow(edit sheet, 14, :standard(20.0))
  for at, reading in [0.25, 0.4, 0.8] { fill(edit sheet, 24 + at, sample("g", "s{at}"), [reading]) }
  sheet
}

// Writes readings as in "A1=0.5 B3=overflow".
pub fn listed(updates: [Update]) -> Text {
  updates.filter_map(it => it.reading.map(r => "{well_name(it.well)}={r.written()}")).join(" ")
}

pub fn readings_on(sheet: Plate) -> Text {
  listed(List.filled_by(96, well => Update { well, reading: sheet.entries[well].reading() }))
}
