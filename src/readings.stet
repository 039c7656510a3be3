// Finds the readings in an instrument's file, or in cells pasted from a spreadsheet. A reading in
// the wrong well is worse than none, so anything doubtful is refused.
part readings/column_numbers, readings/faults, readings/headings, readings/lines, readings/rows

import csv
import unicode
import ./form { Refusal }
import ./plate { Update, parse_reading }
import ./well {
  Column, Row, Well, column_count, column_of, parse_column, parse_row, parse_well, row_count,
  row_of, well_at, well_count, well_name,
}

const separators: List<csv.Separator> = ['\t', ';', ',']

data Cell { well: Well, text: Text }

// Returns an update for every well, so that no reading is left over from another file.
pub fn from_file(bytes: [u8]) -> List<Update> {
  text = decode(bytes)
  for separator in separators {
    lines = lines_of(text, separator)
    named = named_cells(lines)
    cells = if named.is_empty() { bare_grid(lines) } else { named }
    if cells.all(cell => cell.text.is_empty()) { continue }
    var updates = List.filled_by(well_count, well => Update { well, reading: none })
    for update in parse_cells(cells, separator) { updates[update.well] = update }
    return updates
  }

  fail Refusal { message: "It has no grid of 8 by 12 readings, and no lines such as A1,0.25." }
}

// Cells with no row letters or well names are placed from `corner`.
pub fn from_paste(text: Str, corner: Well) -> List<Update> {
  lines = lines_of(text, '\t')
  named = named_cells(lines)
  parse_cells(if named.is_empty() { unnamed_cells(lines, corner) } else { named }, '\t')
}

// Instruments' programs write UTF-8, UTF-16 or a Windows code page. The readings are ASCII in all.
fn decode(bytes: [u8]) -> Text {
  wide = bytes.strip_prefix([0xff, 0xfe]) else return bytes.utf8_lossy().trim_prefix("\u{feff}")
  Text.from_utf16(wide.chunks(2).filter_map(pair => pair.le16(0)))
}

// Finds lines that begin with a row's letter or a well's name, and passes over titles and notes.
fn named_cells(lines: [FileLine]) -> List<Cell> {
  rows = lettered_rows(lines)
  if first_fault(lines, rows) is some(fault) { fail Refusal { message: fault.message() } }
  rows.flat_map(row => copy row.placed_cells()) + lines.filter_map(listed_cell)
}

fn listed_cell(line: FileLine) -> Cell? {
  :well(well, start) = line.kind else return none
  Cell { well, text: line.cells.get(start) else "" }
}

// A line of empty cells beside a note could be a gap, and not a row. So if there's more than the
// grid, its first and last rows need a reading.
fn bare_grid(take lines: List<FileLine>) -> List<Cell> {
  lines.retain(line => line.cells != [""])
  if is_whole_plate(lines) { return unnamed_cells(lines, 0) }
  first = lines.find_where(could_be_bare_row) else return []
  last = lines.find_last_where(could_be_bare_row) else panic("the first could be")
  if is_whole_plate(lines[first..=last]) { unnamed_cells(lines[first..=last], 0) } else { [] }
}

fn is_whole_plate(lines: [FileLine]) -> Bool {
  lines.size == row_count and lines.all(line => line.cells.size == column_count)
}

// A note may have a few numbers, but not in a line that's as long as a row, or a cell short of
// that.
fn could_be_bare_row(line: FileLine) -> Bool {
  is_long = line.cells.count(cell => not cell.is_empty()) >= column_count - 1
  (is_long and line.cells.any(cell => is_reading(cell)))
    or line.is_bare_readings()
    or line.has_named_reading()
}

fn unnamed_cells(lines: [FileLine], corner: Well) -> List<Cell> {
  if lines.size > 1 and ends_with_1_to_12(lines[0].cells) {
    fail Refusal { message: "It has column numbers, but no row letters. Give both, or neither." }
  }

  var found = List<Cell>()
  for down, line in lines {
    for across, text in line.cells {
      (some(row), some(column)) = (
        Row.of(row_of(corner) + down),
        Column.of(column_of(corner) + across),
      ) else fail Refusal { message: "From {well_name(corner)}, those cells run off the plate." }
      found.push(Cell { well: well_at(row, column), text })
    }
  }

  found
}

fn parse_cells(cells: [Cell], separator: csv.Separator) -> List<Update> {
  numbers = cells.filter(cell => is_reading(cell.text))
  if numbers.any(cell => cell.text.has('.')) and numbers.any(cell => cell.text.has(',')) {
    fail Refusal {
      message: "Its numbers have both points and commas. Take out the thousands marks.",
    }
  }

  // Without one of these signs, 1,234 could be a thousand times what it seems.
  has_decimal_commas = separator == ';' or cells.any(cell => cell.text.starts_with("0,"))
  var updates = List<Update>()
  for cell in cells {
    name = well_name(cell.well)
    if updates.any(update => update.well == cell.well) {
      fail Refusal { message: "It has two readings for {name}. Keep one plate and one wavelength." }
    }

    reading =
      parse_reading(if has_decimal_commas { cell.text.replace(",", ".") } else { cell.text })
    if reading is none and not cell.text.is_empty() {
      fail Refusal { message: "{name} has \"{cell.text.first_bytes(20)}\", which isn't a reading." }
    }

    updates.push(Update { well: cell.well, reading })
  }

  updates
}
