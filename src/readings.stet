// Finds the readings in an instrument's file, or in cells pasted from a spreadsheet. A reading in
// the wrong well is worse than none, so anything doubtful is refused.
part readings/bare_grid
part readings/column_numbers
part readings/faults
part readings/headings
part readings/lines
part readings/rows

import csv
import unicode
import ./form { Refusal }
import ./plate { Update, parse_reading }
import ./well {
  Column, Row, Well, column_count, column_of, parse_column, parse_row, parse_well, row_count,
  row_of, well_at, well_count, well_name,
}

const separators: List<csv.Separator> = ['\t', ';', ',']

data Cell { well: Well, text: Text }

// Returns an update for every well, so that no reading is left over from another file.
pub fn from_file(bytes: [u8]) -> List<Update> {
  text = decode(bytes)
  for separator in separators {
    lines = lines_of(text, separator)
    named = named_cells(lines)
    cells = if named.is_empty() { bare_grid(lines) } else { named }
    if cells.all(cell => cell.text.is_empty()) { continue }
    var updates = List.filled_by(well_count, well => Update { well, reading: none })
    for update in parse_cells(cells, separator) { updates[update.well] = update }
    return updates
  }

  fail Refusal { message: "It has no grid of 8 by 12 readings, and no lines such as A1,0.25." }
}

// Cells with no row letters or well names are placed from `corner`.
pub fn from_paste(text: Str, corner: Well) -> List<Update> {
  lines = lines_of(text, '\t')
  named = named_cells(lines)
  parse_cells(if named.is_empty() { unnamed_cells(lines, corner) } else { named }, '\t')
}

// Instruments' programs write UTF-8, UTF-16 or a Windows code page. The readings are ASCII in all.
fn decode(bytes: [u8]) -> Text {
  wide = bytes.strip_prefix([0xff, 0xfe]) else return bytes.utf8_lossy().trim_prefix("\u{feff}")
  Text.from_utf16(wide.chunks(2).filter_map(pair => pair.le16(0)))
}

// Finds lines that begin with a row's letter or a well's name, and passes over titles and notes.
fn named_cells(lines: [FileLine]) -> List<Cell> {
  rows = lettered_rows(lines)
  if first_fault(lines, rows) is some(fault) { fail Refusal { message: fault.message() } }
  rows.flat_map(row => copy row.placed_cells()) + lines.filter_map(listed_cell)
}

fn listed_cell(line: FileLine) -> Cell? {
  :well(well, start) = line.kind else return none
  Cell { well, text: line.cells.get(start) else "" }
}

fn parse_cells(cells: [Cell], separator: csv.Separator) -> List<Update> {
  numbers = cells.filter(cell => is_reading(cell.text))
  if numbers.any(cell => cell.text.has('.')) and numbers.any(cell => cell.text.has(',')) {
    fail Refusal {
      message: "Its numbers have both points and commas. Take out the thousands marks.",
    }
  }

  // Without one of these signs, 1,234 could be a thousand times what it seems.
  has_decimal_commas = separator == ';' or cells.any(cell => cell.text.starts_with("0,"))
  var updates = List<Update>()
  for cell in cells {
    name = well_name(cell.well)
    if updates.any(update => update.well == cell.well) {
      fail Refusal { message: "It has two readings for {name}. Keep one plate and one wavelength." }
    }

    reading =
      parse_reading(if has_decimal_commas { cell.text.replace(",", ".") } else { cell.text })
    if reading is none and not cell.text.is_empty() {
      fail Refusal { message: "{name} has \"{cell.text.first_bytes(20)}\", which isn't a reading." }
    }

    updates.push(Update { well: cell.well, reading })
  }

  updates
}
