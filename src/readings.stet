// Finds the readings in an instrument's file, or in cells pasted from a spreadsheet. A reading in
// the wrong well is worse than none, so anything doubtful is refused.
part readings/column_numbers, readings/headings, readings/lines, readings/rows

import csv
import unicode
import ./form { Refusal }
import ./plate { Update, parse_reading }
import ./well {
  Column, Row, Well, column_count, column_of, parse_column, parse_row, parse_well, row_count,
  row_of, well_at, well_count, well_name,
}

const separators: List<csv.Separator> = ['\t', ';', ',']

data Cell { well: Well, text: Text }

// Returns an update for every well, so that no reading is left over from another file.
pub fn from_file(bytes: [u8]) -> List<Update> {
  text = decode(bytes)
  for separator in separators {
    lines = lines_of(text, separator)
    named = named_cells(lines)
    cells = if named.is_empty() { bare_grid(lines) } else { named }
    if cells.all(cell => cell.text.is_empty()) { continue }
    var updates = List.filled_by(well_count, well => Update { well, reading: none })
    for update in parse_cells(cells, separator) { updates[update.well] = update }
    return updates
  }

  fail Refusal { message: "It has no grid of 8 by 12 readings, and no lines such as A1,0.25." }
}

// Cells with no row letters or well names are placed from `corner`.
pub fn from_paste(text: Str, corner: Well) -> List<Update> {
  lines = lines_of(text, '\t')
  named = named_cells(lines)
  parse_cells(if named.is_empty() { unnamed_cells(lines, corner) } else { named }, '\t')
}

// Instruments' programs write UTF-8, UTF-16 or a Windows code page. The readings are ASCII in all.
fn decode(bytes: [u8]) -> Text {
  wide = bytes.strip_prefix([0xff, 0xfe]) else return bytes.utf8_lossy().trim_prefix("\u{feff}")
  Text.from_utf16(wide.chunks(2).filter_map(pair => pair.le16(0)))
}

// Finds lines that begin with a row's letter or a well's name, and passes over titles and notes.
fn named_cells(lines: [FileLine]) -> List<Cell> {
  refuse_malformed_lines(lines)
  rows = lettered_rows(lines)
  refuse_unlettered_rows(rows)
  placements = rows.map(row => row.placement())
  refuse_lost_readings(lines, rows)
  refuse_rival_headings(rows)
  refuse_uneven_rows(rows, placements)
  placements.flat_map(placement => placement.cells) + lines.filter_map(listed_cell)
}

fn listed_cell(line: FileLine) -> Cell? {
  :well(well, start) = line.kind else return none
  Cell { well, text: line.cells.get(start) else "" }
}

fn refuse_malformed_lines(lines: [FileLine]) {
  for line in lines {
    match line.kind {
      :well(_, start)
        if line.cells.size > start and not are_empty(line.cells[start + 1..]) => fail Refusal {
          message: "Line {line.number} has more than a well and its reading.",
        }
      :spaced(words) if has_only_readings(words) => fail Refusal {
        message: "Line {line.number} seems to have readings with only spaces between its cells.",
      }
      else => {}
    }
  }
}

// Every line that isn't used has to be a title or a note. One that comes before the readings or
// after them may have a few numbers, such as a wavelength.
fn refuse_lost_readings(lines: [FileLine], rows: [LetteredRow]) {
  headings = heading_lines(rows, row => names_columns_in_order(row.heading_cells()))
  used = lines.filter_map(line => {
    if line.kind is :row(_, _) | :well(_, _) or headings.has(line.number) {
      line.number
    } else {
      none
    }
  })

  (some(first), some(last)) = (used.first(), used.last()) else return
  for line in lines {
    if not line.could_be_heading() or headings.has(line.number) { continue }
    if seems_to_have_readings(line, is_among: first < line.number < last)
        and not ends_with_1_to_12(line.cells) {
      fail lost_readings(line.number)
    }
  }
}

fn seems_to_have_readings(line: FileLine, is_among: Bool) -> Bool {
  allowed = if is_among { 0 } else { column_count - 1 }
  parts = if is_among and line.kind is :spaced(words) { words } else { line.cells }
  parts.count(cell => is_reading(cell)) > allowed or line.has_named_reading()
}

// The line numbers of the chosen rows' headings.
fn heading_lines(rows: [LetteredRow], is_chosen: fn(LetteredRow) -> Bool) -> Set<Size> {
  Set.of(rows.filter_map(row => if is_chosen(row) { row.heading?.number } else { none }))
}

fn lost_readings(line: Size) -> Refusal {
  Refusal { message: "Line {line} seems to have readings that can't be placed on a 96-well plate." }
}

// A line of nothing but readings next to a row has lost its letter, unless it's column numbers.
fn refuse_unlettered_rows(rows: [LetteredRow]) {
  headings = heading_lines(rows, row => {
    names_a_column(row.heading_cells()) and is_whole_numbers_before_last(row.cells_over_readings())
  })

  for row in rows {
    if row.above.last_where(line => line.kind is not :empty) is some(before)
        and not headings.has(before.number)
        and looks_like_row_beside(before, row) {
      fail lost_readings(before.number)
    }

    if row.below.first_where(line => line.kind is not :empty) is some(after)
        and not headings.has(after.number)
        and looks_like_row_beside(after, row)
        and not ends_with_columns_of(after.cells, row.cells_over_readings()) {
      fail lost_readings(after.number)
    }
  }
}

fn looks_like_row_beside(line: FileLine, row: LetteredRow) -> Bool {
  // An empty line sets off a lone number in the margin, such as a wavelength.
  is_set_off = (line.number - row.line.number).abs() > 1
  if is_set_off and is_reading(line.cells[0]) and are_empty(line.cells[1..]) { return false }
  line.is_bare_readings() and not ends_with_1_to_12(words_of(line.cells))
}

// A number after column 12 is a note only if every row has one. Otherwise some row has lost or
// gained a cell, and its readings have moved.
fn refuse_uneven_rows(rows: [LetteredRow], placements: [Placement]) {
  var first: Size? = none
  for at, placement in placements {
    if placement.cells.all(cell => cell.text.is_empty())
        or placement.cells.all(cell => column_of(cell.well) != column_count - 1) {
      continue
    }

    if first is some(earlier)
        and is_reading(placement.note) != is_reading(placements[earlier].note) {
      fail Refusal {
        message: "Line {rows[at].line.number} doesn't have as many numbers as line {rows[earlier].line.number}.",
      }
    }

    first = first else at
  }
}

// A line of empty cells beside a note could be a gap, and not a row. So if there's more than the
// grid, its first and last rows need a reading.
fn bare_grid(take lines: List<FileLine>) -> List<Cell> {
  lines.retain(line => line.cells != [""])
  if is_whole_plate(lines) { return unnamed_cells(lines, 0) }
  first = lines.find_where(could_be_bare_row) else return []
  last = lines.find_last_where(could_be_bare_row) else panic("the first could be")
  if is_whole_plate(lines[first..=last]) { unnamed_cells(lines[first..=last], 0) } else { [] }
}

fn is_whole_plate(lines: [FileLine]) -> Bool {
  lines.size == row_count and lines.all(line => line.cells.size == column_count)
}

// A note may have a few numbers, but not in a line that's as long as a row, or a cell short of
// that.
fn could_be_bare_row(line: FileLine) -> Bool {
  is_long = line.cells.count(cell => not cell.is_empty()) >= column_count - 1
  (is_long and line.cells.any(cell => is_reading(cell)))
    or line.is_bare_readings()
    or line.has_named_reading()
}

fn unnamed_cells(lines: [FileLine], corner: Well) -> List<Cell> {
  if lines.size > 1 and ends_with_1_to_12(lines[0].cells) {
    fail Refusal { message: "It has column numbers, but no row letters. Give both, or neither." }
  }

  var found = List<Cell>()
  for down, line in lines {
    for across, text in line.cells {
      (some(row), some(column)) = (
        Row.of(row_of(corner) + down),
        Column.of(column_of(corner) + across),
      ) else fail Refusal { message: "From {well_name(corner)}, those cells run off the plate." }
      found.push(Cell { well: well_at(row, column), text })
    }
  }

  found
}

fn parse_cells(cells: [Cell], separator: csv.Separator) -> List<Update> {
  numbers = cells.filter(cell => is_reading(cell.text))
  if numbers.any(cell => cell.text.has('.')) and numbers.any(cell => cell.text.has(',')) {
    fail Refusal {
      message: "Its numbers have both points and commas. Take out the thousands marks.",
    }
  }

  // Without one of these signs, 1,234 could be a thousand times what it seems.
  has_decimal_commas = separator == ';' or cells.any(cell => cell.text.starts_with("0,"))
  var updates = List<Update>()
  for cell in cells {
    name = well_name(cell.well)
    if updates.any(update => update.well == cell.well) {
      fail Refusal { message: "It has two readings for {name}. Keep one plate and one wavelength." }
    }

    reading =
      parse_reading(if has_decimal_commas { cell.text.replace(",", ".") } else { cell.text })
    if reading is none and not cell.text.is_empty() {
      fail Refusal { message: "{name} has \"{cell.text.first_bytes(20)}\", which isn't a reading." }
    }

    updates.push(Update { well: cell.well, reading })
  }

  updates
}
