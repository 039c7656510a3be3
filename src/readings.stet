// Finds the readings in an instrument's file, or in cells pasted from a spreadsheet. A reading in
// the wrong well is worse than none, so anything doubtful is refused.
part readings/column_numbers, readings/headings

import csv
import unicode
import ./form { Refusal }
import ./plate { Update, parse_reading }
import ./well {
  Column, Row, Well, column_count, column_of, parse_column, parse_row, parse_well, row_count,
  row_of, well_at, well_count, well_name,
}

const separators: List<csv.Separator> = ['\t', ';', ',']

data Cell { well: Well, text: Text }

// The cells of a line that begins with a row's letter. Its note is what follows column 12.
data GridRow { line: Int, cells: List<Cell>, note: Text = "" }

// Returns an update for every well, so that no reading is left over from another file.
pub fn from_file(bytes: [u8]) -> List<Update> {
  text = decode(bytes)
  for separator in separators {
    rows = lines_of(text).map(line => cells_of(line, separator))
    named = named_cells(rows)
    cells = if named.is_empty() { bare_grid(rows) } else { named }
    if cells.all(cell => cell.text.is_empty()) { continue }
    var updates = List.filled_by(well_count, well => Update { well, reading: none })
    for update in parse_cells(cells, separator) { updates[update.well] = update }
    return updates
  }

  fail Refusal { message: "It has no grid of 8 by 12 readings, and no lines such as A1,0.25." }
}

// Cells with no row letters or well names are placed from `corner`.
pub fn from_paste(text: Str, corner: Well) -> List<Update> {
  rows = lines_of(text).map(line => cells_of(line, '\t'))
  named = named_cells(rows)
  parse_cells(if named.is_empty() { unnamed_cells(rows, corner) } else { named }, '\t')
}

// Instruments' programs write UTF-8, UTF-16 or a Windows code page. The readings are ASCII in all.
fn decode(bytes: [u8]) -> Text {
  wide = bytes.strip_prefix([0xff, 0xfe]) else return bytes.utf8_lossy().trim_prefix("\u{feff}")
  Text.from_utf16(wide.chunks(2).filter_map(pair => pair.le16(0)))
}

fn lines_of(text: Str) -> List<Text> {
  text.replace("\r\n", "\n").replace("\r", "\n").lines().map(line => Text(line))
}

// A line that isn't valid CSV, as a title with a stray quote isn't, is split as it stands.
fn cells_of(line: Str, separator: csv.Separator) -> List<Text> {
  parsed = csv.rows(line, separator) catch _ { [] }
  if parsed.first() is some(cells) { return cells.map(cell => Text(unicode.trim(cell))) }
  line.split(separator).map(cell => Text(unicode.trim(cell)))
}

// Finds rows that begin with a row's letter or a well's name, and passes over titles and notes.
fn named_cells(rows: [List<Text>]) -> List<Cell> {
  var found = List<Cell>(), used = Set<Int>()
  var lettered = List<Lettered>(), heading: Size? = none, above = List<Size>()
  for index, cells in rows {
    first = cells.find_where(cell => not cell.is_empty()) else continue
    if cells.size > 1 and parse_row(cells[first]) is some(row) {
      lettered.push(Lettered {
        index,
        row,
        start: first + 1,
        heading,
        above: replace(edit above, []),
      })

      if heading is some(at) and names_columns_in_order(rows[at]) { used.add(at) }
      used.add(index)
    } else if cells.size > 1 and parse_well(cells[first]) is some(well) {
      if cells.size > first + 2 and cells[first + 2..].any(cell => not cell.is_empty()) {
        fail Refusal { message: "Line {index + 1} has more than a well and its reading." }
      }

      found.push(Cell { well, text: cells.get(first + 1) else "" })
      used.add(index)
    } else if after_spaced_name(cells) is some(words) and has_only_readings(words) {
      fail Refusal {
        message: "Line {index + 1} seems to have readings with only spaces between its cells.",
      }
    } else {
      heading = index
      above.push(index)
    }
  }

  refuse_unlettered_rows(rows, lettered)
  grid = lettered.map(row => lettered_row(row, rows))
  refuse_lost_readings(rows, used)
  refuse_rival_headings(rows, lettered)
  refuse_uneven_rows(grid)
  grid.flat_map(row => row.cells) + found
}

// Every line that wasn't used has to be a title or a note. One that comes before the readings or
// after them may have a few numbers, such as a wavelength.
fn refuse_lost_readings(rows: [List<Text>], used: Set<Int>) {
  (some(first), some(last)) = (used.keys().min(), used.keys().max()) else return
  for index, cells in rows {
    if used.has(index) or ends_with_1_to_12(cells) { continue }
    is_among = first < index < last
    allowed = if is_among { 0 } else { column_count - 1 }
    parts = if is_among and after_spaced_name(cells) is some(words) { words } else { cells }
    if parts.count(cell => is_reading(cell)) > allowed or has_named_reading(cells) {
      fail lost_readings(index)
    }
  }
}

fn lost_readings(index: Int) -> Refusal {
  Refusal {
    message: "Line {index + 1} seems to have readings that can't be placed on a 96-well plate.",
  }
}

// A line of nothing but readings next to a row has lost its letter, unless it's column numbers.
fn refuse_unlettered_rows(lines: [List<Text>], rows: [Lettered]) {
  headings = Set.of(rows.filter(row => row.is_under_column_numbers(lines)).map(row => row.heading))
  for row in rows {
    for step in [-1, 1] {
      var index = row.index + step
      while lines.get(index) is some(line) and is_blank(line) { index += step }
      line = lines.get(index) else continue
      words = words_of(line)
      if not has_only_readings(words) or ends_with_1_to_12(words) { continue }
      if headings.has(index)
          or (step > 0 and ends_with_columns_of(line, row.heading_cells(lines))) {
        continue
      }

      // A blank line sets off a lone number in the margin, such as a wavelength.
      if index != row.index + step and is_reading(line[0]) and is_blank(line[1..]) { continue }
      fail lost_readings(index)
    }
  }
}

fn is_blank(line: [Text]) -> Bool { line.all(cell => cell.is_empty()) }

// A number after column 12 is a note only if every row has one. Otherwise some row has lost or
// gained a cell, and its readings have moved.
fn refuse_uneven_rows(rows: [GridRow]) {
  whole = rows.filter(
    row => row.cells.any(cell => not cell.text.is_empty())
      and row.cells.any(cell => column_of(cell.well) == column_count - 1)
  )
  if whole.first_where(row => is_reading(row.note) != is_reading(whole[0].note)) is some(odd) {
    fail Refusal {
      message: "Line {odd.line} doesn't have as many numbers as line {whole[0].line}.",
    }
  }
}

// A line may have another separator than the rest of the file. This leaves out empty cells.
fn pieces_of(cells: [Text]) -> List<Text> {
  pieces = cells.join(",").split_in(ascii_set(",;\t")).map(piece => Text(unicode.trim(piece)))
  pieces.filter(piece => not piece.is_empty())
}

fn words_of(cells: [Text]) -> List<Text> {
  unicode.words(pieces_of(cells).join(" ").replace("\"", "")).map(word => Text(word))
}

// The other words of a line whose first is a row's letter or a well's name, with spaces after it.
fn after_spaced_name(cells: [Text]) -> List<Text>? {
  // Every note comes here, and most can be told by their first letter.
  first = try cells.first_where(cell => not cell.is_empty())
  if parse_row(first.trim_chars(ascii_set(",;\t\" ")).first_bytes(1)) is none { return none }

  [name, _, ..] = words_of(pieces_of(cells).first_items(1)) else return none
  if parse_row(name) is none and parse_well(name) is none { return none }
  copy words_of(cells)[1..]
}

fn has_named_reading(cells: [Text]) -> Bool {
  filled = pieces_of(cells)
  for at in 1..filled.size {
    if is_name_on_some_plate(filled[at - 1]) and is_reading(filled[at]) { return true }
  }

  false
}

// That's a letter, with or without a column's number. The widest plates have 48 columns.
fn is_name_on_some_plate(text: Str) -> Bool {
  (some(letter), some(digits)) = (text.get(0), text.slice(1, text.size)) else return false
  letter.is_letter()
    and (digits.is_empty() or (digits.parse_digits(10) is some(column) and 1 <= column <= 48))
}

fn is_reading(text: Str) -> Bool { parse_reading(text.replace(",", ".")) is not none }

// The line above the grid says which column each cell is in, since an instrument may have read
// only some of them. One cell after column 12 is a note, such as the wavelength.
fn lettered_row(lettered: Lettered, lines: [List<Text>]) -> GridRow {
  (row, start, line) = (lettered.row, lettered.start, lettered.index + 1)
  cells = lines[lettered.index]
  heading = lettered.heading_in(lines)
  if not names_a_column(heading) {
    if cells.size == start + column_count {
      return GridRow { line, cells: placed([copy cells[start..]], well_at(row, 0)) }
    }

    fail Refusal { message: "Line {line} needs 12 readings, or column numbers above it." }
  }

  if heading.has("13") {
    fail Refusal { message: "That plate has more than 96 wells." }
  }

  if names_a_column(heading.first_items(start)) {
    fail Refusal { message: "Line {line} doesn't line up with the column numbers above it." }
  }

  has_readings = cells[start..].any(cell => not cell.is_empty())
  if has_readings and heading.size > cells.size and names_a_column(heading[cells.size..]) {
    fail Refusal { message: "Line {line} has fewer cells than there are column numbers above it." }
  }

  var found = List<Cell>(), note = ""
  for at in start..cells.size {
    if column_at(heading, at) is some(column) {
      found.push(Cell { well: well_at(row, column), text: cells[at] })
    } else if not cells[at].is_empty() {
      if not note.is_empty() or not heading.first_items(at).has("12") {
        fail Refusal { message: "Line {line} has a cell with no column number above it." }
      }

      note = cells[at]
    }
  }

  GridRow { line, cells: found, note }
}

// A line of empty cells beside a note could be a gap, and not a row. So if there's more than the
// grid, its first and last rows need a reading.
fn bare_grid(rows: [List<Text>]) -> List<Cell> {
  filled = rows.filter(cells => cells != [""])
  if is_whole_plate(filled) { return unnamed_cells(filled, 0) }
  first = filled.find_where(cells => could_be_row(cells)) else return []
  last = filled.find_last_where(cells => could_be_row(cells)) else panic("the first could be")
  if is_whole_plate(filled[first..=last]) { unnamed_cells(filled[first..=last], 0) } else { [] }
}

fn is_whole_plate(rows: [List<Text>]) -> Bool {
  rows.size == row_count and rows.all(cells => cells.size == column_count)
}

// A note may have a few numbers, but not in a line that's as long as a row, or a cell short of
// that.
fn could_be_row(cells: [Text]) -> Bool {
  is_long = cells.count(cell => not cell.is_empty()) >= column_count - 1
  (is_long and cells.any(cell => is_reading(cell)))
    or has_only_readings(words_of(cells))
    or has_named_reading(cells)
}

fn unnamed_cells(rows: [List<Text>], corner: Well) -> List<Cell> {
  if rows.size > 1 and ends_with_1_to_12(rows[0]) {
    fail Refusal { message: "It has column numbers, but no row letters. Give both, or neither." }
  }

  placed(rows, corner)
}

fn placed(rows: [List<Text>], corner: Well) -> List<Cell> {
  var found = List<Cell>()
  for down, cells in rows {
    for across, text in cells {
      (some(row), some(column)) = (
        Row.of(row_of(corner) + down),
        Column.of(column_of(corner) + across),
      ) else fail Refusal { message: "From {well_name(corner)}, those cells run off the plate." }
      found.push(Cell { well: well_at(row, column), text })
    }
  }

  found
}

fn parse_cells(cells: [Cell], separator: csv.Separator) -> List<Update> {
  numbers = cells.filter(cell => is_reading(cell.text))
  if numbers.any(cell => cell.text.has('.')) and numbers.any(cell => cell.text.has(',')) {
    fail Refusal {
      message: "Its numbers have both points and commas. Take out the thousands marks.",
    }
  }

  // Without one of these signs, 1,234 could be a thousand times what it seems.
  has_decimal_commas = separator == ';' or cells.any(cell => cell.text.starts_with("0,"))
  var updates = List<Update>()
  for cell in cells {
    name = well_name(cell.well)
    if updates.any(update => update.well == cell.well) {
      fail Refusal { message: "It has two readings for {name}. Keep one plate and one wavelength." }
    }

    reading =
      parse_reading(if has_decimal_commas { cell.text.replace(",", ".") } else { cell.text })
    if reading is none and not cell.text.is_empty() {
      fail Refusal { message: "{name} has \"{cell.text.first_bytes(20)}\", which isn't a reading." }
    }

    updates.push(Update { well: cell.well, reading })
  }

  updates
}
