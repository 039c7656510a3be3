// A row's heading is the nearest line above it that isn't blank and names no row or well. That may
// be a note, so its column numbers are trusted only if no other line could be them.
part of readings

// A line that begins with a row's letter. It refers to lines by their index in the file.
data Lettered {
  index: Size,
  row: Row,
  // Where its readings begin.
  start: Size,
  heading: Size?,
  // The titles, notes and column numbers since the row before.
  above: List<Size>,
}

fn Lettered.heading_in(self, lines: [List<Text>]) -> [Text] {
  if @heading is some(index) { lines[index] } else { [] }
}

// Leaves out the corner above the row's letter, which may have a wavelength or a temperature.
fn Lettered.heading_cells(self, lines: [List<Text>]) -> List<Text> {
  heading = @heading_in(lines)
  heading[min(@start, heading.size)..].filter(cell => not cell.is_empty())
}

// Whether its heading is column numbers, and not readings. A note may come after them.
fn Lettered.has_numbered_heading(self, lines: [List<Text>]) -> Bool {
  cells = @heading_cells(lines)
  odd = cells.find_where(cell => cell.parse_digits(10) is none)
  has_column_number(@heading_in(lines)) and (odd is none or odd == cells.size - 1)
}

fn Lettered.heading_is_repeated_by(self, line: [Text], lines: [List<Text>]) -> Bool {
  cells = @heading_cells(lines)
  columns = as_columns(cells)
  has_column_number(cells) and as_columns(line).last_items(columns.size) == columns
}

// One for each of the line's numbers, which is none if that isn't from 1 to 12.
fn as_columns(line: [Text]) -> List<Column?> {
  line.filter(cell => is_reading(cell)).map(cell => parse_column(cell))
}

fn has_column_number(line: [Text]) -> Bool { line.any(cell => parse_column(cell) is not none) }

fn column_at(line: [Text], at: Int) -> Column? { parse_column(try line.get(at)) }

fn has_only_readings(line: [Text]) -> Bool {
  line.any(cell => is_reading(cell)) and line.all(cell => cell.is_empty() or is_reading(cell))
}

fn refuse_rival_headings(lines: [List<Text>], rows: [Lettered]) {
  for run in runs_of(lines, rows) {
    for at, row in run {
      for index in row.above { refuse_if_rival(lines, index, run[at..]) }
    }
  }
}

// Splits the rows where their letters start again, since only there may the column numbers change.
// An earlier letter isn't enough if the rows run backwards, or if what's above it could be a note.
fn runs_of(lines: [List<Text>], rows: [Lettered]) -> List<List<Lettered>> {
  var runs = List<List<Lettered>>(), run = List<Lettered>()
  for row in rows {
    goes_back = run.last() is some(last) and row.row < last.row and run[0].row <= last.row
    is_under_numbers = not row.above.is_empty() and has_only_readings(row.heading_in(lines))
    if run.any(earlier => earlier.row == row.row) or (goes_back and is_under_numbers) {
      runs.push(replace(edit run, []))
    }

    run.push(row)
  }

  runs.push(run)
  runs
}

// `below` is the rest of the run that the line at `index` is in.
fn refuse_if_rival(lines: [List<Text>], index: Size, below: [Lettered]) {
  line = lines[index]
  misplaced = below.first_where(row => disagrees(line, row, lines)) else return
  heading = misplaced.heading else panic("there's a line above that row")
  is_in_use = below[0].heading == index and has_column_number(line)
  if not (is_in_use or counts_up(line) or fits_above(line, below, lines)) { return }
  fail Refusal {
    message: if has_column_number(lines[heading]) {
      "Line {heading + 1} could be the column numbers, but so could line {index + 1}. Keep one."
    } else {
      "Line {heading + 1} comes between a row and the column numbers on line {index + 1}."
    },
  }
}

// Whether `line` numbers the row's cells differently from its heading.
fn disagrees(line: [Text], row: Lettered, lines: [List<Text>]) -> Bool {
  heading = row.heading_in(lines)
  is_numbered = has_column_number(heading)
  for at in row.start..lines[row.index].size {
    column = if is_numbered { column_at(heading, at) } else { Column.of(at - row.start) }
    if column_at(line, at) != column { return true }
  }

  false
}

// A line such as 1,2,3 or ,13,14,15 was meant for column numbers, even if it doesn't fit the rows.
fn counts_up(line: [Text]) -> Bool {
  filled = line.filter(cell => not cell.is_empty())
  first = filled.first()?.to_int() else return false
  filled.size > 1 and filled == List.filled_by(filled.size, step => "{i128(first) + step}")
}

// Whether `line` would give each of the rows' readings a column of its own.
fn fits_above(line: [Text], rows: [Lettered], lines: [List<Text>]) -> Bool {
  var has_readings = false
  for row in rows {
    var columns = Set<Column?>()
    for at, cell in lines[row.index] {
      if at < row.start or cell.is_empty() { continue }
      column = column_at(line, at)
      is_note = line.first_items(at).has("12")
      if columns.has(column) or (column is none and not is_note) { return false }
      columns.add(column)
      has_readings = true
    }
  }

  has_readings
}
