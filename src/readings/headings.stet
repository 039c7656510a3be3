// A row's heading is the nearest line above it that isn't blank and names no row or well. That may
// be a note, so its column numbers are trusted only if no other line could be them.
part of readings

// A line that begins with a row's letter. It refers to lines by their index in the file.
data Lettered {
  index: Size,
  row: Row,
  // Where its readings begin.
  start: Size,
  heading: Size?,
  // The titles, notes and column numbers since the row before.
  above: List<Size>,
}

fn Lettered.heading_in(self, lines: [List<Text>]) -> [Text] {
  if @heading is some(index) { lines[index] } else { [] }
}

// Leaves out the corner above the row's letter, which may have a wavelength or a temperature.
fn Lettered.heading_cells(self, lines: [List<Text>]) -> List<Text> {
  heading = @heading_in(lines)
  heading[min(@start, heading.size)..].filter(cell => not cell.is_empty())
}

fn Lettered.is_under_column_numbers(self, lines: [List<Text>]) -> Bool {
  names_a_column(@heading_in(lines)) and is_whole_numbers_before_last(@heading_cells(lines))
}

fn has_only_readings(line: [Text]) -> Bool {
  line.any(cell => is_reading(cell)) and line.all(cell => cell.is_empty() or is_reading(cell))
}

fn refuse_rival_headings(lines: [List<Text>], rows: [Lettered]) {
  for run in runs_of(lines, rows) {
    for at, row in run {
      for index in row.above { refuse_if_rival(lines, index, run[at..]) }
    }
  }
}

// Splits the rows where their letters start again, since only there may the column numbers change.
// An earlier letter isn't enough if the rows run backwards, or if what's above it could be a note.
fn runs_of(lines: [List<Text>], rows: [Lettered]) -> List<List<Lettered>> {
  var runs = List<List<Lettered>>(), run = List<Lettered>()
  for row in rows {
    goes_back = run.last() is some(last) and row.row < last.row and run[0].row <= last.row
    is_under_numbers = not row.above.is_empty() and has_only_readings(row.heading_in(lines))
    if run.any(earlier => earlier.row == row.row) or (goes_back and is_under_numbers) {
      runs.push(replace(edit run, []))
    }

    run.push(row)
  }

  runs.push(run)
  runs
}

// `below` is the rest of the run that the line at `index` is in.
fn refuse_if_rival(lines: [List<Text>], index: Size, below: [Lettered]) {
  line = lines[index]
  misplaced = below.first_where(row => disagrees(line, row, lines)) else return
  heading = misplaced.heading else panic("there's a line above that row")
  is_in_use = below[0].heading == index and names_a_column(line)
  if not (is_in_use or counts_up_by_one(line) or fits_above(line, below, lines)) { return }
  fail Refusal {
    message: if names_a_column(lines[heading]) {
      "Line {heading + 1} could be the column numbers, but so could line {index + 1}. Keep one."
    } else {
      "Line {heading + 1} comes between a row and the column numbers on line {index + 1}."
    },
  }
}

// Whether `line` numbers the row's cells differently from its heading.
fn disagrees(line: [Text], row: Lettered, lines: [List<Text>]) -> Bool {
  heading = row.heading_in(lines)
  is_numbered = names_a_column(heading)
  for at in row.start..lines[row.index].size {
    column = if is_numbered { column_at(heading, at) } else { Column.of(at - row.start) }
    if column_at(line, at) != column { return true }
  }

  false
}

// Whether `line` would give each of the rows' readings a column of its own.
fn fits_above(line: [Text], rows: [Lettered], lines: [List<Text>]) -> Bool {
  var has_readings = false
  for row in rows {
    var columns = Set<Column?>()
    for at, cell in lines[row.index] {
      if at < row.start or cell.is_empty() { continue }
      column = column_at(line, at)
      is_note = line.first_items(at).has("12")
      if columns.has(column) or (column is none and not is_note) { return false }
      columns.add(column)
      has_readings = true
    }
  }

  has_readings
}
