// A row's heading is the nearest line above it that isn't empty and names no row or well. That may
// be a note, so its column numbers are trusted only if no other line could be them.
part of readings

fn find_rival_heading(rows: [LetteredRow]) -> Fault? {
  for run in runs_of(rows) {
    for at, row in run {
      for line in row.above {
        if line.could_be_heading() and fault_if_rival(line, run[at..]) is some(fault) {
          return fault
        }
      }
    }
  }

  none
}

// Splits the rows where their letters start again, since only there may the column numbers change.
// An earlier letter isn't enough if the rows run backwards, or if what's above it could be a note.
fn runs_of(rows: [LetteredRow]) -> List<[LetteredRow]> {
  var runs = List<[LetteredRow]>(), first = 0
  for at, row in rows {
    run = rows[first..at]
    goes_back = run.last() is some(last) and row.row < last.row and run[0].row <= last.row
    is_under_numbers =
      row.above.any(line => line.could_be_heading()) and has_only_readings(row.heading_cells())
    if run.any(earlier => earlier.row == row.row) or (goes_back and is_under_numbers) {
      runs.push(run)
      first = at
    }
  }

  runs.push(rows[first..])
  runs
}

// `rows` is the rest of the run that the line is in.
fn fault_if_rival(line: FileLine, rows: [LetteredRow]) -> Fault? {
  misplaced = try rows.first_where(row => would_renumber(line.cells, row))
  heading = misplaced.heading else panic("there's a line above that row")
  is_in_use = rows[0].heading?.number == line.number and names_a_column(line.cells)
  if not (is_in_use or counts_up_by_one(line.cells) or fits_above(line.cells, rows)) { return none }
  heading.fault(
    if names_a_column(heading.cells) {
      :rival_heading(line.number)
    } else {
      :hides_heading(line.number)
    }
  )
}

// Whether `rival` numbers the row's cells differently from its heading.
fn would_renumber(rival: [Text], row: LetteredRow) -> Bool {
  heading = row.heading_cells()
  is_numbered = names_a_column(heading)
  for at in row.start..row.line.cells.size {
    column = if is_numbered { column_at(heading, at) } else { Column.of(at - row.start) }
    if column_at(rival, at) != column { return true }
  }

  false
}

// Whether `rival` would give each of the rows' readings a column of its own.
fn fits_above(rival: [Text], rows: [LetteredRow]) -> Bool {
  for row in rows {
    :placed(cells, _) =
      place_by_column_numbers(row.row, row.line.cells, row.start, rival) else return false
    wells = cells.filter_map(cell => if cell.text.is_empty() { none } else { cell.well })
    if Set.of(wells).size < wells.size { return false }
  }

  rows.any(row => not are_empty(row.line.cells[row.start..]))
}
