// Finds the lines that begin with a row's letter, and the column of each of their cells.
part of readings

data LetteredRow {
  line: read FileLine,
  row: Row,
  // The position of the cell after its letter.
  start: Size,
  // The nearest line above it that could be its column numbers.
  heading: read FileLine?,
  // The lines since the row before, and those from this row to the end.
  above: [FileLine],
  below: [FileLine],
}

fn lettered_rows(lines: [FileLine]) -> List<LetteredRow> {
  var rows = List<LetteredRow>(), heading: read FileLine? = none, after_last_row = 0
  for at, line in lines {
    if line.could_be_heading() { heading = line }
    :row(row, start) = line.kind else continue
    (above, below) = (lines[after_last_row..at], lines[at + 1..])
    rows.push(LetteredRow { line, row, start, heading, above, below })
    after_last_row = at + 1
  }

  rows
}

fn LetteredRow.is_empty(self) -> Bool { are_empty(@line.cells[@start..]) }

fn are_empty(cells: [Text]) -> Bool { cells.all(cell => cell.is_empty()) }

fn LetteredRow.heading_cells(self) -> [Text] {
  if @heading is some(heading) { heading.cells } else { [] }
}

// Leaves out the corner above the row's letter, which may have a wavelength or a temperature.
fn LetteredRow.cells_over_readings(self) -> List<Text> {
  heading = @heading_cells()
  heading[min(@start, heading.size)..].filter(cell => not cell.is_empty())
}

// A row's cells in their wells. Its note is what follows column 12, such as the wavelength.
data Placement { cells: List<Cell>, note: Text = "" }

// The heading says which column each cell is in, since an instrument may have read only some.
fn LetteredRow.placement(self) -> Placement {
  (cells, heading, line) = (@line.cells, @heading_cells(), @line.number)
  if not names_a_column(heading) {
    if cells.size != @start + column_count {
      fail Refusal { message: "Line {line} needs 12 readings, or column numbers above it." }
    }

    return Placement {
      cells: List.filled_by(column_count, column => Cell {
        well: well_at(@row, column),
        text: cells[@start + column],
      }),
    }
  }

  if heading.has("13") {
    fail Refusal { message: "That plate has more than 96 wells." }
  }

  if names_a_column(heading.first_items(@start)) {
    fail Refusal { message: "Line {line} doesn't line up with the column numbers above it." }
  }

  if not @is_empty() and heading.size > cells.size and names_a_column(heading[cells.size..]) {
    fail Refusal { message: "Line {line} has fewer cells than there are column numbers above it." }
  }

  @placement_under(heading)
    else fail Refusal { message: "Line {line} has a cell with no column number above it." }
}

// Returns none if a cell has no column number above it, unless it's the one note after column 12.
fn LetteredRow.placement_under(self, heading: [Text]) -> Placement? {
  var cells = List<Cell>(), note = ""
  for at in @start..@line.cells.size {
    text = @line.cells[at]
    if column_at(heading, at) is some(column) {
      cells.push(Cell { well: well_at(@row, column), text })
    } else if not text.is_empty() {
      if not note.is_empty() or not heading.first_items(at).has("12") { return none }
      note = text
    }
  }

  Placement { cells, note }
}
