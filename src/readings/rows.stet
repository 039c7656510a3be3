// Finds the lines that begin with a row's letter, and the column of each of their cells.
part of readings

data LetteredRow {
  line: read FileLine,
  row: Row,
  // The position of the cell after its letter.
  start: Size,
  // The nearest line above it that could be its column numbers.
  heading: read FileLine?,
  // The lines since the row before, and all that come after this one.
  above: [FileLine],
  below: [FileLine],
  placement: Placement,
}

// A row's cells in their wells. Its note is what follows column 12, such as the wavelength.
type Placement = placed(cells: List<Cell>, note: Text) | unplaced(Problem)

fn lettered_rows(lines: [FileLine]) -> List<LetteredRow> {
  var rows = List<LetteredRow>(), heading: read FileLine? = none, after_last_row = 0
  for at, line in lines {
    if line.could_be_heading() { heading = line }
    :row(row, start) = line.kind else continue
    (above, below) = (lines[after_last_row..at], lines[at + 1..])
    placement = place_row(row, line.cells, start, if heading is some(it) { it.cells } else { [] })
    rows.push(LetteredRow { line, row, start, heading, above, below, placement })
    after_last_row = at + 1
  }

  rows
}

fn LetteredRow.placed_cells(self) -> [Cell] {
  :placed(cells, _) = @placement else panic("a row that can't be placed has been refused")
  cells
}

fn LetteredRow.heading_cells(self) -> [Text] {
  if @heading is some(heading) { heading.cells } else { [] }
}

// Leaves out the corner above the row's letter, which may have a wavelength or a temperature.
fn LetteredRow.cells_over_readings(self) -> List<Text> {
  heading = @heading_cells()
  heading[min(@start, heading.size)..].filter(cell => not cell.is_empty())
}

// The heading says which column each cell is in, since an instrument may have read only some.
fn place_row(row: Row, cells: [Text], start: Size, heading: [Text]) -> Placement {
  if not names_a_column(heading) {
    if cells.size != start + column_count { return :unplaced(:no_column_numbers) }
    found =
      List.filled_by(column_count, at => Cell { well: well_at(row, at), text: cells[start + at] })
    return :placed(found, "")
  }

  if heading.has("13") { return :unplaced(:too_many_wells) }
  if names_a_column(heading.first_items(start)) { return :unplaced(:out_of_line) }
  is_short = heading.size > cells.size and names_a_column(heading[cells.size..])
  if is_short and not are_empty(cells[start..]) { return :unplaced(:too_few_cells) }
  place_by_column_numbers(row, cells, start, heading)
}

// Each cell that isn't empty needs a column number above it, except for one note after column 12.
fn place_by_column_numbers(row: Row, cells: [Text], start: Size, heading: [Text]) -> Placement {
  var found = List<Cell>(), note = ""
  for at in start..cells.size {
    if column_at(heading, at) is some(column) {
      found.push(Cell { well: well_at(row, column), text: cells[at] })
    } else if not cells[at].is_empty() {
      if not note.is_empty() or not heading.first_items(at).has("12") {
        return :unplaced(:cell_without_column)
      }

      note = cells[at]
    }
  }

  :placed(found, note)
}
