// Places cells that have no row letters and no well names.
part of readings

// A line of empty cells beside a note could be a gap, and not a row. So if there's more than the
// grid, its first and last rows need a reading.
fn bare_grid(take lines: List<FileLine>) -> List<Cell> {
  lines.retain(line => line.cells != [""])
  if is_whole_plate(lines) { return unnamed_cells(lines, 0) }
  first = lines.find_where(could_be_bare_row) else return []
  last = lines.find_last_where(could_be_bare_row) else panic("the first could be")
  if is_whole_plate(lines[first..=last]) { unnamed_cells(lines[first..=last], 0) } else { [] }
}

fn is_whole_plate(lines: [FileLine]) -> Bool {
  lines.size == row_count and lines.all(line => line.cells.size == column_count)
}

// A note may have a few numbers, but not in a line that's as long as a row, or a cell short of
// that.
fn could_be_bare_row(line: FileLine) -> Bool {
  is_long = line.cells.count(cell => not cell.is_empty()) >= column_count - 1
  (is_long and line.cells.any(cell => is_reading(cell)))
    or line.is_bare_readings()
    or line.has_named_reading()
}

fn unnamed_cells(lines: [FileLine], corner: Well) -> List<Cell> {
  if lines.size > 1 and ends_with_1_to_12(lines[0].cells) {
    fail Refusal { message: "It has column numbers, but no row letters. Give both, or neither." }
  }

  var found = List<Cell>()
  for down, line in lines {
    for across, text in line.cells {
      (some(row), some(column)) = (
        Row.of(row_of(corner) + down),
        Column.of(column_of(corner) + across),
      ) else fail Refusal { message: "From {well_name(corner)}, those cells run off the plate." }
      found.push(Cell { well: well_at(row, column), text })
    }
  }

  found
}
