// Why lettered rows or a list of wells may be refused, and which of several faults is given.
part of readings

// `line` is a line's number.
data Fault { line: Size, problem: Problem }

type Problem =
  | more_than_a_reading
  | only_spaces
  | lost_readings
  | no_column_numbers
  | too_many_wells
  | out_of_line
  | too_few_cells
  | cell_without_column
  | rival_heading(other_line: Size)
  | hides_heading(other_line: Size)
  | uneven(other_line: Size)

fn Fault.message(self) -> Text {
  match @problem {
    :more_than_a_reading => "Line {@line} has more than a well and its reading."
    :only_spaces => "Line {@line} seems to have readings with only spaces between its cells."
    :lost_readings => "Line {@line} seems to have readings that can't be placed on a 96-well plate."
    :no_column_numbers => "Line {@line} needs 12 readings, or column numbers above it."
    :too_many_wells => "That plate has more than 96 wells."
    :out_of_line => "Line {@line} doesn't line up with the column numbers above it."
    :too_few_cells => "Line {@line} has fewer cells than there are column numbers above it."
    :cell_without_column => "Line {@line} has a cell with no column number above it."
    :rival_heading(other) =>
      "Line {@line} could be the column numbers, but so could line {other}. Keep one."
    :hides_heading(other) =>
      "Line {@line} comes between a row and the column numbers on line {other}."
    :uneven(other) => "Line {@line} doesn't have as many numbers as line {other}."
  }
}

// Of several faults, the user is told the one whose kind comes first here, whichever is first in
// the file. The order matters, since one fault can cause a later kind: a row that has lost its
// letter is taken for the next row's heading, and that row then doesn't fit.
fn first_fault(lines: [FileLine], rows: [LetteredRow]) -> Fault? {
  find_malformed_line(lines)
    else find_unlettered_row(rows)
    else find_unplaced_row(rows)
    else find_lost_readings(lines, rows)
    else find_rival_heading(rows)
    else find_uneven_row(rows)
}

fn find_malformed_line(lines: [FileLine]) -> Fault? {
  for line in lines {
    if line.kind is :malformed(problem) { return line.fault(problem) }
  }

  none
}

// A line of nothing but readings next to a row has lost its letter, unless it's column numbers.
fn find_unlettered_row(rows: [LetteredRow]) -> Fault? {
  headings = heading_lines(rows, row => {
    names_a_column(row.heading_cells()) and is_whole_numbers_before_last(row.cells_over_readings())
  })

  for row in rows {
    if row.above.last_where(line => line.kind is not :empty) is some(before)
        and not headings.has(before.number)
        and looks_like_row_beside(before, row) {
      return before.fault(:lost_readings)
    }

    if row.below.first_where(line => line.kind is not :empty) is some(after)
        and not headings.has(after.number)
        and looks_like_row_beside(after, row)
        and not ends_with_columns_of(after.cells, row.cells_over_readings()) {
      return after.fault(:lost_readings)
    }
  }

  none
}

// The line numbers of the chosen rows' headings.
fn heading_lines(rows: [LetteredRow], is_chosen: fn(LetteredRow) -> Bool) -> Set<Size> {
  Set.of(rows.filter_map(row => if is_chosen(row) { row.heading?.number } else { none }))
}

fn looks_like_row_beside(line: FileLine, row: LetteredRow) -> Bool {
  // An empty line sets off a lone number in the margin, such as a wavelength.
  is_set_off = (line.number - row.line.number).abs() > 1
  if is_set_off and is_reading(line.cells[0]) and are_empty(line.cells[1..]) { return false }
  line.is_bare_readings() and not ends_with_1_to_12(words_of(line.cells))
}

fn find_unplaced_row(rows: [LetteredRow]) -> Fault? {
  for row in rows {
    if row.placement is :unplaced(problem) { return row.line.fault(problem) }
  }

  none
}

// Every line that isn't used has to be a title or a note. One that comes before the readings or
// after them may have a few numbers, such as a wavelength.
fn find_lost_readings(lines: [FileLine], rows: [LetteredRow]) -> Fault? {
  headings = heading_lines(rows, row => names_columns_in_order(row.heading_cells()))
  first = try lines.find_where(line => is_used(line, headings))
  last = try lines.find_last_where(line => is_used(line, headings))
  for at, line in lines {
    if line.kind is :empty or is_used(line, headings) { continue }
    if seems_to_have_readings(line, is_among: first < at < last)
        and not ends_with_1_to_12(line.cells) {
      return line.fault(:lost_readings)
    }
  }

  none
}

fn is_used(line: FileLine, headings: Set<Size>) -> Bool {
  line.kind is :row(_, _) | :well(_, _) or headings.has(line.number)
}

fn seems_to_have_readings(line: FileLine, is_among: Bool) -> Bool {
  allowed = if is_among { 0 } else { column_count - 1 }
  parts = if is_among and line.kind is :spaced(words) { words } else { line.cells }
  parts.count(cell => is_reading(cell)) > allowed or line.has_named_reading()
}

// A number after column 12 is a note only if every row has one. Otherwise some row has lost or
// gained a cell, and its readings have moved.
fn find_uneven_row(rows: [LetteredRow]) -> Fault? {
  first = try rows.first_where(is_whole_row)
  odd = try rows.first_where(
    row => is_whole_row(row) and has_numeric_note(row) != has_numeric_note(first)
  )
  odd.line.fault(:uneven(first.line.number))
}

// It reaches column 12, and has something in one of its wells.
fn is_whole_row(row: LetteredRow) -> Bool {
  cells = row.placed_cells()
  cells.any(cell => not cell.text.is_empty())
    and cells.any(cell => column_of(cell.well) == column_count - 1)
}

fn has_numeric_note(row: LetteredRow) -> Bool {
  row.placement is :placed(_, note) and is_reading(note)
}
