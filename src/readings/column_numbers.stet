// No one test tells column numbers from a note or from a row of small counts. These are the signs
// that the rules go by, and each is named for what it sees in the cells.
part of readings

fn column_at(cells: [Text], at: Int) -> Column? { parse_column(try cells.get(at)) }

// Some cell is from 1 to 12. That's the weakest sign, and is enough to place the row below by.
fn names_a_column(cells: [Text]) -> Bool { cells.any(cell => parse_column(cell) is not none) }

// Small counts name columns too, but they come in any order.
fn names_columns_in_order(cells: [Text]) -> Bool {
  names_a_column(cells) and cells.filter_map(cell => parse_column(cell)).is_sorted()
}

// Most readings have decimals. The last cell may be anything, since it could be a note.
fn is_whole_numbers_before_last(cells: [Text]) -> Bool {
  odd = cells.find_where(cell => cell.parse_digits(10) is none)
  odd is none or odd == cells.size - 1
}

// A line such as 1,2,3 or ,13,14,15 was meant for column numbers, even if it doesn't fit the rows.
fn counts_up_by_one(cells: [Text]) -> Bool {
  filled = cells.filter(cell => not cell.is_empty())
  first = filled.first()?.to_int() else return false
  filled.size > 1 and filled == List.filled_by(filled.size, step => "{i128(first) + step}")
}

// That's the strongest sign. A wavelength may come before the numbers.
fn ends_with_1_to_12(cells: [Text]) -> Bool {
  numbers_as_columns(cells).ends_with(List.filled_by(column_count, column => Column.of(column)))
}

// Some instruments write the column numbers again below the grid.
fn ends_with_columns_of(cells: [Text], heading: [Text]) -> Bool {
  names_a_column(heading) and numbers_as_columns(cells).ends_with(numbers_as_columns(heading))
}

// One for each number among the cells, which is none if that isn't from 1 to 12.
fn numbers_as_columns(cells: [Text]) -> List<Column?> {
  cells.filter(cell => is_reading(cell)).map(cell => parse_column(cell))
}

expect names_a_column(["Mouse", "3", "1"]) and not names_a_column(["", "13", "0.5"])
expect names_columns_in_order(["Mouse", "1", "5"]) and not names_columns_in_order(["", "3", "1"])

expect is_whole_numbers_before_last(["9", "450", "25.1"])
  and not is_whole_numbers_before_last(["0.1", "2"])

expect counts_up_by_one(["", "13", "14"]) and not counts_up_by_one(["Mouse", "1", "2"])
