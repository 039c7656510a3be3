// Positions on a 96-well plate, and rectangles of them.

pub const row_count = 8
pub const column_count = 12
pub const well_count = 96

// A position in reading order: A1 is 0, A2 is 1 and H12 is 95.
pub type Well = Int where 0 <= it < well_count
pub type Row = Int where 0 <= it < row_count
pub type Column = Int where 0 <= it < column_count

pub fn well_at(row: Row, column: Column) -> Well { row * column_count + column }

pub fn row_of(well: Well) -> Row { well / column_count }

pub fn column_of(well: Well) -> Column { well % column_count }

pub fn row_name(row: Row) -> Text { "{Char(u8('A' + row))}" }

pub fn well_name(well: Well) -> Text { "{row_name(row_of(well))}{column_of(well) + 1}" }

pub fn parse_row(text: Str) -> Row? {
  if text.size == 1 { Row.of(Int(text[0].lower_ascii()) - 'a') } else { none }
}

pub fn parse_column(text: Str) -> Column? { Column.of((try text.parse_digits(10)) - 1) }

// Reads a name such as B7 or b07.
pub fn parse_well(text: Str) -> Well? {
  well_at(try parse_row(try text.slice(0, 1)), try parse_column(try text.slice(1, text.size)))
}

// Moves by some rows and columns, and stops at the plate's edge.
pub fn moved(well: Well, rows: Int, columns: Int) -> Well {
  row = (row_of(well) + rows).clamp(0, row_count - 1)
  well_at(row, (column_of(well) + columns).clamp(0, column_count - 1))
}

// The well that's in this one's place when the plate is the other way round.
pub fn opposite_of(well: Well) -> Well {
  claim row_of(result) == 7 - row_of(well) and column_of(result) == 11 - column_of(well)

  well_count - 1 - well
}

pub data Block { top: Row, left: Column, bottom: Row, right: Column }
  where top <= bottom and left <= right

pub fn Block.between(corner: Well, opposite: Well) -> Block {
  Block {
    top: min(row_of(corner), row_of(opposite)),
    left: min(column_of(corner), column_of(opposite)),
    bottom: max(row_of(corner), row_of(opposite)),
    right: max(column_of(corner), column_of(opposite)),
  }
}

pub fn Block.has(self, well: Well) -> Bool {
  @top <= row_of(well) <= @bottom and @left <= column_of(well) <= @right
}

// In reading order.
pub fn Block.wells(self) -> List<Well> {
  var wells = List<Well>()
  for well in 0..well_count {
    if @has(well) { wells.push(well) }
  }

  wells
}

pub fn Block.name(self) -> Text {
  (first, last) = (well_at(@top, @left), well_at(@bottom, @right))
  if first == last { well_name(first) } else { "{well_name(first)}:{well_name(last)}" }
}

expect well_name(0) == "A1" and well_name(12) == "B1" and well_name(95) == "H12"
expect parse_well("b07") == 18 and ["", "I1", "A0", "A13", "é1"].all(it => parse_well(it) is none)
expect moved(0, -1, -1) == 0 and moved(11, 1, 1) == 23 and moved(95, 1, 0) == 95
expect well_name(opposite_of(0)) == "H12" and well_name(opposite_of(14)) == "G10"
expect Block.between(13, 2).wells() == [1, 2, 13, 14]
expect Block.between(13, 2).name() == "A2:B3" and Block.between(5, 5).name() == "A6"
