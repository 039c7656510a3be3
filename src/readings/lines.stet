// Splits a file or a paste into lines of cells, and decides what each line is by how it begins.
part of readings

// `number` counts from 1, as a refusal does.
data FileLine { number: Size, cells: List<Text>, kind: LineKind }

// `start` is the position of the cell after the name.
type LineKind =
  | empty
  | row(Row, start: Size)
  | well(Well, start: Size)
  | spaced(words: List<Text>)  // a name, spaces and then these words, as in "B12 assay"
  | unnamed                    // a title, a note, column numbers or bare readings
  | malformed(Problem)

// It stops after a malformed line, since no fault further down would be given in place of that.
fn lines_of(text: Str, separator: csv.Separator) -> List<FileLine> {
  var lines = List<FileLine>()
  for index, line in text.replace("\r\n", "\n").replace("\r", "\n").lines() {
    cells = cells_of(line, separator)
    kind = kind_of(cells)
    lines.push(FileLine { number: index + 1, cells, kind })
    if lines[index].kind is :malformed(_) { break }
  }

  lines
}

// A line that isn't valid CSV, as a title with a stray quote isn't, is split as it stands.
fn cells_of(line: Str, separator: csv.Separator) -> List<Text> {
  parsed = csv.rows(line, separator) catch _ { [] }
  if parsed.first() is some(cells) { return cells.map(cell => Text(unicode.trim(cell))) }
  line.split(separator).map(cell => Text(unicode.trim(cell)))
}

fn kind_of(cells: [Text]) -> LineKind {
  first = cells.find_where(cell => not cell.is_empty()) else return :empty
  if cells.size > 1 and parse_row(cells[first]) is some(row) { return :row(row, first + 1) }
  if cells.size > 1 and parse_well(cells[first]) is some(well) {
    if cells.size > first + 2 and not are_empty(cells[first + 2..]) {
      return :malformed(:more_than_a_reading)
    }

    return :well(well, first + 1)
  }

  words = after_spaced_name(cells) else return :unnamed
  if has_only_readings(words) { :malformed(:only_spaces) } else { :spaced(words) }
}

fn FileLine.fault(self, problem: Problem) -> Fault { Fault { line: @number, problem } }

// Such a line gives no well a reading, but it could be a row's column numbers.
fn FileLine.could_be_heading(self) -> Bool { @kind is :spaced(_) | :unnamed }

// This isn't a kind of line, since splitting every line into words would slow a long file.
fn FileLine.is_bare_readings(self) -> Bool {
  @kind is :unnamed and has_only_readings(words_of(@cells))
}

fn are_empty(cells: [Text]) -> Bool { cells.all(cell => cell.is_empty()) }

fn has_only_readings(cells: [Text]) -> Bool {
  cells.any(cell => is_reading(cell)) and cells.all(cell => cell.is_empty() or is_reading(cell))
}

// A line may have another separator than the rest of the file. This leaves out empty cells.
fn pieces_of(cells: [Text]) -> List<Text> {
  pieces = cells.join(",").split_in(ascii_set(",;\t")).map(piece => Text(unicode.trim(piece)))
  pieces.filter(piece => not piece.is_empty())
}

fn words_of(cells: [Text]) -> List<Text> {
  unicode.words(pieces_of(cells).join(" ").replace("\"", "")).map(word => Text(word))
}

// The other words of a line whose first is a row's letter or a well's name, with spaces after it.
fn after_spaced_name(cells: [Text]) -> List<Text>? {
  // Every note comes here, and most can be told by their first letter.
  first = try cells.first_where(cell => not cell.is_empty())
  if parse_row(first.trim_chars(ascii_set(",;\t\" ")).first_bytes(1)) is none { return none }

  [name, _, ..] = words_of(pieces_of(cells).first_items(1)) else return none
  if parse_row(name) is none and parse_well(name) is none { return none }
  copy words_of(cells)[1..]
}

fn FileLine.has_named_reading(self) -> Bool {
  filled = pieces_of(@cells)
  for at in 1..filled.size {
    if is_name_on_some_plate(filled[at - 1]) and is_reading(filled[at]) { return true }
  }

  false
}

// That's a letter, with or without a column's number. The widest plates have 48 columns.
fn is_name_on_some_plate(text: Str) -> Bool {
  (some(letter), some(digits)) = (text.get(0), text.slice(1, text.size)) else return false
  letter.is_letter()
    and (digits.is_empty() or (digits.parse_digits(10) is some(column) and 1 <= column <= 48))
}

fn is_reading(text: Str) -> Bool { parse_reading(text.replace(",", ".")) is not none }
