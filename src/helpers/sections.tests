// Reads one section of a plate's figure data, for tests.
import csv
import ../figure
import ../plate { Plate }

fn text_under(title: Str, sheet: Plate) -> Text {
  written = figure.text(sheet, "p.json")
  rest = written.cut_text("\r\n\r\n{title}\r\n").1 else panic("there's no {title}")
  rest.cut_text("\r\n\r\n").0
}

// Its lines just as they're written, after its headings.
pub fn lines_under(title: Str, sheet: Plate) -> List<Text> {
  text_under(title, sheet).lines()[1..].map(line => Text(line))
}

// Its cells, beginning with its headings.
pub fn cells_under(title: Str, sheet: Plate) -> List<List<Text>> {
  csv.rows(text_under(title, sheet), ',')
}
