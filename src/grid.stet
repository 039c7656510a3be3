// Draws the plate.
import extra/term_ui as ui
import extra/tui { Frame, Style }
import ./app { App }
import ./number { fitted }
import ./plate { Entry }
import ./well { Well, column_count, column_of, row_count, row_name, row_of, well_count }

// The columns to the left of the wells, where the row letters are.
const margin = 2
const min_cell_width = 6
const max_cell_width = 11

pub fn show(app: App) {
  ui.canvas(height: :fixed(row_count + 1), (edit frame) => draw(edit frame, app))
}

fn draw(edit frame: Frame, app: App) {
  width = ((frame.columns - margin) / column_count).clamp(min_cell_width, max_cell_width)

  // On a narrow terminal, the plate scrolls sideways to keep the cursor in view.
  shown_columns = max((frame.columns - margin) / width, 1)
  first_column = max(column_of(app.cursor) + 1 - shown_columns, 0)
  for column in first_column..column_count {
    heading = "{column + 1}".pad_start(width - 1)
    style = heading_style(column == column_of(app.cursor))
    frame.put(margin + (column - first_column) * width, 0, heading, style)
  }

  for row in 0..row_count {
    frame.put(0, row + 1, row_name(row), heading_style(row == row_of(app.cursor)))
  }

  for well in 0..well_count {
    if column_of(well) < first_column { continue }
    left = margin + (column_of(well) - first_column) * width
    entry = app.plate.entries[well]
    mark = if entry is :excluded(_, _) { "x" } else { " " }
    text = reading_text(entry, width - 1).pad_start(width - 1) + mark
    frame.put(left, row_of(well) + 1, text, well_style(app, well))
  }
}

fn reading_text(entry: Entry, width: Int) -> Text {
  reading = entry.reading() else return "·"
  match reading {
    :value(number) => fitted(number, width)
    :overflow => "OVER"
  }
}

fn heading_style(has_cursor: Bool) -> Style { Style { bold: has_cursor, dim: not has_cursor } }

fn well_style(app: App, well: Well) -> Style {
  strike = app.plate.entries[well] is :excluded(_, _)
  Style { strike, reverse: app.block().has(well), bold: well == app.cursor }
}
