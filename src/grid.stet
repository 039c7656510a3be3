// Draws the plate.
import unicode
import extra/term_ui as ui
import extra/tui { Color, Frame, Style }
import ./analysis { Status, WellResult }
import ./app { App, Face }
import ./number { to_width }
import ./plate { Entry, Role }
import ./warnings { Warnings }
import ./well { Well, column_count, column_of, row_count, row_name, row_of, well_count }

// The columns to the left of the wells, where the row letters are.
const margin = 2
const min_cell_width = 6
const max_cell_width = 11

pub const blank_color = Color.cyan
pub const standard_color = Color.magenta
pub const sample_color = Color.green
pub const disagreement = Style { color: :black, background: :yellow }

// On a screen this tall, each well has a second line for its label.
const tall_screen = 34

pub fn show(app: App, warnings: Warnings, screen_rows: Int) {
  height = if screen_rows >= tall_screen and app.face != :labels { 2 } else { 1 }
  ui.canvas(height: :fixed(row_count * height + 1), (edit frame) => {
    draw(edit frame, app, warnings, height)
  })
}

fn draw(edit frame: Frame, app: App, warnings: Warnings, height: Int) {
  width = ((frame.columns - margin) / column_count).clamp(min_cell_width, max_cell_width)

  // On a narrow terminal, the plate scrolls sideways to keep the cursor in view.
  shown_columns = max((frame.columns - margin) / width, 1)
  first_column = max(column_of(app.cursor) + 1 - shown_columns, 0)
  for column in first_column..column_count {
    heading = "{column + 1}".pad_start(width - 1)
    style = heading_style(column == column_of(app.cursor))
    frame.put(margin + (column - first_column) * width, 0, heading, style)
  }

  for row in 0..row_count {
    frame.put(0, 1 + row * height, row_name(row), heading_style(row == row_of(app.cursor)))
  }

  for well in 0..well_count {
    if column_of(well) < first_column { continue }
    left = margin + (column_of(well) - first_column) * width
    disagrees = warnings.disagreeing.has(well)
    top = 1 + row_of(well) * height
    style = well_style(app, well, disagrees)
    (entry, result) = (app.plate.entries[well], app.results.wells[well])
    text = cell(entry, result, app.face, width - 1)
      + mark(result.status, disagrees, warnings.doubtful.has(well), warnings.poor.has(well))
    frame.put(left, top, text, style)
    if height == 2 {
      label = cell(entry, result, :labels, width - 1) + " "
      frame.put(left, top + 1, label, Style { ..style, dim: true })
    }
  }
}

table mark(status: Status, disagrees: Bool, is_doubtful: Bool, is_poor: Bool) -> Str {
  :excluded    | _     | _     | _     => "x"
  :below_range | _     | _     | _     => "<"
  :above_range | _     | _     | _     => ">"
  _            | true  | _     | _     => "!"
  _            | false | true  | _     => "?"
  _            | false | false | true  => "?"
  _            | false | false | false => " "
}

fn cell(entry: Entry, result: WellResult, face: Face, width: Int) -> Text {
  text = match face {
    :readings => reading_text(entry, width)
    :net => if result.net is some(net) { to_width(net, width) } else { "·" }
    :concentrations => concentration_text(result, width)
    :labels => label_text(result.role, width)
  }

  unicode.pad_start(text, width)
}

fn concentration_text(result: WellResult, width: Int) -> Text {
  match result.status {
    :measured(concentration) => to_width(concentration, width)
    :calibrates => label_text(result.role, width)
    :no_curve if result.role is :standard(_) => label_text(result.role, width)
    :below_range => "low"
    :above_range => "high"
    :overflow => "OVER"
    :excluded => "--"
    :unlabeled | :no_reading | :no_curve => "·"
  }
}

fn reading_text(entry: Entry, width: Int) -> Text {
  reading = entry.reading() else return "·"
  match reading {
    :value(number) => to_width(number, width)
    :overflow => "OVER"
  }
}

fn label_text(role: Role, width: Int) -> Text {
  match role {
    :unlabeled => ""
    :blank => "blank"
    :standard(concentration) => {
      exact = "S{concentration}"
      if exact.size <= width { exact } else { "S{to_width(concentration, width - 1)}" }
    }
    // Specimens' names tend to differ at the end, as in mouse 1 and mouse 2.
    :sample(sample) => unicode.truncate_start(sample.specimen, width)
  }
}

table role_color(role: Role) -> Color {
  :unlabeled   => :usual
  :blank       => blank_color
  :standard(_) => standard_color
  :sample(_)   => sample_color
}

fn heading_style(has_cursor: Bool) -> Style { Style { bold: has_cursor, dim: not has_cursor } }

fn well_style(app: App, well: Well, disagrees: Bool) -> Style {
  Style {
    color: if disagrees { disagreement.color } else { role_color(app.plate.roles[well]) },
    background: if disagrees { disagreement.background } else { :usual },
    strike: app.plate.entries[well] is :excluded(_, _),
    reverse: app.block().has(well),
    bold: well == app.cursor,
  }
}
