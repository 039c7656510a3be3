// What the screen shows, and what each key does.
import extra/term_ui as ui
import extra/tui { Key, Style }
import ./app { App }
import ./grid

const arrows: List<(Key, Int, Int)> = [(:up, -1, 0), (:down, 1, 0), (:left, 0, -1), (:right, 0, 1)]

// This runs again after every key or timer, so change the state only inside a handler.
pub fn show(edit app: App) {
  ui.label("Assay Plate Worksheet", style: Style { bold: true })
  grid.show(app)
  ui.label(app.block().name())
  ui.spacer()
  handle_keys(edit app)
  ui.key_help()
}

fn handle_keys(edit app: App) {
  for (key, rows, columns) in arrows {
    if ui.is_pressed(key) { app.move_cursor(rows, columns, stretches: false) }
    if ui.is_pressed(key, mods: :shift) { app.move_cursor(rows, columns, stretches: true) }
  }

  if ui.is_pressed(:char(' '), help: "mark") { app.toggle_marking() }
  if ui.is_pressed(:escape) { app.drop_block() }
  if ui.is_pressed(:char('q'), help: "quit") { ui.quit() }
}
