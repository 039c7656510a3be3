// Runs the view with no terminal, for tests.
import extra/term_ui as ui
import extra/tui { Frame }
import ../app { App }
import ../plate { Plate }
import ../view

pub const up = "\x1b[A"
pub const down = "\x1b[B"
pub const right = "\x1b[C"
pub const left = "\x1b[D"
pub const shift_down = "\x1b[1;2B"
pub const shift_right = "\x1b[1;2C"
pub const delete = "\x1b[3~"
pub const escape = "\x1b"

pub data Desk { app: App, session: ui.Session }

pub fn Desk.new(size: (Int, Int) = (80, 24)) -> Desk {
  Desk { app: App.new("plate.json", Plate.new()), session: ui.Session.new(size) }
}

pub fn Desk.frame(edit self) -> Frame {
  @session.render((edit provider) => with ui.View = edit provider { view.show(edit @app) })
}

// Types the keys, and returns the text on the screen.
pub fn Desk.press(edit self, keys: Str) -> Text {
  @session.send_keys(keys, uses_alt: false)
  @frame().text()
}

pub fn Desk.showing(sheet: Plate, size: (Int, Int) = (80, 24)) -> Desk {
  Desk { app: App.new("plate.json", sheet), session: ui.Session.new(size) }
}
