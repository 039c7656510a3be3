// Runs the view with no terminal, for tests.
import extra/term_ui as ui
import extra/tui { Frame }
import ../app { App }
import ../plate { Plate }
import ../view

pub data Desk { app: App, session: ui.Session }

pub fn Desk.new(size: (Int, Int) = (80, 24)) -> Desk {
  Desk { app: App.new("plate.json", Plate.new()), session: ui.Session.new(size) }
}

pub fn Desk.frame(edit self) -> Frame {
  @session.render((edit provider) => with ui.View = edit provider { view.show(edit @app) })
}

// Types the keys, and returns the text on the screen.
pub fn Desk.press(edit self, keys: Str) -> Text {
  @session.send_keys(keys, uses_alt: false)
  @frame().text()
}

pub fn Desk.showing(sheet: Plate, size: (Int, Int) = (80, 24)) -> Desk {
  Desk { app: App.new("plate.json", sheet), session: ui.Session.new(size) }
}

// Returns the words of the first line that starts so.
pub fn line_of(screen: Str, start: Str) -> Text {
  line = screen.lines().first_where(it => it.starts_with(start)) else return ""
  line.words().list().join(" ")
}
