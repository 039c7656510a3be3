// Loads an instrument's file and exports the figure data, when the user asks.
import io
import system
import ./app { App }
import ./figure
import ./form { Refusal }

// Does what the last form asked for, if anything.
pub fn serve(edit app: App, worksheet: Path) {
  request = app.request.take() else return
  match request {
    :load(name) => app.load(read_typed_path(name))
    :export(name) => export(edit app, name, worksheet)
  } catch e {
    app.reopen(request, match e {
      Refusal(refusal) => refusal.message
      io.Error(problem) => problem.unquoted()
    })
  }
}

// The name was typed by the person at the keyboard, and her instrument's file could be anywhere.
fn read_typed_path(name: Str) -> List<u8> {
  if name.strip_prefix("~/") is some(rest) and Env.get("HOME") is some(home) {
    return read_ordinary_file(system.any_path("{home}/{rest}"))
  }

  read_ordinary_file(system.any_path(name))
}

// A device or a named pipe may never end, and the screen would hang while it was read.
fn read_ordinary_file(path: Path) -> List<u8> {
  if io.stat(path) is some(found) and found.kind is not :file {
    fail Refusal { message: "That isn't an ordinary file." }
  }

  io.read(path)
}

fn export(edit app: App, name: Str, worksheet: Path) {
  working_folder: Path = "."
  path = working_folder.inside(name)
    else fail Refusal { message: "Choose a name in the working folder." }

  // A new worksheet has no file yet, so the test of the file's first line wouldn't protect it.
  if io.is_within(path, worksheet) {
    fail Refusal { message: "That's the worksheet. Choose another name." }
  }

  own_first_line = figure.first_line(app.worksheet_name)
  contents = figure.text(app.plate, app.worksheet_name).into_bytes()
  io.update(path, wait: 2s, current => {
    if current is some(found) and not found.starts_with(own_first_line) {
      fail Refusal { message: "That file isn't this worksheet's figure data. Choose another name." }
    }

    copy contents
  })

  app.note_export(name)
}
