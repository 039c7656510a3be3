// Loads an instrument's file and exports the figure data, when the user asks.
import io
import system
import ./app { App }
import ./exports { FileInTheWay }
import ./figure
import ./form { Refusal }

// Does what the last form asked for, if anything.
pub fn serve(edit app: App, worksheet: Path) {
  request = app.request.take() else return
  match request {
    :load(name) => app.load(read_typed_path(name))
    :export(name) => export(edit app, name, none, worksheet)
    :replace(agreed) => export(edit app, agreed.name, agreed.contents.value, worksheet)
  } catch e {
    match e {
      FileInTheWay(file) => app.file_in_the_way = file
      Refusal(refusal) => app.reopen(request, refusal.message)
      io.Error(problem) => app.reopen(request, problem.unquoted())
    }
  }
}

// The name was typed by the person at the keyboard, and her instrument's file could be anywhere.
fn read_typed_path(name: Str) -> List<u8> {
  if name.strip_prefix("~/") is some(rest) and Env.get("HOME") is some(home) {
    return read_ordinary_file(system.any_path("{home}/{rest}"))
  }

  read_ordinary_file(system.any_path(name))
}

// A device or a named pipe may never end, and the screen would hang while it was read.
fn read_ordinary_file(path: Path) -> List<u8> {
  if io.stat(path) is some(found) and found.kind is not :file {
    fail Refusal { message: "That isn't an ordinary file." }
  }

  io.read(path)
}

// `agreed` is what the file held when she was asked about it, if she said yes.
fn export(edit app: App, name: Str, agreed: [u8]?, worksheet: Path) {
  working_folder: Path = "."
  path = working_folder.inside(name)
    else fail Refusal { message: "Choose a name in the working folder." }

  // A new worksheet has no file yet, so the test of the file's first line wouldn't protect it.
  if io.is_within(path, worksheet) {
    fail Refusal { message: "That's the worksheet. Choose another name." }
  }

  own_first_line = figure.first_line(app.worksheet_name)
  contents = figure.text(app.plate, app.worksheet_name).into_bytes()
  io.update(path, wait: 2s, current => {
    found = current else return copy contents
    if not found.starts_with(own_first_line) {
      fail Refusal { message: "That file isn't this worksheet's figure data. Choose another name." }
    }

    if found != agreed and not app.exports.is_file_untouched(io.real_path(path), found) {
      fail FileInTheWay { name, contents: Frozen.of(copy found), has_changed: agreed is not none }
    }

    copy contents
  })

  app.note_export(name, io.real_path(path), contents)
}
