// assay WORKSHEET
//
// Shows a 96-well plate on the terminal, and saves it in WORKSHEET as it changes.
import cli
import io
import json
import screen_io { ScreenIo }
import terminal
import extra/term_ui as ui
import ./app { App }
import ./transfer
import ./view
import ./worksheet { Worksheet }

// Turns a 96-well plate's readings into concentrations. The plate is kept in WORKSHEET, such as
// plate1.json, which is made if it isn't there. Press ? for the keys.
data Options { worksheet: cli.File }

Options is cli.Cli { worksheet as "WORKSHEET" }

// Only these two write files, and each looks at what it would replace.
claim never uses files except [files.read, Worksheet.save, transfer.export]

// How long the program has to finish after a signal such as SIGTERM.
const time_to_stop = 5s
const save_interval = 250ms

data State { app: App, file: Worksheet }

// After a failure the warning stays, and the save is tried again until it works.
fn autosave(path: Path, edit state: State) {
  if state.file.has_saved(state.app.plate) or not ui.every("save", save_interval) { return }
  state.app.save_problem = none
  state.file.save(path, state.app.plate) catch e { state.app.save_problem = e.unquoted() }
}

// Takes over the terminal, runs the view until it ends, and then puts the terminal back.
fn run_on_screen(path: Path, edit state: State) -> ui.Ending {
  options = ui.Options { uses_mouse: false, uses_alt: false }
  (ending, received) = terminal.full_screen(time_to_stop, screen => with ScreenIo = screen.io() {
    ui.run(edit state, options, (edit draft, edit provider) => with ui.View = edit provider {
      view.show(edit draft.app)
      transfer.serve(edit draft.app, path)
      autosave(path, edit draft)
    })
  })

  // If a signal stopped the program, it exits by that signal once main has returned.
  if received is some(signal) { Signals.exit_with_signal(signal) }
  ending
}

fn file_name(path: Str) -> Str { path.cut_last('/').1 else path }

fn main() -> u8 {
  options = cli.read<Options>("assay") catch e { return cli.report(e) }
  path = options.worksheet.path()
  (file, sheet) = worksheet.open(path) catch e {
    return match e {
      io.Error(problem) => io.report(1, "assay: can't read the worksheet: {problem}")
      json.Error(problem) => io.report(1, "assay: that file isn't a valid worksheet: {problem}")
    }
  }

  var state = State { app: App.new(file_name(options.worksheet.text()), sheet), file }
  ending = run_on_screen(path, edit state) catch e {
    return io.report(1, "assay: can't use the terminal: {e}")
  }

  state.file.save_finally(path, state.app.plate) catch e {
    Console.print(worksheet.encode(state.app.plate))
    return io.report(1, "assay: can't save the worksheet, so it's printed above: {e}")
  }

  match ending {
    :quit => 0
    :interrupted => 130  // as a shell reports Ctrl-C
  }
}
