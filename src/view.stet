// What the screen shows, and what each key does.
import unicode
import extra/term_ui as ui
import extra/tui { Key, Style }
import ./analysis
import ./app { App }
import ./calibration { Shape }
import ./form { Form }
import ./grid
import ./help
import ./number { rounded }
import ./panes
import ./warnings { Warnings }

const alarm = Style { color: :red, bold: true }

const main_keys = "Space mark  b blank  s standard  p sample  l load  x exclude  e export  ? keys"

const arrows: List<(Key, Int, Int)> = [(:up, -1, 0), (:down, 1, 0), (:left, 0, -1), (:right, 0, 1)]

// This runs again after every key or timer, so change the state only inside a handler.
pub fn show(edit app: App) {
  ui.with_size((columns, rows) => show_screen(edit app, columns, rows))
}

fn show_screen(edit app: App, columns: Int, rows: Int) {
  ui.row(gap: 1, () => {
    ui.label("v {app.face.name}", style: Style { bold: true })
    help.show_legend()
  })

  if app.save_problem is some(problem) { ui.text("NOT SAVED: {problem}", style: alarm) }

  warnings = Warnings.of(app.results.value, app.plate.tolerance, app.plate.recovery_limit)
  grid.show(app, warnings, rows)
  ui.text(describe_cursor(app, warnings))
  show_calibration(app, warnings, columns)
  if app.file_in_the_way is not none { return ask_to_replace(edit app) }
  if app.form is not none { return show_form(edit app) }
  panes.show(app, warnings)
  handle_keys(edit app)
  match app.notice {
    :nothing => {}
    :done(message) => ui.text(message, style: Style { color: :green })
    :refused(message) => ui.text(message, style: alarm)
  }

  ui.label(main_keys, style: Style { dim: true })
  if app.shows_help { show_help(edit app) }
}

fn show_help(edit app: App) {
  ui.dialog("help", "Keys", width: :fixed(68), () => {
    help.show_keys()
    for key in [Key.escape, Key.enter, Key.char('?'), Key.char('q')] {
      if ui.is_pressed(key) { app.shows_help = false }
    }
  })
}

fn describe_cursor(app: App, warnings: Warnings) -> Text {
  entry = app.plate.entries[app.cursor]
  result = app.results.wells[app.cursor]
  var facts: List<Text> = [app.block().name(), result.role.described()]
  facts.push(entry.reading().map(it => it.written()) else "no reading")
  if result.net is some(net) { facts.push("net {rounded(net, 4)}") }
  match result.status {
    :measured(concentration) => facts.push("→ {rounded(concentration, 4)} {app.plate.unit}".trim())
    :below_range | :above_range => facts.push(analysis.status_text(result.status))
    else => {}
  }

  if warnings.poor.has(app.cursor) { facts.push("poor") }
  if warnings.doubtful.has(app.cursor) { facts.push("doubtful") }
  if warnings.disagreeing.has(app.cursor) { facts.push("disagrees") }
  if entry is :excluded(_, reason) { facts.push("excluded: {reason}") }
  facts.join("  ")
}

// If the range doesn't fit on the row, it goes on the next, unless a form needs that.
fn show_calibration(app: App, warnings: Warnings, columns: Int) {
  fit = app.plate.fit.title
  match app.results.calibration {
    :impossible(reason) =>
      ui.label("No {fit} yet: {reason.message}.", style: Style { color: :yellow })
    :fitted(curve) => {
      poor_count = warnings.standards.count(it => it.is_poor())
      summary =
        "{fit}, {poor_count} poor   {equation(curve.shape)}   R² {curve.r_squared().to_fixed(4)}"
      range = "range {curve.concentrations.low} to {curve.concentrations.high}"
      whole = "{summary}   {range}"
      if whole.char_count() <= columns { return ui.label(whole) }
      ui.label(summary)
      if app.form is none { ui.label(range) }
    }
  }
}

fn equation(shape: Shape) -> Text {
  match shape {
    :line(line) => {
      sign = if line.intercept < 0.0 { "-" } else { "+" }
      "net = {rounded(line.slope, 4)} × conc {sign} {rounded(line.intercept.abs(), 4)}"
    }
    :logistic(curve) => {
      (a, b) = (rounded(curve.a, 4), rounded(curve.b, 4))
      "A {a}  B {b}  C {rounded(curve.c, 4)}  D {rounded(curve.d, 4)}"
    }
  }
}

// The form goes below the plate and not over it, so that the block it's about stays in view.
fn show_form(edit app: App) {
  place = app.block().name()
  edit asked = app.form else return
  var is_finished = false
  title = form.title(asked.question) + if asked.question.is_about_block() { " {place}" } else { "" }
  ui.panel(title, () => {
    is_finished = show_fields(edit asked)
    ui.text(form.hint(asked.question), style: Style { dim: true })
    if not asked.problem.is_empty() { ui.text(asked.problem, style: alarm) }
  })

  ui.spacer()
  ui.label("Enter accept  Esc cancel", style: Style { dim: true })
  if is_finished { app.submit() }
  if ui.is_pressed(:escape) { app.form = none }
}

// It takes every key, even Ctrl-C, so that the answer does nothing else.
fn ask_to_replace(edit app: App) {
  file = app.file_in_the_way else return
  ui.panel(form.title(:export), () => {
    ui.text("Replace {file.name}?", style: alarm)
    ui.text(
      if file.has_changed {
        "It changed while you were being asked, so it hasn't been replaced."
      } else {
        "It may be another plate's figure data, or have been edited since it was exported."
      }
    )
  })

  ui.spacer()
  ui.label("y replace it  Any other key leave it alone", style: Style { dim: true })
  ui.intercept_keys(event => {
    app.answer_whether_to_replace(is_yes: event is :key(:char('y'), :plain))
    true
  })
}

// Enter moves to the next field. Returns true when it's pressed in the last.
fn show_fields(edit asked: Form) -> Bool {
  fields = asked.question.fields()
  var is_finished = false
  for index, field in fields {
    ui.row(() => {
      ui.label(field, width: :fixed(16))
      if ui.text_input(field, edit asked.answers[index]) {
        if fields.get(index + 1) is some(next) { ui.focus(next) } else { is_finished = true }
      }
    })
  }

  is_finished
}

fn handle_keys(edit app: App) {
  for (key, rows, columns) in arrows {
    if ui.is_pressed(key) { app.move_cursor(rows, columns, stretches: false) }
    if ui.is_pressed(key, mods: :shift) { app.move_cursor(rows, columns, stretches: true) }
  }

  if ui.is_pressed(:char(' ')) { app.toggle_marking() }
  if ui.is_pressed(:escape) { app.drop_block() }
  ui.on_event(event => {
    :paste(text) = event else return false
    app.paste(text)
    true
  })

  if ui.is_pressed(:enter) { app.ask_for_reading(none) }
  if ui.is_pressed(:delete) or ui.is_pressed(:backspace) { app.clear_readings() }
  if ui.is_pressed(:char('b')) { app.label_block(:blank) }
  if ui.is_pressed(:char('s')) { app.ask_for_standards() }
  if ui.is_pressed(:char('p')) { app.ask_for_samples() }
  if ui.is_pressed(:char('n')) { app.label_block(:unlabeled) }
  if ui.is_pressed(:char('l')) { app.ask_what_to_load() }
  if ui.is_pressed(:char('t')) { app.turn_readings() }
  if ui.is_pressed(:char('e')) { app.ask_where_to_export() }
  if ui.is_pressed(:char('o')) { app.ask_for_options() }
  if ui.is_pressed(:char('v')) { app.next_face() }
  if ui.is_pressed(:char('x')) { app.ask_for_reason() }
  if ui.is_pressed(:char('i')) { app.include() }
  if ui.is_pressed(:char('u')) { app.undo() }
  if ui.is_pressed(:char('U')) { app.redo() }
  if ui.is_pressed(:tab) { app.next_pane() }
  if ui.is_pressed(:char('?')) { app.shows_help = true }
  if ui.is_pressed(:char('q')) { ui.quit() }

  // This comes last, so that it gets only keys that aren't commands. A sign that no reading has
  // begins one too, or else >4 would be entered as 4.
  ui.on_event(event => {
    :key(:char(char), :plain) = event else return false
    if unicode.is_letter(char) or char.is_space() { return false }
    app.ask_for_reading(char)
    true
  })
}
