// The results below the plate.
import unicode
import extra/term_ui as ui
import extra/tui { Run, Style }
import ./analysis { Analysis }
import ./app { App, Pane }
import ./groups { Group, Tally }
import ./number { rounded }
import ./plate { Plate }
import ./plot
import ./recovery { Standard }
import ./warnings { Warnings }
import ./well { well_name }

// A longer name would push the numbers off the screen. The figure data has it whole.
const name_width = 16

pub fn show(app: App, warnings: Warnings) {
  results = app.results.value
  show_tabs(app)
  match app.pane {
    :groups => show_groups(groups.summarize(results, warnings.doubtful))
    :specimens => show_specimens(groups.summarize(results, warnings.doubtful))
    :exclusions => show_exclusions(app.plate)
    :plot => show_plot(results)
    :standards => show_standards(warnings.standards)
  }

  if app.exports.has_plate_changed(app.plate) {
    ui.label("changed since the export", style: Style { color: :yellow })
  }
}

fn show_tabs(app: App) {
  var runs: List<Run> = [Run { text: "Tab ", style: Style { bold: true } }]
  for pane in Pane.all {
    count = if pane is :exclusions { " ({app.plate.exclusions().size})" } else { "" }
    style = Style { reverse: pane == app.pane, dim: pane != app.pane }
    runs.push(Run { text: " {pane.title}{count} ", style })
  }

  runs.push(Run { text: "  {app.plate.unit}" })
  ui.styled_text(runs, wraps: false)
}

fn show_groups(summary: [Group]) {
  if summary.is_empty() {
    return show_hint("Mark a block with Space, and press p to label samples.")
  }

  var rows = List<List<Text>>()
  for group in summary {
    rows.push([
      short(group.name),
      "{group.n} of {group.specimens.size}",
      number_or_dash(group.mean),
      number_or_dash(group.deviation),
      number_or_dash(group.standard_error),
      describe_wells(group.tally),
    ])
  }

  show_table("groups", ["Group", "n", "Mean", "SD", "SEM", "Wells"], rows)
}

fn show_specimens(summary: [Group]) {
  if summary.is_empty() { return show_hint("No wells are labeled as samples.") }
  var rows = List<List<Text>>()
  for group in summary {
    for specimen in group.specimens {
      rows.push([
        short(group.name),
        short(specimen.name),
        number_or_dash(specimen.mean),
        number_or_dash(specimen.deviation),
        describe_wells(specimen.tally),
      ])
    }
  }

  show_table("specimens", ["Group", "Specimen", "Mean", "SD", "Wells"], rows)
}

fn show_exclusions(sheet: Plate) {
  var rows = List<List<Text>>()
  for exclusion in sheet.exclusions() {
    label = unicode.truncate(sheet.roles[exclusion.well].described(), 2 * name_width)
    rows.push([well_name(exclusion.well), label, exclusion.reading.written(), exclusion.reason])
  }

  if rows.is_empty() { return show_hint("No wells are excluded.") }
  show_table("exclusions", ["Well", "Label", "Reading", "Reason"], rows)
}

fn show_plot(results: Analysis) {
  :fitted(curve) = results.calibration else return show_hint("There's no calibration to plot yet.")
  ui.canvas((edit frame) => plot.draw(edit frame, curve, results.points))
}

fn show_standards(standards: [Standard]) {
  if standards.is_empty() { return show_hint("No wells are labeled as standards.") }
  var rows = List<List<Text>>()
  for standard in standards {
    exclusions = if standard.excluded > 0 { ", {standard.excluded} excluded" } else { "" }
    rows.push([
      "{standard.concentration}",
      number_or_dash(standard.mean_net),
      number_or_dash(standard.check?.read_back),
      number_or_dash(standard.check?.recovery.map(it => it.round_to(1))),
      standard.verdict() else "-",
      "{standard.used} used{exclusions}",
    ])
  }

  show_table(
    "standards",
    ["Standard", "Mean net", "Read-back", "Recovery %", "Verdict", "Wells"],
    rows,
  )
}

fn describe_wells(tally: Tally) -> Text {
  doubts = if tally.doubtful > 0 { " ({tally.doubtful} doubtful)" } else { "" }
  var parts: List<Text> = ["{tally.used} used{doubts}"]
  if tally.excluded > 0 { parts.push("{tally.excluded} excluded") }
  if tally.out_of_range > 0 { parts.push("{tally.out_of_range} out of range") }
  if tally.without_result > 0 { parts.push("{tally.without_result} no result") }
  parts.join(", ")
}

fn short(name: Str) -> Text { unicode.truncate(name, name_width) }

fn number_or_dash(value: F64?) -> Text {
  if value is some(x) { rounded(x, 4) } else { "-" }
}

fn show_hint(hint: Str) {
  ui.text(hint, style: Style { dim: true })
  ui.spacer()
}

// Page Up and Page Down scroll the rows under the headings.
fn show_table(name: Str, take headings: List<Text>, rows: [List<Text>]) {
  var cells: List<List<Text>> = [headings]
  cells.extend(rows)
  text = unicode.format_table(cells, [])
  lines = text.lines()
  ui.label(lines[0], style: Style { bold: true })
  ui.scroll_list(name, rows.size, takes_focus: false, row => ui.label(lines[row + 1]))
}
