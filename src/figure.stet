// The figure data. It's one file, so that the means can't be passed on without their exclusions.
import csv
import ./analysis { Analysis }
import ./calibration { Shape }
import ./groups { Group, Tally }
import ./number { rounded }
import ./plate { Plate, Role }
import ./recovery { Standard }
import ./warnings { Warnings }
import ./well { well_count, well_name }

type Cells = List<Text>

const role_headings: Cells = ["Role", "Standard", "Group", "Specimen", "Dilution"]

const tally_headings: Cells = [
  "Wells used",
  "Wells excluded",
  "Wells out of range",
  "Wells with no result",
  "Wells doubtful",
]

// The byte-order mark makes Excel read letters such as µ correctly.
pub fn first_line(worksheet_name: Str) -> Text {
  "\u{feff}" + to_csv([["Assay Plate Worksheet figure data", worksheet_name]])
}

pub fn text(sheet: Plate, worksheet_name: Str) -> Text {
  spec analyzed = analysis.analyze(sheet)
  spec checked = recovery.standards(analyzed, sheet.recovery_limit)
  spec warned = Warnings.of(analyzed, sheet.tolerance, sheet.recovery_limit)
  claim result.contains(section("Exclusions", exclusion_rows(sheet)))
  claim result.contains(section("Calibration", calibration_rows(analyzed, sheet)))
  claim result.contains(section("Standards", standard_rows(checked)))
  claim result.contains(section("Wells", well_rows(analyzed, warned, sheet)))

  results = analysis.analyze(sheet)
  warnings = Warnings.of(results, sheet.tolerance, sheet.recovery_limit)
  summary = groups.summarize(results, warnings.doubtful)
  first_line(worksheet_name)
    + section("Groups", group_rows(summary, sheet.unit))
    + section("Exclusions", exclusion_rows(sheet))
    + section("Specimens", specimen_rows(summary))
    + section("Calibration", calibration_rows(results, sheet))
    + section("Standards", standard_rows(warnings.standards))
    + section("Wells", well_rows(results, warnings, sheet))
}

fn section(title: Str, rows: [Cells]) -> Text { "\r\n{title}\r\n{to_csv(rows)}" }

fn to_csv(rows: [Cells]) -> Text {
  var writer = csv.Writer.for_people(',')
  for row in rows { writer.write_row(row) }
  writer.take_text()
}

fn group_rows(summary: [Group], unit: Str) -> List<Cells> {
  headings: Cells = ["Group", "n (specimens)", "Mean", "SD", "SEM", "Unit", "Specimens left out"]
  var rows: List<Cells> = [headings + tally_headings]
  for group in summary {
    cells: Cells = [
      group.name,
      "{group.n}",
      number_cell(group.mean),
      number_cell(group.deviation),
      number_cell(group.standard_error),
      unit,
      "{group.specimens.size - group.n}",
    ]
    rows.push(cells + tally_cells(group.tally))
  }

  rows
}

fn exclusion_rows(sheet: Plate) -> List<Cells> {
  // Every excluded well has a row, with its own reading and reason.
  claim every well in 0..well_count {
    if sheet.entries[well] is :excluded(reading, reason) {
      any row in result {
        row.size > 2
          and row[0] == well_name(well)
          and row[1] == reading.written()
          and row[2] == reason
      }
    }
  }

  headings: Cells = ["Well", "Original reading", "Reason"]
  var rows: List<Cells> = [headings + role_headings]
  for exclusion in sheet.exclusions() {
    cells: Cells = [well_name(exclusion.well), exclusion.reading.written(), exclusion.reason]
    rows.push(cells + role_cells(sheet.roles[exclusion.well]))
  }

  if rows.size == 1 { rows.push(["none"]) }
  rows
}

fn specimen_rows(summary: [Group]) -> List<Cells> {
  headings: Cells = ["Group", "Specimen", "Mean", "SD of wells", "Wells"]
  var rows: List<Cells> = [headings + tally_headings]
  for group in summary {
    for specimen in group.specimens {
      cells: Cells = [
        group.name,
        specimen.name,
        number_cell(specimen.mean),
        number_cell(specimen.deviation),
        specimen.wells.map(well_name).join(" "),
      ]
      rows.push(cells + tally_cells(specimen.tally))
    }
  }

  rows
}

fn calibration_rows(results: Analysis, sheet: Plate) -> List<Cells> {
  claim any row in result {
    row.size == 2 and row[0] == "Fit" and row[1] == sheet.fit.title
  }

  // With no curve, no standard is counted as used.
  claim if results.calibration is :impossible(_) {
    any row in result {
      row.size == 2 and row[0] == "Standard wells used" and row[1] == "0"
    }
  }

  standards_used = if results.calibration is :fitted(_) { results.points.size } else { 0 }
  var rows: List<Cells> = [
    ["Blank mean", number_cell(results.blank)],
    ["Standard wells used", "{standards_used}"],
    ["Repeat tolerance (%)", "{sheet.tolerance}"],
    ["Fit", sheet.fit.title],
    ["Recovery limit (%)", "{sheet.recovery_limit}"],
  ]
  match results.calibration {
    :impossible(reason) => rows.push(["No line", reason.message])
    :fitted(curve) => {
      rows.append(shape_rows(curve.shape))
      rows.push(["R squared", number_cell(curve.r_squared())])
      rows.push([
        "Standards from and to",
        "{curve.concentrations.low}",
        "{curve.concentrations.high}",
      ])
      rows.push([
        "Net readings from and to",
        number_cell(curve.nets.low),
        number_cell(curve.nets.high),
      ])
    }
  }

  rows
}

fn shape_rows(shape: Shape) -> List<Cells> {
  match shape {
    :line(line) => [["Slope", number_cell(line.slope)], ["Intercept", number_cell(line.intercept)]]
    :logistic(curve) => [
      ["A", number_cell(curve.a)],
      ["B", number_cell(curve.b)],
      ["C", number_cell(curve.c)],
      ["D", number_cell(curve.d)],
    ]
  }
}

fn standard_rows(standards: [Standard]) -> List<Cells> {
  // Each standard has a row, which says "poor" just if it is.
  claim result.size == standards.size + 1
  claim every at, standard in standards {
    result[at + 1].size == 7 and (result[at + 1][6] == "poor") == standard.is_poor()
  }

  var rows: List<Cells> = [
    [
      "Standard", "Wells used", "Wells excluded", "Mean net", "Read-back", "Recovery (%)",
      "Verdict",
    ],
  ]
  for standard in standards {
    rows.push([
      "{standard.concentration}",
      "{standard.used}",
      "{standard.excluded}",
      number_cell(standard.mean_net),
      number_cell(standard.check?.read_back),
      number_cell(standard.check?.recovery),
      standard.verdict() else "",
    ])
  }

  rows
}

// A well that has a reading and no label is listed too, so taking a label off hides nothing.
fn well_rows(results: Analysis, warnings: Warnings, sheet: Plate) -> List<Cells> {
  // Every well with a label or a reading has a row, with its status and whether it's doubtful, and
  // with no concentration unless it was measured.
  claim every well in 0..well_count {
    if results.wells[well].role is not :unlabeled or sheet.entries[well] is not :empty {
      any row in result {
        row.size == 12
          and row[0] == well_name(well)
          and row[4] == analysis.status_text(results.wells[well].status)
          and (results.wells[well].status is :measured(_) or row[3] == "")
          and (row[11] == "yes") == warnings.doubtful.has(well)
      }
    }
  }

  headings: Cells = ["Well", "Reading", "Net", "Concentration", "Status", "Disagrees with repeats"]
  var rows: List<Cells> = [headings + role_headings + ["Doubtful"]]
  for well in 0..well_count {
    (result, reading) = (results.wells[well], sheet.entries[well].reading())
    if result.role is :unlabeled and reading is none { continue }
    cells: Cells = [
      well_name(well),
      reading.map(it => it.written()) else "",
      number_cell(result.net),
      if result.status is :measured(concentration) { number_cell(concentration) } else { "" },
      analysis.status_text(result.status),
      flag_cell(warnings.disagreeing.has(well)),
    ]
    rows.push(cells + role_cells(result.role) + [flag_cell(warnings.doubtful.has(well))])
  }

  rows
}

fn role_cells(role: Role) -> Cells {
  match role {
    :unlabeled => ["unlabeled", "", "", "", ""]
    :blank => ["blank", "", "", "", ""]
    :standard(concentration) => ["standard", "{concentration}", "", "", ""]
    :sample(sample) => ["sample", "", sample.group, sample.specimen, "{sample.dilution}"]
  }
}

fn tally_cells(tally: Tally) -> Cells {
  [
    "{tally.used}",
    "{tally.excluded}",
    "{tally.out_of_range}",
    "{tally.without_result}",
    "{tally.doubtful}",
  ]
}

fn flag_cell(is_so: Bool) -> Text {
  if is_so { "yes" } else { "" }
}

// A result that doesn't exist is an empty cell, and never a zero.
fn number_cell(value: F64?) -> Text {
  if value is some(x) { rounded(x, 8) } else { "" }
}
