// The keys and the colors, explained on the screen.
import extra/term_ui as ui
import extra/tui { Run, Style }
import ./grid

const keys: List<(Text, Text)> = [
  ("arrows", "move, or with Shift mark a block"),
  ("Space  Esc", "start marking a block, or drop it"),
  ("b  s  p  n", "label the block: blank, standard, sample, none"),
  ("0-9  Enter", "type a reading, or edit it"),
  ("l", "load readings from an instrument's file"),
  ("paste", "fill in readings copied from a spreadsheet"),
  ("Delete", "clear the block's readings"),
  ("t", "turn all the readings round, so that A1 is H12"),
  ("x  i", "exclude the block with a reason, or include it"),
  ("v", "view readings, net, concentrations or labels"),
  ("Tab", "show other results (PgUp and PgDn scroll them)"),
  ("o", "set the unit, tolerance, fit and recovery limit"),
  ("e", "export the figure data"),
  ("u  U", "undo or redo"),
  ("q", "quit"),
]

pub fn show_keys() {
  for (key, meaning) in keys {
    ui.styled_text([
      Run { text: key.pad_end(13), style: Style { bold: true } },
      Run { text: meaning },
    ])
  }
}

pub fn show_legend() {
  runs: List<Run> = [
    Run { text: "blank ", style: Style { color: grid.blank_color } },
    Run { text: "standard ", style: Style { color: grid.standard_color } },
    Run { text: "sample ", style: Style { color: grid.sample_color } },
    Run { text: "! disagrees", style: grid.disagreement },
    Run { text: " ? doubt x excluded <> outside" },
  ]
  ui.styled_text(runs, wraps: false, align: :right, width: :fill)
}
