// Plots the standards and their curve, since R² alone can hide a curve that flattens.
import extra/tui { Frame, Style }
import ./calibration { Curve, Point }
import ./grid
import ./number { to_width }

const label_width = 7

// Maps numbers from `low` to `high` onto `count` cells.
data Scale { low: F64, high: F64, count: Int }

fn Scale.cell(self, value: F64) -> Int {
  ((value - @low) / (@high - @low) * F64(@count - 1)).round().to_int_clamped(0, @count - 1)
}

pub fn draw(edit frame: Frame, curve: Curve, points: [Point]) {
  (columns, rows) = (frame.columns - label_width - 1, frame.rows - 1)
  if columns < 2 or rows < 2 { return }
  (low, high) = (curve.concentrations.low, curve.concentrations.high)
  nets = points.map(point => point.net) + [curve.net_at(low), curve.net_at(high)]
  (some(bottom), some(top)) = (nets.min(), nets.max()) else panic("the list isn't empty")
  across = Scale { low, high, count: columns }
  down = Scale { low: top, high: bottom, count: rows }
  draw_axes(edit frame, across, down)
  for column in 0..columns {
    net = curve.net_at(low + (high - low) * F64(column) / F64(columns - 1))
    frame.put(label_width + 1 + column, down.cell(net), "·", Style { dim: true })
  }

  for point in points {
    column = label_width + 1 + across.cell(point.concentration)
    frame.put(column, down.cell(point.net), "●", Style { color: grid.standard_color })
  }
}

fn draw_axes(edit frame: Frame, across: Scale, down: Scale) {
  style = Style { dim: true }
  for row in 0..down.count { frame.put(label_width, row, "│", style) }
  for (row, net) in [(0, down.low), (down.count - 1, down.high)] {
    frame.put(0, row, to_width(net, label_width).pad_start(label_width), style)
  }

  frame.put(label_width, down.count, "└" + "─".repeat(across.count), style)
  frame.put(label_width + 1, down.count, "{across.low} ", style)
  last = " {across.high}"
  frame.put(frame.columns - last.size, down.count, last, style)
}
