// Finds where a smooth function of one number is least.

// How many of the scan's valleys are followed down, lowest first.
const most_valleys = 4

// Each narrowing leaves 62% of a valley's width, so these leave 2e-15 of it.
const narrowings = 70
const golden_share = 0.3819660112501051

pub data Trial { at: F64, cost: F64 }

// Scans from `low` to `high` in steps of at most `step`, so it can miss a valley that's narrower
// than that. The same function always gives the same answer.
pub fn least(low: F64, high: F64, step: F64, cost: fn(F64) -> F64) -> Trial {
  require low < high, step > 0.0

  last = ((high - low) / step).ceil().to_int() else panic("the ends are finite")
  scan = List.filled_by(last + 1, index => {
    at = low + (high - low) * F64(index) / F64(last)
    Trial { at, cost: cost(at) }
  })

  var valleys = List<Int>()
  for index, trial in scan {
    is_below_previous = index == 0 or trial.cost < scan[index - 1].cost
    if is_below_previous and (index == last or trial.cost <= scan[index + 1].cost) {
      valleys.push(index)
    }
  }

  valleys.sort_by(index => scan[index].cost)
  floors = valleys.first_items(most_valleys).map(index => {
    narrow(scan[max(index - 1, 0)].at, scan[index], scan[min(index + 1, last)].at, cost)
  })

  floors.min_by(trial => trial.cost) else panic("the scan's lowest point is in a valley")
}

// A golden-section search, which tries a point in the wider side of the best one so far.
fn narrow(from: F64, start: Trial, to: F64, cost: fn(F64) -> F64) -> Trial {
  var low = from, best = start, high = to
  for _ in 0..narrowings {
    far_end = if high - best.at > best.at - low { high } else { low }
    at = best.at + (far_end - best.at) * golden_share
    trial = Trial { at, cost: cost(at) }
    worse = if trial.cost < best.cost { replace(edit best, trial) } else { trial }
    if worse.at < best.at { low = worse.at } else { high = worse.at }
  }

  best
}

expect least(0.0, 10.0, 1.0, x => (x - 3.3).powi(2)).at.is_near(3.3, 1e-14)
expect least(0.0, 10.0, 3.0, x => x).at == 0.0 and least(0.0, 10.0, 3.0, x => -x).at == 10.0
expect least(0.0, 10.0, 1.0, x => (x - 0.01).abs()).at.is_near(0.01, 1e-12)
expect least(0.0, 10.0, 1.0, _ => 1.0).at == 0.0

test "the deepest valley wins, though the scan came lower in another" {
  found = least(0.0, 10.0, 1.0, x => min((x - 2.0).powi(2) + 0.1, (x - 7.5).powi(2)))
  expect found.at.is_near(7.5, 1e-14)
}
