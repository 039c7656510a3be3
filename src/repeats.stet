// Finds the wells that disagree with their repeats. That only colors them: leaving one out is the
// biologist's decision.
import ./analysis { Analysis }
import ./plate { Percent, Role }
import ./stats { difference, median }
import ./well { Well, well_count }

// Near the blank, a percentage of the net reading is almost nothing. So a difference within this
// share of the strongest standard's net reading is never a disagreement.
const noise_share = 0.01

// Wells with the same contents should read the same.
type Contents = blank | standard(F64) | sample(group: Text, specimen: Text, dilution: F64)

fn contents_of(role: Role) -> Contents? {
  match role {
    :unlabeled => none
    :blank => :blank
    :standard(concentration) => :standard(concentration)
    :sample(sample) => :sample(sample.group_key(), sample.specimen_key(), sample.dilution)
  }
}

data Repeat { well: Well, contents: Contents, signal: F64 }

pub fn disagreeing(results: Analysis, tolerance: Percent) -> List<Well> {
  // Until there's a curve to give a scale, readings are compared as they are.
  (background, noise) = match (results.calibration, results.blank) {
    (:fitted(curve), some(blank)) =>
      (blank, noise_share * max(curve.nets.low.abs(), curve.nets.high.abs()))
    else => (0.0, 0.0)
  }

  var repeats = List<Repeat>()
  for well in 0..well_count {
    result = results.wells[well]
    if contents_of(result.role) is some(contents) and result.counted is some(reading) {
      repeats.push(Repeat { well, contents, signal: reading - background })
    }
  }

  repeats
    .filter(repeat => is_outlier(repeat, repeats, tolerance, noise, background))
    .map(repeat => repeat.well)
}

// One wild well doesn't move the median, so it doesn't make its good repeats look bad.
fn is_outlier(
  repeat: Repeat,
  repeats: [Repeat],
  tolerance: Percent,
  noise: F64,
  background: F64,
) -> Bool {
  signals = repeats.filter_map(it => if it.contents == repeat.contents { it.signal } else { none })
  center = median(signals) else panic("a well is among its own repeats")
  allowed = max(center.abs() * F64(tolerance) / 100.0, noise)

  // The readings were rounded at their own size, so that's the size at which to ignore rounding.
  size = background.abs() + center.abs()
  difference(size + (repeat.signal - center).abs(), size + allowed) > 0.0
}
