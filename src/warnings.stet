// All that the screen and the figure data warn of. No warning changes a result.
import ./analysis { Analysis }
import ./plate { Percent }
import ./recovery { Standard }
import ./repeats
import ./well { Well, well_count }

pub data Warnings {
  // Every standard with its verdict, whether it's poor or not.
  standards: List<Standard>,
  // The wells of the poor standards.
  poor: List<Well>,
  doubtful: List<Well>,
  disagreeing: List<Well>,
}

// It takes the options and not the plate, so that it can't see an excluded reading.
pub fn Warnings.of(results: Analysis, tolerance: Percent, recovery_limit: Percent) -> Warnings {
  claim identical(result.standards, recovery.standards(results, recovery_limit))
  claim identical(result.doubtful, recovery.doubtful(results, result.standards))

  standards = recovery.standards(results, recovery_limit)
  doubtful = recovery.doubtful(results, standards)
  var poor = List<Well>()
  for well in 0..well_count {
    if recovery.is_poor_standard(results.wells[well].role, standards) { poor.push(well) }
  }

  Warnings { standards, poor, doubtful, disagreeing: repeats.disagreeing(results, tolerance) }
}
