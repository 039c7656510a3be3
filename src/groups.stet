// Averages wells into specimens, and specimens into groups.
import ./analysis { Analysis, Status }
import ./plate { Sample }
import ./stats
import ./well { Well, well_count }

// What became of some sample wells.
pub data Tally { used: Size, excluded: Size, out_of_range: Size, without_result: Size }

pub data Specimen { name: Text, wells: List<Well>, mean: F64?, deviation: F64?, tally: Tally }

pub data Group {
  name: Text,
  // The specimens that have a concentration. The mean and the spreads are over those.
  n: Size,
  mean: F64?,
  deviation: F64?,
  standard_error: F64?,
  specimens: List<Specimen>,
  tally: Tally,
}

// `specimen` is the key that all spellings of the specimen's name share.
data SampleWell { well: Well, sample: Sample, specimen: Text, status: Status }

// Groups and their specimens are in the order of their first wells, and are spelled as those are.
pub fn summarize(results: Analysis) -> List<Group> {
  var wells = List<SampleWell>()
  for well in 0..well_count {
    result = results.wells[well]
    if result.role is :sample(sample) {
      wells.push(SampleWell {
        well,
        sample,
        specimen: sample.specimen_key(),
        status: result.status,
      })
    }
  }

  wells.group_by(it => it.sample.group_key()).map((_, members) => group_of(members))
}

fn group_of(wells: [SampleWell]) -> Group {
  require not wells.is_empty()

  // However many wells a specimen has, it counts once if any of them has a concentration.
  claim result.n
    == Set.of(wells.filter(it => it.status is :measured(_)).map(it => it.specimen)).size

  // Repeats alone never make a sample size.
  claim if wells.all(it => it.specimen == wells[0].specimen) { result.n <= 1 }

  names = Set.of(wells.filter(it => it.status is :measured(_)).map(it => it.specimen))
  means = names.map(name => {
    stats.mean(concentrations(wells.filter(it => it.specimen == name)))
      else panic("the specimen has a measured well")
  })

  Group {
    name: wells[0].sample.group,
    n: means.size,
    mean: stats.mean(means),
    deviation: stats.deviation(means),
    standard_error: stats.standard_error(means),
    specimens: wells.group_by(it => it.specimen).map((_, repeats) => specimen_of(repeats)),
    tally: tally_of(wells),
  }
}

fn specimen_of(wells: [SampleWell]) -> Specimen {
  require not wells.is_empty()

  Specimen {
    name: wells[0].sample.specimen,
    wells: wells.map(it => it.well),
    mean: stats.mean(concentrations(wells)),
    deviation: stats.deviation(concentrations(wells)),
    tally: tally_of(wells),
  }
}

fn concentrations(wells: [SampleWell]) -> List<F64> {
  wells.filter_map(it => if it.status is :measured(concentration) { concentration } else { none })
}

fn tally_of(wells: [SampleWell]) -> Tally {
  // No well goes uncounted.
  claim result.used + result.excluded + result.out_of_range + result.without_result == wells.size
  claim result.excluded == wells.count(it => it.status is :excluded)

  var tally = Tally { used: 0, excluded: 0, out_of_range: 0, without_result: 0 }
  for sample in wells {
    match sample.status {
      :measured(_) => tally.used += 1
      :excluded => tally.excluded += 1
      :below_range | :above_range | :overflow => tally.out_of_range += 1
      :no_reading | :no_line | :unlabeled | :calibrates => tally.without_result += 1
    }
  }

  tally
}
