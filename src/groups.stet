// Averages wells into specimens, and specimens into groups.
import ./analysis { Analysis, Status }
import ./plate { Sample }
import ./stats
import ./well { Well, well_count }

// What became of some sample wells.
pub data Tally { used: Size, excluded: Size, out_of_range: Size, without_result: Size }

pub data Specimen { name: Text, wells: List<Well>, mean: F64?, deviation: F64?, tally: Tally }

pub data Group {
  name: Text,
  // The specimens that have a concentration. The mean and the spreads are over those.
  n: Size,
  mean: F64?,
  deviation: F64?,
  standard_error: F64?,
  specimens: List<Specimen>,
  tally: Tally,
}

// Each specimen that has a concentration gives the group one value, however many wells it has.
spec fn Group.weighs_specimens_equally(self) -> Bool {
  values = @specimens.filter_map(specimen => specimen.mean)
  @n == values.size
    and identical(@mean, stats.mean(values))
    and identical(@deviation, stats.deviation(values))
    and identical(@standard_error, stats.standard_error(values))
}

// `specimen` is the key that all spellings of the specimen's name share.
data SampleWell { well: Well, sample: Sample, specimen: Text, status: Status }

// Groups and their specimens are in the order of their first wells, and are spelled as those are.
pub fn summarize(results: Analysis) -> List<Group> {
  claim every group in result { group.weighs_specimens_equally() }

  var wells = List<SampleWell>()
  for well in 0..well_count {
    result = results.wells[well]
    if result.role is :sample(sample) {
      wells.push(SampleWell {
        well,
        sample,
        specimen: sample.specimen_key(),
        status: result.status,
      })
    }
  }

  wells.group_by(it => it.sample.group_key()).map((_, members) => group_of(members))
}

fn group_of(wells: [SampleWell]) -> Group {
  require not wells.is_empty()

  // However many wells a specimen has, it counts once if any of them has a concentration.
  claim result.n
    == Set.of(wells.filter(it => it.status is :measured(_)).map(it => it.specimen)).size

  // Repeats alone never make a sample size.
  claim if wells.all(it => it.specimen == wells[0].specimen) { result.n <= 1 }
  claim result.weighs_specimens_equally()

  by_name = wells.group_by(it => it.specimen)
  specimens = by_name.map((_, repeats) => specimen_of(repeats))
  means = specimens.filter_map(specimen => specimen.mean)

  spec names = wells.filter(it => it.status is :measured(_)).map(it => it.specimen)
  spec entries = by_name.entry_list()
  spec keys = entries.map(entry => entry.key)
  prove every at in 0..specimens.size {
    (specimens[at].mean is not none) == names.has(keys[at])
  } by {
    prove (specimens[at].mean is not none) == entries[at].value.any(it => it.status is :measured(_))
    prove identical(entries[at].value, wells.filter(it => it.specimen == keys[at]))
    prove names.has(keys[at])
      == wells.any(it => it.specimen == keys[at] and it.status is :measured(_))
  }

  prove means.size == keys.count(key => names.has(key))
  prove keys.all_distinct(key => key)
  prove every name in names { keys.has(name) }
  proof count_of_different_names(keys, names)
  prove if wells.all(it => it.specimen == wells[0].specimen) { keys.size <= 1 } by {
    prove every key in keys { key == wells[0].specimen }
  }

  Group {
    name: wells[0].sample.group,
    n: means.size,
    mean: stats.mean(means),
    deviation: stats.deviation(means),
    standard_error: stats.standard_error(means),
    specimens,
    tally: tally_of(wells),
  }
}

// If `keys` has each of the names once, then counting them there gives the number of different
// names.
proof fn count_of_different_names(keys: [Text], names: [Text]) {
  require keys.all_distinct(key => key), every name in names { keys.has(name) }
  require names.size <= 1 << 48

  claim if Set.of(names) returns different { different.size == keys.count(key => names.has(key)) }

  spec counted = keys.filter(key => names.has(key))
  prove counted.all_distinct(key => key)
  if Set.of(names) returns different {
    pigeonhole(counted, key => key, different.keys())
    pigeonhole(different.keys(), key => key, counted)
  }
}

fn specimen_of(wells: [SampleWell]) -> Specimen {
  require not wells.is_empty()

  claim (result.mean is not none) == wells.any(it => it.status is :measured(_))

  Specimen {
    name: wells[0].sample.specimen,
    wells: wells.map(it => it.well),
    mean: stats.mean(concentrations(wells)),
    deviation: stats.deviation(concentrations(wells)),
    tally: tally_of(wells),
  }
}

fn concentrations(wells: [SampleWell]) -> List<F64> {
  wells.filter_map(it => if it.status is :measured(concentration) { concentration } else { none })
}

fn tally_of(wells: [SampleWell]) -> Tally {
  // No well goes uncounted.
  claim result.used + result.excluded + result.out_of_range + result.without_result == wells.size
  claim result.used == wells.count(it => it.status is :measured(_))
  claim result.excluded == wells.count(it => it.status is :excluded)
  claim result.out_of_range
    == wells.count(it => it.status is :below_range | :above_range | :overflow)

  var tally = Tally { used: 0, excluded: 0, out_of_range: 0, without_result: 0 }
  for sample in wells {
    match sample.status {
      :measured(_) => tally.used += 1
      :excluded => tally.excluded += 1
      :below_range | :above_range | :overflow => tally.out_of_range += 1
      :no_reading | :no_line | :unlabeled | :calibrates => tally.without_result += 1
    }
  }

  tally
}
