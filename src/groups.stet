// Averages wells into specimens, and specimens into groups.
part proofs/groups

import ./analysis { Analysis, Status }
import ./plate { Sample }
import ./stats
import ./well { Well, well_count }

// What became of some sample wells. The doubtful ones are among those that are used.
pub data Tally {
  used: Size,
  excluded: Size,
  out_of_range: Size,
  without_result: Size,
  doubtful: Size,
}

// A `key` is what all spellings of the name share.
pub data Specimen {
  key: Text,
  name: Text,
  wells: List<Well>,
  mean: F64?,
  deviation: F64?,
  tally: Tally,
}

pub data Group {
  key: Text,
  name: Text,
  // The specimens that have a concentration. The mean and the spreads are over those.
  n: Size,
  mean: F64?,
  deviation: F64?,
  standard_error: F64?,
  specimens: List<Specimen>,
  tally: Tally,
}

// Each specimen that has a concentration gives the group one value, however many wells it has.
spec fn Group.weighs_specimens_equally(self) -> Bool {
  values = @specimens.filter_map(specimen => specimen.mean)
  @n == values.size
    and identical(@mean, stats.mean(values))
    and identical(@deviation, stats.deviation(values))
    and identical(@standard_error, stats.standard_error(values))
}

// `group` and `specimen` are the keys of the sample's names.
data SampleWell {
  well: Well,
  sample: Sample,
  group: Text,
  specimen: Text,
  status: Status,
  is_doubtful: Bool,
}

spec fn Tally.counts(self, wells: [SampleWell]) -> Bool {
  @used == wells.count(it => it.status is :measured(_))
    and @excluded == wells.count(it => it.status is :excluded)
    and @out_of_range == wells.count(it => it.status is :below_range | :above_range | :overflow)
    and @used + @excluded + @out_of_range + @without_result == wells.size
    and @doubtful == wells.count(it => it.is_doubtful)
}

spec fn Specimen.is_made_of(self, repeats: [SampleWell]) -> Bool {
  values = repeats.filter_map(it => if it.status is :measured(value) { value } else { none })
  repeats.size > 0
    and @key == repeats[0].specimen
    and @name == repeats[0].sample.specimen
    and @wells == repeats.map(it => it.well)
    and identical(@mean, stats.mean(values))
    and identical(@deviation, stats.deviation(values))
    and @tally.counts(repeats)
}

// It has one specimen for each key among these wells, made of all the wells with that key.
spec fn Group.is_made_of(self, members: [SampleWell]) -> Bool {
  members.size > 0
    and @key == members[0].group
    and @name == members[0].sample.group
    and @tally.counts(members)
    and @specimens.all_distinct(specimen => specimen.key)
    and (every member in members { @specimens.any(specimen => specimen.key == member.specimen) })
    and (every specimen in @specimens {
      specimen.is_made_of(members.filter(it => it.specimen == specimen.key))
    })
}

// Groups and their specimens are in the order of their first wells, and are spelled as those are.
pub fn summarize(results: Analysis, doubtful: [Well]) -> List<Group> {
  // Each sample well of the plate reaches its own group and specimen.
  claim every well in 0..well_count {
    if results.wells[well].role is :sample(sample) {
      any group in result {
        group.key == sample.group_key() and any specimen in group.specimens {
          specimen.key == sample.specimen_key() and specimen.wells.has(well)
        }
      }
    }
  }

  // A specimen has no other wells, and none of them twice.
  claim every group in result {
    every specimen in group.specimens {
      specimen.wells.all_distinct(well => well) and every well in specimen.wells {
        results.wells[well].role is :sample(sample)
          and sample.group_key() == group.key
          and sample.specimen_key() == specimen.key
      }
    }
  }

  // No group or specimen is listed twice, which would add to n.
  claim result.all_distinct(group => group.key)
  claim every group in result { group.specimens.all_distinct(specimen => specimen.key) }

  // Means, spreads and counts of wells are those of its own wells.
  claim every group in result {
    group.is_made_of(sample_wells(results, doubtful).filter(it => it.group == group.key))
      and group.weighs_specimens_equally()
  }

  wells = sample_wells(results, doubtful)
  summary = sort_into_groups(wells)

  // A specimen's wells are the plate's sample wells, filtered by group and then by specimen.
  prove every group in summary {
    every specimen in group.specimens { specimen.has_just_its_own(wells, group.key) }
  } by {
    specimen_has_just_its_own(specimen, wells, group.key)
  }

  prove every member in wells {
    any group in summary {
      group.key == member.group and any specimen in group.specimens {
        specimen.key == member.specimen and specimen.wells.has(member.well)
      }
    }
  } by {
    if summary.first_where(it => it.key == member.group) is some(group) {
      prove group.specimens.any(it => it.key == member.specimen)
    }
  }

  summary
}

fn sample_wells(results: Analysis, doubtful: [Well]) -> List<SampleWell> {
  // It has each sample well once, with its own names and status.
  claim every well in 0..well_count {
    if results.wells[well].role is :sample(_) { result.any(it => it.well == well) }
  }

  claim result.all_distinct(it => it.well)
  claim every listed in result {
    identical(results.wells[listed.well].role, :sample(listed.sample))
      and identical(results.wells[listed.well].status, listed.status)
      and listed.group == listed.sample.group_key()
      and listed.specimen == listed.sample.specimen_key()
      and listed.is_doubtful == doubtful.has(listed.well)
  }

  var wells = List<SampleWell>()
  for well in 0..well_count {
    found = results.wells[well]
    if found.role is :sample(sample) {
      (group, specimen) = (sample.group_key(), sample.specimen_key())
      (status, is_doubtful) = (found.status, doubtful.has(well))
      wells.push(SampleWell { well, sample, group, specimen, status, is_doubtful })
    }
  }

  wells
}

fn sort_into_groups(wells: [SampleWell]) -> List<Group> {
  // There's one group for each key, made of all the wells with that key.
  claim result.all_distinct(group => group.key)
  claim every member in wells { result.any(group => group.key == member.group) }
  claim every group in result { group.is_made_of(wells.filter(it => it.group == group.key)) }
  claim every group in result { group.weighs_specimens_equally() }

  wells.group_by(it => it.group).map((_, members) => group_of(members))
}

fn group_of(wells: [SampleWell]) -> Group {
  require not wells.is_empty()

  // However many wells a specimen has, it counts once if any of them has a concentration.
  claim result.n
    == Set.of(wells.filter(it => it.status is :measured(_)).map(it => it.specimen)).size

  claim result.weighs_specimens_equally()
  claim result.is_made_of(wells)

  by_name = wells.group_by(it => it.specimen)
  specimens = by_name.map((_, repeats) => specimen_of(repeats))
  means = specimens.filter_map(specimen => specimen.mean)

  // The keys that have a mean are the measured wells' names, each once, so that's what n counts.
  spec names = wells.filter(it => it.status is :measured(_)).map(it => it.specimen)
  spec entries = by_name.entry_list()
  spec keys = entries.map(entry => entry.key)
  prove every at in 0..specimens.size {
    (specimens[at].mean is not none) == names.has(keys[at])
  } by {
    prove (specimens[at].mean is not none) == entries[at].value.any(it => it.status is :measured(_))
    prove identical(entries[at].value, wells.filter(it => it.specimen == keys[at]))
    prove names.has(keys[at])
      == wells.any(it => it.specimen == keys[at] and it.status is :measured(_))
  }

  prove means.size == keys.count(key => names.has(key))
  prove keys.all_distinct(key => key)
  prove every name in names { keys.has(name) }
  proof count_of_different_names(keys, names)

  Group {
    key: wells[0].group,
    name: wells[0].sample.group,
    n: means.size,
    mean: stats.mean(means),
    deviation: stats.deviation(means),
    standard_error: stats.standard_error(means),
    specimens,
    tally: tally_of(wells),
  }
}

fn specimen_of(wells: [SampleWell]) -> Specimen {
  require not wells.is_empty()

  claim result.is_made_of(wells)
  claim (result.mean is not none) == wells.any(it => it.status is :measured(_))

  Specimen {
    key: wells[0].specimen,
    name: wells[0].sample.specimen,
    wells: wells.map(it => it.well),
    mean: stats.mean(concentrations(wells)),
    deviation: stats.deviation(concentrations(wells)),
    tally: tally_of(wells),
  }
}

fn concentrations(wells: [SampleWell]) -> List<F64> {
  wells.filter_map(it => if it.status is :measured(concentration) { concentration } else { none })
}

fn tally_of(wells: [SampleWell]) -> Tally {
  claim result.counts(wells)

  var tally = Tally { used: 0, excluded: 0, out_of_range: 0, without_result: 0, doubtful: 0 }
  for sample in wells {
    if sample.is_doubtful { tally.doubtful += 1 }
    match sample.status {
      :measured(_) => tally.used += 1
      :excluded => tally.excluded += 1
      :below_range | :above_range | :overflow => tally.out_of_range += 1
      :no_reading | :no_curve | :unlabeled | :calibrates => tally.without_result += 1
    }
  }

  tally
}
