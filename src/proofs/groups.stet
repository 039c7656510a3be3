// Lemmas for the claims about groups.
part of groups

// If `keys` has each of the names once, then counting them there gives the number of different
// names.
proof fn count_of_different_names(keys: [Text], names: [Text]) {
  require keys.all_distinct(key => key), every name in names { keys.has(name) }
  require names.size <= 1 << 48

  claim if Set.of(names) returns different { different.size == keys.count(key => names.has(key)) }

  spec counted = keys.filter(key => names.has(key))
  if Set.of(names) returns different {
    pigeonhole(counted, key => key, different.keys())
    pigeonhole(different.keys(), key => key, counted)
  }
}

// It lists each of the plate's wells that has its keys, once, and no other.
spec fn Specimen.has_just_its_own(self, plate_wells: [SampleWell], group: Text) -> Bool {
  @wells.all_distinct(well => well)
    and (every it in plate_wells {
      if it.group == group and it.specimen == @key { @wells.has(it.well) }
    })
    and (every well in @wells {
      plate_wells.any(it => it.well == well and it.group == group and it.specimen == @key)
    })
}

proof fn specimen_has_just_its_own(specimen: Specimen, plate_wells: [SampleWell], group: Text) {
  require plate_wells.all_distinct(it => it.well)
  require specimen.is_made_of(
    plate_wells.filter(it => it.group == group).filter(it => it.specimen == specimen.key)
  )

  claim specimen.has_just_its_own(plate_wells, group)

  spec members = plate_wells.filter(it => it.group == group)
  spec repeats = members.filter(it => it.specimen == specimen.key)
  prove members.all_distinct(it => it.well)
  prove repeats.all_distinct(it => it.well)
}
