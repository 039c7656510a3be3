// Keeps each name to one spelling, since names that differ only in case or spaces count as one.
import ./plate { Plate, Sample }
import ./well { well_count }

// Wherever `after` spells a group in two ways, or a specimen within its group, `before` had both
// spellings already.
pub spec fn adds_no_second_spelling(before: Plate, after: Plate) -> Bool {
  every a in 0..well_count {
    every b in 0..well_count {
      if after.roles[a] is :sample(one)
          and after.roles[b] is :sample(other)
          and one.group_key() == other.group_key() {
        (if one.group != other.group { has_group(before, one) })
          and (if one.specimen_key() == other.specimen_key() and one.specimen != other.specimen {
            has_specimen(before, one)
          })
      }
    }
  }
}

spec fn has_group(sheet: Plate, sample: Sample) -> Bool {
  any well in 0..well_count {
    sheet.roles[well] is :sample(had) and had.group == sample.group
  }
}

spec fn has_specimen(sheet: Plate, sample: Sample) -> Bool {
  any well in 0..well_count {
    sheet.roles[well] is :sample(had)
      and had.group_key() == sample.group_key()
      and had.specimen == sample.specimen
  }
}
