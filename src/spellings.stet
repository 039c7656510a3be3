// Keeps each name to one spelling, since names that differ only in case or spaces count as one.
import ./form { Refusal }
import ./labels { Label }
import ./plate { Plate, Role, Sample }
import ./well { well_count }

// Wherever `after` spells a group in two ways, or a specimen within its group, `before` had both
// spellings already.
pub spec fn adds_no_second_spelling(before: Plate, after: Plate) -> Bool {
  every a in 0..well_count {
    every b in 0..well_count {
      if after.roles[a] is :sample(one)
          and after.roles[b] is :sample(other)
          and one.group_key() == other.group_key() {
        (if one.group != other.group { has_group(before, one) })
          and (if one.specimen_key() == other.specimen_key() and one.specimen != other.specimen {
            has_specimen(before, one)
          })
      }
    }
  }
}

spec fn has_group(sheet: Plate, sample: Sample) -> Bool {
  any well in 0..well_count {
    sheet.roles[well] is :sample(had) and had.group == sample.group
  }
}

spec fn has_specimen(sheet: Plate, sample: Sample) -> Bool {
  any well in 0..well_count {
    sheet.roles[well] is :sample(had)
      and had.group_key() == sample.group_key()
      and had.specimen == sample.specimen
  }
}

// A sample's names as they're spelled, and their keys, which are worked out once.
data Names { group: Text, specimen: Text, group_key: Text, specimen_key: Text }

fn names_in(roles: [Role]) -> List<Names> {
  claim every role in roles {
    if role is :sample(sample) { result.any(names => names.are_of(sample)) }
  }

  claim every names in result {
    roles.any(role => role is :sample(sample) and names.are_of(sample))
  }

  var found = List<Names>()
  for role in roles {
    if role is :sample(sample) {
      (group_key, specimen_key) = (sample.group_key(), sample.specimen_key())
      found.push(Names { group: sample.group, specimen: sample.specimen, group_key, specimen_key })
    }
  }

  found
}

spec fn Names.are_of(self, sample: Sample) -> Bool {
  @group == sample.group
    and @specimen == sample.specimen
    and @group_key == sample.group_key()
    and @specimen_key == sample.specimen_key()
}

// Returns the plate with these labels, unless one brings in a new spelling of a name. An older
// worksheet may have several spellings of one, and any that stays on the plate can be used again.
pub fn with_labels(sheet: Plate, new_labels: [Label]) -> Plate {
  claim if succeeds { identical(result.entries, sheet.entries) }
  claim if succeeds { adds_no_second_spelling(sheet, result) }

  var changed = copy sheet
  for label in new_labels { changed.label(label.well, label.role) }
  var others = List<Role>()
  for well in 0..well_count {
    if not new_labels.any(label => label.well == well) { others.push(sheet.roles[well]) }
  }

  // Those that are kept come first, so that a refusal gives the name as it stands.
  kept = names_in(others)
  all = kept + names_in(changed.roles)
  refuse_new_spellings(kept, all)

  // So a name has two spellings only if both are kept, and those were on the old plate.
  prove every role in others {
    any well in 0..well_count { identical(role, sheet.roles[well]) }
  }

  changed
}

// `kept` is from the wells that aren't being labeled, and `all` is from the whole of the new plate.
fn refuse_new_spellings(kept: [Names], all: [Names]) {
  claim if succeeds {
    every one in all {
      every other in all {
        if one.group_key == other.group_key {
          (if one.group != other.group { kept.any(it => it.group == one.group) })
            and (if one.specimen_key == other.specimen_key and one.specimen != other.specimen {
              kept.any(it => it.group_key == one.group_key and it.specimen == one.specimen)
            })
        }
      }
    }
  }

  for one in all {
    for other in all {
      if one.group_key != other.group_key { continue }
      if one.group != other.group and not kept.any(it => it.group == one.group) {
        fail would_merge("group", one.group, other.group)
      }

      if one.specimen_key == other.specimen_key
          and one.specimen != other.specimen
          and not kept.any(it => it.group_key == one.group_key and it.specimen == one.specimen) {
        fail would_merge("specimen", one.specimen, other.specimen)
      }
    }
  }
}

fn would_merge(noun: Str, new: Str, other: Str) -> Refusal {
  Refusal {
    message: "The {noun} \"{new}\" would be merged with \"{other}\". Spell them "
      + "alike, or make them differ by more than case and spaces.",
  }
}
