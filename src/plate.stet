// What the biologist has entered. Every result is worked out from this, and none is stored.
import json { Json }
import unicode
import ./number { Number, parse_number }
import ./well { Well, opposite_of, well_count }

// An instrument reports `overflow` when a well is too bright or too dark to measure.
pub type Reading = value(Number) | overflow

const overflow_words: List<Text> = ["over", "overflow", "ovrflw", "ovr"]

pub fn parse_reading(text: Str) -> Reading? {
  if overflow_words.has(text.trim().lower_ascii()) { return :overflow }
  :value(try parse_number(text))
}

pub fn Reading.written(self) -> Text {
  match self {
    :value(number) => "{number}"
    :overflow => "overflow"
  }
}

fn is_visible(char: Char) -> Bool {
  not char.is_space() and not char.is_unsafe_to_print() and not unicode.is_default_ignorable(char)
}

pub fn says_something(text: Str) -> Bool { text.char_list().any(is_visible) }

pub type Reason = Text where says_something(it)

pub type Entry = empty | included(Reading) | excluded(reading: Reading, reason: Reason)

pub fn Entry.reading(self) -> Reading? {
  claim (result is none) == (self is :empty)
  claim if self is :included(reading) | :excluded(reading, _) { identical(result, some(reading)) }

  match self {
    :empty => none
    :included(reading) | :excluded(reading, _) => reading
  }
}

pub type Name = Text where says_something(it)
pub type Concentration = Number where it >= 0.0

// A dilution of 10 is one part of the specimen in ten.
pub type Dilution = Number where it >= 1.0

pub data Sample { group: Name, specimen: Name, dilution: Dilution }

pub fn Sample.group_key(self) -> Text { key_of(@group) }

pub fn Sample.specimen_key(self) -> Text { key_of(@specimen) }

// Case and spaces are ignored, so that typing "Mouse 1" and "mouse1" doesn't add a specimen to n.
fn key_of(name: Str) -> Text {
  var key = ""
  for char in unicode.name_key(name).chars {
    if is_visible(char) { key.push_char(char) }
  }

  key
}

pub type Role = unlabeled | blank | standard(Concentration) | sample(Sample)

pub fn Role.described(self) -> Text {
  match self {
    :unlabeled => "unlabeled"
    :blank => "blank"
    :standard(concentration) => "standard {concentration}"
    :sample(sample) => "{sample.group} / {sample.specimen} 1:{sample.dilution}"
  }
}

pub type Percent = Int where 1 <= it <= 100

// The kind of curve that's fitted to the standards.
pub table Fit       | title: Str      | is_weighted: Bool | is_logistic: Bool {
  line              | "line"          | false             | false
  weighted_line     | "weighted line" | true              | false
  logistic          | "4pl"           | false             | true
  weighted_logistic | "weighted 4pl"  | true              | true
}

pub fn parse_fit(text: Str) -> Fit? { Fit.all.first_where(fit => fit.title == text.lower_ascii()) }

pub type Plate {
  pub readonly entries: List<Entry>,
  pub readonly roles: List<Role>,
  // The standards' unit, such as ng/mL. It's only a caption.
  pub unit: Text = "",
  // How far a well may be from its repeats.
  pub tolerance: Percent = 10,
  pub fit: Fit = :line,
  // How far from 100% a standard's recovery may be.
  pub recovery_limit: Percent = 20,
} where entries.size == well_count and roles.size == well_count
  // Nothing changes the reading of a well that's excluded.
  claim every method {
    every well in 0..well_count {
      if (old @entries)[well] is :excluded(original, _) {
        identical(@entries[well].reading(), some(original))
      }
    }
  }

// A well that's excluded in either plate has the same reading in both.
pub spec fn Plate.shares_excluded_readings(self, other: Plate) -> Bool {
  every well in 0..well_count {
    if @entries[well] is :excluded(_, _) or other.entries[well] is :excluded(_, _) {
      identical(@entries[well].reading(), other.entries[well].reading())
    }
  }
}

pub Plate is Json { is_saved = true }

pub fn Plate.new() -> Plate {
  Plate {
    entries: List.filled(well_count, Entry.empty),
    roles: List.filled(well_count, Role.unlabeled),
  }
}

pub fn Plate.label(edit self, well: Well, role: Role) {
  claim identical(@entries, old @entries)
  claim identical(@roles, (old @roles).with_item_at(well, role))

  @roles[well] = role
}

// A new reading for a well, or none to clear it.
pub data Update { well: Well, reading: Reading? }

pub data WellIsExcluded { well: Well }

fn Plate.refuses(self, update: Update) -> Bool {
  @entries[update.well] is :excluded(original, _) and update.reading != original
}

// Makes all of the updates, or none if one would change an excluded well's reading.
pub fn Plate.set_readings(edit self, updates: [Update]) {
  claim fails == updates.any(update => (old self).refuses(update))
  claim if fails { identical(self, old self) }
  claim every well in 0..well_count {
    if (old @entries)[well] is :excluded(_, _) { identical(@entries[well], (old @entries)[well]) }
  }

  // It excludes no well, and changes only those that it's given.
  claim every well in 0..well_count {
    if @entries[well] is :excluded(_, _) or not updates.any(update => update.well == well) {
      identical(@entries[well], (old @entries)[well])
    }
  }

  if updates.first_where(update => @refuses(update)) is some(refused) {
    fail WellIsExcluded { well: refused.well }
  }

  for update in updates {
    if @entries[update.well] is :excluded(_, _) { continue }
    @entries[update.well] = if update.reading is some(new) { :included(new) } else { :empty }
  }
}

// The plate with its readings given half a turn. Fails if that would change an excluded well's.
pub fn Plate.turned(self) -> Plate {
  claim fails == any well in 0..well_count {
    @entries[well] is :excluded(_, _)
      and @entries[well].reading() != @entries[opposite_of(well)].reading()
  }

  claim if succeeds {
    every well in 0..well_count {
      result.entries[well].reading() == @entries[opposite_of(well)].reading()
    }
  }

  // The labels, the options and the exclusions stay as they are.
  claim if succeeds { identical(result, Plate { ..self, entries: result.entries }) }
  claim if succeeds {
    every well in 0..well_count {
      if @entries[well] is :excluded(_, _) or result.entries[well] is :excluded(_, _) {
        identical(result.entries[well], @entries[well])
      }
    }
  }

  var turned = copy self
  turned.set_readings(List.filled_by(well_count, well => {
    Update { well, reading: @entries[opposite_of(well)].reading() }
  }))

  turned
}

// A plate that can be turned can be turned again, and is then as it was.
pub proof fn turning_twice_changes_nothing(sheet: Plate) {
  claim if sheet.turned() returns once { once.turned() == sheet }
}

// A well with no reading has nothing to exclude. One that's already excluded gets the new reason.
pub fn Plate.exclude(edit self, well: Well, reason: Reason) {
  claim if (old @entries)[well] is not :empty {
    @entries[well] is :excluded(_, why) and why == reason
  }

  claim every other in 0..well_count {
    identical(@entries[other].reading(), (old @entries)[other].reading())
      and (other == well or identical(@entries[other], (old @entries)[other]))
  }

  if @entries[well].reading() is some(reading) { @entries[well] = :excluded(reading, reason) }
}

pub fn Plate.include(edit self, well: Well) {
  claim @entries[well] is not :excluded(_, _)
  claim every other in 0..well_count {
    identical(@entries[other].reading(), (old @entries)[other].reading())
      and (other == well or identical(@entries[other], (old @entries)[other]))
  }

  if @entries[well] is :excluded(reading, _) { @entries[well] = :included(reading) }
}

pub data Exclusion { well: Well, reading: Reading, reason: Reason }

pub fn Plate.exclusions(self) -> List<Exclusion> {
  // The list has every excluded well, whatever its label, with its own reading and reason.
  claim every well in 0..well_count {
    if @entries[well] is :excluded(_, _) { result.any(listed => listed.well == well) }
  }

  claim every listed in result {
    identical(@entries[listed.well], :excluded(listed.reading, listed.reason))
  }

  var found = List<Exclusion>()
  for well in 0..well_count {
    if @entries[well] is :excluded(reading, reason) {
      found.push(Exclusion { well, reading, reason })
    }
  }

  found
}
