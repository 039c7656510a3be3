// The state of the interface, and what the user can do to it. Nothing here uses a port.
import unicode
import ./analysis { Analysis, analyze }
import ./exports { ExportLog, FileInTheWay }
import ./form { Form, Question, Refusal }
import ./labels { Label }
import ./plate { Percent, Plate, Reason, Role, Update, parse_fit, parse_reading }
import ./readings
import ./spellings
import ./well { Block, Well, moved, well_at, well_count, well_name }

pub type Notice = nothing | done(Text) | refused(Text)

// Which fact about each well the grid shows.
pub type Face = readings | net | concentrations | labels

// Which results are shown below the grid.
pub table Pane | title: Str {
  groups       | "groups"
  specimens    | "specimens"
  exclusions   | "exclusions"
  plot         | "line"
  standards    | "standards"
}

// Work on a file, which is left for the module that may use files. `replace` is an export over a
// file that she has agreed to replace.
pub type Request = load(Text) | export(Text) | replace(FileInTheWay)

pub type App {
  // The worksheet's file name, without its folder.
  pub readonly worksheet_name: Text,
  pub request: Request? = none,
  pub readonly exports: ExportLog = ExportLog.new(),
  // The file that the screen is asking about.
  pub file_in_the_way: FileInTheWay? = none,
  pub readonly plate: Plate,
  // Kept, since fitting 4pl is too slow to do for every key.
  pub readonly results: Frozen<Analysis>,
  past: List<Frozen<Plate>> = [],
  undone: List<Frozen<Plate>> = [],
  pub form: Form? = none,
  pub notice: Notice = :nothing,
  // Why the last save failed. Unlike a notice, it stays until a save works.
  pub save_problem: Text? = none,
  pub readonly face: Face = :readings,
  pub readonly pane: Pane = :groups,
  pub shows_help: Bool = false,
  pub readonly cursor: Well = 0,
  // The corner of the marked block that's opposite the cursor.
  pub readonly anchor: Well? = none,
  // Whether Space began the block, so that plain arrows stretch it.
  is_marking: Bool = false,
}
  claim leads_to(@past, @plate) and leads_to(@undone, @plate)
  // The results are never stale.
  claim identical(@results.value, analyze(@plate))
  // No command changes the reading of a well that's excluded before it or after it, and nor does
  // undo or redo.
  claim every method { (old @plate).shares_excluded_readings(@plate) }

// No step through these plates, and on to the current one, changes an excluded reading.
spec fn leads_to(plates: [Frozen<Plate>], current: Plate) -> Bool {
  (every at in 1..plates.size {
    plates[at - 1].value.shares_excluded_readings(plates[at].value)
  }) and (if plates.last() is some(latest) { latest.value.shares_excluded_readings(current) })
}

pub fn App.new(worksheet_name: Str, plate: Plate) -> App {
  App { worksheet_name, plate, results: Frozen.of(analyze(plate)) }
}

// The wells that a command acts on. With no block marked, that's the cursor's well.
pub fn App.block(self) -> Block { Block.between(@anchor else @cursor, @cursor) }

pub fn App.move_cursor(edit self, rows: Int, columns: Int, stretches: Bool) {
  @notice = :nothing
  @anchor = if stretches or @is_marking { @anchor else @cursor } else { none }
  @cursor = moved(@cursor, rows, columns)
}

pub fn App.toggle_marking(edit self) {
  if @is_marking { return @drop_block() }
  (@anchor, @is_marking) = (@anchor else @cursor, true)
}

pub fn App.drop_block(edit self) { (@anchor, @is_marking) = (none, false) }

pub fn App.next_face(edit self) { @face = Face.all[(Int(@face) + 1) % Face.all.size] }

pub fn App.next_pane(edit self) { @pane = Pane.all[(Int(@pane) + 1) % Pane.all.size] }

// Replaces the plate and its results together, and returns the old plate. It isn't a method, since
// undo and redo call it halfway through a step, when App's claims don't hold.
fn switch_plate(
  edit current: Plate,
  edit results: Frozen<Analysis>,
  take next: Plate,
) -> Frozen<Plate> {
  results = Frozen.of(analyze(next))
  Frozen.of(replace(edit current, next))
}

// Every command changes the plate through here, so that it's one step to undo.
fn App.commit(edit self, take changed: Plate) {
  proved require @plate.shares_excluded_readings(changed)
  proved require spellings.adds_no_second_spelling(@plate, changed)

  @notice = :nothing
  @drop_block()
  if changed == @plate { return }
  @past.push(switch_plate(edit @plate, edit @results, changed))
  @undone.clear()
}

pub fn App.undo(edit self) {
  earlier = @past.pop() else return @refuse("There's nothing to undo.")
  @undone.push(switch_plate(edit @plate, edit @results, earlier.value))
  @notice = :done("Undone.")
}

pub fn App.redo(edit self) {
  later = @undone.pop() else return @refuse("There's nothing to redo.")
  @past.push(switch_plate(edit @plate, edit @results, later.value))
  @notice = :done("Redone.")
}

pub fn App.refuse(edit self, message: Str) { @notice = :refused(message) }

fn App.ask(edit self, question: Question, answers: [Text]) {
  @notice = :nothing
  @form = Form { question, answers }
}

// Acts on the form's answers. If they're refused, the form stays open to be corrected.
pub fn App.submit(edit self) {
  asked = @form.take() else return
  answers = asked.answers.map(answer => Text(unicode.trim(answer)))
  match asked.question {
    :reading => @enter_reading(answers[0])
    :reason => @exclude(answers[0])
    :standards => @apply_labels(labels.standards(@block(), answers[0]))
    :samples => @apply_labels(labels.samples(@block(), answers[0], answers[1], answers[2]))
    :options => @set_options(answers[0], answers[1], answers[2], answers[3])
    :load => @request = :load(answers[0])
    :export => @request = :export(answers[0])
  } catch refusal {
    @form = Form { ..asked, problem: refusal.message }
  }
}

fn App.set_readings(edit self, updates: [Update]) {
  var changed = copy @plate
  changed.set_readings(updates) catch e { fail Refusal { message: keeps_its_reading(e.well) } }
  @commit(changed)
}

fn keeps_its_reading(well: Well) -> Text {
  "Nothing changed: {well_name(well)} is excluded, so it keeps its reading. Include it first."
}

// `typed` is the digit or sign that opened the form, even one such as > that no reading has.
// Without it, the form has the well's reading.
pub fn App.ask_for_reading(edit self, typed: Char?) {
  @drop_block()
  entry = @plate.entries[@cursor]
  if entry is :excluded(_, _) { return @refuse(keeps_its_reading(@cursor)) }
  current = entry.reading().map(reading => reading.written()) else ""
  @ask(:reading, [if typed is some(char) { "{char}" } else { current }])
}

fn App.enter_reading(edit self, text: Str) {
  if not text.is_empty() {
    reading = parse_reading(text) else fail Refusal { message: "{text} isn't a reading." }
    @set_readings([Update { well: @cursor, reading }])
  }

  @cursor = min(@cursor + 1, well_count - 1)
}

pub fn App.paste(edit self, text: Str) {
  block = @block()
  @take_readings(
    readings.from_paste(text, well_at(block.top, block.left)),
    "Pasted",
  ) catch refusal {
    @refuse(refusal.message)
  }
}

fn App.take_readings(edit self, updates: [Update], verb: Str) {
  count = updates.count(update => update.reading is not none)
  lost = updates.count(update => {
    @plate.entries[update.well].reading() is some(earlier) and update.reading != earlier
  })

  @set_readings(updates)
  warning = if lost == 0 { "" } else { " That replaced or cleared {lost}: press u to undo." }
  @notice = :done("{verb} {count.with_noun("reading", "readings")}.{warning}")
}

pub fn App.clear_readings(edit self) {
  updates = @block().wells().map(well => Update { well, reading: none })
  @set_readings(updates) catch refusal { @refuse(refusal.message) }
}

pub fn App.turn_readings(edit self) {
  // The whole plate is turned, whatever block is marked, or else nothing is.
  claim if (old @plate).turned() returns turned { @plate == turned } else { @plate == old @plate }
  claim @cursor == old @cursor and @anchor is none

  @drop_block()
  count = @plate.entries.count(entry => entry is not :empty)
  if count == 0 { return @refuse("There are no readings to turn round.") }
  changed = @plate.turned() catch e { return @refuse(keeps_its_reading(e.well)) }
  @commit(changed)
  @notice = :done("Turned {count.with_noun("reading", "readings")} round.")
}

// A block leaves earlier exclusions their own reasons. A single well's reason can be reworded.
fn App.wells_to_exclude(self) -> List<Well> {
  wells = @block().wells()
  wells.filter(well => match @plate.entries[well] {
    :empty => false
    :included(_) => true
    :excluded(_, _) => wells.size == 1
  })
}

pub fn App.ask_for_reason(edit self) {
  first = @wells_to_exclude().first() else return @refuse("There's no reading here to exclude.")
  @ask(:reason, [if @plate.entries[first] is :excluded(_, reason) { reason } else { "" }])
}

fn App.exclude(edit self, text: Str) {
  reason = Reason.of(text) else fail Refusal { message: "An exclusion needs a reason." }
  var changed = copy @plate
  for well in @wells_to_exclude() {
    invariant every other in 0..well_count {
      identical(changed.entries[other].reading(), @plate.entries[other].reading())
    }

    changed.exclude(well, reason)
  }

  @commit(changed)
}

pub fn App.include(edit self) {
  var changed = copy @plate
  for well in @block().wells() { changed.include(well) }
  @commit(changed)
}

fn App.apply_labels(edit self, new_labels: [Label]) {
  @commit(spellings.with_labels(@plate, new_labels))
}

pub fn App.label_block(edit self, role: Role) {
  @apply_labels(labels.uniform(@block(), role)) catch refusal { @refuse(refusal.message) }
}

pub fn App.ask_for_standards(edit self) { @ask(:standards, [""]) }

pub fn App.ask_for_samples(edit self) { @ask(:samples, ["", "", ""]) }

pub fn App.ask_for_options(edit self) {
  @ask(:options, [@plate.unit, "{@plate.tolerance}", @plate.fit.title, "{@plate.recovery_limit}"])
}

fn App.set_options(edit self, unit: Str, tolerance: Str, fit: Str, recovery_limit: Str) {
  var changed = copy @plate
  changed.unit = unit
  changed.tolerance = parse_percent(tolerance)
    else fail Refusal { message: "The tolerance is a whole number from 1 to 100." }
  changed.fit = parse_fit(fit)
    else fail Refusal { message: "The fit is line, weighted line, 4pl or weighted 4pl." }
  changed.recovery_limit = parse_percent(recovery_limit)
    else fail Refusal { message: "Recovery % is a whole number from 1 to 100." }
  @commit(changed)
}

fn parse_percent(text: Str) -> Percent? { Percent.of(try text.trim_suffix("%").trim().to_int()) }

pub fn App.ask_what_to_load(edit self) { @ask(:load, [""]) }

pub fn App.load(edit self, file: [u8]) { @take_readings(readings.from_file(file), "Loaded") }

pub fn App.ask_where_to_export(edit self) {
  @ask(:export, [@exports.latest_name() else "{@worksheet_name.trim_suffix(".json")}-figure.csv"])
}

pub fn App.note_export(edit self, name: Str, real_path: Str, take contents: List<u8>) {
  @exports.add(name, real_path, @plate, contents)
  count = @plate.exclusions().size.with_noun("exclusion", "exclusions")
  @notice = :done("Exported {name}, with {count}.")
}

// A no returns to the form.
pub fn App.answer_whether_to_replace(edit self, is_yes: Bool) {
  file = @file_in_the_way.take() else return
  if is_yes { @request = :replace(file) } else { @reopen(:export(file.name), "") }
}

// Asks again, after a request that wasn't carried out.
pub fn App.reopen(edit self, request: Request, problem: Str) {
  @form = match request {
    :load(name) => Form { question: :load, answers: [name], problem }
    :export(name) | :replace(FileInTheWay { name, .. }) => Form {
      question: :export,
      answers: [name],
      problem,
    }
  }
}
