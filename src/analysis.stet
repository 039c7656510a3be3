// Subtracts the blanks, calibrates, and says what became of each well.
import ./calibration { Curve, NoCurve, Point }
import ./plate { Entry, Fit, Plate, Role }
import ./stats { difference, mean }
import ./well { Well, well_count }

// All that the arithmetic is told about a well's entry, so it can't see an excluded reading.
type Signal = missing | excluded | overflow | value(F64)

fn signal_of(entry: Entry) -> Signal {
  match entry {
    :empty => :missing
    :excluded(_, _) => :excluded
    :included(:overflow) => :overflow
    :included(:value(number)) => :value(number)
  }
}

pub type Status =
  | unlabeled
  | no_reading
  | excluded
  | overflow
  | calibrates  // a blank that counts, or a standard that counts when there's a curve
  | no_curve
  | below_range
  | above_range
  | measured(F64)  // the concentration in the specimen, before it was diluted

pub table status_text(status: Status) -> Str {
  :unlabeled                  => "unlabeled"
  :no_reading                 => "no reading"
  :excluded                   => "excluded"
  :overflow                   => "overflow"
  :calibrates or :measured(_) => "used"
  :no_curve                   => "no calibration"
  :below_range                => "below range"
  :above_range                => "above range"
}

// Only a sample with a concentration, or a well that calibrates, is called used.
claim every status: Status {
  (status_text(status) == "used") == (status is :calibrates | :measured(_))
}

pub type Calibration = fitted(Curve) | impossible(NoCurve)

// `counted` is the reading, unless it's excluded or isn't a number.
pub data WellResult { role: Role, counted: F64?, net: F64?, status: Status }

pub data Analysis {
  blank: F64?,
  points: List<Point>,
  calibration: Calibration,
  wells: List<WellResult>,
} where wells.size == well_count

// A reading counts if it's a number, and isn't excluded.
spec fn counted_reading(sheet: Plate, well: Int) -> F64? {
  if sheet.entries.get(well) is some(:included(:value(reading))) { reading } else { none }
}

spec fn counted_blanks(sheet: Plate) -> [F64] {
  range_list(0, well_count).filter_map(well => {
    if sheet.roles.get(well) is some(:blank) { counted_reading(sheet, well) } else { none }
  })
}

spec fn net_reading(sheet: Plate, well: Int) -> F64? {
  difference(try counted_reading(sheet, well), try mean(counted_blanks(sheet)))
}

spec fn counted_standards(sheet: Plate) -> [Point] {
  range_list(0, well_count).filter_map(well => {
    if sheet.roles.get(well) is some(:standard(concentration))
        and net_reading(sheet, well) is some(net) {
      Point { concentration, net }
    } else {
      none
    }
  })
}

spec fn is_status_of(
  status: Status,
  sheet: Plate,
  well: Well,
  curve_or_reason: Calibration,
) -> Bool {
  match (sheet.entries[well], sheet.roles[well]) {
    (:excluded(_, _), _) => status is :excluded
    (_, :unlabeled) => status is :unlabeled
    (:empty, _) => status is :no_reading
    (:included(:overflow), _) => status is :overflow
    (_, :blank) => status is :calibrates
    (_, :standard(_)) => if curve_or_reason is :fitted(_) {
      status is :calibrates
    } else {
      status is :no_curve
    }
    (_, :sample(sample)) => match (curve_or_reason, net_reading(sheet, well)) {
      (:fitted(curve), some(net)) => match curve.estimate(net) {
        :within(found) => identical(status, :measured(found * sample.dilution))
        :below => status is :below_range
        :above => status is :above_range
      }
      else => status is :no_curve
    }
  }
}

pub fn analyze(sheet: Plate) -> Analysis {
  // The blank is the mean of the blanks that count, and it's subtracted from every reading.
  claim identical(result.blank, mean(counted_blanks(sheet)))
  claim every well in 0..well_count {
    identical(result.wells[well].role, sheet.roles[well])
      and identical(result.wells[well].counted, counted_reading(sheet, well))
      and identical(result.wells[well].net, net_reading(sheet, well))
  }

  // The curve's ranges are those of the standards that count.
  claim identical(result.points, counted_standards(sheet))
  claim if result.calibration is :fitted(curve) { curve.spans(result.points) }

  // There's a curve whenever there's a blank and one can be fitted.
  claim (result.calibration is :fitted(_))
    == (result.blank is not none and calibration.fit(result.points, sheet.fit) returns _)

  // It's the chosen fit's curve.
  claim if result.calibration is :fitted(curve) {
    calibration.fit(result.points, sheet.fit) returns chosen and identical(curve, chosen)
  }

  claim every well in 0..well_count {
    is_status_of(result.wells[well].status, sheet, well, result.calibration)
  }

  from_signals(sheet.roles, signals_of(sheet), sheet.fit)
}

fn signals_of(sheet: Plate) -> List<Signal> { sheet.entries.map(signal_of) }

// With either kind of line, the analysis ends without a panic. With 4pl, that's only tested.
pub proof fn a_line_always_gives_results(sheet: Plate) {
  require sheet.fit is :line | :weighted_line

  claim analyze(sheet) returns _
}

// A sample that reads less than every standard's mean, or more, is labeled and has no
// concentration.
pub proof fn a_sample_outside_the_range_is_labeled(sheet: Plate, well: Well) {
  require sheet.roles[well] is :sample(_)

  claim if analyze(sheet) returns results
      and results.calibration is :fitted(curve)
      and net_reading(sheet, well) is some(net) {
    status = results.wells[well].status
    (if curve.nets.starts_after(net) {
      status == if curve.rises() { :below_range } else { :above_range }
    })
      and (if curve.nets.ends_before(net) {
        status == if curve.rises() { :above_range } else { :below_range }
      })
  }
}

// With no allowance for rounding, a sample that reads less than every standard well, or more, is
// labeled.
pub proof fn a_sample_beyond_every_standard_well_is_labeled(sheet: Plate, well: Well) {
  require sheet.roles[well] is :sample(_)

  claim if analyze(sheet) returns results
      and results.calibration is :fitted(_)
      and net_reading(sheet, well) is some(net) {
    if (every point in counted_standards(sheet) { net < point.net })
        or (every point in counted_standards(sheet) { net > point.net }) {
      results.wells[well].status is :below_range | :above_range
    }
  }
}

// No concentration is extrapolated: before its dilution, it lies between two standards that count.
pub proof fn a_concentration_lies_between_standards(sheet: Plate, well: Well) {
  claim if analyze(sheet) returns results
      and results.wells[well].status is :measured(concentration) {
    sheet.roles[well] is :sample(sample)
      and results.calibration is :fitted(curve)
      and net_reading(sheet, well) is some(net)
      and curve.estimate(net) is :within(found)
      and identical(concentration, found * sample.dilution)
      and any other in 0..well_count {
        counted_level(sheet, other) is some(level) and level <= found
      }
      and any other in 0..well_count {
        counted_level(sheet, other) is some(level) and level >= found
      }
  }

  prove every point in counted_standards(sheet) {
    any other in 0..well_count {
      counted_level(sheet, other) is some(level) and identical(level, point.concentration)
    }
  }
}

// With no curve, nothing is called used but a blank.
pub proof fn without_a_calibration_only_blanks_are_used(sheet: Plate, well: Well) {
  claim if analyze(sheet) returns results
      and results.calibration is :impossible(_)
      and status_text(results.wells[well].status) == "used" {
    sheet.roles[well] is :blank
  }
}

// The concentration of a standard that counts.
spec fn counted_level(sheet: Plate, well: Well) -> F64? {
  if sheet.roles[well] is :standard(level) and sheet.entries[well] is :included(:value(_)) {
    level
  } else {
    none
  }
}

// Whatever an excluded well read, and for whatever reason it's excluded, the results are the same.
pub proof fn excluded_readings_affect_nothing(a: Plate, b: Plate) {
  require identical(a.roles, b.roles), a.fit == b.fit
  require every well in 0..well_count {
    identical(a.entries[well], b.entries[well])
      or (a.entries[well] is :excluded(_, _) and b.entries[well] is :excluded(_, _))
  }

  claim if analyze(a) returns one { identical(analyze(b), one) }

  // The analysis sees readings only as signals, and an excluded well's signal has no reading.
  prove identical(signals_of(a), signals_of(b))
}

fn from_signals(roles: [Role], signals: [Signal], kind: Fit) -> Analysis {
  require roles.size == well_count, signals.size == well_count

  blank = mean(blanks_of(roles, signals))
  nets = signals.map(signal => net_of(signal, blank))
  points = points_of(roles, nets)
  curve_or_reason = calibrate(blank, points, kind)
  Analysis {
    blank,
    points,
    calibration: curve_or_reason,
    wells: well_results(roles, signals, nets, curve_or_reason),
  }
}

fn well_results(
  roles: [Role],
  signals: [Signal],
  nets: [F64?],
  curve_or_reason: Calibration,
) -> List<WellResult> {
  require roles.size == well_count, signals.size == well_count, nets.size == well_count

  claim never panics

  List.filled_by(well_count, well => WellResult {
    role: roles[well],
    counted: if signals[well] is :value(reading) { reading } else { none },
    net: nets[well],
    status: status_of(roles[well], signals[well], nets[well], curve_or_reason),
  })
}

fn blanks_of(roles: [Role], signals: [Signal]) -> List<F64> {
  require roles.size == well_count, signals.size == well_count

  claim identical(result, range_list(0, well_count).filter_map(well => {
    if roles.get(well) is some(:blank) and signals.get(well) is some(:value(reading)) {
      reading
    } else {
      none
    }
  }))

  var readings = List<F64>()
  for well, role in roles {
    if role is :blank and signals[well] is :value(reading) { readings.push(reading) }
  }

  readings
}

fn points_of(roles: [Role], nets: [F64?]) -> List<Point> {
  require roles.size == well_count, nets.size == well_count

  claim identical(result, range_list(0, well_count).filter_map(well => {
    if roles.get(well) is some(:standard(concentration)) and nets.get(well) is some(some(net)) {
      Point { concentration, net }
    } else {
      none
    }
  }))

  var points = List<Point>()
  for well, role in roles {
    if role is :standard(concentration) and nets[well] is some(net) {
      points.push(Point { concentration, net })
    }
  }

  points
}

fn net_of(signal: Signal, blank: F64?) -> F64? {
  if signal is :value(reading) { difference(reading, try blank) } else { none }
}

fn calibrate(blank: F64?, points: [Point], kind: Fit) -> Calibration {
  if blank is none { return :impossible(:no_blank) }
  :fitted(calibration.fit(points, kind) catch reason { return :impossible(reason) })
}

fn status_of(role: Role, signal: Signal, net: F64?, curve_or_reason: Calibration) -> Status {
  claim never panics

  // A well's concentration is one from within the standards' range, times its dilution.
  claim if result is :measured(concentration) {
    role is :sample(sample)
      and signal is :value(_)
      and curve_or_reason is :fitted(curve)
      and net is some(reading)
      and curve.estimate(reading) is :within(found)
      and identical(concentration, found * sample.dilution)
  }

  match signal {
    :excluded => return :excluded
    _ if role is :unlabeled => return :unlabeled
    :missing => return :no_reading
    :overflow => return :overflow
    :value(_) => {}
  }

  if role is :blank { return :calibrates }
  (:fitted(curve), some(reading)) = (curve_or_reason, net) else return :no_curve
  :sample(sample) = role else return :calibrates
  match curve.estimate(reading) {
    :within(found) => :measured(found * sample.dilution)
    :below => :below_range
    :above => :above_range
  }
}
