// Subtracts the blanks, calibrates, and says what became of each well.
import ./calibration { Line, NoLine, Point }
import ./plate { Entry, Plate, Role }
import ./stats { difference, mean }
import ./well { well_count }

// All that the arithmetic is told about a well's entry, so it can't see an excluded reading.
type Signal = missing | excluded | overflow | value(F64)

fn signal_of(entry: Entry) -> Signal {
  match entry {
    :empty => :missing
    :excluded(_, _) => :excluded
    :included(:overflow) => :overflow
    :included(:value(number)) => :value(number)
  }
}

pub type Status =
  | unlabeled
  | no_reading
  | excluded
  | overflow
  | calibrates  // a blank or a standard that counts
  | no_line
  | below_range
  | above_range
  | measured(F64)  // the concentration in the specimen, before it was diluted

pub table status_text(status: Status) -> Str {
  :unlabeled                  => "unlabeled"
  :no_reading                 => "no reading"
  :excluded                   => "excluded"
  :overflow                   => "overflow"
  :calibrates or :measured(_) => "used"
  :no_line                    => "no calibration"
  :below_range                => "below range"
  :above_range                => "above range"
}

pub type Calibration = fitted(Line) | impossible(NoLine)

// `counted` is the reading, unless it's excluded or isn't a number.
pub data WellResult { role: Role, counted: F64?, net: F64?, status: Status }

pub data Analysis {
  blank: F64?,
  points: List<Point>,
  calibration: Calibration,
  wells: List<WellResult>,
} where wells.size == well_count

pub fn analyze(sheet: Plate) -> Analysis { from_signals(sheet.roles, signals_of(sheet)) }

fn signals_of(sheet: Plate) -> List<Signal> { sheet.entries.map(signal_of) }

// Whatever an excluded well read, and for whatever reason it's excluded, the results are the same.
pub proof fn excluded_readings_affect_nothing(a: Plate, b: Plate) {
  require identical(a.roles, b.roles)
  require every well in 0..well_count {
    identical(a.entries[well], b.entries[well])
      or (a.entries[well] is :excluded(_, _) and b.entries[well] is :excluded(_, _))
  }

  claim identical(analyze(a), analyze(b))

  // The analysis sees readings only as signals, and an excluded well's signal has no reading.
  prove identical(signals_of(a), signals_of(b))
}

fn from_signals(roles: [Role], signals: [Signal]) -> Analysis {
  require roles.size == well_count, signals.size == well_count

  blank = blank_of(roles, signals)
  nets = signals.map(signal => net_of(signal, blank))
  var points = List<Point>()
  for well, role in roles {
    if role is :standard(concentration) and nets[well] is some(net) {
      points.push(Point { concentration, net })
    }
  }

  fitted = calibrate(blank, points)
  wells = List.filled_by(well_count, well => WellResult {
    role: roles[well],
    counted: if signals[well] is :value(reading) { reading } else { none },
    net: nets[well],
    status: status_of(roles[well], signals[well], nets[well], fitted),
  })

  Analysis { blank, points, calibration: fitted, wells }
}

fn blank_of(roles: [Role], signals: [Signal]) -> F64? {
  var readings = List<F64>()
  for well, role in roles {
    if role is :blank and signals[well] is :value(reading) { readings.push(reading) }
  }

  mean(readings)
}

fn net_of(signal: Signal, blank: F64?) -> F64? {
  if signal is :value(reading) { difference(reading, try blank) } else { none }
}

fn calibrate(blank: F64?, points: [Point]) -> Calibration {
  if blank is none { return :impossible(:no_blank) }
  :fitted(calibration.fit(points) catch reason { return :impossible(reason) })
}

fn status_of(role: Role, signal: Signal, net: F64?, fitted: Calibration) -> Status {
  // A well's concentration is one from within the standards' range, times its dilution.
  claim if result is :measured(concentration) {
    role is :sample(sample)
      and signal is :value(_)
      and fitted is :fitted(line)
      and net is some(reading)
      and line.estimate(reading) is :within(found)
      and identical(concentration, found * sample.dilution)
  }

  match signal {
    :excluded => return :excluded
    _ if role is :unlabeled => return :unlabeled
    :missing => return :no_reading
    :overflow => return :overflow
    :value(_) => {}
  }

  :sample(sample) = role else return :calibrates
  (:fitted(line), some(reading)) = (fitted, net) else return :no_line
  match line.estimate(reading) {
    :within(found) => :measured(found * sample.dilution)
    :below => :below_range
    :above => :above_range
  }
}
