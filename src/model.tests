// A plain model of the figure data, written from SPEC.md and NOTES.md. It calls none of the
// program's code. With the fit `line` it decides everything in whole numbers, so ties are exact.

// Readings are in thousandths.
pub type Raw = missing | overflow | value(Int)

pub type Label = none_yet | blank | standard(Int) | sample(group: Text, specimen: Text, fold: Int)

pub data ModelWell { name: Text, label: Label, raw: Raw, reason: Text? }

// The model doesn't search, so it's told 4pl's A, B, C and D. logistic.tests checks that those are
// the best.
pub data Options { unit: Text, tolerance: Int, fit: Text, limit: Int, abcd: [F64; 4]? }

// A cell of the figure data. A number may be rounded there.
pub type Cell = word(Text) | number(F64)

pub type Row = List<Cell>

data Fraction { top: Int, bottom: Int } where bottom > 0

fn Fraction.float(self) -> F64 { F64(@top) / F64(@bottom) }

fn Fraction.is_below(self, other: Fraction) -> Bool { @top * other.bottom < other.top * @bottom }

fn whole(number: Int) -> Fraction { Fraction { top: number, bottom: 1 } }

fn average(values: [Int]) -> Fraction { Fraction { top: values.sum(), bottom: values.size } }

fn ModelWell.counted(self) -> Int? {
  if @reason is none and @raw is :value(reading) { reading } else { none }
}

fn plain(name: Str) -> Text { name.lower_ascii().replace(" ", "") }

// Repeats have the same contents.
fn ModelWell.contents(self) -> Label {
  :sample(group, specimen, fold) = @label else return @label
  :sample(plain(group), plain(specimen), fold)
}

fn readings_of(wells: [ModelWell], contents: Label) -> List<Int> {
  wells.filter(well => well.contents() == contents).filter_map(well => well.counted())
}

// The textbook sums, over concentrations x and raw readings y. The last three are multiplied by n.
data Sums { n: Int, x: Int, y: Int, xx: Int, xy: Int, yy: Int }

// The last two are of net readings, and not in thousandths.
type Formula = line(Sums) | weighted_line(slope: F64, intercept: F64) | four_pl([F64; 4])

data Fit {
  formula: Formula,
  blank: F64,
  weakest: Int,
  strongest: Int,
  dimmest: Fraction,
  brightest: Fraction,
}

fn points_of(wells: [ModelWell]) -> List<(Int, Int)> {
  wells.filter_map(well => if well.label is :standard(x) { (x, try well.counted()) } else { none })
}

fn sums_of(wells: [ModelWell]) -> Sums {
  points = points_of(wells)
  (n, x, y) = (points.size, points.sum(it => it.0), points.sum(it => it.1))
  Sums {
    n,
    x,
    y,
    xx: n * points.sum(it => it.0 * it.0) - x * x,
    xy: n * points.sum(it => it.0 * it.1) - x * y,
    yy: n * points.sum(it => it.1 * it.1) - y * y,
  }
}

data Weighed { x: F64, net: F64, weight: F64 }

fn weighed(wells: [ModelWell], blank: F64, options: Options) -> List<Weighed> {
  points = points_of(wells)
  sizes =
    points.map(it => (average(readings_of(wells, :standard(it.0))).float() / 1000.0 - blank).abs())
  List.filled_by(points.size, at => {
    m = max(sizes[at], (sizes.max() else panic("there's a point")) / 100.0)
    weight = if options.fit.starts_with("weighted") { 1.0 / (m * m) } else { 1.0 }
    Weighed { x: F64(points[at].0), net: F64(points[at].1) / 1000.0 - blank, weight }
  })
}

fn r_squared(points: [Weighed], curve: fn(F64) -> F64) -> F64 {
  center = points.sum(it => it.weight * it.net) / points.sum(it => it.weight)
  1.0
    - points.sum(it => it.weight * (it.net - curve(it.x)).powi(2)) / points.sum(
      it => it.weight * (it.net - center).powi(2)
    )
}

fn weighted_line(points: [Weighed]) -> Formula? {
  slope = points.sum(p => points.sum(q => p.weight * q.weight * (p.x - q.x) * (p.net - q.net)))
    / points.sum(p => points.sum(q => p.weight * q.weight * (p.x - q.x) * (p.x - q.x)))
  intercept = points.sum(it => it.weight * (it.net - slope * it.x)) / points.sum(it => it.weight)
  if r_squared(points, x => intercept + slope * x) < 1e-9 { return none }
  :weighted_line(slope, intercept)
}

fn has_too_few(wells: [ModelWell], options: Options) -> Bool {
  Set.of(points_of(wells).map(it => it.0)).size < if options.fit.ends_with("4pl") { 5 } else { 2 }
}

fn fit_of(wells: [ModelWell], blank: F64, options: Options) -> Fit? {
  if has_too_few(wells, options) { return none }
  levels = points_of(wells).map(it => it.0).sorted()
  means = levels.map(it => average(readings_of(wells, :standard(it)))).sorted_by(it => it.float())
  last = levels.size - 1
  if not means[0].is_below(means[last]) { return none }
  formula: Formula = match options.fit {
    "line" if sums_of(wells).xy == 0 => return none
    "line" => :line(sums_of(wells))
    "weighted line" => try weighted_line(weighed(wells, blank, options))
    else => :four_pl(options.abcd else panic("the program found no curve"))
  }

  Fit {
    formula,
    blank,
    weakest: levels[0],
    strongest: levels[last],
    dimmest: means[0],
    brightest: means[last],
  }
}

fn Fit.rises(self) -> Bool {
  match @formula {
    :line(sums) => sums.xy > 0
    :weighted_line(slope, _) => slope > 0.0
    :four_pl([a, _, _, d]) => d > a
  }
}

// A concentration. One that 4pl never reaches is infinite, on the side of the end that it's beyond.
type Amount = exact(Fraction) | inexact(F64)

fn Amount.float(self) -> F64 {
  match self {
    :exact(amount) => amount.float()
    :inexact(amount) => amount
  }
}

// An inexact amount may miss the mark by a billionth of `scale`.
fn Amount.is_under(self, mark: Fraction, scale: Int) -> Bool {
  if self is :exact(amount) {
    amount.is_below(mark)
  } else {
    @float() < mark.float() - F64(scale) * 1e-9
  }
}

fn Amount.is_over(self, mark: Fraction, scale: Int) -> Bool {
  if self is :exact(amount) {
    mark.is_below(amount)
  } else {
    @float() > mark.float() + F64(scale) * 1e-9
  }
}

fn Fit.read_off(self, reading: Fraction) -> Amount {
  net = reading.float() / 1000.0 - @blank
  near = (@brightest.float() - @dimmest.float()) / 1000.0 * 1e-12
  match @formula {
    :line(sums) => {
      gap = reading.top * sums.n - reading.bottom * sums.y
      :exact(Fraction {
        top: (gap * sums.xx + reading.bottom * sums.x * sums.xy) * sums.xy.sign(),
        bottom: reading.bottom * sums.n * sums.xy.abs(),
      })
    }
    :weighted_line(_, intercept) if (net - intercept).abs() <= near => :inexact(0.0)
    :weighted_line(slope, intercept) => :inexact((net - intercept) / slope)
    :four_pl([a, b, c, d]) => :inexact(
      if (net - a).abs() <= near {
        0.0
      } else if (net - d).abs() <= near or (net > d) == @rises() {
        F64.infinity()
      } else if (net < a) == @rises() {
        -F64.infinity()
      } else {
        c * ((a - net) / (net - d)).pow(1.0 / b)
      }
    )
  }
}

fn read_back(level: Int, wells: [ModelWell], fit: Fit?) -> Amount? {
  readings = readings_of(wells, :standard(level))
  if level == 0 or readings.is_empty() { return none }
  (try fit).read_off(average(readings))
}

fn verdict(level: Int, wells: [ModelWell], fit: Fit?, limit: Int) -> Text {
  found = read_back(level, wells, fit) else return ""
  least = Fraction { top: level * (100 - limit), bottom: 100 }
  most = Fraction { top: level * (100 + limit), bottom: 100 }
  if found.is_under(least, level) or found.is_over(most, level) { "poor" } else { "ok" }
}

data Outcome {
  well: ModelWell,
  status: Text,
  concentration: F64? = none,
  is_doubtful: Bool = false,
}

// `verdicts` has each standard that counts, lowest first.
fn is_doubtful(found: Amount, verdicts: [(Int, Text)]) -> Bool {
  under = verdicts.last_where(it => not found.is_under(whole(it.0), it.0))
  over = verdicts.first_where(it => not found.is_over(whole(it.0), it.0))
  under?.1 == "poor" or over?.1 == "poor"
}

fn outcome_of(well: ModelWell, fit: Fit?, verdicts: [(Int, Text)]) -> Outcome {
  if well.reason is not none { return Outcome { well, status: "excluded" } }
  if well.label is :none_yet { return Outcome { well, status: "unlabeled" } }
  if well.raw is :overflow { return Outcome { well, status: "overflow" } }
  :value(reading) = well.raw else return Outcome { well, status: "no reading" }
  if well.label is :blank { return Outcome { well, status: "used" } }
  curve = fit else return Outcome { well, status: "no calibration" }
  :sample(_, _, fold) = well.label else return Outcome { well, status: "used" }
  found = curve.read_off(whole(reading))
  (below, above) = ("below range", "above range")
  (if_dim, if_bright) = if curve.rises() { (below, above) } else { (above, below) }
  if whole(reading).is_below(curve.dimmest) { return Outcome { well, status: if_dim } }
  if curve.brightest.is_below(whole(reading)) { return Outcome { well, status: if_bright } }
  width = curve.strongest - curve.weakest
  if found.is_under(whole(curve.weakest), width) { return Outcome { well, status: below } }
  if found.is_over(whole(curve.strongest), width) { return Outcome { well, status: above } }
  Outcome {
    well,
    status: "used",
    concentration: found.float() * F64(fold),
    is_doubtful: is_doubtful(found, verdicts),
  }
}

// Whether `gap` is more than some percent of the distance between two readings.
fn exceeds(gap: Fraction, percent: Int, a: Fraction, b: Fraction) -> Bool {
  distance = (a.top * b.bottom - b.top * a.bottom).abs()
  Fraction { top: distance * percent, bottom: a.bottom * b.bottom * 100 }.is_below(gap)
}

fn disagrees(well: ModelWell, wells: [ModelWell], fit: Fit?, tolerance: Int) -> Bool {
  reading = well.counted() else return false
  if well.label is :none_yet { return false }
  repeats = readings_of(wells, well.contents()).sorted()
  median = average([repeats[(repeats.size - 1) / 2], repeats[repeats.size / 2]])
  gap = Fraction { top: (2 * reading - median.top).abs(), bottom: 2 }
  curve = fit else return exceeds(gap, tolerance, median, whole(0))
  blank = average(readings_of(wells, :blank))
  exceeds(gap, tolerance, median, blank)
    and exceeds(gap, 1, curve.dimmest, blank)
    and exceeds(gap, 1, curve.brightest, blank)
}

fn words(texts: [Text]) -> Row { texts.map(text => Cell.word(text)) }

fn optional(value: F64?) -> Cell {
  if value is some(x) { :number(x) } else { :word("") }
}

fn mean_of(values: [F64]) -> F64? {
  if values.is_empty() { none } else { values.sum() / F64(values.size) }
}

fn deviation_of(values: [F64]) -> F64? {
  if values.size < 2 { return none }
  squares = values.sum(a => values.sum(b => (a - b) * (a - b)))
  (squares / F64(2 * values.size * (values.size - 1))).sqrt()
}

fn label_cells(label: Label) -> Row {
  match label {
    :none_yet => words(["unlabeled", "", "", "", ""])
    :blank => words(["blank", "", "", "", ""])
    :standard(level) => words(["standard", "{level}", "", "", ""])
    :sample(group, specimen, fold) => words(["sample", "", group, specimen, "{fold}"])
  }
}

fn reading_text(raw: Raw) -> Text {
  match raw {
    :missing => ""
    :overflow => "overflow"
    :value(reading) => "{F64(reading) / 1000.0}"
  }
}

fn tally_cells(outcomes: [Outcome]) -> Row {
  kinds: List<List<Text>> = [
    ["used"],
    ["excluded"],
    ["below range", "above range", "overflow"],
    ["no reading", "no calibration"],
  ]
  kinds.map(kind => Cell.word("{outcomes.count(it => kind.has(it.status))}"))
    + words(["{outcomes.count(it => it.is_doubtful)}"])
}

fn Outcome.names(self) -> (Text, Text) {
  :sample(group, specimen, _) = @well.label else panic("it isn't a sample")
  (group, specimen)
}

// Splits them by a name, in the order of the first well that has each.
fn split_by(outcomes: [Outcome], name: fn(Outcome) -> Text) -> List<List<Outcome>> {
  var seen = List<Text>()
  for outcome in outcomes { seen.push_unique(plain(name(outcome))) }
  seen.map(key => outcomes.filter(it => plain(name(it)) == key))
}

fn concentrations_of(outcomes: [Outcome]) -> List<F64> {
  outcomes.filter_map(it => it.concentration)
}

fn group_row(members: [Outcome], unit: Str) -> Row {
  specimens = split_by(members, it => it.names().1)
  values = specimens.filter_map(repeats => mean_of(concentrations_of(repeats)))
  deviation = deviation_of(values)
  words([members[0].names().0, "{values.size}"])
    + [mean_of(values), deviation, deviation.map(it => it / F64(values.size).sqrt())].map(optional)
    + words([unit, "{specimens.size - values.size}"])
    + tally_cells(members)
}

fn specimen_rows(members: [Outcome]) -> List<Row> {
  split_by(members, it => it.names().1).map(repeats => {
    values = concentrations_of(repeats)
    words([members[0].names().0, repeats[0].names().1])
      + [mean_of(values), deviation_of(values)].map(optional)
      + words([repeats.map(it => it.well.name).join(" ")])
      + tally_cells(repeats)
  })
}

fn numbers_row(title: Str, values: [F64?]) -> Row { words([title]) + values.map(optional) }

fn curve_rows(wells: [ModelWell], blank: F64?, fit: Fit?, options: Options) -> List<Row> {
  background = blank else return [words(["No line", "no blank has a reading that counts"])]
  if has_too_few(wells, options) {
    count = if options.fit.ends_with("4pl") { "five" } else { "two" }
    return [words(["No line", "it needs readings for {count} different standards"])]
  }

  curve =
    fit else return [words(["No line", "the standards' readings don't change with concentration"])]

  points = weighed(wells, background, options)
  ends: List<F64?> = [curve.dimmest, curve.brightest].map(it => it.float() / 1000.0 - background)
  numbers: List<(Text, F64)> = match curve.formula {
    :line(sums) => {
      slope = F64(sums.xy) / F64(sums.xx) / 1000.0
      [
        ("Slope", slope),
        ("Intercept", (F64(sums.y) / 1000.0 - slope * F64(sums.x)) / F64(sums.n) - background),
        ("R squared", F64(sums.xy).powi(2) / F64(sums.xx) / F64(sums.yy)),
      ]
    }
    :weighted_line(slope, intercept) => [
      ("Slope", slope),
      ("Intercept", intercept),
      ("R squared", r_squared(points, x => intercept + slope * x)),
    ]
    :four_pl([a, b, c, d]) => [
      ("A", a),
      ("B", b),
      ("C", c),
      ("D", d),
      ("R squared", r_squared(points, x => (a * c.pow(b) + d * x.pow(b)) / (c.pow(b) + x.pow(b)))),
    ]
  }

  numbers.map(it => numbers_row(it.0, [it.1])) + [
    words(["Standards from and to", "{curve.weakest}", "{curve.strongest}"]),
    numbers_row("Net readings from and to", ends),
  ]
}

fn standard_rows(outcomes: [Outcome], blank: F64?, fit: Fit?, limit: Int) -> List<Row> {
  wells = outcomes.map(it => it.well)
  levels = wells.filter_map(well => if well.label is :standard(level) { level } else { none })
  Set.of(levels).keys().sorted().map(level => {
    own = outcomes.filter(it => it.well.label == :standard(level))
    center = mean_of(readings_of(wells, :standard(level)).map(it => F64(it) / 1000.0))
    net = if center is some(y) { blank.map(b => y - b) } else { none }
    amount = read_back(level, wells, fit).map(it => it.float())
    found = if amount is some(x) and x.is_finite() { amount } else { none }
    words(["{level}"])
      + tally_cells(own)[..2]
      + [net, found, found.map(it => it * 100.0 / F64(level))].map(optional)
      + words([verdict(level, wells, fit, limit)])
  })
}

// Each section's title and rows, without its headings.
pub fn sections(wells: [ModelWell], options: Options) -> List<(Text, List<Row>)> {
  Options { unit, tolerance, limit, .. } = options
  blank = mean_of(readings_of(wells, :blank).map(it => F64(it) / 1000.0))
  fit = if blank is some(background) { fit_of(wells, background, options) } else { none }
  levels = points_of(wells).map(it => it.0).sorted()
  verdicts = levels.map(level => (level, verdict(level, wells, fit, limit)))
  outcomes = wells.map(well => outcome_of(well, fit, verdicts))
  groups = split_by(outcomes.filter(it => it.well.label is :sample(_, _, _)), it => it.names().0)
  exclusions = wells.filter_map(well => {
    words([well.name, reading_text(well.raw), try well.reason]) + label_cells(well.label)
  })

  used = outcomes.count(it => it.well.label is :standard(_) and it.status == "used")
  settings: List<Row> = [
    numbers_row("Blank mean", [blank]),
    words(["Standard wells used", "{used}"]),
    words(["Repeat tolerance (%)", "{tolerance}"]),
    words(["Fit", options.fit]),
    words(["Recovery limit (%)", "{limit}"]),
  ]
  listed = outcomes.filter(it => it.well.label is not :none_yet or it.well.raw is not :missing)
  well_rows = listed.map(it => {
    net = if it.well.counted() is some(y) { blank.map(b => F64(y) / 1000.0 - b) } else { none }
    words([it.well.name, reading_text(it.well.raw)])
      + [net, it.concentration].map(optional)
      + words([it.status, if disagrees(it.well, wells, fit, tolerance) { "yes" } else { "" }])
      + label_cells(it.well.label)
      + words([if it.is_doubtful { "yes" } else { "" }])
  })

  [
    ("Groups", groups.map(members => group_row(members, unit))),
    ("Exclusions", if exclusions.is_empty() { [words(["none"])] } else { exclusions }),
    ("Specimens", groups.flat_map(specimen_rows)),
    ("Calibration", settings + curve_rows(wells, blank, fit, options)),
    ("Standards", standard_rows(outcomes, blank, fit, limit)),
    ("Wells", well_rows),
  ]
}
