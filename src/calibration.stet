// The curve through the standards, and reading a concentration off it.
import ./line { Line, Observation }
import ./logistic { Logistic }
import ./plate { Concentration, Fit }
import ./stats { difference, mean }

// One standard well. A net reading is one with the blanks' mean subtracted.
pub data Point { concentration: Concentration, net: F64 }

// A number that misses an end of a range by this share of its width has only been rounded.
const rounding = 1e-9

// At best, 4pl's A and D are known to this share of the range of readings. A reading that's nearer
// is at them, which also keeps its concentration from overflowing.
const search_rounding = 1e-12

pub data Range { low: F64, high: F64 } where low < high

// Whether x misses an end of the range by more than a billionth of the range's width.
pub spec fn Range.starts_after(self, x: F64) -> Bool { x < @low - (@high - @low) * 1e-9 }

pub spec fn Range.ends_before(self, x: F64) -> Bool { x > @high + (@high - @low) * 1e-9 }

fn Range.of_values(values: [F64]) -> Range? {
  claim if result is some(range) { values.has(range.low) and values.has(range.high) }
  claim if result is some(range) {
    every value in values { range.low <= value <= range.high }
  }

  (low, high) = (try values.min(), try values.max())
  if low < high { Range { low, high } } else { none }
}

pub fn Range.covers(self, x: F64) -> Bool {
  claim if @low <= x <= @high { result }
  claim if @starts_after(x) or @ends_before(x) { not result }

  allowance = (@high - @low) * rounding
  @low - allowance <= x <= @high + allowance
}

pub type Shape = line(Line) | logistic(Logistic)

pub type Curve {
  pub readonly shape: Shape,
  pub readonly concentrations: Range,
  // From the lowest to the highest mean of a standard's repeats.
  pub readonly nets: Range,
  // From the lowest to the highest reading of a standard well.
  pub readonly well_nets: Range,
}

pub table NoCurve   | message: Str {
  no_blank          | "no blank has a reading that counts"
  too_few_standards | "it needs readings for two different standards"
  too_few_for_4pl   | "it needs readings for five different standards"
  flat              | "the standards' readings don't change with concentration"
}

// The mean net reading of a standard's repeats.
pub spec fn level_mean(points: [Point], concentration: F64) -> F64? {
  mean(points.filter_map(it => if it.concentration == concentration { it.net } else { none }))
}

// The curve's ranges take in every standard, and end at standards.
pub spec fn Curve.spans(self, points: [Point]) -> Bool {
  (every point in points {
    @concentrations.low <= point.concentration <= @concentrations.high
      and level_mean(points, point.concentration) is some(level)
      and @nets.low <= level <= @nets.high
  })
    and (any point in points { point.concentration == @concentrations.low })
    and (any point in points { point.concentration == @concentrations.high })
    and (any point in points { level_mean(points, point.concentration) == @nets.low })
    and (any point in points { level_mean(points, point.concentration) == @nets.high })
    and (any point in points { point.net == @well_nets.low })
    and (any point in points { point.net == @well_nets.high })
    and @well_nets.low <= @nets.low
    and @nets.high <= @well_nets.high
}

// Fits by least squares, with a point for each well.
pub fn fit(points: [Point], kind: Fit) -> Curve {
  // It never falls back on another shape.
  claim if succeeds { (result.shape is :logistic(_)) == kind.is_logistic }
  claim if succeeds { result.spans(points) }

  xs = points.map(point => point.concentration)
  if kind.is_logistic and count_different(xs) < 5 { fail NoCurve.too_few_for_4pl }
  concentrations = Range.of_values(xs) else fail NoCurve.too_few_standards
  means = level_means(points)
  nets = Range.of_values(means) else fail NoCurve.flat
  ys = points.map(point => point.net)
  well_nets = Range.of_values(ys) else fail NoCurve.flat
  prove any point in points { level_mean(points, point.concentration) == nets.low }
  prove any point in points { level_mean(points, point.concentration) == nets.high }
  prove well_nets.low <= nets.low and nets.high <= well_nets.high
  observations = observations_of(points, means, nets, kind)
  shape: Shape = if kind.is_logistic {
    :logistic(logistic.fit(observations) else fail NoCurve.flat)
  } else {
    :line(line.fit(observations) else fail NoCurve.flat)
  }

  Curve { shape, concentrations, nets, well_nets }
}

fn count_different(values: [F64]) -> Size {
  var sorted = values.sorted_by(value => value)
  sorted.dedup()
  sorted.size
}

fn observations_of(points: [Point], means: [F64], nets: Range, kind: Fit) -> List<Observation> {
  require means.size == points.size

  claim never panics

  List.filled_by(points.size, at => Observation {
    x: points[at].concentration,
    y: points[at].net,
    weight: if kind.is_weighted { weight_of(means[at], nets) } else { 1.0 },
  })
}

// It's 1/m², scaled so that the strongest standard's weight is 1, which changes no fit.
fn weight_of(mean_net: F64, nets: Range) -> F64 {
  largest = max(nets.low.abs(), nets.high.abs())
  (largest / max(mean_net.abs(), 0.01 * largest)).powi(2)
}

fn level_means(points: [Point]) -> List<F64> {
  claim never panics
  claim result.size == points.size

  points.map(level => average(points.filter_map(point => {
    if point.concentration == level.concentration { point.net } else { none }
  })))
}

fn average(values: [F64]) -> F64 { mean(values) else panic("there's at least one standard") }

// `below` and `above` are about concentration, so on a falling curve a high reading is below.
pub type Estimate = within(F64) | below | above

pub fn Curve.net_at(self, concentration: F64) -> F64 {
  match @shape {
    :line(straight) => straight.y_at(concentration)
    :logistic(bent) => bent.y_at(concentration)
  }
}

pub fn Curve.rises(self) -> Bool {
  claim if @shape is :line(straight) { result == (straight.slope > 0.0) }
  claim if @shape is :logistic(bent) { result == (bent.a < bent.d) }

  match @shape {
    :line(straight) => straight.slope > 0.0
    :logistic(bent) => bent.d > bent.a
  }
}

pub fn Curve.r_squared(self) -> F64 {
  match @shape {
    :line(straight) => straight.r_squared
    :logistic(bent) => bent.r_squared
  }
}

// Where the curve gives a reading, whatever the standards' range. 4pl starts at A, and never gets
// as far as D.
pub type Solution = at(F64) | before_start | past_end

pub fn Curve.solve(self, net: F64) -> Solution {
  claim if @shape is :line(straight) {
    identical(result, :at(difference(net, straight.intercept) / straight.slope))
  }

  match @shape {
    :line(straight) => :at(straight.x_at(net))
    :logistic(bent) => {
      allowance = (@nets.high - @nets.low) * search_rounding
      direction = if @rises() { 1.0 } else { -1.0 }
      (from_a, to_d) = ((net - bent.a) * direction, (bent.d - net) * direction)
      if from_a < -allowance { return :before_start }
      if to_d <= allowance { return :past_end }
      :at(if from_a <= allowance { 0.0 } else { bent.x_at(net) })
    }
  }
}

// Rounding can put a reading just outside a mean that it equals, but not outside all of its wells.
fn Curve.covers(self, net: F64) -> Bool {
  @nets.covers(net) and @well_nets.low <= net <= @well_nets.high
}

pub fn Curve.estimate(self, net: F64) -> Estimate {
  // A reading outside the standards' readings gets no concentration.
  claim if not @nets.covers(net) or net < @well_nets.low or net > @well_nets.high {
    result is :below | :above
  }

  // However badly the curve fits, no concentration lies beyond the standards.
  claim if result is :within(found) { @concentrations.low <= found <= @concentrations.high }

  // Any other reading gets the curve's concentration.
  spec solution = @solve(net)
  claim if @nets.covers(net)
      and @well_nets.low <= net <= @well_nets.high
      and solution is :at(on_curve)
      and @concentrations.low <= on_curve <= @concentrations.high {
    result is :within(found) and found == on_curve
  }

  // The label says which end was missed, by concentration.
  claim if @nets.starts_after(net) {
    if @rises() { result is :below } else { result is :above }
  }

  claim if @nets.ends_before(net) {
    if @rises() { result is :above } else { result is :below }
  }

  claim if @nets.low <= net <= @nets.high and @well_nets.low <= net <= @well_nets.high {
    match solution {
      :before_start => result is :below
      :past_end => result is :above
      :at(on_curve) => (if @concentrations.starts_after(on_curve) { result is :below })
        and (if @concentrations.ends_before(on_curve) { result is :above })
    }
  }

  if not @covers(net) {
    return if (net > @nets.high) == @rises() { :above } else { :below }
  }

  concentration = match @solve(net) {
    :at(found) => found
    :before_start => return :below
    :past_end => return :above
  }

  if not @concentrations.covers(concentration) {
    return if concentration > @concentrations.high { :above } else { :below }
  }

  // This only takes back the rounding that `covers` allows.
  :within(concentration.clamp(@concentrations.low, @concentrations.high))
}
