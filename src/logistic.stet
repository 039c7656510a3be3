// The four-parameter logistic curve, y = a + (d - a) × x^b / (c^b + x^b), by least squares.
//
// For any b and c, the curve is a straight line in the `progress` of x, which gives the best a and
// d outright. So only b and c are searched for.
import ./line { Observation }
import ./search { Trial }
import ./stats { difference }

const least_b = 0.2
const most_b = 5.0

// How many times c may be below the lowest x above 0, or above the highest.
const reach_of_c = 1000.0

// The scans' steps, in ln b and in ln c^b. The curve rises from 10% to 90% over 4.4 of the latter.
const b_step = 0.125
const c_step = 0.5

pub data Logistic { a: F64, b: F64, c: F64, d: F64, r_squared: F64 }

// Returns none if the best curve is flat.
pub fn fit(observations: [Observation]) -> Logistic? {
  levels = levels_of(observations)
  lowest = (try levels.first_where(it => it.x > 0.0)).x
  (least_c, most_c) = (lowest / reach_of_c, (try levels.last()).x * reach_of_c)
  ln_b = search.least(least_b.ln(), most_b.ln(), b_step, at => {
    best_ln_c(levels, at.exp(), least_c, most_c).cost
  }).at

  // The clamps only take back the rounding of a logarithm.
  b = ln_b.exp().clamp(least_b, most_b)
  c = best_ln_c(levels, b, least_c, most_c).at.exp().clamp(least_c, most_c)
  (start, middle) = (levels[0].x.pow(b), c.pow(b))
  straight = try line.fit(observations.map(it => {
    Observation { ..it, x: progress(it.x.pow(b), start, middle) }
  }))

  Logistic {
    a: difference(straight.intercept, straight.slope * start / middle),
    b,
    c,
    d: difference(straight.intercept, -straight.slope),
    r_squared: straight.r_squared,
  }
}

// One observation for each x, lowest first, which has the same best curve as its repeats have.
fn levels_of(observations: [Observation]) -> List<Observation> {
  var levels = List<Observation>()
  for observation in observations.sorted_by(it => it.x) {
    if levels.last() is some(latest) and latest.x == observation.x { continue }
    repeats = observations.filter(it => it.x == observation.x)
    y = line.weighted_mean(repeats, it => it.y) else panic("it's among its own repeats")
    levels.push(Observation { x: observation.x, y, weight: repeats.sum(it => it.weight) })
  }

  levels
}

// How far the curve has gone from the lowest x toward d, given x^b, that of the lowest x, and c^b.
// Measuring from a would lose most of the digits when c is far below every x.
fn progress(power: F64, start: F64, middle: F64) -> F64 { (power - start) / (power + middle) }

fn best_ln_c(levels: [Observation], b: F64, least_c: F64, most_c: F64) -> Trial {
  powers = levels.map(it => it.x.pow(b))
  var straightened = copy levels
  search.least(least_c.ln(), most_c.ln(), c_step / b, ln_c => {
    middle = (b * ln_c).exp()
    for at, power in powers { straightened[at].x = progress(power, powers[0], middle) }
    misfit(straightened)
  })
}

// The weighted sum of squares that the best line leaves. It's the search's inner loop, so it takes
// its sums in one pass, which loses few digits because the first x is 0.
fn misfit(levels: [Observation]) -> F64 {
  var total = 0.0, x = 0.0, y = 0.0, xx = 0.0, xy = 0.0
  for it in levels {
    (share, rise) = (it.weight * it.x, it.y - levels[0].y)
    total += it.weight
    (x, y, xx, xy) = (x + share, y + it.weight * rise, xx + share * it.x, xy + share * rise)
  }

  // Rounding can make the powers of different standards equal, and then the best line is flat.
  slope = if xx == 0.0 { 0.0 } else { (total * xy - x * y) / (total * xx - x * x) }
  intercept = levels[0].y + (y - slope * x) / total
  levels.sum(it => it.weight * (it.y - intercept - slope * it.x).powi(2))
}

// Either of a and d can be huge, so neither is subtracted from the other.
pub fn Logistic.y_at(self, x: F64) -> F64 {
  (power, middle) = (x.pow(@b), @c.pow(@b))
  @a * (middle / (power + middle)) + @d * (power / (power + middle))
}

// Only for a y that's between a and d.
pub fn Logistic.x_at(self, y: F64) -> F64 { @c * ((y - @a) / (@d - y)).pow(1.0 / @b) }
