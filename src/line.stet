// The straight line through some observations, by weighted least squares.
import ./stats { difference }

// A line that explains less than this share of the readings' variance is flat, but for rounding.
const least_r_squared = 1e-9

pub data Observation { x: F64, y: F64, weight: F64 }

pub data Line { slope: F64, intercept: F64, r_squared: F64 }

// The intercept is free. Returns none if the line is flat, or if every x is the same.
pub fn fit(observations: [Observation]) -> Line? {
  claim never panics
  claim terminates

  mean_x = try weighted_mean(observations, it => it.x)
  mean_y = try weighted_mean(observations, it => it.y)
  xx = observations.sum(it => it.weight * (it.x - mean_x).powi(2))
  yy = observations.sum(it => it.weight * (it.y - mean_y).powi(2))
  xy = observations.sum(it => it.weight * (it.x - mean_x) * (it.y - mean_y))
  slope = xy / xx
  r_squared = slope * xy / yy
  if r_squared.is_nan() or r_squared < least_r_squared { return none }
  Line { slope, intercept: difference(mean_y, slope * mean_x), r_squared }
}

// Rounding can put the quotient just outside the values, as it can for a plain mean.
pub fn weighted_mean(observations: [Observation], value: fn(Observation) -> F64) -> F64? {
  values = observations.map(it => value(it))
  total = observations.sum(it => it.weight * value(it))
  (total / observations.sum(it => it.weight)).clamp(try values.min(), try values.max())
}

pub fn Line.y_at(self, x: F64) -> F64 { @intercept + @slope * x }

pub fn Line.x_at(self, y: F64) -> F64 { difference(y, @intercept) / @slope }

expect fit([1.0, 2.0].map(y => Observation { x: 3.0, y, weight: 1.0 })) is none
