// The straight line through some observations, by least squares.
import ./stats { difference, mean }

// A line that explains less than this share of the readings' variance is flat, but for rounding.
const least_r_squared = 1e-9

pub data Observation { x: F64, y: F64 }

pub data Line { slope: F64, intercept: F64, r_squared: F64 }

// The intercept is free. Returns none if the line is flat.
pub fn fit(observations: [Observation]) -> Line? {
  mean_x = try mean(observations.map(it => it.x))
  mean_y = try mean(observations.map(it => it.y))
  xx = observations.sum(it => (it.x - mean_x).powi(2))
  yy = observations.sum(it => (it.y - mean_y).powi(2))
  xy = observations.sum(it => (it.x - mean_x) * (it.y - mean_y))
  slope = xy / xx
  r_squared = slope * xy / yy
  if r_squared < least_r_squared { return none }
  Line { slope, intercept: difference(mean_y, slope * mean_x), r_squared }
}

pub fn Line.y_at(self, x: F64) -> F64 { @intercept + @slope * x }

pub fn Line.x_at(self, y: F64) -> F64 { difference(y, @intercept) / @slope }
