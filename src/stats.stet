// Summaries of a few numbers.

// Rounding can put a sum's quotient just outside the values, and then equal values would seem to
// have a spread.
pub fn mean(values: [F64]) -> F64? {
  claim (result is none) == values.is_empty()

  // It's the sum over the count, unless rounding has put that outside the values.
  spec quotient = values.sum() / F64(values.size)
  claim if result is some(center)
      and values.any(it => it <= quotient)
      and values.any(it => it >= quotient) {
    center == quotient
  }

  claim if result is some(center) and not center.is_nan() and values.all(it => not it.is_nan()) {
    values.any(it => it <= center) and values.any(it => it >= center)
  }

  (low, high) = (try values.min(), try values.max())
  (values.sum() / F64(values.size)).clamp(low, high)
}

pub fn median(values: [F64]) -> F64? {
  if values.is_empty() { return none }
  sorted = values.sorted_by(value => value)
  (sorted[(sorted.size - 1) / 2] + sorted[sorted.size / 2]) / 2.0
}

// The sample standard deviation, which one value doesn't have.
pub fn deviation(values: [F64]) -> F64? {
  if values.size < 2 { return none }
  center = try mean(values)
  (values.sum(value => difference(value, center).powi(2)) / F64(values.size - 1)).sqrt()
}

pub fn standard_error(values: [F64]) -> F64? { (try deviation(values)) / F64(values.size).sqrt() }

// Subtracts, and gives zero where the two differ only by rounding, so that 1e-17 is never shown.
pub fn difference(a: F64, b: F64) -> F64 {
  claim identical(result, a - b) or (result == 0.0 and (a - b).abs() <= 1e-13 * a.abs())

  if (a - b).abs() <= 1e-13 * a.abs() { 0.0 } else { a - b }
}

expect mean([]) is none and mean([0.1, 0.1, 0.1]) == 0.1 and mean([1.0, 2.0, 6.0]) == 3.0
expect median([]) is none and median([9.0, 1.0, 2.0]) == 2.0 and median([4.0, 1.0]) == 2.5
expect deviation([5.0]) is none and deviation([2.0, 4.0, 6.0]) == 2.0
expect standard_error([1.0, 1.0, 1.0, 5.0]) == 1.0
expect difference(0.1 + 0.2, 0.3) == 0.0 and difference(0.0, 1e-30) == -1e-30
