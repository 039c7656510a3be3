fn points_at(pairs: [(F64, F64)]) -> List<Point> {
  pairs.map(((concentration, net)) => Point { concentration, net })
}

fn line_through(pairs: [(F64, F64)]) -> Curve { fit(points_at(pairs), :line) }

fn is_about(estimate: Estimate, expected: F64) -> Bool {
  estimate is :within(found) and found.is_near(expected, 1e-9)
}

test "the fit matches one worked by hand" {
  curve = line_through([(1.0, 2.0), (2.0, 4.0), (3.0, 5.0), (4.0, 4.0), (5.0, 5.0)])
  :line(line) = curve.shape else panic("it isn't a line")
  expect line.slope.is_near(0.6, 1e-12) and line.intercept.is_near(2.2, 1e-12)
  expect line.r_squared.is_near(0.6, 1e-12)
}

test "the ends of the range are inside it, and the next readings aren't" {
  line = line_through([(10.0, 0.1), (10.0, 0.2), (30.0, 0.45), (70.0, 1.05)])
  expect is_about(line.estimate(0.15), 10.0) and is_about(line.estimate(1.05), 70.0)
  expect line.estimate(0.1499) is :below and line.estimate(1.0501) is :above
}

test "on a falling line, a high reading is below the range" {
  line = line_through([(0.0, 2.0), (10.0, 1.0)])
  expect line.estimate(2.1) is :below and line.estimate(0.9) is :above
  expect is_about(line.estimate(1.25), 7.5)
}

test "where the line misses the standards, both of their ranges apply" {
  // The line is 0.5 + x, so it passes above the first standard and the last.
  line = line_through([(0.0, 0.0), (2.0, 3.5), (4.0, 4.0)])
  expect line.estimate(0.25) is :below and line.estimate(4.25) is :above
  expect is_about(line.estimate(0.5), 0.0) and is_about(line.estimate(4.0), 3.5)
}

test "there's no line without two standards that differ" {
  expect line_through([]) fails :too_few_standards
  expect line_through([(1.0, 0.1), (1.0, 0.2)]) fails :too_few_standards
  expect line_through([(1.0, 0.1), (2.0, 0.1), (2.0, 0.1), (2.0, 0.1)]) fails :flat
  expect line_through([(0.1, 0.1), (0.2, 0.7), (0.3, 0.1)]) fails :flat
}

test "weights go by the size of a standard's mean, and not by a well's own reading" {
  // The means are -1, -2 and -4, so the weights are as 16, 4 and 1, and the middle one has two.
  pairs = [(1.0, -1.0), (2.0, -1.0), (2.0, -3.0), (3.0, -4.0)]
  :line(found) = fit(points_at(pairs), :weighted_line).shape else panic("it isn't a line")
  expect found.slope.is_near(-1.2, 1e-12) and found.intercept.is_near(0.24, 1e-12)
}

test "4pl needs five different standards, whose readings aren't flat" {
  kind = each(Fit.logistic, Fit.weighted_logistic)
  four = points_at([(0.0, 0.1), (-0.0, 0.1), (1.0, 0.2), (2.0, 0.4), (3.0, 0.5), (3.0, 0.6)])
  expect fit(four, kind) fails :too_few_for_4pl
  expect fit([], kind) fails :too_few_for_4pl
  expect fit(four + points_at([(4.0, 0.7)]), kind) succeeds

  level = points_at([(1.0, 0.15), (2.0, 0.15), (3.0, 0.15), (4.0, 0.15)])
  expect fit(level + points_at([(5.0, 0.15)]), kind) fails :flat

  // The mean of these two differs from 0.15 only by rounding.
  expect fit(level + points_at([(5.0, 0.1), (5.0, 0.2)]), kind) fails :flat
}

test "on an exact 4pl curve, each standard's reading gives its concentration, even at the ends" {
  (a, d, b) = each((0.0, 2.0, 1.0), (2.0, 0.0, 1.0), (0.1, 3.0, 0.5), (3.0, 0.1, 2.0))
  levels = [each(0.0, 5.0), 25.0, 100.0, 300.0, 900.0]
  points =
    levels.map(x => Point { concentration: x, net: a + (d - a) / (1.0 + (100.0 / x).pow(b)) })
  curve = fit(points, each(Fit.logistic, Fit.weighted_logistic))
  for point in points {
    expect is_about(curve.estimate(point.net), point.concentration)
  }
}

test "a reading in range that the curve never reaches is labeled by the end that it's beyond" {
  sign = each(1.0, -1.0)
  pairs = [(0.0, 0.2), (1.0, 0.0), (3.0, 0.2), (10.0, 1.0), (30.0, 1.8), (100.0, 2.0), (300.0, 1.8)]
  curve = fit(points_at(pairs.map(((x, y)) => (x, sign * y))), :logistic)
  expect curve.solve(sign * 0.05) is :before_start and curve.estimate(sign * 0.05) is :below
  expect curve.solve(sign * 1.95) is :past_end and curve.estimate(sign * 1.95) is :above
}
