fn line_through(pairs: [(F64, F64)]) -> Curve {
  fit(pairs.map(((concentration, net)) => Point { concentration, net }), :line)
}

fn is_about(estimate: Estimate, expected: F64) -> Bool {
  estimate is :within(found) and found.is_near(expected, 1e-9)
}

test "the fit matches one worked by hand" {
  line = line_through([(1.0, 2.0), (2.0, 4.0), (3.0, 5.0), (4.0, 4.0), (5.0, 5.0)]).line
  expect line.slope.is_near(0.6, 1e-12) and line.intercept.is_near(2.2, 1e-12)
  expect line.r_squared.is_near(0.6, 1e-12)
}

test "the ends of the range are inside it, and the next readings aren't" {
  line = line_through([(10.0, 0.1), (10.0, 0.2), (30.0, 0.45), (70.0, 1.05)])
  expect is_about(line.estimate(0.15), 10.0) and is_about(line.estimate(1.05), 70.0)
  expect line.estimate(0.1499) is :below and line.estimate(1.0501) is :above
}

test "on a falling line, a high reading is below the range" {
  line = line_through([(0.0, 2.0), (10.0, 1.0)])
  expect line.estimate(2.1) is :below and line.estimate(0.9) is :above
  expect is_about(line.estimate(1.25), 7.5)
}

test "where the line misses the standards, both of their ranges apply" {
  // The line is 0.5 + x, so it passes above the first standard and the last.
  line = line_through([(0.0, 0.0), (2.0, 3.5), (4.0, 4.0)])
  expect line.estimate(0.25) is :below and line.estimate(4.25) is :above
  expect is_about(line.estimate(0.5), 0.0) and is_about(line.estimate(4.0), 3.5)
}

test "there's no line without two standards that differ" {
  expect line_through([]) fails :too_few_standards
  expect line_through([(1.0, 0.1), (1.0, 0.2)]) fails :too_few_standards
  expect line_through([(1.0, 0.1), (2.0, 0.1), (2.0, 0.1), (2.0, 0.1)]) fails :flat
  expect line_through([(0.1, 0.1), (0.2, 0.7), (0.3, 0.1)]) fails :flat
}

test "weights go by the size of a standard's mean, and not by a well's own reading" {
  // The means are -1, -2 and -4, so the weights are as 16, 4 and 1, and the middle one has two.
  pairs = [(1.0, -1.0), (2.0, -1.0), (2.0, -3.0), (3.0, -4.0)]
  points = pairs.map(((concentration, net)) => Point { concentration, net })
  found = fit(points[..], :weighted_line).line
  expect found.slope.is_near(-1.2, 1e-12) and found.intercept.is_near(0.24, 1e-12)
}
