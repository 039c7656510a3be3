import random

fn on_curve(curve: Logistic, xs: [F64]) -> List<Observation> {
  xs.map(x => Observation { x, y: curve.y_at(x), weight: 1.0 })
}

test "a curve is found again from points on it, whichever way it runs and at any scale" {
  (a, d) = each((0.0, 2.0), (3.0, 0.5), (-1e20, 1e21))
  (b, unit) = (each(0.2, 0.7, 1.0, 3.3, 5.0), each(1e-25, 1.0, 1e25))
  curve = Logistic { a, b, c: 120.0 * unit, d, r_squared: 1.0 }
  xs = [900.0, each(0.0, 10.0), 300.0, 25.0, 100.0, 25.0].map(x => x * unit)
  found = fit(on_curve(curve, xs)) else panic("it isn't flat")
  expect (found.b / b).is_near(1.0, 1e-9) and (found.c / curve.c).is_near(1.0, 1e-9)
  expect ((found.a - a) / d).abs() < 1e-9 and (found.d / d).is_near(1.0, 1e-9)
  expect (found.x_at(curve.y_at(200.0 * unit)) / unit).is_near(200.0, 1e-9)
}

fn fit_to(shape: fn(F64) -> F64) -> Logistic {
  found = fit([1.0, 2.0, 4.0, 8.0, 16.0].map(x => Observation { x, y: shape(x), weight: 1.0 }))
  found else panic("it isn't flat")
}

test "where the best curve is beyond the limits, it stops at them" {
  expect fit_to(x => x).c.is_near(16_000.0, 1e-6)
  expect fit_to(x => 1.0 / x).c.is_near(0.001, 1e-6)
  expect fit_to(x => x.ln()).b.is_near(0.2, 1e-9)
  expect fit_to(x => if x < 3.0 { 0.0 } else { 1.0 }).b.is_near(5.0, 1e-9)
}

test "a curve whose c is far below the standards still reads them back" {
  found = fit_to(x => x.powi(-5))
  expect found.x_at(1.0 / 32.0).is_near(2.0, 1e-6) and found.y_at(1.0).is_near(1.0, 1e-6)
}

// The best R² on a fine grid of b and c, by the textbook's formula for the curve.
fn best_on_a_grid(observations: [Observation]) -> F64 {
  xs = observations.map(it => it.x).filter(x => x > 0.0).sorted_by(x => x)
  (low, high) = (xs[0] / 1000.0, xs[xs.size - 1] * 1000.0)
  var best = 0.0
  for i in 0..=40 {
    for j in 0..=150 {
      (b, c) = (0.2 * 25.0.pow(F64(i) / 40.0), low * (high / low).pow(F64(j) / 150.0))

      // That formula has no digits left when c is far below every x, so count from d there.
      shares = observations.map(it => Observation {
        ..it,
        x: (if c < xs[0] { c } else { it.x }).pow(b) / (c.pow(b) + it.x.pow(b)),
      })

      if line.fit(shares) is some(found) { best = max(best, found.r_squared) }
    }
  }

  best
}

test "no curve on a fine grid fits better, however noisy the readings are" (seed: u64) {
  var rng = random.new(seed)
  (b, c) = (0.3 + 4.0 * rng.float(), 10.0.pow(4.0 * rng.float() - 1.0))
  curve = Logistic { a: rng.float(), b, c, d: 3.0 * rng.float(), r_squared: 1.0 }
  (ratio, noise) = ([1.2, 2.0, 10.0][rng.below(3)], [0.001, 0.05, 0.5, 50.0][rng.below(4)])
  (has_zero, most_weight) = (rng.below(2) == 0, [1.0, 1e4][rng.below(2)])
  count = 5 + rng.below(4)
  observations = List.filled_by(count + rng.below(3), at => {
    x = if has_zero and at == 0 { 0.0 } else { ratio.powi(at % count) }
    y = curve.y_at(x) + noise * (rng.float() - 0.5)
    Observation { x, y, weight: most_weight.pow(rng.float()) }
  })

  found = fit(observations) else panic("it isn't flat")
  expect 0.2 <= found.b <= 5.0 and found.r_squared >= best_on_a_grid(observations) - 1e-12

  // Its R² is that of its own a, b, c and d.
  center = observations.sum(it => it.weight * it.y) / observations.sum(it => it.weight)
  left = observations.sum(it => it.weight * (it.y - found.y_at(it.x)).powi(2))
  whole = observations.sum(it => it.weight * (it.y - center).powi(2))
  expect (found.r_squared - (1.0 - left / whole)).abs() < 1e-9
}
