fn point(x: F64, residual: F64) -> Point { Point { x, residual } }

test "interpolation is exact where x is a quadratic in the residual" {
  // x = 5 + 2r + r^2 / 4, at any scale of the residuals.
  scale = each(1.0, -1.0, 1e-300, 1e300)
  before = Bracket { low: point(3.25, -scale), high: point(10.0, 2.0 * scale) }
  expect next_x(before, point(7.25, scale), Tolerance {}).is_near(5.0, 1e-14)
}

test "it halves where interpolation isn't safe" {
  before = Bracket { low: point(0.0, -1.0), high: point(8.0, each(1.0, F64.infinity())) }
  expect next_x(before, point(4.0, each(0.999, 1.0, 5.0, F64.infinity())), Tolerance {}) == 2.0
}

test "an estimate beside an end is moved past the root" {
  before = Bracket { low: point(0.0, -1.0), high: point(2.0, 1.0) }
  expect next_x(before, point(1.0, -1e-30), Tolerance { absolute: 0.5, relative: 0.0 }) == 1.25
  expect next_x(before, point(1.0, 1e-30), Tolerance { absolute: 0.5, relative: 0.0 }) == 0.75
  expect next_x(before, point(1.0, -1e-30), Tolerance { relative: 0.0 }) == 1.0 + F64.epsilon()
}

test "the next point is inside a bracket that isn't narrow" (
  before: Bracket,
  newest: Point,
  tolerance: Tolerance,
) {
  after = before.cut_at(newest)
  if not after.is_narrow(tolerance) {
    expect after.low.x < next_x(before, newest, tolerance) < after.high.x
    expect after.low.x < next_x_by_rank(after) < after.high.x
  }
}
