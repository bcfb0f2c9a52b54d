const exactly = Tolerance { absolute: 0.0, relative: 0.0 }

fn rising(low: F64, high: F64) -> Bracket {
  Bracket { low: Point { x: low, residual: -1.0 }, high: Point { x: high, residual: 2.0 } }
}

test "a bracket is narrow only if the tolerance at its smaller end allows it" {
  tolerance = Tolerance { absolute: 1.0, relative: 0.25 }
  expect rising(4.0, 6.0).is_narrow(tolerance) and rising(-6.0, -4.0).is_narrow(tolerance)
  expect not rising(4.0, 6.25).is_narrow(tolerance) and not rising(-6.25, -4.0).is_narrow(tolerance)
}

test "a bracket too wide for a float to measure isn't narrow" {
  tolerance = Tolerance { absolute: F64.max_value(), relative: each(0.0, 0.5) }
  expect not rising(F64.min_value(), F64.max_value()).is_narrow(tolerance)
}

test "a bracket with an endless side isn't narrow" {
  (low, high) = each((0.0, F64.infinity()), (-F64.infinity(), 0.0))
  expect not rising(low, high).is_narrow(Tolerance {})
}

test "a bracket that's reversed, or has a NaN for an end, isn't narrow" {
  (low, high) = each((5.0, 1.0), (5.0, F64.nan()), (F64.nan(), 5.0), (1.0, 5.0))
  expect not rising(low, high).is_narrow(Tolerance {})
}

test "a bracket of one float, or of two neighbors, is narrow" {
  expect rising(5.0, each(5.0, 5.0.nextafter(6.0))).is_narrow(Tolerance {})
  expect rising(each(0.0, -0.0), each(0.0, -0.0)).is_narrow(Tolerance {})
}

test "with no tolerance, only neighboring floats are narrow" {
  low = each(F64.min_value(), -1.0, -1e-323, -5e-324, 0.0, 5e-324, 1.5e-323, 0.1, 1.0, 1e308)
  next = low.nextafter(F64.infinity())
  expect rising(low, next).is_narrow(exactly)
  expect not rising(low, next.nextafter(F64.infinity())).is_narrow(exactly)
}

test "a cut keeps the signs apart" {
  bracket = rising(0.0, 4.0)
  below = Point { x: 1.0, residual: -5e-324 }
  above = Point { x: 1.0, residual: F64.infinity() }
  root = Point { x: 1.0, residual: each(0.0, -0.0) }
  expect bracket.cut_at(below) == Bracket { ..bracket, low: below }
  expect bracket.cut_at(above) == Bracket { ..bracket, high: above }
  expect bracket.cut_at(root) == Bracket { low: root, high: root }
  expect bracket.cut_at(Point { x: 1.0, residual: F64.nan() }) == bracket
}

test "the best end has the smaller residual" {
  near = Point { x: 1.0, residual: 0.5 }
  expect rising(0.0, 4.0).best().x == 0.0
  expect rising(0.0, 4.0).cut_at(near).best() == near
}

test "the quick test passes every narrow bracket" (low: F64, far: F64, tolerance: Tolerance) {
  next = low.nextafter(F64.infinity())
  for high in [next, next.nextafter(F64.infinity()), low + tolerance.at(low), far] {
    for allowed in [tolerance, exactly] {
      if low.is_finite()
          and high.is_finite()
          and low < high
          and rising(low, high).is_narrow(allowed) {
        expect may_be_narrow(low, high, allowed)
      }
    }
  }
}

// A quick test that passed everything would meet its claim, and only be slow.
test "the quick test refuses a wide bracket" {
  (low, high) = each((1.0, 1.0 + 1e-14), (-2.0, 1.0), (0.0, 1e-300), (1e300, 2e300))
  expect not may_be_narrow(low, high, Tolerance {})
}
