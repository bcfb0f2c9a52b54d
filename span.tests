import sim
import tasks

const nan = F64.nan()
const infinity = F64.infinity()
const most = F64.max_value()

fn ends(root: F64, reach: Reach, low: F64 = -infinity, high: F64 = infinity) -> (F64, F64)? {
  Span.across(root, reach, 0, low, high).map(span => (span.low, span.high))
}

test "a reach is the absolute part, plus the relative part of the root's size" {
  reach = Reach { absolute: 0.25, relative: 0.125 }
  expect ends(2.0, reach) == (1.5, 2.5) and ends(-2.0, reach) == (-2.5, -1.5)
}

test "there's no span if both points round to the root" {
  expect ends(each(0.0, -0.0, 1.0), Reach {}) is none
  expect ends(1.0, Reach { absolute: 1e-17 }) is none
  expect ends(0.0, Reach { relative: most }) is none

  // The floats are twice as close below 1 as above it.
  expect ends(1.0, Reach { absolute: 1e-16 }) == (1.0.nextafter(0.0), 1.0)
}

test "a span can reach the ends of the range, but not pass them" {
  reach = Reach { absolute: 1.0 }
  expect ends(2.0, reach, 1.0, 3.0) == (1.0, 3.0)
  expect ends(2.0, reach, 1.0.nextafter(2.0), 3.0) is none
  expect ends(2.0, reach, 1.0, 3.0.nextafter(2.0)) is none
}

test "a span that reaches an end of -0 stops there" {
  (_, high) = ends(-1.0, Reach { absolute: 1.0 }, high: -0.0) else panic("there should be a span")
  expect high.bits() == (-0.0).bits()
}

test "a point within a millionth of the reach of a whole number is that number" {
  (reach, side) = (Reach { absolute: 0.5 }, each(1.0, -1.0))
  expect ends(2.5 + side * 4e-7, reach) == (2.0, 3.0)
  root = 2.5 + side * 6e-7
  expect ends(root, reach) == (root - 0.5, root + 0.5)
}

test "that's only if the number is in the range, though the point needn't have been" {
  (root, reach) = (2.5 + 1e-7, Reach { absolute: 0.5 })
  expect ends(root, reach, 2.0, 3.0) == (2.0, 3.0)
  expect ends(root, reach, 2.0.nextafter(3.0), 4.0) == (root - 0.5, 3.0)
  expect ends(root, reach, 1.0, 3.0.nextafter(2.0)) is none
}

test "a point that's made 0 is the range's own zero" {
  (miss, reach) = (each(1e-9, -1e-9), Reach { absolute: 0.25 })
  expect ends(0.25 + miss, reach, low: 0.0)?.0.bits() == 0.0.bits()
  expect ends(-0.25 + miss, reach, high: -0.0)?.1.bits() == (-0.0).bits()
}

test "a span's points are finite, even in an endless range" {
  expect ends(each(most, -most), each(Reach { absolute: 1e300 }, Reach { relative: 2.0 })) is none
}

test "a slope is finite, or there's none" {
  span = Span { row: 0, low: 1.0, high: 1.5 }
  expect span.slope(3.0, 2.0) == -2.0 and span.slope(3.0, 3.0) == 0.0
  bad = each(nan, infinity, -infinity)
  expect span.slope(bad, 1.0) is none and span.slope(1.0, bad) is none
  expect span.slope(bad, bad) is none and span.slope(0.0, most) is none
}

test "a slope is right at both ends of the floats" {
  expect Span { row: 0, low: -2.0, high: 2.0 }.slope(-most, most) == most / 2.0
  expect Span { row: 0, low: -most, high: most }.slope(0.0, most) == 0.5
  expect Span { row: 0, low: 0.0, high: 5e-324 }.slope(0.0, 1.5e-323) == 3.0
}

fn is_allowed(absolute: F64, relative: F64) -> Bool {
  _ = tasks.isolated(() => Reach { absolute, relative }) catch _ { return false }
  true
}

test "a part that's negative or not finite panics" {
  sim.allow_panics(2)
  bad = each(-5e-324, nan, infinity)
  expect is_allowed(0.0, most) and not is_allowed(bad, 1.0) and not is_allowed(1.0, bad)
}
