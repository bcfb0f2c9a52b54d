import ./problem { CellCount }

// Samples curve(x) = 1, and checks the blocks and the count of steps on the way.
fn sample(low: F64, high: F64, cells: CellCount, curve: fn(F64) -> F64) -> Samples {
  var evaluations = 0
  found = Samples.of(
    ScanProblem { target: 1.0, low, high },
    7,
    (rows, xs, edit values) => {
      expect 1 <= xs.size <= 256 and rows == xs.map(_ => Size(7))
      evaluations += xs.size
      values.copy_from(xs.map(curve))
    },
    ScanOptions { cells },
  )

  expect found.steps == evaluations
  found
}

test "every grid point is evaluated once, in any number of blocks" {
  cells = each(1, 255, 256, 1000)
  found = sample(0.0, F64(cells), cells, x => 2.0 * x)
  expect found.steps == cells + 1 and not found.has_gap()
  expect found.points
    == List.filled_by(cells + 1, i => Point { x: F64(i), residual: F64(2 * i - 1) })
}

test "a detour takes the place of each lone NaN" {
  found = sample(0.0, 600.0, 600, x => if x == x.round() { F64.nan() } else { x })
  expect found.steps == 2 * 601 and found.points.size == 601 and not found.has_gap()
  for i, point in found.points {
    expect 0.001 < (point.x - F64(i)).abs() < 0.01 and point.residual == point.x - 1.0
  }
}

test "a point is a gap if its detour gives NaN too" {
  found = sample(-2.0, 2.0, 4, x => x.sqrt())
  expect found.points.map(point => point.residual.is_nan()) == [true, true, false, false, false]
  expect found.steps == 7 and found.has_gap()
}

test "a point is a gap if there's no other to try" {
  found = sample(-5e-324, 5e-324, 100, x => x / x)
  expect found.steps == 3 and found.has_gap()
}

test "two points don't take the same detour" {
  found = sample(0.0, 1e-323, 1, x => if x == 5e-324 { 1.0 } else { F64.nan() })
  expect found.points.count(point => point.residual == 0.0) == 1 and found.steps == 3
}

test "a value that's left unwritten is NaN" {
  found = Samples.of(ScanProblem { low: 0.0, high: 1.0 }, 0, (_, _, _) => {}, ScanOptions {})
  expect found.steps == 202 and found.nearest() is none
}

test "the nearest point is the lowest of those that tie, and is never a gap" {
  found = sample(-3.0, 3.0, 6, x => if x < -2.5 { F64.nan() } else { (x * x - 1.0).abs() + 1.5 })
  expect found.nearest() == Point { x: -1.0, residual: 0.5 }
}

test "an infinite residual can be the nearest" {
  found = sample(-1.0, 1.0, 2, x => x.sqrt() + F64.infinity())
  expect found.nearest() == Point { x: 0.0, residual: F64.infinity() }
}
