import random
import ./problem { CellCount, Spacing }

fn cut(low: F64, high: F64, cells: CellCount, spacing: Spacing = :even) -> List<F64> {
  points(ScanProblem { low, high }, ScanOptions { cells, spacing })
}

test "a round range is cut at round numbers" {
  expect cut(0.0, 1.0, 10) == [0.0, 0.1, 0.2, 0.3, 0.4, 0.5, 0.6, 0.7, 0.8, 0.9, 1.0]
  expect cut(3.0, 48.0, 4, :ratios) == [3.0, 6.0, 12.0, 24.0, 48.0]
  expect cut(0.1, 0.7, 1, each(Spacing.all)) == [0.1, 0.7]
}

test "a point isn't a rounding away from a whole number" {
  expect cut(0.1, 1000.0, 4, :ratios) == [0.1, 1.0, 10.0, 100.0, 1000.0]
  expect cut(0.1, 1.9, 2) == [0.1, 1.0, 1.9]
}

test "a point that should be 0 is" {
  (below, above) = (each(1..=12), each(1..=12))
  expect cut(F64(-below) / 10.0, F64(above) / 10.0, below + above)[below] == 0.0
}

// The whole number is a grid point on paper, and the ends are written with a few decimal places.
test "so is an even point that should be any whole number" (seed: Int) {
  var rng = random.new(seed)
  for _ in 0..100 {
    (whole, per_unit) = (rng.below(2001) - 1000, 10.pow(rng.below(4)))
    (below, above, width) = (1 + rng.below(50), 1 + rng.below(50), 1 + rng.below(999))
    (low, high) = (whole * per_unit - below * width, whole * per_unit + above * width)
    xs = cut(F64(low) / F64(per_unit), F64(high) / F64(per_unit), below + above)
    expect xs.size == below + above + 1 and xs[below].bits() == F64(whole).bits()
  }
}

test "and one by ratios" (seed: Int) {
  var rng = random.new(seed)
  for _ in 0..100 {
    (whole, most) = (1 + rng.below(1000), [3, 20, 300][rng.below(3)])
    (below, above, per_decade) = (1 + rng.below(most), 1 + rng.below(most), 1 + rng.below(5))
    (low, high) = (F64.from_decimal(whole, -below), F64.from_decimal(whole, above))
    xs = cut(low, high, (below + above) * per_decade, :ratios)
    expect xs.size == (below + above) * per_decade + 1 and xs[below * per_decade] == F64(whole)
  }
}

test "a point that's more than a rounding from a whole number stays there" {
  (whole, miss) = (each(1.0, 45.0), each(1e-13, -1e-13))
  center = whole * (1.0 + miss)
  expect cut(center * 0.5, center * 1.5, 2)[1].is_near(center, 1e-15 * whole)
  expect cut(center * 0.1, center * 10.0, 2, :ratios)[1].is_near(center, 1e-15 * whole)
}

test "points that coincide count once" {
  (spacing, step) = (each(Spacing.all), F64.epsilon())
  expect cut(1.0, 1.0, 100, spacing) == [1.0]
  expect cut(1.0, 1.0 + 2.0 * step, 100, spacing) == [1.0, 1.0 + step, 1.0 + 2.0 * step]
  expect cut(5e-324, 1.5e-323, 100, spacing) == [5e-324, 1e-323, 1.5e-323]
}

test "the two zeros are one point, and an end keeps its sign" {
  expect cut(-0.0, 0.0, 100).size == 1
  expect cut(-5e-324, -0.0, 100).map(x => x.bits()) == [-5e-324, -0.0].map(x => x.bits())
  expect cut(-0.0, 1.0, 2)[0].bits() == (-0.0).bits()
}

test "the widest range is cut evenly" {
  cells = each(7, 1_000_000)
  xs = cut(F64.min_value(), F64.max_value(), cells)
  expect xs.size == cells + 1 and xs[0] == F64.min_value() and xs[cells] == F64.max_value()
  for i, x in xs {
    expect (x / F64.max_value()).is_near(F64(2 * i - cells) / F64(cells), 1e-15)
  }
}

test "the widest range is cut by equal ratios" {
  xs = cut(5e-324, F64.max_value(), 2098, :ratios)
  expect xs.size == 2099 and xs[2098] == F64.max_value()
  for i in 0..2098 { expect xs[i] == 1.0.ldexp(i - 1074) }
}

test "a narrow range keeps its digits at any scale" {
  low = each(1e-300, 1.0, 1e300)
  xs = cut(low, low * (1.0 + 1e-12), 10, each(Spacing.all))
  expect xs.size == 11
  for i, x in xs { expect (x / low).is_near(1.0 + F64(i) * 1e-13, 1e-15) }
}

test "the points rise from one end to the other" (a: F64, b: F64, extra: u8, spacing: Spacing) {
  problem = ScanProblem { low: min(a, b), high: max(a, b) }
  if not problem.has_grid(spacing) { return }
  xs = points(problem, ScanOptions { cells: Int(extra) + 1, spacing })
  expect xs.first() == problem.low and xs.last() == problem.high and xs.size <= Int(extra) + 2
  for i in 1..xs.size { expect xs[i - 1] < xs[i] }
}

test "a detour is under a hundredth of either cell away, and not much nearer" {
  spacing = each(Spacing.all)
  xs = cut(1.0, each(1.001, 2.0, 81.0, 1e4, 1e40), 4, spacing)
  for at, x in xs {
    near = detour(xs, at, spacing) else panic("there's room")
    width = [at - 1, at + 1].filter_map(i => xs.get(i)).map(other => (other - x).abs()).min()
    expect (near > x) == (at < 4) and (near - x).abs() < 0.01 * (width else 0.0)
    expect (near - x).abs() > 0.001 * min(x, width else 0.0)
  }
}

test "a detour goes wherever there's a float to spare" {
  spacing = each(Spacing.all)
  xs = [1.0, 3.0, 4.0, 5.0, 7.0].map(count => count * 5e-324)
  expect [0, 1, 2, 3, 4].map(at => detour(xs, at, spacing))
    == [1e-323, 1e-323, none, 3e-323, 3e-323]
  expect detour([1.0], 0, spacing) is none
}
