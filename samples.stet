// What the function gives on one row's grid.
import ./blocks { call }
import ./bracket { Point }
import ./grid
import ./problem { ScanOptions, ScanProblem }

pub data Samples {
  // From low to high. A detour has taken the place of each that gave NaN, and a gap's residual is
  // NaN.
  points: List<Point>,
  steps: Int,
}

// Evaluates every grid point, and then the detours of those that gave NaN.
internal fn Samples.of<E>(
  problem: ScanProblem,
  row: Size,
  function: fn([Size], [F64], edit [F64]) fails E,
  settings: ScanOptions,
) -> Samples fails E {
  require problem.has_grid(settings.spacing)

  var xs = grid.points(problem, settings)
  var values = evaluate(function, row, xs)

  // Each point moves before the next one's detour is chosen, so two can't meet or pass each other.
  var moved = List<Size>()
  for at, value in values {
    if value.is_nan() and grid.detour(xs, at, settings.spacing) is some(x) {
      xs[at] = x
      moved.push(at)
    }
  }

  for i, value in evaluate(function, row, moved.map(at => xs[at])) { values[moved[i]] = value }

  Samples {
    points: List.filled_by(xs.size, at => Point {
      x: xs[at],
      residual: values[at] - problem.target,
    }),
    steps: xs.size + moved.size,
  }
}

pub fn Samples.has_gap(self) -> Bool { @points.any(point => point.residual.is_nan()) }

// The first point of those with the smallest residual in size, unless all are gaps.
pub fn Samples.nearest(self) -> Point? {
  var nearest = @points[try @points.find_where(point => not point.residual.is_nan())]
  for point in @points {
    if point.residual.abs() < nearest.residual.abs() { nearest = point }
  }

  nearest
}

// The most points that README.md says the function gets at a time.
const block_size = 256

// The function's values for one row. Any that it leaves unwritten are NaN.
fn evaluate<E>(function: fn([Size], [F64], edit [F64]) fails E, row: Size, xs: [F64]) -> List<F64>
    fails E {
  rows = List.filled(min(xs.size, block_size), row)
  var values = List.filled(xs.size, F64.nan())
  for block in 0..xs.size.ceil_div(block_size) {
    first = block * block_size
    end = min(first + block_size, xs.size)
    call(function, rows[..end - first], xs[first..end], edit values[first..end])
  }

  values
}
