// What the function gives on one row's grid.
import ./blocks { are_for_row, call_for_rows, block_size, is_pointwise, value_at }
import ./bracket { Point }
import ./grid { rise_within }
import ./problem { ScanOptions, ScanProblem }
import ./search { allows }

pub data Samples {
  // From low to high. A detour has taken the place of each that gave NaN, and a gap's residual is
  // NaN.
  points: List<Point>,
  steps: Int,
}

// Evaluates every grid point, and then the detours of those that gave NaN.
internal fn Samples.of<E>(
  problem: ScanProblem,
  row: Size,
  function: fn([Size], [F64], edit [F64]) fails E,
  settings: ScanOptions,
) -> Samples fails E {
  require problem.has_grid(settings.spacing)
  claim before call_for_rows(_, rows, block, _) { are_for_row(rows, block, row, problem) }
  claim if succeeds { are_in_order(result.points, problem) }
  claim if succeeds and is_pointwise(function) {
    are_sampled(result.points, problem, row, function, settings)
  }

  var xs = grid.points(problem, settings)
  var values = evaluate_row(function, row, proof_only(problem), xs)
  spec (planned, first_values) = (xs, values)

  // Each point moves before the next one's detour is chosen, so two can't meet or pass each other.
  var moved = List<Size>()
  for at, value in values {
    invariant xs.size == planned.size, rise_within(xs, problem)
    invariant every i in 0..moved.size { moved[i] < at and first_values[moved[i]].is_nan() }
    invariant every other in 0..xs.size { identical(xs[other], planned[other]) or moved.has(other) }

    if value.is_nan() and grid.detour(xs, at, settings.spacing) is some(x) {
      xs[at] = x
      moved.push(at)
    }
  }

  retried = evaluate_row(function, row, proof_only(problem), moved.map(at => xs[at]))
  for i, at in moved {
    invariant if is_pointwise(function) {
      every other in 0..xs.size {
        identical(values[other], value_at(function, row, xs[other]))
          or any later in i..moved.size { moved[later] == other }
      }
    }

    values[at] = retried[i]
  }

  Samples {
    points: List.filled_by(xs.size, at => Point {
      x: xs[at],
      residual: values[at] - problem.target,
    }),
    steps: xs.size + moved.size,
  }
}

// Each point is in the range, and above the one before.
pub spec fn are_in_order(points: [Point], problem: ScanProblem) -> Bool {
  (every point in points { allows(problem.as_problem(), point.x) })
    and every i in 1..points.size { points[i - 1].x < points[i].x }
}

// They're the grid's points, apart from any that gave NaN, and have the function's own residuals.
pub spec fn are_sampled<E>(
  points: [Point],
  problem: ScanProblem,
  row: Int,
  function: fn([Size], [F64], edit [F64]) fails E,
  settings: ScanOptions,
) -> Bool {
  opaque

  require problem.has_grid(settings.spacing)

  if grid.points(problem, settings) returns planned {
    points.size == planned.size and every at, point in points {
      identical(point.residual, value_at(function, row, point.x) - problem.target)
        and (identical(point.x, planned[at]) or value_at(function, row, planned[at]).is_nan())
    }
  }
}

pub fn Samples.has_gap(self) -> Bool { @points.any(point => point.residual.is_nan()) }

// The first point of those with the smallest residual in size, unless all are gaps.
pub fn Samples.nearest(self) -> Point? {
  claim is_nearest(result, @points)

  var nearest = @points[try @points.find_where(point => not point.residual.is_nan())]
  for at, point in @points {
    invariant any place in 0..@points.size {
      identical(nearest, @points[place]) and is_nearest_at(place, @points, at)
    }

    if point.residual.abs() < nearest.residual.abs() { nearest = point }
  }

  nearest
}

pub spec fn is_nearest(nearest: Point?, points: [Point]) -> Bool {
  opaque

  found = nearest else return every point in points { point.residual.is_nan() }
  any place in 0..points.size {
    identical(found, points[place]) and is_nearest_at(place, points, points.size)
  }
}

// It's nearer than any point before it, and as near as any other of the first `count`.
spec fn is_nearest_at(place: Int, points: [Point], count: Int) -> Bool {
  require 0 <= place < points.size

  size = points[place].residual.abs()
  not size.is_nan() and every at, point in points {
    not (at < place and point.residual.abs() <= size)
      and not (at < count and point.residual.abs() < size)
  }
}

// The function's values for one row, in as many blocks as that takes. Any that it leaves unwritten
// are NaN.
fn evaluate_row<E>(
  function: fn([Size], [F64], edit [F64]) fails E,
  row: Size,
  problem: ProofOnly<ScanProblem>,
  xs: [F64],
) -> List<F64> fails E {
  proved require every x in xs { allows(problem.as_problem(), x) }
  claim before call_for_rows(_, told, asked, _) { are_for_row(told, asked, row, problem) }
  claim if succeeds { result.size == xs.size }
  claim if succeeds and is_pointwise(function) {
    every i, x in xs { identical(result[i], value_at(function, row, x)) }
  }

  rows = List.filled(min(xs.size, block_size), row)
  var values = List.filled(xs.size, F64.nan())
  for block in 0..xs.size.ceil_div(block_size) {
    first = block * block_size
    end = min(first + block_size, xs.size)
    call_for_rows(function, rows[..end - first], xs[first..end], edit values[first..end])
  }

  values
}
