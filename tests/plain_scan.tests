// A scan of one row, from the words of its rules. It shares no code with the package, but rounds
// in the same order, so the two have to agree on every bit of every probe.
import roots {
  Bracket, Direction, Kind, Options, Point, ScanOptions, ScanProblem, ScanStatus, Status,
}
import ./plain { close_plainly, nudge, slope_plainly, whole_within }

pub data PlainFinding { kind: Kind, direction: Direction, bracket: Bracket, slope: F64? = none }

pub data PlainScan {
  status: ScanStatus,
  findings: List<PlainFinding> = [],
  nearest: Point? = none,
  probes: List<F64> = [],
}

pub fn scan_plainly(
  problem: ScanProblem,
  curve: fn(F64) -> F64,
  settings: ScanOptions,
  options: Options,
) -> PlainScan {
  if not problem.target.is_finite() { return PlainScan { status: :bad_target } }
  is_endless = not (problem.low.is_finite() and problem.high.is_finite())
  if is_endless
      or problem.low > problem.high
      or (settings.spacing is :ratios and problem.low <= 0.0) {
    return PlainScan { status: :bad_range }
  }

  var scan = PlainScan { status: :complete }
  points = scan.sample(plain_grid(problem, settings), x => curve(x) - problem.target, settings)
  scan.nearest =
    points.filter(point => not point.residual.is_nan()).min_by(point => point.residual.abs())
  for i, point in points {
    if point.residual == 0.0 {
      direction = heading(points.get(i - 1), points.get(i + 1))
      scan.findings.push(PlainFinding {
        kind: :root,
        direction,
        bracket: Bracket { low: point, high: point },
      })
    } else if points.get(i + 1) is some(next) and heading(point, next) != :neither {
      run = close_plainly(point, next, x => curve(x) - problem.target, options)
      bracket = run.bracket else panic("a cell has a bracket")
      scan.probes.extend(run.probes)
      scan.findings.push(PlainFinding {
        kind: kind_of(run.status, bracket, settings),
        direction: heading(point, next),
        bracket,
      })
    }
  }

  for edit finding in scan.findings {
    if finding.kind is :root {
      finding.slope = slope_plainly(
        finding.bracket,
        problem.low,
        problem.high,
        curve,
        options.slope_reach,
        edit scan.probes,
      )
    }
  }

  kinds = scan.findings.map(finding => finding.kind)
  if kinds.has(:unfinished(:not_a_number)) or points.any(point => point.residual.is_nan()) {
    scan.status = :not_a_number
  } else if kinds.has(:unfinished(:out_of_steps)) {
    scan.status = :out_of_steps
  }

  scan
}

fn plain_grid(problem: ScanProblem, settings: ScanOptions) -> List<F64> {
  inner = List.filled_by(settings.cells - 1, i => place(problem, F64(i + 1), settings))
  var xs = [problem.low] + inner.filter(x => problem.low < x < problem.high) + [problem.high]
  xs.dedup()
  xs
}

fn place(problem: ScanProblem, index: F64, settings: ScanOptions) -> F64 {
  (low, high, cells) = (problem.low, problem.high, F64(settings.cells))
  if settings.spacing is :ratios {
    fits = (high / low).is_finite()
    octaves = if fits { (high / low).log2() } else { high.log2() - low.log2() }
    (first, more) = (if fits { 0.0 } else { low.log2() }, octaves * index / cells)
    x = if fits { low * more.exp2() } else { (first + more).exp2() }
    return whole_within(x, x * min((2.0 + (first.abs() + more)).ldexp(-51), octaves / cells / 3.0))
  }

  shift = if max(-low, high) > 1e300 { 22 } else { 0 }
  (from, to) = (low.ldexp(-shift), high.ldexp(-shift))
  x = (from + (to - from) * index / cells).ldexp(shift)
  rounding = min(max(-low, high).ldexp(-50), ((to - from) / 2.0 / cells).ldexp(shift))
  if x.abs() < rounding { 0.0 } else { whole_within(x, rounding) }
}

fn PlainScan.sample(
  edit self,
  xs: [F64],
  residual: fn(F64) -> F64,
  settings: ScanOptions,
) -> List<Point> {
  var points = List<Point>()
  for i, x in xs {
    var point = Point { x, residual: residual(x) }
    @probes.push(x)
    above =
      xs.get(i + 1).map(next => if settings.spacing is :ratios { min(next, 3.0 * x) } else { next })
    below = points.last().map(last => last.x)
    detours = [above, below].filter_map(far => nudge(x, try far))
    if point.residual.is_nan() and detours.first() is some(near) {
      point = Point { x: near, residual: residual(near) }
      @probes.push(near)
    }

    points.push(point)
  }

  points
}

fn heading(before: Point?, after: Point?) -> Direction {
  (a, b) = (before?.residual else 0.0, after?.residual else 0.0)
  if a < 0.0 and b > 0.0 { :rising } else if a > 0.0 and b < 0.0 { :falling } else { :neither }
}

fn kind_of(status: Status, ends: Bracket, settings: ScanOptions) -> Kind {
  if status is not :exact | :converged { return :unfinished(status) }
  if min(ends.low.residual.abs(), ends.high.residual.abs()) > settings.residual_limit {
    :break
  } else {
    :root
  }
}
