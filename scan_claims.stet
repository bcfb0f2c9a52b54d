// What `scan` claims of each row's outcome. It's only for proofs.
part proofs/scan_claims

import ./bracket { Point, Tolerance, are_close }
import ./findings { Finding, ScanOutcome, ScanStatus }
import ./problem { Options, ScanOptions, ScanProblem }
import ./samples { are_in_order, are_sampled, is_nearest }
import ./sites { bracket_at, direction_at, is_site_place, site_places }
import ./slope_claims { have_true_slopes }

// The points that a row was sampled at, once its detours have taken their places.
pub spec data Grid { points: List<Point> }

// What's true of an outcome, whatever values the function gives.
pub spec fn is_scanned(
  found: ScanOutcome,
  problem: ScanProblem,
  settings: ScanOptions,
  options: Options,
) -> Bool {
  opaque

  any grid: Grid { follows_grid(found, grid.points, problem, settings, options) }
}

// The same, of a grid that has the function's own values for this row, as its slopes do.
pub spec fn is_truly_scanned<E>(
  found: ScanOutcome,
  problem: ScanProblem,
  row: Int,
  function: fn([Size], [F64], edit [F64]) fails E,
  settings: ScanOptions,
  options: Options,
) -> Bool {
  opaque

  any grid: Grid {
    follows_grid(found, grid.points, problem, settings, options)
      and is_true_grid(grid.points, problem, row, function, settings)
      and have_true_slopes(found.findings, problem, row, function, options.slope_reach)
  }
}

// Each of the grid's sites has one finding, in order, and there's no other.
pub spec fn follows_grid(
  found: ScanOutcome,
  grid: [Point],
  problem: ScanProblem,
  settings: ScanOptions,
  options: Options,
) -> Bool {
  opaque

  places = site_places(grid)
  fits_grid(found, grid, problem, settings)
    and found.status == status_after(first_status(grid, problem, settings), found.findings)
    and found.findings.size == places.size
    and every i, finding in found.findings {
      is_found_at(finding, grid, places[i], settings.residual_limit, options.tolerance)
    }
}

// The same of an outcome whose sites haven't been closed in on yet.
pub spec fn is_surveyed(
  found: ScanOutcome,
  grid: [Point],
  problem: ScanProblem,
  settings: ScanOptions,
) -> Bool {
  opaque

  fits_grid(found, grid, problem, settings)
    and found.status == first_status(grid, problem, settings)
    and found.findings.is_empty()
}

// A valid row's grid is the function's own.
pub spec fn is_true_grid<E>(
  grid: [Point],
  problem: ScanProblem,
  row: Int,
  function: fn([Size], [F64], edit [F64]) fails E,
  settings: ScanOptions,
) -> Bool {
  opaque

  if refusal(problem, settings) is none { are_sampled(grid, problem, row, function, settings) }
}

spec fn refusal(problem: ScanProblem, settings: ScanOptions) -> ScanStatus? {
  if not problem.target.is_finite() { return :bad_target }
  if not (-F64.infinity() < problem.low <= problem.high < F64.infinity()) { return :bad_range }
  if settings.spacing is :ratios and problem.low <= 0.0 { :bad_range } else { none }
}

spec fn fits_grid(
  found: ScanOutcome,
  grid: [Point],
  problem: ScanProblem,
  settings: ScanOptions,
) -> Bool {
  are_in_order(grid, problem)
    and is_nearest(found.nearest, grid)
    and if refusal(problem, settings) is not none { grid.is_empty() and found.steps == 0 }
}

// The row's status, leaving out its findings.
spec fn first_status(grid: [Point], problem: ScanProblem, settings: ScanOptions) -> ScanStatus {
  has_gap = any point in grid { point.residual.is_nan() }
  refusal(problem, settings)
    else if has_gap { ScanStatus.not_a_number } else { ScanStatus.complete }
}

pub spec fn status_after(first: ScanStatus, findings: [Finding]) -> ScanStatus {
  if first is :not_a_number
      or any finding in findings { finding.kind is :unfinished(:not_a_number) } {
    return :not_a_number
  }

  if any finding in findings { finding.kind is :unfinished(_) } { :out_of_steps } else { first }
}

// The finding lies within the site at this place on the grid, and is of the kind that it has
// earned.
pub spec fn is_found_at(
  finding: Finding,
  grid: [Point],
  at: Int,
  limit: F64,
  tolerance: Tolerance,
) -> Bool {
  opaque

  if not is_site_place(grid, at) { return false }
  (site, low, high) = (bracket_at(grid, at), finding.bracket.low, finding.bracket.high)
  is_exact = low.residual == 0.0 and identical(high, low)
  crosses =
    low.x < high.x and (low.residual < 0.0 < high.residual or high.residual < 0.0 < low.residual)
  is_narrow = crosses and are_close(low.x, high.x, tolerance)
  is_within_limit = low.residual.abs() <= limit or high.residual.abs() <= limit
  site.low.x <= low.x <= high.x <= site.high.x
    and finding.direction == direction_at(grid, at)
    and (if finding.slope is some(slope) { finding.kind is :root and slope.is_finite() })
    and match finding.kind {
      :root => (is_exact or is_narrow) and is_within_limit
      :break => is_narrow and not is_within_limit
      :unfinished(_) => crosses and not is_narrow
    }
}

// No root is outside its range, or has a residual over the limit.
pub proof fn roots_are_within_limits(
  found: ScanOutcome,
  problem: ScanProblem,
  settings: ScanOptions,
  options: Options,
) {
  require is_scanned(found, problem, settings, options)
  claim every finding in found.findings {
    if finding.root() is some(x) {
      problem.low <= x <= problem.high
        and identical(x, finding.bracket.best().x)
        and finding.bracket.best().residual.abs() <= settings.residual_limit
    }
  }
}

// The findings go from low x to high, and their brackets don't overlap.
pub proof fn findings_are_in_order(
  found: ScanOutcome,
  problem: ScanProblem,
  settings: ScanOptions,
  options: Options,
) {
  require is_scanned(found, problem, settings, options)
  claim every i in 1..found.findings.size {
    found.findings[i - 1].bracket.high.x <= found.findings[i].bracket.low.x
  }

  prove every grid: Grid {
    if follows_grid(found, grid.points, problem, settings, options) { are_apart(found.findings) }
  } by {
    if follows_grid(found, grid.points, problem, settings, options) {
      sites_keep_findings_apart(found, grid.points, problem, settings, options)
    }
  }
}
