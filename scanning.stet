// Scans a few rows at a time: first each one's grid, and then all of their sites together, so that
// the closing stage's lanes are full.
import ./cells { close_in }
import ./findings { Finding, ScanOutcome }
import ./problem { Options, ScanOptions, ScanProblem }
import ./samples { Samples }
import ./sites { Site, add_sites }

// How many rows to scan together. They have about as many grid points as there are steps in a part
// of a parallel solve.
internal fn rows_per_part(settings: ScanOptions) -> Size { 40_000.ceil_div(settings.cells + 1) }

// Scans a row for each outcome, from `first` on.
internal fn scan_part<E>(
  problems: [ScanProblem],
  first: Size,
  function: fn([Size], [F64], edit [F64]) fails E,
  settings: ScanOptions,
  options: Options,
  edit outcomes: [ScanOutcome],
) fails E {
  require first + outcomes.size <= problems.size

  var sites = List<Site>()
  for at in 0..outcomes.size {
    outcomes[at] = survey(problems[first + at], first + at, function, settings, edit sites)
  }

  for place, closed in close_in(sites, function, options) {
    site = sites[place]
    finding = Finding.of(closed, site.direction, settings.residual_limit)
    outcomes[site.row - first].add(finding, closed.steps)
  }
}

// Evaluates a row's grid, unless it's refused, and adds its sites. The grid itself isn't kept.
fn survey<E>(
  problem: ScanProblem,
  row: Size,
  function: fn([Size], [F64], edit [F64]) fails E,
  settings: ScanOptions,
  edit sites: List<Site>,
) -> ScanOutcome fails E {
  if not problem.target.is_finite() { return ScanOutcome.refused(:bad_target) }
  if not problem.has_grid(settings.spacing) { return ScanOutcome.refused(:bad_range) }
  samples = Samples.of(problem, row, function, settings)
  add_sites(row, problem.target, samples.points, edit sites)
  ScanOutcome.sampled(samples)
}
