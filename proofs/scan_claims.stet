// Why findings that follow their grid are in order.
part of scan_claims

spec fn are_apart(findings: [Finding]) -> Bool {
  every i in 1..findings.size { findings[i - 1].bracket.high.x <= findings[i].bracket.low.x }
}

proof fn sites_keep_findings_apart(
  found: ScanOutcome,
  grid: [Point],
  problem: ScanProblem,
  settings: ScanOptions,
  options: Options,
) {
  spec places = site_places(grid)

  require follows_grid(found, grid, problem, settings, options)

  claim are_apart(found.findings)

  places_rise(grid, grid.size)
  prove every i in 1..found.findings.size {
    found.findings[i - 1].bracket.high.x <= found.findings[i].bracket.low.x
  } by {
    points_rise(grid, problem, places[i - 1] + 1, places[i])
  }
}

proof fn places_rise(grid: [Point], count: Int) {
  spec places = range_list(0, count).filter(at => is_site_place(grid, at))

  require count >= 0

  claim every i in 0..places.size { 0 <= places[i] < count }
  claim every i in 1..places.size { places[i - 1] < places[i] }

  if count > 0 { places_rise(grid, count - 1) }
}

proof fn points_rise(grid: [Point], problem: ScanProblem, from: Int, to: Int) {
  require are_in_order(grid, problem), 0 <= from <= to < grid.size
  claim grid[from].x <= grid[to].x

  if from < to { points_rise(grid, problem, from, to - 1) }
}
