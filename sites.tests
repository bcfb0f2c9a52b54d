const nan = F64.nan()

// The ends and the direction of each site, on a grid whose points are 0, 1, 2 and so on.
fn sites_of(residuals: [F64]) -> List<(F64, F64, Direction)> {
  var sites = List<Site>()
  points = List.filled_by(residuals.size, at => Point { x: F64(at), residual: residuals[at] })
  add_sites(0, 0.0, points, edit sites)
  sites.map(site => (site.bracket.low.x, site.bracket.high.x, site.direction))
}

test "each cell that crosses is a site, however large or small its residuals" {
  size = each(5e-324, 1.0, F64.infinity())
  expect sites_of([-size, size, size, -size]) == [(0.0, 1.0, :rising), (2.0, 3.0, :falling)]
}

test "a point at the target is one site, and goes by its neighbors" {
  expect sites_of([-1.0, 0.0, 1.0, -0.0, -1.0]) == [(1.0, 1.0, :rising), (3.0, 3.0, :falling)]
  expect sites_of([1.0, 0.0, each(1.0, nan)]) == [(1.0, 1.0, :neither)]
  expect sites_of([-1.0, 0.0, 0.0, 1.0]) == [(1.0, 1.0, :neither), (2.0, 2.0, :neither)]
  expect sites_of([0.0, 1.0, 0.0]) == [(0.0, 0.0, :neither), (2.0, 2.0, :neither)]
  expect sites_of([0.0]) == [(0.0, 0.0, :neither)]
}

test "the cells beside a gap aren't sites" {
  expect sites_of([-1.0, nan, 1.0, -1.0, nan]) == [(2.0, 3.0, :falling)]
}
