// The places on a row's grid that give a finding.
import ./bracket { Bracket, Point }
import ./model { is_site_of }
import ./problem { Problem, ScanProblem }
import ./search { allows }

pub type Direction = rising | falling | neither

// A cell that crosses the target, or a grid point that's at it and is both ends of its bracket.
pub data Site { row: Size, target: F64, bracket: Bracket, direction: Direction }

// The problem of closing in on it, whose range is its bracket.
pub spec fn Site.problem(self) -> Problem {
  Problem { target: @target, guess: @bracket.low.x, low: @bracket.low.x, high: @bracket.high.x }
}

// It has this row's target, and is inside its range.
pub spec fn Site.is_in(self, asked: ScanProblem) -> Bool {
  identical(@target, asked.target)
    and allows(asked.as_problem(), @bracket.low.x)
    and allows(asked.as_problem(), @bracket.high.x)
}

pub spec fn are_closable(sites: [Site]) -> Bool {
  every site in sites { is_site_of(site.bracket, site.problem()) }
}

// Which points are at the target, or are the low end of a cell that crosses it.
pub spec fn site_places(points: [Point]) -> [Int] {
  range_list(0, points.size).filter(at => is_site_place(points, at))
}

pub spec fn is_site_place(points: [Point], at: Int) -> Bool {
  0 <= at < points.size
    and (points[at].residual == 0.0 or heading(points, at, at + 1) is not :neither)
}

// The point itself if it's at the target, and otherwise the cell above it.
pub spec fn bracket_at(points: [Point], at: Int) -> Bracket {
  require is_site_place(points, at)

  Bracket { low: points[at], high: points[if points[at].residual == 0.0 { at } else { at + 1 }] }
}

pub spec fn direction_at(points: [Point], at: Int) -> Direction {
  require is_site_place(points, at)

  heading(points, if points[at].residual == 0.0 { at - 1 } else { at }, at + 1)
}

spec fn heading(points: [Point], from: Int, to: Int) -> Direction {
  if not (0 <= from < to < points.size) { return :neither }
  (before, after) = (points[from].residual, points[to].residual)
  if before < 0.0 and after > 0.0 {
    :rising
  } else if before > 0.0 and after < 0.0 {
    :falling
  } else {
    :neither
  }
}

// There's a site for each of those places, in order, and no other.
pub spec fn are_sites_of(sites: [Site], points: [Point]) -> Bool {
  opaque

  places = site_places(points)
  sites.size == places.size and every i, site in sites { is_site_at(site, points, places[i]) }
}

pub spec fn is_site_at(site: Site, points: [Point], at: Int) -> Bool {
  opaque

  is_site_place(points, at)
    and identical(site.bracket, bracket_at(points, at))
    and site.direction == direction_at(points, at)
}

// Adds a row's sites, from low x to high.
internal fn add_sites(row: Size, target: F64, points: [Point], edit sites: List<Site>) {
  spec first = old sites.size

  claim first <= sites.size and identical(sites[..first], old sites)
  claim are_sites_of(sites[first..], points)
  claim every i in first..sites.size { sites[i].row == row and identical(sites[i].target, target) }

  for at in 0..points.size {
    spec places = range_list(0, at).filter(place => is_site_place(points, place))

    invariant sites.size == first + places.size, identical(sites[..first], old sites)
    invariant every i in first..sites.size {
      is_site_at(sites[i], points, places[i - first])
        and sites[i].row == row
        and identical(sites[i].target, target)
    }

    if is_site(points, at) { sites.push(Site.at(row, target, points, at)) }
  }
}

// Whether this point is at the target, or the cell above it crosses. A root and a gap are on
// neither side, so the cells beside them don't.
inline fn is_site(points: [Point], at: Size) -> Bool {
  require at < points.size

  points[at].residual == 0.0
    or (at + 1 < points.size and direction(points[at], points[at + 1]) is not :neither)
}

fn Site.at(row: Size, target: F64, points: [Point], at: Size) -> Site {
  require at < points.size

  low = points[at]
  if low.residual != 0.0 {
    high = points[at + 1]
    return Site { row, target, bracket: Bracket { low, high }, direction: direction(low, high) }
  }

  Site {
    row,
    target,
    bracket: Bracket { low, high: low },
    direction: if 0 < at < points.size - 1 {
      direction(points[at - 1], points[at + 1])
    } else {
      :neither
    },
  }
}

inline fn direction(low: Point, high: Point) -> Direction {
  if low.residual < 0.0 < high.residual { return :rising }
  if high.residual < 0.0 < low.residual { :falling } else { :neither }
}
