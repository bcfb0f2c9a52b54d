// The places on a row's grid that give a finding.
import ./bracket { Bracket, Point }
import ./problem { Problem }

pub type Direction = rising | falling | neither

// A cell that crosses the target, or a grid point that's at it and is both ends of its bracket.
pub data Site { row: Size, target: F64, bracket: Bracket, direction: Direction }

// The problem of closing in on it, whose range is its bracket.
pub spec fn Site.problem(self) -> Problem {
  Problem { target: @target, guess: @bracket.low.x, low: @bracket.low.x, high: @bracket.high.x }
}

// Adds a row's sites, from low x to high.
internal fn add_sites(row: Size, target: F64, points: [Point], edit sites: List<Site>) {
  for at in 0..points.size {
    if is_site(points, at) { sites.push(Site.at(row, target, points, at)) }
  }
}

// Whether this point is at the target, or the cell above it crosses. A root and a gap are on
// neither side, so the cells beside them don't.
inline fn is_site(points: [Point], at: Size) -> Bool {
  require at < points.size

  points[at].residual == 0.0
    or (at + 1 < points.size and direction(points[at], points[at + 1]) is not :neither)
}

fn Site.at(row: Size, target: F64, points: [Point], at: Size) -> Site {
  require at < points.size

  low = points[at]
  if low.residual != 0.0 {
    high = points[at + 1]
    return Site { row, target, bracket: Bracket { low, high }, direction: direction(low, high) }
  }

  Site {
    row,
    target,
    bracket: Bracket { low, high: low },
    direction: if 0 < at < points.size - 1 {
      direction(points[at - 1], points[at + 1])
    } else {
      :neither
    },
  }
}

inline fn direction(low: Point, high: Point) -> Direction {
  if low.residual < 0.0 < high.residual { return :rising }
  if high.residual < 0.0 < low.residual { :falling } else { :neither }
}
