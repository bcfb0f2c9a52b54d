// What a caller is told about each row of a scan.
import ./bracket { Bracket, Point }
import ./cells { are_closed }
import ./outcome { Outcome, Status }
import ./problem { Options, ResidualLimit, ScanOptions, ScanProblem }
import ./samples { Samples }
import ./scan_claims { follows_grid, is_found_at, is_surveyed, status_after }
import ./sites { Direction, Site, are_sites_of, site_places }
import ./slope_claims { root_within }

pub type Kind =
  | root

  // The function crosses the target without coming near it, as at a pole or a jump.
  | break

  // Closing failed, as `not_a_number` or `out_of_steps`.
  | unfinished(Status)

// A grid point at the target, or what was found in a cell that crosses it.
pub type Finding {
  pub readonly kind: Kind,
  pub readonly direction: Direction,
  pub readonly bracket: Bracket,

  // The function's slope across a root, if that was asked for and could be measured.
  pub readonly slope: F64?,
}

Finding is Equal

// What closing in on a site has come to.
internal fn Finding.of(closed: Outcome, direction: Direction, limit: ResidualLimit) -> Finding {
  bracket = closed.bracket else panic("a site has lost its bracket")
  kind: Kind = if not closed.status.is_success {
    :unfinished(closed.status)
  } else if bracket.best().residual.abs() <= limit {
    :root
  } else {
    :break
  }

  Finding { kind, direction, bracket, slope: closed.slope }
}

// The answer, if this is a root. It's the end of the bracket with the smaller residual.
pub fn Finding.root(self) -> F64? {
  if @kind is :root { @bracket.best().x } else { none }
}

pub table ScanStatus | reason: Str {
  complete           | "every grid point gave a number, and every crossing was closed in on"
  bad_target         | "the target isn't a finite number"
  bad_range          | "the range is empty or endless, or is spaced by ratios and isn't above 0"
  not_a_number       | "the function gave NaN, so a cell wasn't searched or wasn't finished"
  out_of_steps       | "closing in on a cell reached max_steps"
}

pub type ScanOutcome {
  pub readonly status: ScanStatus,

  // How many times the function was evaluated for this row, on its grid, in its cells and for
  // slopes.
  pub readonly steps: Int = 0,

  // From low x to high. A row that isn't complete still has what it found.
  pub readonly findings: List<Finding> = [],

  // The grid point with the smallest residual in size, if any gave a number.
  pub readonly nearest: Point? = none,
}

ScanOutcome is Equal

// The findings that are roots, from low to high.
pub fn ScanOutcome.roots(self) -> List<F64> {
  // A break, or a finding that's unfinished, is never offered as a root.
  claim every x in result {
    any finding in @findings {
      finding.kind is :root and identical(x, finding.bracket.best().x)
    }
  }

  @findings.filter_map(finding => finding.root())
}

// The outcome of a row that's never evaluated.
internal fn ScanOutcome.refused(status: ScanStatus) -> ScanOutcome { ScanOutcome { status } }

// The outcome of a row whose grid has been evaluated, before it has any findings.
internal fn ScanOutcome.sampled(samples: Samples) -> ScanOutcome {
  status: ScanStatus = if samples.has_gap() { :not_a_number } else { :complete }
  ScanOutcome { status, steps: samples.steps, nearest: samples.nearest() }
}

// Gives the row a finding for each of its sites, from what closing in on that has come to.
internal fn ScanOutcome.settle(
  edit self,
  sites: [Site],
  closed: [Outcome],
  grid: ProofOnly<List<Point>>,
  problem: ProofOnly<ScanProblem>,
  settings: ScanOptions,
  options: ProofOnly<Options>,
) {
  spec before = old self
  spec places = site_places(grid)

  require sites.size == closed.size
  proved require is_surveyed(self, grid, problem, settings),
    are_sites_of(sites, grid),
    are_closed(closed, sites, options)
  proved require every outcome in closed {
    outcome.slope is none or root_within(outcome, settings.residual_limit) is not none
  }

  claim follows_grid(self, grid, problem, settings, options)
  claim @findings.size == closed.size and every i, finding in @findings {
    identical(finding.root(), root_within(closed[i], settings.residual_limit))
      and identical(finding.slope, closed[i].slope)
  }

  @findings.reserve_exact(sites.size)
  for i, outcome in closed {
    invariant @status == status_after(before.status, @findings), @findings.size == i
    invariant if i == 0 { @steps == before.steps }
    invariant every done in 0..i {
      is_found_at(@findings[done], grid, places[done], settings.residual_limit, options.tolerance)
    }

    @findings.push(Finding.of(outcome, sites[i].direction, settings.residual_limit))
    @steps += outcome.steps
    if not outcome.status.is_success and @status is not :not_a_number {
      @status = if outcome.status is :not_a_number { :not_a_number } else { :out_of_steps }
    }
  }
}
