// What a caller is told about each row of a scan.
import ./bracket { Bracket, Point }
import ./outcome { Outcome, Status }
import ./problem { ResidualLimit }
import ./samples { Samples }
import ./sites { Direction }

pub type Kind =
  | root

  // The function crosses the target without coming near it, as at a pole or a jump.
  | break

  // Closing failed, as `not_a_number` or `out_of_steps`.
  | unfinished(Status)

// A grid point at the target, or what was found in a cell that crosses it.
pub type Finding {
  pub readonly kind: Kind,
  pub readonly direction: Direction,
  pub readonly bracket: Bracket,
}

Finding is Equal

// What closing in on a site has come to.
internal fn Finding.of(closed: Outcome, direction: Direction, limit: ResidualLimit) -> Finding {
  bracket = closed.bracket else panic("a site has lost its bracket")
  kind: Kind = if not closed.status.is_success {
    :unfinished(closed.status)
  } else if bracket.best().residual.abs() <= limit {
    :root
  } else {
    :break
  }

  Finding { kind, direction, bracket }
}

// The answer, if this is a root. It's the end of the bracket with the smaller residual.
pub fn Finding.root(self) -> F64? {
  if @kind is :root { @bracket.best().x } else { none }
}

pub table ScanStatus | reason: Str {
  complete           | "every grid point gave a number, and every crossing was closed in on"
  bad_target         | "the target isn't a finite number"
  bad_range          | "the range is empty or endless, or is spaced by ratios and isn't above 0"
  not_a_number       | "the function gave NaN, so a cell wasn't searched or wasn't finished"
  out_of_steps       | "closing in on a cell reached max_steps"
}

pub type ScanOutcome {
  pub readonly status: ScanStatus,

  // How many times the function was evaluated for this row, on its grid and in its cells.
  pub readonly steps: Int = 0,

  // From low x to high. A row that isn't complete still has what it found.
  pub readonly findings: List<Finding> = [],

  // The grid point with the smallest residual in size, if any gave a number.
  pub readonly nearest: Point? = none,
}

ScanOutcome is Equal

// The findings that are roots, from low to high.
pub fn ScanOutcome.roots(self) -> List<F64> { @findings.filter_map(finding => finding.root()) }

// The outcome of a row that's never evaluated.
internal fn ScanOutcome.refused(status: ScanStatus) -> ScanOutcome { ScanOutcome { status } }

// The outcome of a row whose grid has been evaluated, before it has any findings.
internal fn ScanOutcome.sampled(samples: Samples) -> ScanOutcome {
  status: ScanStatus = if samples.has_gap() { :not_a_number } else { :complete }
  ScanOutcome { status, steps: samples.steps, nearest: samples.nearest() }
}

// Adds the row's next finding, which took these steps.
internal fn ScanOutcome.add(edit self, finding: Finding, steps: Int) {
  if finding.kind is :unfinished(reason) and @status is not :not_a_number {
    @status = if reason is :not_a_number { :not_a_number } else { :out_of_steps }
  }

  @steps += steps
  @findings.push(finding)
}
