// What `solve` and `scan` claim of slopes. It's only for proofs.
//
// Each `promised_` span is README.md's rule, written apart from the code that has to match it.
import ./blocks { value_at }
import ./findings { Finding }
import ./outcome { Outcome }
import ./problem { Options, Problem, ScanProblem }
import ./search { allows }
import ./span { Reach, Span }

// From one reach below the root to one above, if those points are finite, apart and in the range.
// `Span.across` has to match it.
pub spec fn promised_span(root: F64?, reach: Reach, row: Int, low: F64, high: F64) -> Span? {
  opaque

  x = try root
  distance = reach.absolute + reach.relative * x.abs()
  from = slope_point(x - distance, distance, low, high)
  to = slope_point(x + distance, distance, low, high)
  if not (-F64.infinity() < from < to < F64.infinity() and low <= from and to <= high) {
    return none
  }

  Span { row: try Size.of(row), low: from, high: min(to, high) }
}

// It's exactly the nearest whole number, if that's in the range and within a millionth of the
// reach.
spec fn slope_point(x: F64, distance: F64, low: F64, high: F64) -> F64 {
  whole = x.round_half_even()
  if not (low <= whole <= high and (x - whole).abs() <= distance / 1e6) { return x }
  if whole == 0.0 { 0.0 } else { whole }
}

// From a guess, the row also needs two steps to spare. `row_span` has to match it.
pub spec fn promised_row_span(
  bare: Outcome,
  problem: Problem,
  row: Int,
  options: Options,
) -> Span? {
  if bare.steps + 2 > options.max_steps { return none }
  promised_span(bare.root(), options.slope_reach, row, problem.low, problem.high)
}

// The root that a scan offers for a site that has closed this way.
pub spec fn root_within(closed: Outcome, limit: F64) -> F64? {
  best = (try closed.bracket).best()
  if closed.status.is_success and best.residual.abs() <= limit { best.x } else { none }
}

// In a scan, only a root that's offered has one. `site_span` has to match it.
pub spec fn promised_site_span(
  closed: Outcome,
  row: Int,
  problem: ScanProblem,
  limit: F64,
  reach: Reach,
) -> Span? {
  promised_span(root_within(closed, limit), reach, row, problem.low, problem.high)
}

// Only a success has a span, and that's in the range of a row that the table has.
pub spec fn are_measurable(outcomes: [Outcome], spans: [Span?], problems: [Problem]) -> Bool {
  spans.size == outcomes.size and every at, bare in outcomes {
    if spans[at] is some(Span { row, low, high }) {
      bare.status.is_success
        and row < problems.size
        and allows(problems[row], low)
        and allows(problems[row], high)
    }
  }
}

// What the function's own values come to, for the span's row.
pub spec fn slope_over<E>(span: Span?, function: fn([Size], [F64], edit [F64]) fails E) -> F64? {
  opaque

  Span { row, low, high } = try span
  (try span).slope(value_at(function, row, low), value_at(function, row, high))
}

// A span has cost two steps and changed nothing but the slope. With no span, nothing has changed.
pub spec fn is_measured(found: Outcome, bare: Outcome, span: Span?) -> Bool {
  if span is none { return identical(found, bare) }
  found.status == bare.status
    and identical(found.bracket, bare.bracket)
    and found.steps == bare.steps + 2
}

// The same, and the slope is the function's own.
pub spec fn is_truly_measured<E>(
  found: Outcome,
  bare: Outcome,
  span: Span?,
  function: fn([Size], [F64], edit [F64]) fails E,
) -> Bool {
  is_measured(found, bare, span) and has_slope_over(found, span, function)
}

pub spec fn has_slope_over<E>(
  found: Outcome,
  span: Span?,
  function: fn([Size], [F64], edit [F64]) fails E,
) -> Bool {
  span is none or identical(found.slope, slope_over(span, function))
}

// Each root has the function's own slope, if it can have one, and no other finding has any.
pub spec fn have_true_slopes<E>(
  findings: [Finding],
  problem: ScanProblem,
  row: Int,
  function: fn([Size], [F64], edit [F64]) fails E,
  reach: Reach,
) -> Bool {
  opaque

  every finding in findings {
    identical(
      finding.slope,
      slope_over(promised_span(finding.root(), reach, row, problem.low, problem.high), function),
    )
  }
}

// A caller who doesn't ask for slopes gets none.
pub proof fn no_reach_no_span(reach: Reach) {
  require reach.is_zero()
  claim every root: F64? {
    every row: Int {
      every low: F64 {
        every high: F64 { promised_span(root, reach, row, low, high) is none }
      }
    }
  }
}
