// What a caller is told about each problem.
import ./bracket { Bracket, Point, Tolerance }

// Callers can see this order, in `Int(status)` and `Status.all`, so keep it even if another is
// faster.
pub table Status | is_success: Bool | reason: Str {
  exact          | true             | "the function equals the target"
  converged      | true             | "the function crosses the target within the tolerance"
  bad_target     | false            | "the target isn't a finite number"
  bad_range      | false            | "the range is empty, or has an end that isn't a number"
  bad_guess      | false            | "the guess isn't a finite number inside the range"
  no_sign_change | false            | "the function was on one side of the target at every point tried"
  not_a_number   | false            | "the function gave NaN, and no root was found short of that"
  out_of_steps   | false            | "the search reached max_steps"
}

pub type Outcome {
  pub readonly status: Status,

  // How many times the function was evaluated for this problem.
  pub readonly steps: Int,

  // The last bracket, if one was found. A failure can have one too.
  pub readonly bracket: Bracket?,

  // The function's slope across the root, if that was asked for and could be measured.
  pub readonly slope: F64? = none,
}
  claim if @status is :exact {
    @bracket is some(ends) and ends.low.residual == 0.0 and ends.high == ends.low
  }
  claim if @status is :converged { @bracket is some(ends) and ends.straddles() }
  claim if @slope is some(slope) { slope.is_finite() and @status is :exact | :converged }

Outcome is Equal

// The answer, if the problem was solved. It's the end of the bracket with the smaller residual.
pub fn Outcome.root(self) -> F64? {
  claim (result is not none) == (@status is :exact | :converged)
  claim if result is some(x) {
    @bracket is some(Bracket { low, high })
      and ((identical(x, low.x) and low.residual.abs() <= high.residual.abs())
        or (identical(x, high.x) and high.residual.abs() <= low.residual.abs()))
  }

  if @status.is_success { (try @bracket).best().x } else { none }
}

// The outcome of a problem whose function has met the target.
internal inline fn Outcome.exact(root: Point, steps: Int) -> Outcome {
  require root.residual == 0.0, not root.x.is_nan()
  proved require root.residual == 0.0, not root.x.is_nan()

  claim result.status is :exact and result.steps == steps
  claim result.bracket == Bracket { low: root, high: root }

  Outcome { status: :exact, steps, bracket: Bracket { low: root, high: root } }
}

// The outcome of a problem that has stopped with its root trapped.
internal inline fn Outcome.bracketed(
  bracket: Bracket,
  met_nan: Bool,
  steps: Int,
  tolerance: Tolerance,
) -> Outcome {
  require bracket.is_exact() or bracket.straddles()
  proved require bracket.is_exact() or bracket.straddles()

  claim result.status.is_success == (bracket.is_exact() or bracket.is_narrow(tolerance))
  claim result.bracket == bracket and result.steps == steps
  claim identical(result.bracket, some(bracket))

  status: Status = if bracket.is_exact() {
    :exact
  } else if bracket.is_narrow(tolerance) {
    :converged
  } else if met_nan {
    :not_a_number
  } else {
    :out_of_steps
  }

  Outcome { status, steps, bracket }
}

// The outcome of a problem that has stopped before any bracket was found.
internal fn Outcome.unbracketed(status: Status, steps: Int) -> Outcome {
  require not status.is_success

  Outcome { status, steps, bracket: none }
}

// Holds a place in a list of outcomes until that problem stops. A caller never gets it.
internal const placeholder = Outcome.unbracketed(:out_of_steps, 0)

// The outcome once two more steps have measured its slope, or have shown that it has none.
internal fn Outcome.with_slope(self, slope: F64?) -> Outcome {
  proved require if slope is some(value) { value.is_finite() and @status.is_success }

  Outcome { ..self, steps: @steps + 2, slope }
}

// The same status and bracket after some other number of steps, with no slope.
pub spec fn Outcome.without_slope(self, steps: Int) -> Outcome {
  require Int.min_value() <= steps <= Int.max_value()

  Outcome { ..self, steps, slope: none }
}
