// What follows for an outcome that `is_as_alone_with_slope`, which `solve` claims of each that it
// returns. These are in terms of the caller's function, and don't mention the method.
part of proved

// A problem gets the same outcome at any row of any table, if its function is the same there.
pub proof fn batch_makes_no_difference<E>(
  problem: Problem,
  options: Options,
  found: Outcome,
  row: Int,
  function: fn([Size], [F64], edit [F64]) fails E,
  other: Outcome,
  other_row: Int,
  other_function: fn([Size], [F64], edit [F64]) fails E,
) {
  require is_as_alone_with_slope(found, problem, row, function, options)
  require is_as_alone_with_slope(other, problem, other_row, other_function, options)
  require every x: F64 {
    identical(value_at(function, row, x), value_at(other_function, other_row, x))
  }

  claim identical(found, other)

  bare = before_slope(found, problem, row, function, options)
  other_bare = before_slope(other, problem, other_row, other_function, options)
  runs_are_the_same(problem, options, row, function, other_row, other_function, other_bare.steps)
  stays_stopped(
    problem,
    row,
    function,
    options,
    min(bare.steps, other_bare.steps),
    max(bare.steps, other_bare.steps),
  )
  prove identical(bare, other_bare)
  root_has_a_row(bare, problem, row, function, options)
  root_has_a_row(bare, problem, other_row, other_function, options)
  prove identical(
    slope_over(promised_row_span(bare, problem, row, options), function),
    slope_over(promised_row_span(bare, problem, other_row, options), other_function),
  )
}

// A bracket's residuals are the function's own, for that row.
pub proof fn residuals_are_true<E>(
  found: Outcome,
  problem: Problem,
  row: Int,
  function: fn([Size], [F64], edit [F64]) fails E,
  options: Options,
) {
  require is_as_alone_with_slope(found, problem, row, function, options)
  claim if found.bracket is some(ends) {
    identical(ends.low.residual, value_at(function, row, ends.low.x) - problem.target)
      and identical(ends.high.residual, value_at(function, row, ends.high.x) - problem.target)
  }

  run_is_true(
    problem,
    row,
    function,
    options,
    before_slope(found, problem, row, function, options).steps,
  )
}

// The function meets the target at a root, or crosses it in a narrow bracket that ends there.
pub proof fn root_is_real<E>(
  found: Outcome,
  problem: Problem,
  row: Int,
  function: fn([Size], [F64], edit [F64]) fails E,
  options: Options,
) {
  require is_as_alone_with_slope(found, problem, row, function, options)
  claim if found.root() is some(root) {
    allows(problem, root)
      and (value_at(function, row, root) == problem.target
        or (found.bracket is some(Bracket { low, high })
          and (root == low.x or root == high.x)
          and low.x < high.x
          and are_close(low.x, high.x, options.tolerance)
          and crosses(
            problem.target,
            value_at(function, row, low.x),
            value_at(function, row, high.x),
          )))
  }

  run_is_true(
    problem,
    row,
    function,
    options,
    before_slope(found, problem, row, function, options).steps,
  )
  if found.bracket is some(ends) {
    residual_tells(ends.low, problem, row, function)
    residual_tells(ends.high, problem, row, function)
  }
}

// A failure's reason is true. So no row is `out_of_steps` unless it took all that it was allowed.
pub proof fn reason_is_true<E>(
  found: Outcome,
  problem: Problem,
  row: Int,
  function: fn([Size], [F64], edit [F64]) fails E,
  options: Options,
) {
  require is_as_alone_with_slope(found, problem, row, function, options)
  claim is_true_reason(found.status, problem, row, function)
  claim 0 <= found.steps <= options.max_steps
  claim if found.status is :out_of_steps { found.steps == options.max_steps }

  run_is_true(
    problem,
    row,
    function,
    options,
    before_slope(found, problem, row, function, options).steps,
  )
}

spec fn is_true_reason<E>(
  status: Status,
  problem: Problem,
  row: Int,
  function: fn([Size], [F64], edit [F64]) fails E,
) -> Bool {
  match status {
    :exact | :converged | :out_of_steps => true
    :bad_target => not problem.target.is_finite()
    :bad_range => not (problem.low <= problem.high)
    :bad_guess => not has_valid_guess(problem)
    :no_sign_change => ends_are_on_one_side(problem, row, function)
    :not_a_number => has_nan(problem, row, function)
  }
}

// Asking for slopes changes no status, root or bracket, and costs a root two steps at most.
pub proof fn slopes_change_nothing<E>(
  found: Outcome,
  unasked: Outcome,
  problem: Problem,
  row: Int,
  function: fn([Size], [F64], edit [F64]) fails E,
  options: Options,
) {
  spec plain = Options { ..options, slope_reach: Reach {} }

  require is_as_alone_with_slope(found, problem, row, function, options)
  require is_as_alone_with_slope(unasked, problem, row, function, plain)

  claim found.status == unasked.status and identical(found.bracket, unasked.bracket)
  claim unasked.slope is none
  claim identical(found, unasked) or (found.status.is_success and found.steps == unasked.steps + 2)

  bare = before_slope(found, problem, row, function, options)
  no_reach_no_span(plain.slope_reach)
  prove identical(unasked, before_slope(unasked, problem, row, function, plain))
  reach_is_ignored(problem, row, function, options, plain, unasked.steps)
  stays_stopped(
    problem,
    row,
    function,
    options,
    min(bare.steps, unasked.steps),
    max(bare.steps, unasked.steps),
  )
}

// A slope is the function's own, from one reach below the root to one above. A root goes without
// only if those points or that slope won't do, or it's within two steps of `max_steps`.
pub proof fn slope_is_true<E>(
  found: Outcome,
  problem: Problem,
  row: Int,
  function: fn([Size], [F64], edit [F64]) fails E,
  options: Options,
) {
  spec span = promised_span(found.root(), options.slope_reach, row, problem.low, problem.high)

  require is_as_alone_with_slope(found, problem, row, function, options)

  claim identical(found.slope, slope_over(span, function))
    or (found.slope is none and found.steps + 2 > options.max_steps)
}

// One NaN doesn't fail a row that has anywhere else to look.
pub proof fn first_nan_is_let_off<E>(
  found: Outcome,
  problem: Problem,
  row: Int,
  function: fn([Size], [F64], edit [F64]) fails E,
  options: Options,
) {
  require is_as_alone_with_slope(found, problem, row, function, options),
    found.status is :not_a_number
  claim nans_given(problem, row, function, options, found.steps) >= 2
    or has_no_other_point(problem, found.bracket, found.steps)

  run_counts_nans(problem, row, function, options, found.steps)
}

// How many of the row's first steps got NaN from the function.
spec fn nans_given<E>(
  problem: Problem,
  row: Int,
  function: fn([Size], [F64], edit [F64]) fails E,
  options: Options,
  steps: Int,
) -> Int {
  claim result >= 0

  if steps <= 0 { return 0 }
  run = run_alone(problem, row, function, options, steps - 1)
  is_nan = not run.has_stopped() and value_at(function, row, run.next_x()).is_nan()
  nans_given(problem, row, function, options, steps - 1) + Int(is_nan)
}

// The bracket has only one float inside it. With no bracket, the range is one float, or it's two
// and the row has had a step for each.
spec fn has_no_other_point(problem: Problem, found: Bracket?, steps: Int) -> Bool {
  opaque

  if found is some(ends) {
    return not any a: F64 {
      any b: F64 { ends.low.x < a < b < ends.high.x }
    }
  }

  (low, high) = (lowest(problem), highest(problem))
  low == high or (steps >= 2 and not any x: F64 { low < x < high })
}

// If the function is a number throughout the range, and the range's ends aren't both above or both
// below the target, only the limit on steps can keep a valid row from its root.
pub proof fn root_is_found<E>(
  found: Outcome,
  problem: Problem,
  row: Int,
  function: fn([Size], [F64], edit [F64]) fails E,
  options: Options,
) {
  require is_as_alone_with_slope(found, problem, row, function, options)
  require has_valid_guess(problem), not has_nan(problem, row, function)
  require problem.target.is_finite(), not ends_are_on_one_side(problem, row, function)
  claim found.root() is not none
    or (found.status is :out_of_steps and found.steps == options.max_steps)

  reason_is_true(found, problem, row, function, options)
}

spec fn has_valid_guess(problem: Problem) -> Bool {
  problem.guess.is_finite() and problem.low <= problem.guess <= problem.high
}

spec fn crosses(target: F64, a: F64, b: F64) -> Bool { a < target < b or b < target < a }

spec fn has_nan<E>(
  problem: Problem,
  row: Int,
  function: fn([Size], [F64], edit [F64]) fails E,
) -> Bool {
  opaque

  any x: F64 { allows(problem, x) and value_at(function, row, x).is_nan() }
}

// At an end of 0, the other zero will do only if the range has that too.
spec fn ends_are_on_one_side<E>(
  problem: Problem,
  row: Int,
  function: fn([Size], [F64], edit [F64]) fails E,
) -> Bool {
  opaque

  any low: F64 {
    any high: F64 {
      low == lowest(problem)
        and high == highest(problem)
        and allows(problem, low)
        and allows(problem, high)
        and on_one_side(problem.target, value_at(function, row, low), value_at(function, row, high))
    }
  }
}

spec fn on_one_side(target: F64, a: F64, b: F64) -> Bool {
  (a < target and b < target) or (a > target and b > target)
}

// An endless range ends at the last finite float.
spec fn lowest(problem: Problem) -> F64 {
  if problem.low > F64.min_value() { problem.low } else { F64.min_value() }
}

spec fn highest(problem: Problem) -> F64 {
  if problem.high < F64.max_value() { problem.high } else { F64.max_value() }
}
