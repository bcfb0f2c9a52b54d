// Inductions on the steps of a row that's solved alone.
part of proved

// The outcome as it was when its search stopped, which was at its last step or two before.
spec fn before_slope<E>(
  found: Outcome,
  problem: Problem,
  row: Int,
  function: fn([Size], [F64], edit [F64]) fails E,
  options: Options,
) -> Outcome {
  opaque

  require is_as_alone_with_slope(found, problem, row, function, options)
  claim is_as_alone_before_slope(result, problem, row, function, options)
  claim is_truly_measured(found, result, promised_row_span(result, problem, row, options), function)

  bare = found.without_slope(found.steps)
  if is_as_alone_before_slope(bare, problem, row, function, options)
      and is_truly_measured(found, bare, promised_row_span(bare, problem, row, options), function) {
    return bare
  }

  found.without_slope(found.steps - 2)
}

// A row that no table could have gets only NaNs, so it has no root to measure.
proof fn root_has_a_row<E>(
  bare: Outcome,
  problem: Problem,
  row: Int,
  function: fn([Size], [F64], edit [F64]) fails E,
  options: Options,
) {
  require is_as_alone_before_slope(bare, problem, row, function, options)
  claim if bare.status.is_success { 0 <= row <= 1 << 56 }

  run_is_true(problem, row, function, options, bare.steps)
  if bare.status.is_success and bare.bracket is some(ends) {
    prove is_true_point(ends.low, problem, row, function), not ends.low.residual.is_nan()
    prove not value_at(function, row, ends.low.x).is_nan()
  }
}

// A search goes the same way whatever the reach is.
proof fn reach_is_ignored<E>(
  problem: Problem,
  row: Int,
  function: fn([Size], [F64], edit [F64]) fails E,
  options: Options,
  other: Options,
  steps: Int,
) {
  spec run = run_alone(problem, row, function, options, steps)
  spec other_run = run_alone(problem, row, function, other, steps)

  require identical(options.tolerance, other.tolerance), options.max_steps == other.max_steps

  claim identical(other_run, Run { ..run, options: other }), identical(other_run.next(), run.next())

  if steps > 0 {
    reach_is_ignored(problem, row, function, options, other, steps - 1)
    move_ignores_reach(run_alone(problem, row, function, options, steps - 1), other)
  }
}

proof fn move_ignores_reach(run: Run, other: Options) {
  spec twin = Run { ..run, options: other }

  require identical(run.options.tolerance, other.tolerance),
    run.options.max_steps == other.max_steps

  claim identical(twin.next(), run.next()), identical(twin.next_x(), run.next_x())
}

proof fn runs_are_the_same<E>(
  problem: Problem,
  options: Options,
  row: Int,
  function: fn([Size], [F64], edit [F64]) fails E,
  other_row: Int,
  other_function: fn([Size], [F64], edit [F64]) fails E,
  steps: Int,
) {
  require every x: F64 {
    identical(value_at(function, row, x), value_at(other_function, other_row, x))
  }

  claim identical(
    run_alone(problem, row, function, options, steps),
    run_alone(problem, other_row, other_function, options, steps),
  )

  if steps > 0 {
    runs_are_the_same(problem, options, row, function, other_row, other_function, steps - 1)
  }
}

proof fn stays_stopped<E>(
  problem: Problem,
  row: Int,
  function: fn([Size], [F64], edit [F64]) fails E,
  options: Options,
  steps: Int,
  more: Int,
) {
  spec run = run_alone(problem, row, function, options, steps)

  require run.has_stopped(), steps <= more
  decreases more - steps

  claim identical(run_alone(problem, row, function, options, more), run)

  if more > steps {
    stays_stopped(problem, row, function, options, steps, more - 1)
  }
}

spec fn is_true_point<E>(
  point: Point,
  problem: Problem,
  row: Int,
  function: fn([Size], [F64], edit [F64]) fails E,
) -> Bool {
  identical(point.residual, value_at(function, row, point.x) - problem.target)
}

// Until a search meets a NaN, its limits are the ends of the range.
spec fn is_true_search<E>(
  sought: Search,
  problem: Problem,
  row: Int,
  function: fn([Size], [F64], edit [F64]) fails E,
) -> Bool {
  (a, b) = (sought.active, sought.resting)
  is_true_point(a.edge, problem, row, function)
    and is_true_point(b.edge, problem, row, function)
    and if a.is_blocked or b.is_blocked {
      has_nan(problem, row, function)
    } else {
      are_limited_by_range(a, b, problem) or are_limited_by_range(b, a, problem)
    }
}

spec fn are_limited_by_range(down: Side, up: Side, problem: Problem) -> Bool {
  identical(down.limit, lowest(problem)) and identical(up.limit, highest(problem))
}

// All that a move holds about the function is so.
spec fn is_true_move<E>(
  move: Move,
  run: Run,
  row: Int,
  function: fn([Size], [F64], edit [F64]) fails E,
) -> Bool {
  opaque

  problem = run.problem
  match move {
    :guess => true
    :widen(sought, _) => is_true_search(sought, problem, row, function)
    :close(ends, _, _, _) => are_true_ends(ends, problem, row, function)
    :stop(status, found) => is_true_reason(status, problem, row, function)
      and (status is not :out_of_steps or run.steps == run.options.max_steps)
      and if found is some(ends) { are_true_ends(ends, problem, row, function) }
  }
}

spec fn are_true_ends<E>(
  ends: Bracket,
  problem: Problem,
  row: Int,
  function: fn([Size], [F64], edit [F64]) fails E,
) -> Bool {
  is_true_point(ends.low, problem, row, function)
    and is_true_point(ends.high, problem, row, function)
}

proof fn run_is_true<E>(
  problem: Problem,
  row: Int,
  function: fn([Size], [F64], edit [F64]) fails E,
  options: Options,
  steps: Int,
) {
  spec run = run_alone(problem, row, function, options, steps)

  claim run.is_sound(),
    run.next().is_sound(problem, options),
    is_true_move(run.next(), run, row, function)

  if steps > 0 {
    run_is_true(problem, row, function, options, steps - 1)
    earlier = run_alone(problem, row, function, options, steps - 1)
    if not earlier.has_stopped() { step_is_true(earlier, run, row, function) }
  }

  run.stays_sound()
}

proof fn step_is_true<E>(
  earlier: Run,
  run: Run,
  row: Int,
  function: fn([Size], [F64], edit [F64]) fails E,
) {
  require identical(run, earlier.given_value(value_at(function, row, earlier.next_x())))
  require run.is_sound(), run.steps > 0, is_true_move(earlier.next(), earlier, row, function)
  claim is_true_move(run.next(), run, row, function)

  run.latest.stays_in_range(run.problem, run.options)
  residual_tells(run.probe, run.problem, row, function)
  if run.probe.residual == 0.0 { return }
  if run.latest is :widen(sought, _) { widening_is_true(run, sought, row, function) }
  if run.latest is :guess {
    start = Search.new(run.problem, run.probe.residual, first_stride(run.problem))
    widening_is_true(run, start, row, function)
  }
}

proof fn widening_is_true<E>(
  run: Run,
  sought: Search,
  row: Int,
  function: fn([Size], [F64], edit [F64]) fails E,
) {
  require run.problem.target.is_finite(), 0 < run.steps <= run.options.max_steps
  require allows(run.problem, run.probe.x), is_true_point(run.probe, run.problem, row, function)
  require run.probe.residual != 0.0, sought.expects(run.probe), sought.is_within(run.problem)
  require is_true_search(sought, run.problem, row, function)
  claim is_true_move(run.widened(sought), run, row, function)

  residual_tells(run.probe, run.problem, row, function)
  if sought.is_crossed_by(run.probe) { return }
  moved = sought.after(run.probe)
  prove is_true_search(moved, run.problem, row, function)
  if moved.failure(run.probe) is :no_sign_change {
    both_ends_were_tried(moved, run.problem, row, function)
  }
}

proof fn both_ends_were_tried<E>(
  spent: Search,
  problem: Problem,
  row: Int,
  function: fn([Size], [F64], edit [F64]) fails E,
) {
  require is_true_search(spent, problem, row, function), spent.has_one_sign()
  require spent.is_within(problem), not spent.active.has_room(), not spent.resting.has_room()
  require not spent.active.is_blocked, not spent.resting.is_blocked
  claim ends_are_on_one_side(problem, row, function)

  residual_tells(spent.active.edge, problem, row, function)
  residual_tells(spent.resting.edge, problem, row, function)
}

// The function has given at least as many NaNs as a move, made after these steps, takes it to have.
spec fn is_counted(move: Move, problem: Problem, steps: Int, nans: Int) -> Bool {
  opaque

  match move {
    :guess => true
    :widen(sought, _) => steps > 0 and nans >= nans_behind(sought)
    :close(_, _, _, was_let_off) => nans >= Int(was_let_off)
    :stop(:not_a_number, found) => nans >= 2 or has_no_other_point(problem, found, steps)
    :stop(_, _) => true
  }
}

spec fn nans_behind(sought: Search) -> Int {
  if sought.active.is_blocked or sought.resting.is_blocked { 2 } else { Int(sought.was_let_off) }
}

proof fn run_counts_nans<E>(
  problem: Problem,
  row: Int,
  function: fn([Size], [F64], edit [F64]) fails E,
  options: Options,
  steps: Int,
) {
  spec run = run_alone(problem, row, function, options, steps)

  claim is_counted(
    run.next(),
    problem,
    run.steps,
    nans_given(problem, row, function, options, steps),
  )

  if steps <= 0 { return }
  run_counts_nans(problem, row, function, options, steps - 1)
  earlier = run_alone(problem, row, function, options, steps - 1)
  if earlier.has_stopped() { return }
  run_is_true(problem, row, function, options, steps - 1)
  run_is_true(problem, row, function, options, steps)
  earlier.stays_sound()
  earlier.next().stays_in_range(problem, options)
  step_counts_nans(run, row, function, nans_given(problem, row, function, options, steps - 1))
}

// `nans` counts those before the run's latest step.
proof fn step_counts_nans<E>(
  run: Run,
  row: Int,
  function: fn([Size], [F64], edit [F64]) fails E,
  nans: Int,
) {
  require run.is_sound(), run.steps > 0, nans >= 0
  require is_counted(run.latest, run.problem, run.steps - 1, nans)
  require if run.latest is :widen(sought, _) { is_true_search(sought, run.problem, row, function) }
  claim is_counted(run.next(), run.problem, run.steps, nans + Int(run.probe.residual.is_nan()))

  run.latest.stays_in_range(run.problem, run.options)
  if run.latest is :widen(sought, _) { widening_counts_nans(run, sought, nans) }
  if run.latest is :guess {
    start = Search.new(run.problem, run.probe.residual, first_stride(run.problem))
    widening_counts_nans(run, start, nans)
  }
}

proof fn widening_counts_nans(run: Run, sought: Search, nans: Int) {
  spec (a, b) = (sought.active, sought.resting)

  require nans >= nans_behind(sought), run.steps > 0, run.steps >= 2 or run.probe.x == a.edge.x
  require nans >= 2
    or are_limited_by_range(a, b, run.problem)
    or are_limited_by_range(b, a, run.problem)

  claim is_counted(
    run.widened(sought),
    run.problem,
    run.steps,
    nans + Int(run.probe.residual.is_nan()),
  )
}

// Subtracting the target loses nothing that matters about a value.
proof fn residual_tells<E>(
  point: Point,
  problem: Problem,
  row: Int,
  function: fn([Size], [F64], edit [F64]) fails E,
) {
  spec value = value_at(function, row, point.x)

  require is_true_point(point, problem, row, function)

  claim (point.residual < 0.0) == (value < problem.target)
  claim (point.residual > 0.0) == (value > problem.target)
  claim if point.residual == 0.0 { value == problem.target }
  claim if point.residual.is_nan() and problem.target.is_finite() and allows(problem, point.x) {
    has_nan(problem, row, function)
  }
}
