// What a row would get if it were solved alone: the model, run on blocks of one point.
import ./blocks { is_pointwise, value_at }
import ./model { Run }
import ./outcome { Outcome }
import ./problem { Options, Problem }
import ./slope_claims { is_truly_measured, promised_row_span }

// The row's run after this many steps, or fewer if it stops first.
pub spec fn run_alone<E>(
  problem: Problem,
  row: Int,
  function: fn([Size], [F64], edit [F64]) fails E,
  options: Options,
  steps: Int,
) -> Run {
  opaque

  claim identical(result.problem, problem), identical(result.options, options)

  if steps <= 0 { return Run { problem, options } }
  run = run_alone(problem, row, function, options, steps - 1)
  if run.has_stopped() { run } else { run.given_value(value_at(function, row, run.next_x())) }
}

// It has the status, the step count, the bracket and the slope that the row would get alone.
pub spec fn is_as_alone_with_slope<E>(
  found: Outcome,
  problem: Problem,
  row: Int,
  function: fn([Size], [F64], edit [F64]) fails E,
  options: Options,
) -> Bool {
  opaque

  any bare: Outcome {
    is_as_alone_before_slope(bare, problem, row, function, options)
      and is_truly_measured(found, bare, promised_row_span(bare, problem, row, options), function)
  }
}

// The same, before any slope has been measured.
pub spec fn is_as_alone_before_slope<E>(
  found: Outcome,
  problem: Problem,
  row: Int,
  function: fn([Size], [F64], edit [F64]) fails E,
  options: Options,
) -> Bool {
  opaque

  run_alone(problem, row, function, options, found.steps).ends_with(found)
}

// Each row's run has gone as it would alone, so far.
pub spec fn go_as_alone<E>(runs: [Run], function: fn([Size], [F64], edit [F64]) fails E) -> Bool {
  opaque

  is_pointwise(function) and every row, run in runs {
    identical(run, run_alone(run.problem, row, function, run.options, run.steps))
  }
}

pub proof fn step_is_as_alone<E>(
  run: Run,
  row: Int,
  function: fn([Size], [F64], edit [F64]) fails E,
) {
  require run.steps >= 0, not run.has_stopped()
  require identical(run, run_alone(run.problem, row, function, run.options, run.steps))
  claim identical(
    run.given_value(value_at(function, row, run.next_x())),
    run_alone(run.problem, row, function, run.options, run.steps + 1),
  )
}

pub proof fn start_as_alone<E>(runs: [Run], function: fn([Size], [F64], edit [F64]) fails E) {
  require every run in runs { run.is_new() }
  claim if is_pointwise(function) { go_as_alone(runs, function) }
}
