import sim
import tasks
import ./tests/accuracy { is_about }
import ./tests/watching { nans_met }

fn solve_one(asked: Problem, curve: fn(F64) -> F64, options: Options = Options {}) -> Outcome {
  outcomes = solve([asked], (_, xs, edit values) => {
    for i, x in xs { values[i] = curve(x) }
  }, options)

  outcomes[0]
}

test "each row is solved with its own parameters, across several blocks" {
  problems = List.filled_by(600, row => Problem { target: F64(row + 1), guess: 1.0, low: 0.0 })
  outcomes = solve(problems, (rows, xs, edit values) => {
    for i, x in xs { values[i] = x * x / F64(rows[i] + 3) }
  })

  expect outcomes.size == 600
  for row, found in outcomes {
    expect is_about(found.root(), F64((row + 1) * (row + 3)).sqrt(), :rounding)
  }
}

test "every kind of outcome can share a batch" {
  problems = [
    Problem { target: 4.0, guess: 2.0 },
    Problem { target: F64.nan(), guess: 2.0 },
    Problem { target: 2.0, guess: 2.0, low: 0.0 },
    Problem { guess: 2.0, low: 3.0, high: 1.0 },
    Problem { guess: 2.0, low: 3.0 },
    Problem { target: 4.0, guess: 1.0, low: 0.0, high: 1.5 },
    Problem { guess: -1.0 },
    Problem { target: 1e100, guess: 1.0, low: 0.0 },
  ]

  outcomes = solve(
    problems,
    (_, xs, edit values) => {
      for i, x in xs {
        values[i] = if x < 0.0 { F64.nan() } else { x * x }
      }
    },
    Options { max_steps: 20 },
  )

  expect outcomes.map(found => found.status) == [
    :exact,
    :bad_target,
    :converged,
    :bad_range,
    :bad_guess,
    :no_sign_change,
    :not_a_number,
    :out_of_steps,
  ]
  expect [0, 1, 3, 4, 6, 7].map(row => outcomes[row].steps) == [1, 0, 0, 0, 2, 20]
}

test "the function isn't called if there's nothing to solve" {
  expect solve([], (_, _, _) => panic("called")).is_empty()
  expect solve([Problem { guess: F64.nan() }], (_, _, _) => panic("called")).size == 1
}

test "the function may itself call solve" {
  problems = List.filled_by(300, row => Problem { target: F64(row + 1), guess: 1.0, low: 0.0 })
  outcomes = solve(problems, (_, ys, edit square_roots) => {
    squares = ys.map(y => Problem { target: y, guess: 1.0, low: 0.0 })
    inner = solve(squares, (_, xs, edit values) => values.copy_from(xs.map(x => x * x)))
    square_roots.copy_from(inner.map(found => found.root() else F64.nan()))
  })

  expect outcomes.size == 300
  for row, found in outcomes {
    expect is_about(found.root(), F64(row + 1).powi(2), :rounding)
  }
}

data Offline {}

test "the function's failure passes through" {
  var calls = 0
  last_call = each(1, 2, 8)
  expect solve([Problem { target: 2.0, guess: 1.0 }], (_, xs, edit values) => {
    calls += 1
    if calls == last_call { fail Offline {} }
    values[0] = xs[0] * xs[0]
  }) fails Offline {}

  expect calls == last_call
}

test "a failure in any part of a parallel solve passes through" {
  problems = List.filled(part_size + 1, Problem { target: 2.0, guess: 1.0 })
  bad_row = each(0, part_size)
  expect solve_in_parallel(problems, (rows, xs, edit values) => {
    if rows.has(bad_row) { fail Offline {} }
    values.copy_from(xs)
  }) fails Offline {}
}

test "a root is found at any scale, from a poor guess" {
  target = each(1e-100, -1e-7, 3.0, -1e7, 1e100)
  found = solve_one(Problem { target, guess: each(0.0, 1e-300, -1.0, 1e300) }, x => x.cbrt())
  expect is_about(found.root(), target.powi(3), :rounding)
}

test "a root at an end of the range is found" {
  found = solve_one(Problem { target: each(-3.0, 7.0), guess: 1.0, low: -3.0, high: 7.0 }, x => x)
  expect found.status == :exact
}

test "the two zeros are one point" {
  found = solve_one(Problem { guess: -0.0, low: 0.0, high: 0.0 }, x => 1.0 / x)
  expect found.status == :no_sign_change and found.steps == 1
}

test "a guess of the other zero doesn't take the search past an end of 0" {
  // Between the two zeros, 1/x jumps across every target.
  (side, root) = (each(1.0, -1.0), each(0.5, 0.01))
  (low, high) = if side > 0.0 { (0.0, 10.0) } else { (-10.0, -0.0) }
  found = solve_one(Problem { target: side / root, guess: side * -0.0, low, high }, x => 1.0 / x)
  expect is_about(found.root(), side * root, :rounding)
}

test "an infinite value still has a sign" {
  found = solve_one(Problem { target: -10.0, guess: 1.0, low: 0.0 }, x => x.ln())
  expect is_about(found.root(), (-10.0).exp(), :rounding)
}

test "a root just short of a NaN is found" {
  target = each(1e-3, 1e-100)
  asked = Problem { target, guess: 1.0 }
  expect nans_met(asked, x => x.sqrt()) >= 2
  expect is_about(solve_one(asked, x => x.sqrt()).root(), target * target, :rounding)
}

test "a NaN on one side doesn't hide a root on the other, and is reported if there's none" {
  asked = Problem { target: 1e3, guess: 1.0 }
  expect nans_met(asked, x => x.sqrt()) >= 2
  expect is_about(solve_one(asked, x => x.sqrt()).root(), 1e6, :rounding)
  expect solve_one(Problem { target: -1.0, guess: 1.0 }, x => x.sqrt()).status == :not_a_number
}

test "a curve that flattens out doesn't lead the search away from a nearby root" {
  found = solve_one(Problem { guess: 2.0 }, x => (x - 0.1) / (1.0 + x * x))
  expect is_about(found.root(), 0.1, :rounding) and found.steps < 25
}

test "a pole counts as a crossing, and its residuals show what it is" {
  found = solve_one(Problem { guess: 1.0, low: 0.0 }, x => 1.0 / (x * x - 2.0))
  expect found.status == :converged
  expect found.bracket is some(ends) and ends.low.residual < -1e14 and ends.high.residual > 1e14
}

test "the longest searches end within 400 steps" {
  // From the smallest stride, both sides have to cross all the floats and then creep up on a NaN.
  start = Problem { guess: 5e-324 }
  walled = solve_one(start, x => if x.abs() > 1e307 { F64.nan() } else { 1.0 })
  expect walled.status == :not_a_number and 200 < walled.steps <= 400

  cliff =
    solve_one(start, x => if x.abs() > 1e307 { F64.nan() } else if x < -9e306 { -1.0 } else { 1.0 })
  expect cliff.status == :converged and cliff.steps <= 400

  sloped = solve_one(
    start,
    x => if x.abs() > 1e307 { F64.nan() } else if x < -9e306 { -1.0 } else { 1.0 },
    Options { slope_reach: Reach { relative: 1e-6 } },
  )
  expect sloped.slope is not none and sloped.steps <= 400
}

test "so does the longest way down to a root near 0, after a NaN has been let off" {
  (guess, cliff) = (each(1e60, -1e308), each(0.0, 1e-300, -1e-55))
  found = solve_one(
    Problem { guess },
    x => if x == guess { F64.nan() } else if x > cliff { 1.0 } else { -1.0 },
    Options { tolerance: Tolerance { relative: 0.0 } },
  )

  expect found.status == :converged and found.bracket?.low.x == cliff and found.steps <= 400
}

test "a root at 0 is tried as soon as closing hurries" {
  found = solve_one(Problem { guess: each(0.4, -3.0, 1e30) }, x => x.cbrt())
  expect found.status == :exact and found.root() == 0.0 and found.steps < 25
}

// No proof covers the panic that ends each stage's loop of rounds.
test "every limit on steps is met exactly, with each stage's lanes full" {
  max_steps = each(1..=70)
  problems = List.filled(3 * lanes.capacity, Problem { guess: 1.0 })
  outcomes = solve(
    problems,
    (rows, xs, edit values) => {
      for i, x in xs {
        values[i] = if rows[i] % 2 == 0 and x < 0.0 { -1.0 } else { 1.0 }
      }
    },
    Options { max_steps },
  )

  expect outcomes.all(found => found.status == :out_of_steps and found.steps == max_steps)
}

test "the function isn't called if there's nothing to scan" {
  problems = List.filled(each(0, 1), ScanProblem { low: 1.0, high: 0.0 })
  expect scan(problems, (_, _, _) => panic("called")).size == problems.size
  expect scan_in_parallel(problems, (_, _, _) => panic("called")).size == problems.size
}

test "the function's failure passes through a scan, from the grid, a detour or a cell" {
  var calls = 0
  last_call = each(1, 2, 3)
  expect scan([ScanProblem { target: 0.3, low: 0.0, high: 1.0 }], (_, xs, edit values) => {
    calls += 1
    if calls == last_call { fail Offline {} }
    values.copy_from(xs.map(x => x * x * x / x))
  }) fails Offline {}

  expect calls == last_call
}

test "a failure in any part of a parallel scan passes through" {
  problems = List.filled(rows_per_part(ScanOptions {}) + 1, ScanProblem { low: 0.0, high: 1.0 })
  bad_row = each(0, problems.size - 1)
  expect scan_in_parallel(problems, (rows, xs, edit values) => {
    if rows.has(bad_row) { fail Offline {} }
    values.copy_from(xs)
  }) fails Offline {}
}

fn are_allowed(cells: Int, residual_limit: F64) -> Bool {
  _ = tasks.isolated(() => ScanOptions { cells, residual_limit }) catch _ { return false }
  true
}

test "a bad number of cells or a bad limit panics" {
  sim.allow_panics(5)
  expect are_allowed(each(1, 1_000_000), each(0.0, F64.infinity()))
  expect not are_allowed(-1, 1.0) and not are_allowed(0, 1.0) and not are_allowed(1_000_001, 1.0)
  expect not are_allowed(1, -5e-324) and not are_allowed(1, F64.nan())
}

test "the function's failure passes through from either side of a slope" {
  bad_x = each(0.5, 1.5)
  expect solve(
    [Problem { target: 1.0, guess: 1.0 }],
    (_, xs, edit values) => {
      if xs.has(bad_x) { fail Offline {} }
      values.copy_from(xs)
    },
    Options { slope_reach: Reach { absolute: 0.5 } },
  ) fails Offline {}
}
