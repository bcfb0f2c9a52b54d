import ./outcome { Status, placeholder }

fn point(x: F64, residual: F64) -> Point { Point { x, residual } }

fn x_after_cut(before: Bracket, newest: Point, tolerance: Tolerance) -> F64 {
  dropped = if newest.can_replace(before.low) { before.low } else { before.high }
  next_x(before.cut_at(newest), dropped, tolerance)
}

test "interpolation is exact where x is a quadratic in the residual" {
  // x = 5 + 2r + r^2 / 4, at any scale of the residuals.
  scale = each(1.0, -1.0, 1e-300, 1e300)
  before = Bracket { low: point(3.25, -scale), high: point(10.0, 2.0 * scale) }
  expect x_after_cut(before, point(7.25, scale), Tolerance {}).is_near(5.0, 1e-14)
}

// Where a bracket from 0 to 4 is halved.
const about_two = 2.006366197723676

test "it halves where interpolation isn't safe, a little above the middle" {
  before = Bracket { low: point(0.0, -1.0), high: point(8.0, each(1.0, F64.infinity())) }
  expect x_after_cut(before, point(4.0, each(0.999, 1.0, 5.0, F64.infinity())), Tolerance {})
    == about_two
}

test "an estimate beside an end is moved past the root" {
  before = Bracket { low: point(0.0, -1.0), high: point(2.0, 1.0) }
  expect x_after_cut(before, point(1.0, -1e-30), Tolerance { absolute: 0.5, relative: 0.0 }) == 1.25
  expect x_after_cut(before, point(1.0, 1e-30), Tolerance { absolute: 0.5, relative: 0.0 }) == 0.75
  expect x_after_cut(before, point(1.0, -1e-30), Tolerance { relative: 0.0 }) == 1.0 + F64.epsilon()
}

test "the next point is inside a bracket that isn't narrow" (
  before: Bracket,
  newest: Point,
  tolerance: Tolerance,
) {
  after = before.cut_at(newest)
  if after.low.x <= after.high.x and not after.is_narrow(tolerance) {
    expect after.low.x < x_after_cut(before, newest, tolerance) < after.high.x
    expect after.low.x < hurried_x(after, each(false, true)) < after.high.x
  }
}

// Solves curve(x) = target for each target, in a bracket from `low` to `high`.
fn close(
  targets: [F64],
  low: F64,
  high: F64,
  curve: fn(F64) -> F64,
  options: Options = Options {},
) -> List<Outcome> {
  var closing = Closing.new(), ledger = Ledger.new(proof_only([]), 0, options)
  var outcomes = List.filled(targets.size, placeholder)
  for row, target in targets {
    (near, across) = (point(low, curve(low) - target), point(high, curve(high) - target))
    closing.run_until(
      capacity - 1,
      (_, xs, edit values) => values.copy_from(xs.map(curve)),
      options,
      edit ledger,
      edit outcomes,
    )
    closing.add(
      :widening,
      0,
      Ticket { row, target, steps: 2 },
      near,
      near,
      across,
      was_let_off: false,
      options,
      edit ledger,
      edit outcomes,
    )
  }

  closing.run_until(
    0,
    (_, xs, edit values) => values.copy_from(xs.map(curve)),
    options,
    edit ledger,
    edit outcomes,
  )
  outcomes
}

test "more than a block of smooth problems is solved in a few steps each" {
  targets = List.filled_by(256, row => 1.5 + F64(row) / 50.0)
  for row, outcome in close(targets, 0.0, 2.0, x => x.exp()) {
    expect outcome.root() is some(root) and root.is_near(targets[row].ln(), 2e-15)
    expect outcome.steps <= 12
  }
}

test "a jump is trapped between neighboring floats, wherever it is" {
  at = each(0.0, 5e-324, -1e-200, 0.1, 1e300)
  options = Options { tolerance: Tolerance { relative: 0.0 } }
  step =
    close([0.5], F64.min_value(), F64.max_value(), x => if x > at { 1.0 } else { 0.0 }, options)
  expect step[0].status == :converged and step[0].steps <= 2 + 16 + 128
  expect step[0].bracket?.low.x == at and step[0].bracket?.high.x == at.nextafter(F64.infinity())
}

test "a stretch of NaNs inside the bracket stops only the problem that met it" {
  options = Options { tolerance: Tolerance { relative: 0.0 } }
  outcomes = close([2.5, 0.75], 0.0, 4.0, x => if 2.2 < x < 2.8 { F64.nan() } else { x }, options)
  expect outcomes[0].status == :not_a_number
  expect outcomes[0].bracket
    == Bracket { low: point(about_two, about_two - 2.5), high: point(4.0, 1.5) }
  expect outcomes[1].root() == 0.75
}

test "one NaN inside the bracket is stepped around, but not two" {
  var met = List<F64>()
  outcomes = close([1.5, 3.5], 0.0, 4.0, x => {
    if x != about_two and x != 3.5 { return x }
    met.push(x)
    F64.nan()
  })

  expect met == [about_two, about_two, 3.5]
  expect outcomes[0].root() == 1.5
  expect outcomes[1].status == :not_a_number
}

test "a NaN with no step or no float to spare leaves the bracket as it was" {
  (gap, status) = each((1.0, Status.out_of_steps), (5e-324, Status.not_a_number))
  options = Options { max_steps: 3 }
  outcome =
    close([0.0], -gap, gap, x => if x.abs() < gap { F64.nan() } else { x / gap }, options)[0]
  expect outcome.status == status and outcome.steps == 3
  expect outcome.bracket == Bracket { low: point(-gap, -1.0), high: point(gap, 1.0) }
}

test "the limit on steps counts those that were taken earlier" {
  outcome = close([2.0], 0.0, 4.0, x => x * x, Options { max_steps: 3 })[0]
  expect outcome.status == :out_of_steps and outcome.steps == 3
  expect outcome.bracket
    == Bracket { low: point(0.0, -2.0), high: point(about_two, about_two * about_two - 2.0) }
}

test "a problem that arrives narrow or out of steps is never evaluated" {
  loose = Options { tolerance: Tolerance { absolute: 4.0 } }
  expect close([2.0], 0.0, 4.0, x => x * x, loose).map(found => (found.status, found.steps))
    == [(:converged, 2)]

  spent = close([2.0], 0.0, 4.0, x => x * x, Options { max_steps: 2 })
  expect spent.map(found => (found.status, found.steps)) == [(:out_of_steps, 2)]
}

test "a bracket that only passes the quick test for being narrow goes on" {
  options = Options { tolerance: Tolerance { relative: 1.0 } }
  outcome = close([-1.5], -15.0, -1.0, x => if x < -2.0 { -9.0 } else { x }, options)[0]
  expect outcome.bracket is some(ends) and ends.is_narrow(options.tolerance)
  expect outcome.status.is_success and outcome.steps > 4
}
