import ./bracket { Point }

const low = Point { x: 1.0, residual: -2.0 }
const high = Point { x: 2.0, residual: 1.0 }
const wide = Bracket { low, high }

test "a narrow bracket gives its better end as the root" {
  outcome = Outcome.bracketed(wide, false, 5, Tolerance { absolute: 1.0 })
  expect outcome.status == :converged and outcome.root() == 2.0
}

test "an exact zero is the root" {
  zero = Point { x: 1.5, residual: 0.0 }
  outcome = Outcome.bracketed(wide.cut_at(zero), false, 5, Tolerance {})
  expect outcome.status == :exact and outcome.root() == 1.5
}

test "a failure keeps its bracket, and has no root" {
  stopped = Outcome.bracketed(wide, false, 5, Tolerance {})
  expect stopped.status == :out_of_steps and stopped.bracket == wide and stopped.root() is none

  broken = Outcome.bracketed(wide, true, 5, Tolerance {})
  expect broken.status == :not_a_number and broken.bracket == wide and broken.root() is none
  expect Outcome.unbracketed(:no_sign_change, 5).root() is none
}
