const nan = F64.nan()
const infinity = F64.infinity()

test "a range may be endless or a single point, and the guess may be at its end" {
  expect Problem { guess: F64.max_value() }.refusal() is none
  expect Problem { guess: 2.0, low: each(1.0, 2.0), high: each(2.0, 3.0) }.refusal() is none
}

test "a target has to be finite" {
  expect Problem { target: each(nan, infinity, -infinity), guess: 1.0 }.refusal() == :bad_target
}

test "a range has to be in order" {
  (low, high) = each((2.0, 0.0), (nan, 2.0), (0.0, nan))
  expect Problem { guess: 1.0, low, high }.refusal() == :bad_range
}

test "a guess has to be finite, and inside the range" {
  expect Problem { guess: each(nan, infinity, -infinity) }.refusal() == :bad_guess
  expect Problem { guess: each(-0.1, 1.1), low: 0.0, high: 1.0 }.refusal() == :bad_guess
}

test "a scan's range has to be in order and have ends" {
  (low, high) = each((2.0, 1.0), (nan, 2.0), (1.0, nan), (1.0, infinity), (-infinity, 1.0))
  expect not ScanProblem { low, high }.has_grid(each(Spacing.all))
}

test "only spacing by ratios needs a range above 0" {
  problem = ScanProblem { low: each(-1.0, -0.0, 0.0), high: 2.0 }
  expect problem.has_grid(:even) and not problem.has_grid(:ratios)
  expect ScanProblem { low: 5e-324, high: 2.0 }.has_grid(:ratios)
}
