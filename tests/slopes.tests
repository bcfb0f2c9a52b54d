// Formulas whose slopes are known, solved from a guess.
import roots { Options, Outcome, Problem, Reach, ScanOptions, ScanProblem }
import ./accuracy { expect_findings, is_about }
import ./every_way { scan_every_way, solve_every_way }

// Returns the problem's outcome, which has to have found what it does without slopes, in `cost`
// more steps.
fn solve_with_slope(
  asked: Problem,
  curve: pure fn(F64) -> F64,
  slope_reach: Reach,
  cost: Int = 2,
  max_steps: Int = Int.max_value(),
) -> Outcome {
  found = solve_every_way([asked], curve, Options { max_steps, slope_reach })[0]
  bare = solve_every_way([asked], curve, Options { max_steps })[0]
  expect found.status == bare.status and found.bracket == bare.bracket and bare.slope is none
  expect found.steps == bare.steps + cost
  found
}

test "a cube's slope is measured over both parts of the reach" {
  (root, reach, slope) = each(
    (2.0, Reach { absolute: 0.5 }, 12.25),
    (2.0, Reach { relative: 1e-6 }, 12.0),
    (2.0, Reach { absolute: 0.25, relative: 0.125 }, 12.25),
    (-2.0, Reach { absolute: 0.25, relative: 0.125 }, 12.25),
  )

  asked = Problem { target: 4.0 * root, guess: 1.0, low: -10.0, high: 10.0 }
  found = solve_with_slope(asked, x => x * x * x, reach)
  expect is_about(found.root(), root, :rounding) and is_about(found.slope, slope, :six_places)
}

fn stretch(stiffness: F64, load: F64, cost: Int) -> Outcome {
  asked = Problem { target: load, guess: 1.0, low: 0.0, high: 10.0 }
  solve_with_slope(asked, x => stiffness * x + x * x * x, Reach { absolute: 0.01 }, cost)
}

test "each spring has its own slope, and one with no root has none and costs no more" {
  springs = [stretch(2.0, 12.0, 2), stretch(5.0, 10.0, 2), stretch(9.0, 5000.0, 0)]
  expect is_about(springs[0].slope, 14.0001, :six_places)
    and is_about(springs[1].slope, 11.0776053, :six_places)
  expect springs[2].status == :no_sign_change and springs[2].slope is none

  stiffness = [2.0, 5.0, 9.0]
  problems =
    [12.0, 10.0, 5000.0].map(target => Problem { target, guess: 1.0, low: 0.0, high: 10.0 })
  expect springs
    == roots.solve(
      problems,
      (rows, xs, edit values) => {
        for i, x in xs { values[i] = stiffness[rows[i]] * x + x * x * x }
      },
      Options { slope_reach: Reach { absolute: 0.01 } },
    )
}

test "a root with a NaN one reach away is still a root" {
  asked = Problem { target: 0.5, guess: 1.0 }
  near = solve_with_slope(asked, x => x.sqrt(), Reach { absolute: 0.09 })
  expect is_about(near.root(), 0.25, :rounding) and is_about(near.slope, 1.0171955, :six_places)

  far = solve_with_slope(asked, x => x.sqrt(), Reach { absolute: 0.5 })
  expect is_about(far.root(), 0.25, :rounding) and far.slope is none
}

fn jump(x: F64) -> F64 {
  if x < 0.3 { -1.0 } else { 1.0 }
}

test "a jump has a slope if it counts as a root, from a guess or in a scan" {
  options = Options { slope_reach: Reach { absolute: 0.25 } }
  solved = solve_with_slope(Problem { guess: 0.5, low: 0.0, high: 1.0 }, jump, options.slope_reach)
  expect solved.status == :converged and is_about(solved.root(), 0.3, :rounding)
  expect is_about(solved.slope, 4.0, :rounding)

  range = ScanProblem { low: 0.0, high: 1.0 }
  scanned = scan_every_way([range], jump, ScanOptions {}, options)[0]
  expect_findings(scanned, [(:root, :rising, 0.3)])
  expect is_about(scanned.findings[0].slope, 4.0, :rounding)

  limited = scan_every_way([range], jump, ScanOptions { residual_limit: 0.5 }, options)[0]
  expect_findings(limited, [(:break, :rising, 0.3)])
  expect limited.findings[0].slope is none and limited.steps == scanned.steps - 2
}

test "a root at 0 needs an absolute part" {
  asked = Problem { guess: 1.0 }
  relative = solve_with_slope(asked, x => 3.0 * x, Reach { relative: 1e-6 }, cost: 0)
  expect relative.status == :exact and relative.root() == 0.0 and relative.slope is none

  absolute = solve_with_slope(asked, x => 3.0 * x, Reach { absolute: 1e-6 })
  expect is_about(absolute.slope, 3.0, :six_places)
}

test "a root within a reach of an end of its range has no slope" {
  (asked, reach) = (Problem { guess: 1.0, low: 0.0, high: 4.0 }, Reach { absolute: 0.5 })
  close =
    solve_with_slope(Problem { ..asked, target: each(0.0, 0.4, 3.6, 4.0) }, x => x, reach, cost: 0)
  expect close.status.is_success and close.slope is none
  expect solve_with_slope(Problem { ..asked, target: each(0.5, 3.5) }, x => x, reach).slope == 1.0
}

test "a root needs two steps to spare for its slope" {
  (max_steps, cost, slope) = each<(Int, Int, F64?)>((1, 0, none), (2, 0, none), (3, 2, 1.0))
  asked = Problem { target: 1.0, guess: 1.0 }
  found = solve_with_slope(asked, x => x, Reach { absolute: 0.5 }, cost, max_steps)
  expect found.status == :exact and found.slope == slope
}

test "a slope isn't lost in the rounding of a much larger target" {
  // Beside the root, both residuals round to -1e20, but the values still differ.
  asked = Problem { target: 1e20, guess: 1.0 }
  found = solve_with_slope(asked, x => if x == 1.0 { 1e20 } else { x }, Reach { absolute: 0.5 })
  expect found.root() == 1.0 and found.slope == 1.0
}

test "a value that the function leaves unwritten gives no slope" {
  skipped = each(0.5, 1.5)
  found = roots.solve(
    [Problem { target: 1.0, guess: 1.0 }],
    (_, xs, edit values) => {
      if xs[0] != skipped { values[0] = xs[0] }
    },
    Options { slope_reach: Reach { absolute: 0.5 } },
  )[0]

  expect found.root() == 1.0 and found.slope is none and found.steps == 3
}
