// Formulas that are 0/0 at one round number, and smooth on both sides of it.
import random
import roots { Options, Outcome, Problem, Status }
import ./accuracy { is_about }
import ./every_way { solve_every_way }
import ./watching { nans_met, watch }

fn annuity(x: F64, years: Int) -> F64 { (1.0 - (1.0 + x).pow(F64(-years))) / x }

fn graded_cells(x: F64) -> F64 { (x.pow(10.0) - 1.0) / (x - 1.0) }

fn log_mean(x: F64) -> F64 { (x - 45.0) / (x / 45.0).ln() }

// The curve is 0/0 at `hole`, and the search has to find `root`. Only a guess lands on a round
// number, so it's solved again with the 0/0 moved to where the search goes at this `step`.
fn expect_root_past_nan(
  asked: Problem,
  curve: pure fn(F64) -> F64,
  hole: F64,
  step: Int,
  root: F64,
) {
  expect is_about(solve_every_way([asked], curve)[0].root(), root, :nine_places)

  landing = watch([asked], (_, x) => curve(x))[0].probes[step - 1]
  expect nans_met(asked, x => curve(x - landing + hole)) == 1
  moved = solve_every_way([asked], x => curve(x - landing + hole))[0]
  expect is_about(moved.root(), root - hole + landing, :nine_places)
}

test "the noise beside a NaN isn't taken for the root" {
  // From 40, it's met by the first stride.
  (target, guess, step, root) = each(
    (50.0, 40.0, 2, 55.3573251472),
    (50.0, 45.0, 1, 55.3573251472),
    (66.0, 40.0, 2, 92.6951211799),
  )

  asked = Problem { target, guess, low: 0.0, high: 100.0 }
  expect_root_past_nan(asked, log_mean, hole: 45.0, step, root)
}

test "a root close to a NaN is found, on either side of it" {
  // From 0.5, it's met by the third halving.
  (guess, step) = each((0.5, 8), (0.0, 1))
  (target, root) = each((10.001, -0.0000181805), (9.999, 0.0000181831))
  asked = Problem { target, guess, low: -0.5, high: 0.5 }
  expect_root_past_nan(asked, x => annuity(x, 10), hole: 0.0, step, root)
}

test "a guess may be the NaN, or lead to it" {
  // From 2, it's met by the second halving.
  (guess, step) = each((1.0, 1), (2.0, 6))
  (target, root) = each((12.0, 1.0398902762), (8.0, 0.9492654024))
  asked = Problem { target, guess, low: 0.0, high: 2.0 }
  expect_root_past_nan(asked, graded_cells, hole: 1.0, step, root)
}

test "a stride that lands on the NaN gets past its noise" {
  // The strides from a guess of 0 are round, and the second upward one ends at 0.375.
  offset = each(0.1, 0.001, -0.001)
  asked = Problem { target: annuity(offset, 10), guess: 0.0, low: -0.5, high: 1.0 }
  found = watch([asked], (_, x) => annuity(x - 0.375, 10), Options {})[0]
  expect found.probes.has(0.375) and is_about(found.outcome.root(), 0.375 + offset, :nine_places)
}

test "a lone NaN isn't blamed for a target that's out of reach" {
  asked = Problem { target: 5000.0, guess: 1.0, low: 0.0, high: 2.0 }
  expect nans_met(asked, graded_cells) == 1
  expect solve_every_way([asked], graded_cells)[0].status == :no_sign_change
}

test "every ordinary annuity gives its rate" {
  (years, guess) = (each(5, 10, 20, 30), each(0.0, 0.25, 0.5))
  rates = List.filled_by(301, at => F64(at - 100) / 1000.0).filter(rate => rate != 0.0)
  problems =
    rates.map(rate => Problem { target: annuity(rate, years), guess, low: -0.5, high: 0.5 })
  batch = watch(problems, (_, x) => annuity(x, years), Options {})
  for row, found in batch {
    expect is_about(found.outcome.root(), rates[row], :nine_places)
    expect watch([problems[row]], (_, x) => annuity(x, years), Options {}) == [found]
  }

  // The rows are repeated to make a table of two parts.
  repeated = List.filled_by(4200, row => problems[row % problems.size])
  in_parallel = roots.solve_in_parallel(repeated, (_, xs, edit values) => {
    for i, x in xs { values[i] = annuity(x, years) }
  })

  expect in_parallel == List.filled_by(repeated.size, row => batch[row % batch.size].outcome)
}

// Draws guesses and ranges that are whole `unit`s from the NaN at `hole`, so that many searches
// start on it. The roots are anywhere, and often close to it.
fn expect_roots_around(hole: F64, unit: F64, curve: fn(F64) -> F64, seed: Int) {
  var rng = random.new(seed), problems = List<Problem>(), expected = List<F64>()
  for _ in 0..200 {
    (below, above) = (1 + rng.below(8), 1 + rng.below(8))
    (low, high) = (hole - F64(below) * unit, hole + F64(above) * unit)
    root = hole + ([low, high][rng.below(2)] - hole) * 0.99 * 0.001.pow(rng.float())
    guess = low + F64(rng.below(below + above + 1)) * unit
    problems.push(Problem { target: curve(root), guess, low, high })
    expected.push(root)
  }

  batch = watch(problems, (_, x) => curve(x))
  expect batch.any(found => found.probes.any(x => curve(x).is_nan()))
  for row, found in batch {
    expect is_about(found.outcome.root(), expected[row], :nine_places)
  }
}

test "each formula gives its true root, from any round guess in any round range" (seed: Int) {
  expect_roots_around(0.0, 0.0625, x => annuity(x, 10), seed)
  expect_roots_around(1.0, 0.125, graded_cells, seed)
  expect_roots_around(45.0, 5.0, log_mean, seed)
}

test "the point beside a NaN at the guess may be a root itself" {
  found = solve_every_way([Problem { target: 1.0, guess: 0.0 }], x => x / x)[0]
  expect found.status == :exact and found.steps == 2
}

test "in a range of a few floats, a detour may be to a point that was tried already" {
  (low, gap) = (1.0, F64.epsilon())
  asked = Problem { guess: low + gap, low, high: low + 3.0 * gap }
  (max_steps, status) = each((4, Status.out_of_steps), (400, Status.not_a_number))
  expect nans_met(asked, x => (x - 1.0) / (x - 1.0), Options { max_steps }) >= 1
  found = solve_every_way([asked], x => (x - 1.0) / (x - 1.0), Options { max_steps })[0]
  expect found.status == status
}

test "a stretch of NaNs still ends the search on its side" {
  asked = Problem { target: 0.01, guess: 2.0, low: -10.0, high: 10.0 }
  expect nans_met(asked, x => (x * x - 1.0).sqrt()) >= 2
  found = solve_every_way([asked], x => (x * x - 1.0).sqrt())[0]
  expect is_about(found.root(), 1.0000499988, :nine_places)
  expect solve_every_way([Problem { target: -1.0, guess: 1.0 }], x => x.sqrt())[0].status
    == :not_a_number
}

test "a root beside a stretch of NaNs is found, however near to it a stride lands" {
  // From 8 or more, the strides jump the whole stretch.
  asked = Problem { target: 0.01, guess: F64(each(101..800)) / 100.0, low: -10.0, high: 10.0 }
  expect nans_met(asked, x => (x * x - 1.0).sqrt()) >= 1
  found = watch([asked], (_, x) => (x * x - 1.0).sqrt())[0]
  expect is_about(found.outcome.root(), 1.0000499988, :nine_places)
}

test "a function that's always NaN gets a second step, if there's a point and a step for it" {
  (low, high, max_steps, status, steps) = each(
    (0.0, 2.0, Int.max_value(), Status.not_a_number, 2),
    (0.0, 2.0, 2, Status.not_a_number, 2),
    (0.0, 2.0, 1, Status.out_of_steps, 1),
    (1.0, 1.0, Int.max_value(), Status.not_a_number, 1),
    (1.0, 1.0, 1, Status.not_a_number, 1),
  )
  found =
    solve_every_way([Problem { guess: 1.0, low, high }], _ => F64.nan(), Options { max_steps })[0]
  expect found.status == status and found.steps == steps and found.bracket is none
}
