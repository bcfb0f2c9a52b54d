// Solves a million rows in a built program, and compares each root with its closed form. Some rows
// are bad on purpose, so that lanes stop at every stage, and some meet a lone NaN. Unlike a test,
// it has real threads, so it also solves them in parallel. Then it does both again for slopes.
import random
import roots { Options, Outcome, Problem, Reach }

const size = 1_000_000

fn main() -> u8 {
  var rng = random.new(7)
  gains = List.filled_by(size, _ => (40.0 * rng.float() - 20.0).exp())
  problems = List.filled_by(size, row => {
    target = if row % 97 == 0 { -1.0 } else { 0.1 + 100.0 * rng.float() }
    Problem { target, guess: if row % 101 == 0 { -1.0 } else { 1.0 }, low: 0.0 }
  })

  holes = early_points()
  var strays = 0, met = Set<u64>()
  outcomes = roots.solve(problems, (rows, xs, edit values) => {
    for i, x in xs {
      if not (x.is_finite() and x >= 0.0) { strays += 1 }
      values[i] = gains[rows[i]] * square(holes, rows[i], x)
      if values[i].is_nan() { met.add(x.bits()) }
    }
  })

  in_parallel = roots.solve_in_parallel(problems, (rows, xs, edit values) => {
    for i, x in xs { values[i] = gains[rows[i]] * square(holes, rows[i], x) }
  })

  options = Options { slope_reach: Reach { relative: 1e-6 } }
  sloped = roots.solve(problems, (rows, xs, edit values) => {
    for i, x in xs { values[i] = gains[rows[i]] * square(holes, rows[i], x) }
  }, options)

  sloped_in_parallel = roots.solve_in_parallel(problems, (rows, xs, edit values) => {
    for i, x in xs { values[i] = gains[rows[i]] * square(holes, rows[i], x) }
  }, options)

  var wrong = 0
  for row, problem in problems {
    if not is_right(outcomes[row], problem, gains[row]) or in_parallel[row] != outcomes[row] {
      wrong += 1
    }

    if not is_sloped(sloped[row], outcomes[row], gains[row])
        or sloped_in_parallel[row] != sloped[row] {
      wrong += 1
    }
  }

  Console.print("{wrong} wrong outcomes, and {strays} evaluations out of range")
  Console.print("{met.size} of the {holes.size} NaNs were met")
  if wrong == 0 and strays == 0 and met.size == holes.size { 0 } else { 1 }
}

// The guess, the point after the first stride, and the first halving on the way to a small root.
fn early_points() -> List<F64> {
  var tried = List<F64>()
  _ = roots.solve([Problem { target: 1e-6, guess: 1.0, low: 0.0 }], (_, xs, edit values) => {
    tried.extend(xs)
    values[0] = xs[0] * xs[0]
  })

  at_end = tried.find(0.0) else panic("the strides should reach the end of the range")
  [tried[0], tried[1], tried[at_end + 1]]
}

// For three rows in ten, it's NaN at one of those.
fn square(holes: [F64], row: Size, x: F64) -> F64 {
  if x == holes.get(row % 10) { F64.nan() } else { x * x }
}

fn is_right(outcome: Outcome, problem: Problem, gain: F64) -> Bool {
  if problem.guess < 0.0 { return outcome.status is :bad_guess }
  if problem.target < 0.0 { return outcome.status is :no_sign_change }
  expected = (problem.target / gain).sqrt()
  outcome.root() is some(root) and root.is_near(expected, 2e-15 * expected)
}

fn is_sloped(outcome: Outcome, bare: Outcome, gain: F64) -> Bool {
  root = bare.root() else return outcome == bare
  expected = 2.0 * gain * root
  outcome.bracket == bare.bracket
    and outcome.steps == bare.steps + 2
    and outcome.slope is some(slope)
    and slope.is_near(expected, 1e-9 * expected)
}
