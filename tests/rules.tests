// Checks the rules in NOTES.md from the outside, with no knowledge of the method.
import random
import roots { Bracket, Options, Point, Problem, Reach, Status }
import ./cases { Case, any_cases, any_options, any_slope_options, most_steps, solve_watched }
import ./plain { is_tight }
import ./watching { Watched }

fn for_each_solved(seed: Int, check: fn(Case, Watched, Options)) {
  var rng = random.new(seed)
  batch = any_cases(edit rng)
  options = any_options(edit rng)
  for row, found in solve_watched(batch, options) { check(batch[row], found, options) }
}

test "the function is only evaluated at finite points in the range" (seed: Int) {
  for_each_solved(seed, (case, found, _) => { expect found.probes.all(x => case.allows(x)) })
}

test "a success is an exact zero, or a narrow bracket whose ends differ in sign" (seed: Int) {
  for_each_solved(seed, (case, found, options) => {
    expect (found.outcome.root() is not none) == (found.outcome.status is :exact | :converged)
    root = found.outcome.root() else return
    ends = found.outcome.bracket else panic("a success has no bracket")
    expect root == ends.low.x or root == ends.high.x
    if found.outcome.status is :exact {
      expect case.at(root) == case.problem.target and ends.low == ends.high
    } else {
      expect is_tight(ends.low.x, ends.high.x, options)
      expect ends.low.x < ends.high.x and straddles(case, ends.low.x, ends.high.x)
    }
  })
}

test "any bracket that's reported has the function's own values, and traps a root" (seed: Int) {
  for_each_solved(seed, (case, found, _) => {
    ends = found.outcome.bracket else return
    for end in [ends.low, ends.high] {
      expect found.probes.has(end.x) and end.residual == case.at(end.x) - case.problem.target
    }

    expect found.outcome.status is :exact or straddles(case, ends.low.x, ends.high.x)
  })
}

fn straddles(case: Case, a: F64, b: F64) -> Bool {
  target = case.problem.target
  case.at(a) < target < case.at(b) or case.at(b) < target < case.at(a)
}

test "a problem does the same alone, and at any place in any batch" (seed: Int) {
  var rng = random.new(seed)
  batch = any_cases(edit rng)
  options = any_options(edit rng)
  together = solve_watched(batch, options)
  for row, case in batch { expect solve_watched([case], options)[0] == together[row] }

  var order = List.filled_by(batch.size, row => row)
  rng.shuffle(edit order)
  shuffled = solve_watched(order.map(row => batch[row]), options)
  expect shuffled == order.map(row => together[row])
}

test "a failure's reason is true" (seed: Int) {
  for_each_solved(seed, (case, found, options) => {
    (asked, values) = (case.problem, found.probes.map(x => case.at(x)))
    nans = values.count(value => value.is_nan())
    match found.outcome.status {
      :exact | :converged => {}
      :bad_target => expect not asked.target.is_finite() and values.is_empty()
      :bad_range => expect not (asked.low <= asked.high) and values.is_empty()
      :bad_guess => {
        expect not (asked.guess.is_finite() and asked.low <= asked.guess <= asked.high)
        expect values.is_empty()
      }
      :no_sign_change => {
        good = found.probes.filter(x => not case.at(x).is_nan())
        expect nans <= 1
        expect good.all(x => case.at(x) < asked.target) or good.all(x => case.at(x) > asked.target)
        (low, high) = finite_ends(case)
        expect good.has(low) and good.has(high)
      }
      :not_a_number => expect nans >= 2 or (nans == 1 and had_no_other_point(case, found))
      :out_of_steps => expect values.size == options.max_steps
    }
  })
}

// Whether the row's bracket has just one float inside, or if it has none, its range has at most
// two. The row has to have tried them.
fn had_no_other_point(case: Case, found: Watched) -> Bool {
  if found.outcome.bracket is some(Bracket { low, high }) {
    inside = low.x.nextafter(high.x)
    return inside.nextafter(high.x) == high.x and found.probes.has(inside)
  }

  (first, last) = finite_ends(case)
  first.nextafter(last) == last and found.probes.has(first) and found.probes.has(last)
}

// Where a range has both zeros at an end, a guess of either one stands for that end.
fn finite_ends(case: Case) -> (F64, F64) {
  (low, high) = (max(case.problem.low, F64.min_value()), min(case.problem.high, F64.max_value()))
  guess = case.problem.guess
  if not case.allows(guess) { return (low, high) }
  (if guess == low { guess } else { low }, if guess == high { guess } else { high })
}

test "a root is found if the range's ends differ in sign" (seed: Int) {
  for_each_solved(seed, (case, found, options) => {
    (low, high) = finite_ends(case)
    is_fair = low <= case.problem.guess <= high and options.max_steps >= most_steps
    if is_fair and straddles(case, low, high) and not found.probes.any(x => case.at(x).is_nan()) {
      expect found.outcome.status.is_success
    }
  })
}

test "a first NaN is followed by another point, inside any bracket that the row has" (seed: Int) {
  for_each_solved(seed, (case, found, options) => {
    at = found.probes.find_where(x => case.at(x).is_nan()) else return
    stopped = solve_watched([case], Options { ..options, max_steps: at + 1 })[0].outcome
    next = found.probes.get(at + 1) else {
      status: Status = if had_no_other_point(case, found) { :not_a_number } else { :out_of_steps }
      expect found.outcome.status == status and stopped == found.outcome
      return
    }

    expect next != found.probes[at] and stopped.status == :out_of_steps
    if at > 0 {
      earlier = solve_watched([case], Options { ..options, max_steps: at })[0].outcome
      expect stopped.bracket == earlier.bracket
    }

    if stopped.bracket is some(ends) { expect ends.low.x < next < ends.high.x }
  })
}

test "the step count is the number of evaluations, and is within its limits" (seed: Int) {
  for_each_solved(seed, (_, found, options) => {
    expect found.outcome.steps == found.probes.size
    expect found.outcome.steps <= min(options.max_steps, most_steps)
  })
}

// The proof that residuals are the function's own leaves out a function that keeps state.
test "a function that never repeats itself still has its own values and steps reported" (
  seed: Int,
) {
  var rng = random.new(seed)
  problems = any_cases(edit rng).map(case => case.problem)
  options = any_options(edit rng)
  var given = List.filled(problems.size, List<Point>())
  outcomes = roots.solve(problems, (rows, xs, edit values) => {
    expect Set.of(rows).size == rows.size
    for i, row in rows {
      if not rng.chance(0.02) { values[i] = problems[row].target + rng.float() - 0.2 }
      given[row].push(Point { x: xs[i], residual: values[i] - problems[row].target })
    }
  }, options)

  for row, found in outcomes {
    expect found.steps == given[row].size and found.steps <= min(options.max_steps, most_steps)
    if found.bracket is some(ends) {
      expect given[row].has(ends.low) and given[row].has(ends.high)
    }
  }
}

test "slopes change nothing else, and cost a root at most two steps within its limits" (seed: Int) {
  var rng = random.new(seed)
  batch = any_cases(edit rng)
  options = any_slope_options(edit rng)
  without = solve_watched(batch, Options { ..options, slope_reach: Reach {} })
  for row, found in solve_watched(batch, options) {
    (case, outcome, bare) = (batch[row], found.outcome, without[row])
    expect outcome.status == bare.outcome.status and outcome.bracket == bare.outcome.bracket
    expect outcome.steps == found.probes.size
      and outcome.steps <= min(options.max_steps, most_steps)
    expect bare.outcome.slope is none and found.probes[..bare.probes.size] == bare.probes
    match found.probes[bare.probes.size..] {
      [] => expect outcome.slope is none
      [low, high] => {
        expect outcome.root() is some(root) and low <= root <= high
        expect case.allows(low) and case.allows(high)
        if outcome.slope is some(slope) { expect slope.is_finite() }
      }
      else => panic("a slope takes two steps or none")
    }
  }
}

test "a slope has the values that were given for its row, which is never twice in a block" (
  seed: Int,
) {
  var rng = random.new(seed)
  problems = List.filled(1 + rng.below(600), Problem { guess: 1.0 })
  var given = List.filled(problems.size, List<F64>())
  outcomes = roots.solve(
    problems,
    (rows, _, edit values) => {
      expect Set.of(rows).size == rows.size
      for i, row in rows {
        values[i] = if given[row].is_empty() { 0.0 } else { rng.float() }
        given[row].push(values[i])
      }
    },
    Options { slope_reach: Reach { absolute: 0.5 } },
  )

  for row, found in outcomes { expect found.slope == given[row][2] - given[row][1] }
}

test "the generated batches reach every status" {
  var seen = Set<Status>()
  for seed in 0..20 {
    for_each_solved(seed, (_, found, _) => seen.add(found.outcome.status))
  }

  expect seen == Set.of(Status.all)
}
