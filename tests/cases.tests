// Draws batches of problems whose functions range from easy to hostile.
import random { Rng }
import roots { Options, Problem, Reach, Tolerance }
import ./plain { solve_plainly }
import ./watching { Watched, watch }

// README.md promises that no problem takes more.
pub const most_steps = 400

pub type Shape =
  | line
  | cubic
  | triple
  | growth
  | wave
  | jump
  | pole
  | half_defined
  | holed
  | noise
  | flat

// A row of a caller's table. Its function is the shape, moved to `center` and times `gain`, except
// that it's NaN at `pinhole`.
pub data Case { problem: Problem, shape: Shape, center: F64, gain: F64, pinhole: F64? = none }

pub fn Case.at(self, x: F64) -> F64 {
  if x == @pinhole { return F64.nan() }
  t = x - @center
  @gain * match @shape {
    :line => t
    :cubic => t * (t * t + 1.0)
    :triple => t * t * t
    :growth => t.expm1()
    :wave => t.sin_full_range()
    :jump => if t < 0.0 { -1.0 } else { 1.0 }
    :pole => 1.0 / t
    :half_defined => t.sqrt() - 0.5
    :holed => if 0.1 < t.abs() < 0.3 { F64.nan() } else { t }
    :noise => noise(x)
    :flat => 1.0
  }
}

// Has no order at all: mostly positive, sometimes negative, and now and then not finite.
fn noise(x: F64) -> F64 {
  hash = ((x.bits() ^ (x.bits() >> 29)) *% 0x9e37_79b9_7f4a_7c15) >> 56
  match hash {
    0..=3 => F64.nan()
    4..=7 => F64.infinity()
    else => F64(hash) - 40.5
  }
}

const extremes = [
  0.0,
  -0.0,
  5e-324,
  -5e-324,
  1.0,
  F64.max_value(),
  F64.min_value(),
  F64.infinity(),
  -F64.infinity(),
  F64.nan(),
]

// Mostly of everyday size, and otherwise of any size or an extreme.
fn any_number(edit rng: Rng) -> F64 {
  match rng.below(12) {
    0 => extremes[rng.below(extremes.size)]
    1 | 2 => (2.0 * rng.float() - 1.0).ldexp(rng.below(2098) - 1074)
    3 | 4 => F64(rng.below(9) - 4)
    else => 8.0 * rng.float() - 4.0
  }
}

// One in four has a pinhole, at a point that its search is going to try.
pub fn any_case(edit rng: Rng) -> Case {
  var case = any_whole_case(edit rng)
  if rng.below(4) == 0 {
    case.pinhole = rng.choice(solve_plainly(case.problem, x => case.at(x), Options {}).probes)
  }

  case
}

fn any_whole_case(edit rng: Rng) -> Case {
  if rng.below(16) == 0 { return any_case_at_zero(edit rng) }
  if rng.below(16) == 0 { return any_cramped_case(edit rng) }
  var problem = Problem { guess: any_number(edit rng) }
  if rng.below(2) == 0 { problem.target = any_number(edit rng) }
  if rng.below(2) == 0 { problem.low = problem.guess - any_number(edit rng).abs() }
  if rng.below(2) == 0 { problem.high = problem.guess + any_number(edit rng).abs() }
  if rng.below(16) == 0 { problem.low = any_number(edit rng) }
  shape = Shape.all[rng.below(Shape.all.size)]
  Case { problem, shape, center: any_number(edit rng), gain: any_number(edit rng) }
}

// The guess and one or both ends are zeros of either sign, and the function has a pole there.
fn any_case_at_zero(edit rng: Rng) -> Case {
  problem = Problem {
    target: any_number(edit rng),
    guess: [0.0, -0.0][rng.below(2)],
    low: [0.0, -0.0, -any_number(edit rng).abs()][rng.below(3)],
    high: [0.0, -0.0, any_number(edit rng).abs()][rng.below(3)],
  }

  Case { problem, shape: :pole, center: 0.0, gain: any_number(edit rng) }
}

// One or both ends are within a few floats of the guess, which leaves little room beside a NaN.
fn any_cramped_case(edit rng: Rng) -> Case {
  guess = any_number(edit rng)
  var problem = Problem { guess, low: guess, high: guess }
  for _ in 0..rng.below(4) { problem.low = problem.low.nextafter(-F64.infinity()) }
  for _ in 0..rng.below(4) { problem.high = problem.high.nextafter(F64.infinity()) }
  if rng.below(4) == 0 { problem.low -= any_number(edit rng).abs() }
  if rng.below(4) == 0 { problem.high += any_number(edit rng).abs() }
  Case { problem, shape: :noise, center: 0.0, gain: 1.0 }
}

// Whether x is finite and in the range, in the order that has -0 before 0.
pub fn Case.allows(self, x: F64) -> Bool {
  (low, high) = (@problem.low.ordered_bits(), @problem.high.ordered_bits())
  x.is_finite()
    and @problem.low <= x <= @problem.high
    and min(low, high) <= x.ordered_bits() <= max(low, high)
}

// Up to a few blocks of problems, and often about as many as there are lanes.
pub fn any_cases(edit rng: Rng) -> List<Case> {
  size = [1 + rng.below(70), 143 + rng.below(4), rng.below(600)][rng.below(3)]
  List.filled_by(size, _ => any_case(edit rng))
}

pub fn any_options(edit rng: Rng) -> Options {
  var options = Options {}
  if rng.below(2) == 0 {
    margins = [0.0, 0.0, 0.0, 5e-324, 1e-16, 1e-9, 0.01, 3.0, F64.max_value()]
    options.tolerance = Tolerance {
      absolute: margins[rng.below(margins.size)],
      relative: margins[rng.below(margins.size)],
    }
  }

  if rng.below(4) == 0 { options.max_steps = 1 + rng.below(60) }
  options
}

// The same, with a reach that's mostly of everyday size, and may be 0 or an extreme.
pub fn any_slope_options(edit rng: Rng) -> Options {
  parts = [0.0, 0.0, 0.0, 5e-324, 1e-16, 1e-9, 1e-6, 0.01, 0.25, 1.0, 1e308]
  slope_reach = Reach {
    absolute: parts[rng.below(parts.size)],
    relative: parts[rng.below(parts.size)],
  }

  Options { ..any_options(edit rng), slope_reach }
}

pub fn solve_watched(cases: [Case], options: Options) -> List<Watched> {
  watch(cases.map(case => case.problem), (row, x) => cases[row].at(x), options)
}
