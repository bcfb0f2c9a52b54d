// Closes in on a bracketed root, by Chandrupatla's method: inverse quadratic interpolation where
// the last three points show that it's safe, and halving elsewhere.
import ./bracket { Bracket, Point, Tolerance, is_between, middle, middle_by_rank }

// After this many rounds, every other one halves by rank, so that no problem can take long.
const patient_rounds = 16

// There are under 2^64 floats, so by this round no bracket has any left inside it.
pub const last_round = patient_rounds + 2 * 64

pub fn halves_by_rank(round: Int) -> Bool { round >= patient_rounds and round % 2 == 0 }

// Chooses where to evaluate next, once `before` has been cut at `newest`.
pub inline fn next_x(before: Bracket, newest: Point, tolerance: Tolerance) -> F64 {
  after = before.cut_at(newest)
  (low, high) = (after.low.x, after.high.x)
  moved_low = newest.can_replace(before.low)
  estimate = interpolate(
    newest,
    opposite: if moved_low { before.high } else { before.low },
    dropped: if moved_low { before.low } else { before.high },
  )

  // Estimates tend to close in from one side. Keeping clear of the ends makes the last one land
  // just past the root, which brings the far end in too. A NaN passes through, to be refused below.
  floor = low + clearance(low, tolerance)
  ceiling = high - clearance(high, tolerance)
  raised = if estimate < floor { floor } else { estimate }
  x = if raised > ceiling { ceiling } else { raised }
  if is_between(x, low, high) { x } else { middle(low, high) }
}

pub inline fn next_x_by_rank(bracket: Bracket) -> F64 {
  middle_by_rank(bracket.low.x, bracket.high.x)
}

// Half of the tolerance, and at least enough to reach the next float.
inline fn clearance(x: F64, tolerance: Tolerance) -> F64 {
  (half, least) = (0.5 * tolerance.at(x), F64.epsilon() * x.abs())
  if half > least { half } else { least }
}

// Fits x as a quadratic in the residual, and returns its value at a residual of 0. It's NaN if that
// curve doubles back between the points, as Chandrupatla's test shows.
//
// The residuals are scaled by their spread, so that their products can't overflow or vanish.
// Division is the slowest part of a step, so the formulas are arranged to need only two.
inline fn interpolate(newest: Point, opposite: Point, dropped: Point) -> F64 {
  scale = 1.0 / (dropped.residual - opposite.residual)
  share = (newest.residual - opposite.residual) * scale
  rest = 1.0 - share
  (to_opposite, to_dropped) = (opposite.x - newest.x, dropped.x - newest.x)
  span = (dropped.x - opposite.x).abs()
  is_safe = (share * share * span < to_opposite.abs()) & (rest * rest * span < to_dropped.abs())

  pull = to_opposite * (dropped.residual * scale * rest)
    + to_dropped * (opposite.residual * scale * share)
  x = newest.x + pull * (newest.residual * scale / (share * rest))
  if is_safe { x } else { F64.nan() }
}
