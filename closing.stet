// Closes in on a bracketed root, by Chandrupatla's method: inverse quadratic interpolation where
// the last three points show that it's safe, and halving elsewhere.
import ./bracket { Bracket, Point, Tolerance, is_between, middle, middle_by_rank }
import ./lanes { Lane, Lanes, Points, Ticket }
import ./outcome { Outcome }
import ./problem { Options }

// After this many rounds, every other one halves by rank. That ends any problem within 128 more.
const patient_rounds = 16

// The problems whose roots are trapped. They all start at round 0 together, so a round's number is
// the same for a problem in any batch.
pub type Closing { lanes: Lanes = Lanes {}, lows: Points = Points {}, highs: Points = Points {} }

pub fn Closing.new() -> Closing { Closing {} }

// Adds a problem. `inner` has been evaluated already, and is in the bracket or at one of its ends.
// It gives the first interpolation a third point.
pub inline fn Closing.add(edit self, ticket: Ticket, bracket: Bracket, inner: Point) {
  @set_bracket(@lanes.push(ticket, inner), bracket)
}

// Runs until every problem has stopped, and writes each one's outcome at its row.
pub fn Closing.run<E>(
  edit self,
  function: fn([Size], [F64], edit [F64]) fails E,
  options: Options,
  edit outcomes: [Outcome],
) fails E {
  for round in 0..options.max_steps {
    @advance(options)
    @retire(options.tolerance, edit outcomes)
    if @lanes.count == 0 { return }
    if round >= patient_rounds and round % 2 == 0 { @halve_by_rank() }
    @lanes.evaluate(function)
  }

  panic("a problem ran past max_steps")
}

// Cuts each bracket at its newest point, and chooses the next.
simd fn Closing.advance(edit self, options: Options) {
  for lane in 0..@lanes.count {
    before = @bracket(lane)
    newest = @lanes.probes.get(lane)
    after = before.cut_at(newest)
    @set_bracket(lane, after)
    @lanes.probes.xs[lane] = next_x(before, newest, options.tolerance)

    has_stopped = after.is_narrow(options.tolerance)
      | newest.residual.is_nan()
      | (@lanes.steps[lane] >= options.max_steps)
    @lanes.has_stopped[lane] = u64(has_stopped)
  }
}

simd fn Closing.halve_by_rank(edit self) {
  for lane in 0..@lanes.count {
    @lanes.probes.xs[lane] = middle_by_rank(@lows.xs[lane], @highs.xs[lane])
  }
}

fn Closing.retire(edit self, tolerance: Tolerance, edit outcomes: [Outcome]) {
  for lane in @lanes.stopped() {
    ticket = @lanes.ticket(lane)
    met_nan = @lanes.probes.residuals[lane].is_nan()
    outcomes[ticket.row] = Outcome.bracketed(@bracket(lane), met_nan, ticket.steps, tolerance)
    last = @lanes.swap_remove(lane)
    @set_bracket(lane, @bracket(last))
  }
}

inline fn Closing.bracket(self, lane: Lane) -> Bracket {
  Bracket { low: @lows.get(lane), high: @highs.get(lane) }
}

inline fn Closing.set_bracket(edit self, lane: Lane, bracket: Bracket) {
  @lows.set(lane, bracket.low)
  @highs.set(lane, bracket.high)
}

// Chooses where to evaluate next, once `before` has been cut at `newest`.
inline fn next_x(before: Bracket, newest: Point, tolerance: Tolerance) -> F64 {
  // Whatever the function gave, a problem that goes on is evaluated strictly inside its bracket.
  spec cut = before.cut_at(newest)
  claim if not cut.is_narrow(tolerance) { cut.low.x < result < cut.high.x }

  after = before.cut_at(newest)
  (low, high) = (after.low.x, after.high.x)
  moved_low = newest.can_replace(before.low)
  estimate = interpolate(
    newest,
    opposite: if moved_low { before.high } else { before.low },
    dropped: if moved_low { before.low } else { before.high },
  )

  // Estimates tend to close in from one side. Keeping clear of the ends makes the last one land
  // just past the root, which brings the far end in too. A NaN passes through, to be refused below.
  floor = low + clearance(low, tolerance)
  ceiling = high - clearance(high, tolerance)
  raised = if estimate < floor { floor } else { estimate }
  x = if raised > ceiling { ceiling } else { raised }
  if is_between(x, low, high) { x } else { middle(low, high) }
}

// Half of the tolerance, and at least enough to reach the next float.
inline fn clearance(x: F64, tolerance: Tolerance) -> F64 {
  (half, least) = (0.5 * tolerance.at(x), F64.epsilon() * x.abs())
  if half > least { half } else { least }
}

// Fits x as a quadratic in the residual, and returns its value at a residual of 0. It's NaN if that
// curve doubles back between the points, as Chandrupatla's test shows.
//
// The residuals are scaled by their spread, so that their products can't overflow or vanish.
// Division is the slowest part of a step, so the formulas are arranged to need only two.
inline fn interpolate(newest: Point, opposite: Point, dropped: Point) -> F64 {
  scale = 1.0 / (dropped.residual - opposite.residual)
  share = (newest.residual - opposite.residual) * scale
  rest = 1.0 - share
  (to_opposite, to_dropped) = (opposite.x - newest.x, dropped.x - newest.x)
  span = (dropped.x - opposite.x).abs()
  is_safe = (share * share * span < to_opposite.abs()) & (rest * rest * span < to_dropped.abs())

  pull = to_opposite * (dropped.residual * scale * rest)
    + to_dropped * (opposite.residual * scale * share)
  x = newest.x + pull * (newest.residual * scale / (share * rest))
  if is_safe { x } else { F64.nan() }
}
