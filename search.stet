// The rules for widening one guess until the function crosses its target.
//
// A search has two sides, which move away from the guess in growing strides. One moves at a time.
import ./bracket { Point }
import ./floats { greater, is_between, lesser }
import ./middles { hurried_middle, middle }
import ./noise { beside, skew }
import ./outcome { Status }
import ./problem { Problem }

// For this many rounds a stride only doubles, so that a root near the guess is unlikely to be
// jumped, and a side that creeps up on a NaN doesn't hurry.
pub const patient_widening_rounds = 32

// How far the strides on the side that's nearer the target may get ahead of the other's. A lead
// saves steps on a monotonic function. A limit on it stops a search from following a curve that
// flattens out, away from a root that's close by on the other side.
const lead = 16.0

pub data Side {
  // The farthest point that has the guess's sign.
  edge: Point,

  // The end of the range, or if the side is blocked, the nearest x where the function gave NaN.
  limit: F64,
  is_blocked: Bool,

  // How far to move next. It's negative on the side that goes down.
  stride: F64,
}

// The latest probe was on the active side.
pub data Search {
  active: Side,
  resting: Side,

  // Whether it has been let off a NaN, which happens only once.
  was_let_off: Bool = false,
}

// What a stride is multiplied by after this round. It grows too in the end, so that a search can
// cross all the floats in about a hundred rounds.
pub inline fn growth(round: Int) -> F64 {
  // It's a power of two, built from its exponent. That's 1 in each patient round, then 2, 3 and so
  // on, up to the largest that a float can have.
  exponent = if round < patient_widening_rounds {
    1
  } else {
    min(round - (patient_widening_rounds - 2), 1023)
  }

  F64.from_bits(u64(1023 + exponent) << 52)
}

// A little over an eighth of the guess, or of the range if that's less. A guess of 0 has no scale,
// so it takes just an eighth of 1, or of the range.
pub inline fn first_stride(problem: Problem) -> F64 {
  (share, scale) = if problem.guess == 0.0 {
    (0.125, 1.0)
  } else {
    (0.125 * skew, problem.guess.abs())
  }

  stride = share * lesser(scale, problem.high - problem.low)

  // It has to be enough to reach another float.
  greater(stride, greater(F64.epsilon() * problem.guess.abs(), F64.smallest_normal()))
}

// Starts a search from the residual at the guess. An endless range stops at the last finite float.
pub inline fn Search.new(problem: Problem, residual: F64, stride: F64) -> Search {
  claim if problem.refusal() is none { result.is_within(problem) }

  edge = Point { x: problem.first_x(), residual }
  Search {
    active: Side {
      edge,
      limit: greater(problem.low, F64.min_value()),
      is_blocked: false,
      stride: -stride,
    },
    resting: Side { edge, limit: lesser(problem.high, F64.max_value()), is_blocked: false, stride },
  }
}

// Whether a probe is a root, or has a root between it and the active side's edge.
pub inline fn Search.is_crossed_by(self, probe: Point) -> Bool {
  (found, edge) = (probe.residual, @active.edge.residual)
  (found == 0.0) | ((found < 0.0) & (edge > 0.0)) | ((found > 0.0) & (edge < 0.0))
}

// Whether a probe is the search's first NaN. That isn't recorded, and a detour takes its place.
pub inline fn Search.lets_off(self, probe: Point) -> Bool {
  probe.residual.is_nan() & (not @was_let_off)
}

// Where to probe instead of x, which gave NaN. It's just past x, if the range goes that far. A
// point just short of x could miss a stretch of NaNs that begins there, and the next stride could
// then jump both that and a root beside it.
pub fn Search.detour(self, x: F64) -> F64? {
  claim every problem: Problem {
    if @is_within(problem) and allows(problem, x) and result is some(near) { allows(problem, near) }
  }

  claim if @active.reaches(x) and result is some(near) { near != @active.edge.x }
  claim if result is none {
    x == @active.limit
      and @active.edge.x == @resting.limit
      and not any other: F64 { x < other < @active.edge.x or @active.edge.x < other < x }
  }

  edge = @active.edge
  if beside(x, edge.x) is some(short) {
    beyond = x + (x - short)
    return if x < beyond < @active.limit or @active.limit < beyond < x { beyond } else { short }
  }

  // x is the guess, or the very next float to the edge. The detour goes where there's more room.
  past = Side { ..@active, edge: Point { ..edge, x } }
  behind = Side { ..@active, limit: @resting.limit, stride: -@active.stride }
  if (past.limit - x).abs() > (behind.limit - edge.x).abs() {
    past.near_x() else behind.near_x()
  } else {
    behind.near_x() else past.near_x()
  }
}

// Records a probe that didn't cross, and makes the side that should move next the active one.
pub inline fn Search.after(self, probe: Point) -> Search {
  claim every problem: Problem {
    if @is_within(problem) and allows(problem, probe.x) { result.is_within(problem) }
  }

  // If the guess gave NaN, both sides start from its detour.
  active = @active.after(probe)
  edge = if @resting.edge.residual.is_nan() { active.edge } else { @resting.edge }
  Search { ..self, active, resting: Side { ..@resting, edge } }.with_next_side()
}

// Makes the side that should move next the active one.
pub inline fn Search.with_next_side(self) -> Search {
  claim every problem: Problem {
    if @is_within(problem) { result.is_within(problem) }
  }

  is_nearer = @active.edge.residual.abs() < @resting.edge.residual.abs()
  allowance = @resting.stride.abs() * (if is_nearer { lead } else { 1.0 / lead })
  is_ahead = @active.stride.abs() >= allowance
  changes_side = @resting.has_room() & (is_ahead | (not @active.has_room()))
  Search {
    ..self,
    active: if changes_side { @resting } else { @active },
    resting: if changes_side { @active } else { @resting },
  }
}

// Whether there's anywhere left to look, once `after` has chosen a side. There isn't if the guess
// and its detour both gave NaN, since there's then no sign to compare with.
pub inline fn Search.can_continue(self) -> Bool {
  @active.has_room() & (not @active.edge.residual.is_nan())
}

// Why a search has stopped at this probe without crossing.
pub fn Search.failure(self, probe: Point) -> Status {
  if @lets_off(probe) {
    return if @detour(probe.x) is none { :not_a_number } else { :out_of_steps }
  }

  if @can_continue() { return :out_of_steps }
  if @active.is_blocked or @resting.is_blocked { :not_a_number } else { :no_sign_change }
}

inline fn Side.after(self, probe: Point) -> Side {
  is_nan = probe.residual.is_nan()
  edge = if is_nan { @edge } else { probe }
  limit = if is_nan { probe.x } else { @limit }
  is_blocked = @is_blocked | is_nan

  // Once no float is left between the edge and a NaN, the edge is the limit.
  halfway = middle(edge.x, limit)
  is_cornered = is_blocked & ((halfway == edge.x) | (halfway == limit))
  Side { edge, limit: if is_cornered { edge.x } else { limit }, is_blocked, stride: @stride }
}

pub inline fn Side.has_room(self) -> Bool { @edge.x != @limit }

// Where to probe next. A blocked side creeps up on its NaN, as a root may lie just short of that.
pub inline fn Side.next_x(self) -> F64 {
  claim every problem: Problem {
    if @is_within(problem) { allows(problem, result) }
  }

  x = if @is_blocked { middle(@edge.x, @limit) } else { @edge.x + @stride }
  if is_between(x, lesser(@edge.x, @limit), greater(@edge.x, @limit)) { x } else { @limit }
}

// Where a blocked side probes instead, once the patient rounds are over.
pub inline fn Side.hurried_x(self) -> F64 {
  claim every problem: Problem {
    if @is_within(problem) { allows(problem, result) }
  }

  (low, high) = (lesser(@edge.x, @limit), greater(@edge.x, @limit))
  x = hurried_middle(low, high)
  if is_between(x, low, high) { x } else { @limit }
}

// A point that's a small part of a stride from the edge.
fn Side.near_x(self) -> F64? {
  claim (result is not none) == @has_room()
  claim if result is some(x) {
    identical(x, @limit) or @edge.x < x < @limit or @limit < x < @edge.x
  }

  if not @has_room() { return none }
  far = @next_x()
  beside(@edge.x, far) else far
}

// Whether the caller's function may be evaluated at x. A function such as 1/x can tell the two
// zeros apart, so -0 is outside a range that starts at 0.
pub spec fn allows(problem: Problem, x: F64) -> Bool {
  (low, high) = (problem.low, problem.high)
  x.is_finite()
    and low <= x <= high
    and (identical(x, low) or identical(x, high) or (precedes(low, x) and precedes(x, high)))
}

spec fn precedes(a: F64, b: F64) -> Bool { a < b or (identical(a, -0.0) and identical(b, 0.0)) }

spec fn Side.is_within(self, problem: Problem) -> Bool {
  allows(problem, @edge.x) and allows(problem, @limit)
}

pub spec fn Side.reaches(self, x: F64) -> Bool { @edge.x <= x <= @limit or @limit <= x <= @edge.x }

pub spec fn Search.is_within(self, problem: Problem) -> Bool {
  @active.is_within(problem) and @resting.is_within(problem)
}

pub spec fn Search.has_one_sign(self) -> Bool {
  (a, b) = (@active.edge.residual, @resting.edge.residual)
  (a < 0.0 and b < 0.0) or (a > 0.0 and b > 0.0)
}

// The guess gave NaN, and was let off.
spec fn Search.has_no_sign(self) -> Bool {
  @was_let_off and @active.edge.residual.is_nan() and @resting.edge.residual.is_nan()
}

// Only a NaN after the first can block a side.
spec fn Search.blocks_fairly(self) -> Bool {
  @was_let_off or not (@active.is_blocked or @resting.is_blocked)
}

// Whether x can be a probe after the guess. It's only ever behind the edge after a NaN.
pub spec fn Search.may_probe(self, x: F64) -> Bool {
  (@has_one_sign() or @has_no_sign())
    and @blocks_fairly()
    and x != @active.edge.x
    and (@was_let_off or @active.reaches(x))
}

// Either the probe is the guess, which both sides start from, or it's a new point.
pub spec fn Search.expects(self, probe: Point) -> Bool {
  (identical(@active.edge, probe) and identical(@resting.edge, probe) and @blocks_fairly())
    or @may_probe(probe.x)
}
