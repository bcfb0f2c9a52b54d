// What it means for a root to be trapped, and for the trap to be narrow.
//
// Most of these functions run inside vector loops, so they're inline, and they join tests with &
// and |, which don't branch.
import math { pi }

// A place where the function was evaluated. The residual is its value there, less the target.
pub data Point { x: F64, residual: F64 }

// Two points, in order, whose residuals differ in sign. At an exact root, both ends are that point.
pub data Bracket { low: Point, high: Point }

internal inline fn Bracket.between(a: Point, b: Point) -> Bracket {
  if a.x < b.x { Bracket { low: a, high: b } } else { Bracket { low: b, high: a } }
}

// Whether the ends are in order and on opposite sides of the target.
internal inline fn Bracket.straddles(self) -> Bool {
  @low.x < @high.x
    and (@low.residual < 0.0 < @high.residual or @high.residual < 0.0 < @low.residual)
}

internal inline fn Bracket.is_exact(self) -> Bool { @low.residual == 0.0 and @high == @low }

pub type Margin = F64 where it >= 0.0 and it.is_finite()

// How wide a bracket may be and still count as an answer.
pub data Tolerance { absolute: Margin = 0.0, relative: Margin = 4.0 * F64.epsilon() }

// The width that's allowed for a bracket near x.
pub inline fn Tolerance.at(self, x: F64) -> F64 { @absolute + @relative * x.abs() }

// A bracket is narrow if it's within the tolerance at both ends, or if no float lies inside it. One
// that's reversed, or has a NaN for an end, isn't.
pub inline fn Bracket.is_narrow(self, tolerance: Tolerance) -> Bool {
  claim result == are_close(@low.x, @high.x, tolerance)

  width = @high.x - @low.x
  is_within = (width <= tolerance.at(@low.x)) & (width <= tolerance.at(@high.x))
  @low.x <= @high.x
    and ((is_within & width.is_finite()) or not is_between(next_up(@low.x), @low.x, @high.x))
}

// What README.md says of a narrow bracket's ends.
pub spec fn are_close(low: F64, high: F64, tolerance: Tolerance) -> Bool {
  opaque

  width = high - low
  is_within = width.is_finite()
    and width <= tolerance.absolute + tolerance.relative * low.abs()
    and width <= tolerance.absolute + tolerance.relative * high.abs()
  low <= high and (is_within or not any x: F64 { low < x < high })
}

// A quick test that's true of the ends of every narrow bracket, and of few others.
internal inline fn may_be_narrow(low: F64, high: F64, tolerance: Tolerance) -> Bool {
  claim if are_close(low, high, tolerance) { result }

  // Apart from their signs, the bits of two neighbors differ by at most 1.
  are_neighbors = (high.bits() -% low.bits() +% 1) & 0x7fff_ffff_ffff_fffc == 0
  prove if low <= high and not are_neighbors { low < next_up(low) < high }
  (high - low <= tolerance.at(low)) | are_neighbors
}

// Moves the end that has the point's sign to the point. An exact root moves both, and a NaN
// neither.
pub inline fn Bracket.cut_at(self, point: Point) -> Bracket {
  // A cut never loses the root, and never widens the bracket.
  claim if @straddles() and @low.x < point.x < @high.x {
    (result.straddles() or result.is_exact())
      and @low.x <= result.low.x
      and result.high.x <= @high.x
  }

  claim if @straddles() and not point.residual.is_nan() {
    identical(result.low, point) or identical(result.high, point)
  }

  Bracket {
    low: if point.can_replace(@low) { point } else { @low },
    high: if point.can_replace(@high) { point } else { @high },
  }
}

// Signs are compared, and not multiplied, since the product of two tiny residuals is 0.
pub inline fn Point.can_replace(self, end: Point) -> Bool {
  ((@residual <= 0.0) & (end.residual <= 0.0)) | ((@residual >= 0.0) & (end.residual >= 0.0))
}

// Positive if a has b's sign, and negative if it has the other. It's like a * b, except that the
// product of two tiny residuals is 0. A b of 0 or NaN counts as positive.
internal inline fn signed_by(a: F64, b: F64) -> F64 {
  if b < 0.0 { -a } else { a }
}

// The end with the smaller residual.
pub fn Bracket.best(self) -> Point {
  if @high.residual.abs() < @low.residual.abs() { @high } else { @low }
}

// Where to evaluate instead of x, which gave NaN. It's toward the farther end.
internal fn Bracket.detour(self, x: F64) -> F64? {
  claim if result is some(near) and @low.x < x < @high.x { @low.x < near < @high.x and near != x }
  claim if result is none and @low.x < x < @high.x {
    not any other: F64 { @low.x < other < x or x < other < @high.x }
  }

  (down, up) = (beside(x, @low.x), beside(x, @high.x))
  if x - @low.x > @high.x - x { down else up } else { up else down }
}

// How much of the way a detour goes. That's far enough to clear the rounding noise beside a 0/0,
// and near enough that it seldom leaves a stretch of NaNs. It isn't a round fraction, so later
// strides and halvings don't come back to the same NaN.
const detour_share = 0.01 / pi

// A point that's a little way from x toward `far`, if any float lies between them.
internal fn beside(x: F64, far: F64) -> F64? {
  claim if result is some(near) { x < near < far or far < near < x }
  claim if result is none {
    not any other: F64 { x < other < far or far < other < x }
  }

  // Going down is going up in a mirror. Each term is scaled first, so that nothing overflows.
  (from, to) = if x < far { (x, far) } else { (-x, -far) }
  near = kept_inside(from + (to * detour_share - from * detour_share), from, to)
  if not is_between(near, from, to) { return none }
  if x < far { near } else { -near }
}

// The nearest whole number, if x is within the margin of it. A formula that's 0/0 there then gives
// NaN, and not noise. Adding 0 turns -0 into 0.
internal inline fn made_whole(x: F64, margin: F64) -> F64 {
  whole = x.round_half_even() + 0.0
  if (x - whole).abs() <= margin { whole } else { x }
}

pub inline fn is_between(x: F64, low: F64, high: F64) -> Bool { (low < x) & (x < high) }

// These are one instruction each, where min and max take several to handle NaNs and signed zeros.
internal inline fn lesser(a: F64, b: F64) -> F64 {
  if a < b { a } else { b }
}

internal inline fn greater(a: F64, b: F64) -> F64 {
  if a > b { a } else { b }
}

// Halves the distance. Each end is halved first, since their sum could overflow.
pub inline fn middle(a: F64, b: F64) -> F64 { a * 0.5 + b * 0.5 }

// Formulas are often 0/0 at a round number, and a round fraction of the way between two others can
// miss that by only a rounding. The function then gives noise, with no NaN to warn of it. So
// strides and halvings are longer by this factor, which isn't round.
internal const skew = 1.0 + 0.01 / pi

// A little above the middle.
internal inline fn skewed_middle(low: F64, high: F64) -> F64 {
  share = 0.5 * skew
  low * (1.0 - share) + high * share
}

// Where a search that has gone on for long goes next. That's the middle by rank, but most floats
// are tiny, and it could leap past a small root into the noise beside a 0/0 at 0. So it comes down
// from the larger end by a limited factor. To cross all the floats like that would take too many
// steps, so it's only done for sizes that a real quantity may have.
pub inline fn hurried_middle(low: F64, high: F64) -> F64 {
  spec size = max(low.abs(), high.abs())

  claim if any x: F64 { low < x < high } { low < result < high }
  claim if low < high and size >= 1e-50 and (any x: F64 { low < x < high }) {
    result.abs() >= min(size, 1e50) * 1e-4
  }

  far = if -low > high { low } else { high }
  least = if far.abs() < least_real_size {
    0.0
  } else {
    lesser(far.abs(), most_real_size) * least_share
  }

  x = middle_by_rank(low, high)
  if x.abs() < least { signed_by(least, far) } else { x }
}

const least_real_size = 1e-50
const most_real_size = 1e50
const least_share = 1e-4

// Halves the number of floats in between. That ends any search in 64 steps, where `middle` can take
// over 2,000 to reach a root near zero.
inline fn middle_by_rank(low: F64, high: F64) -> F64 {
  claim if any x: F64 { low < x < high } { low < result < high }

  // The two zeros have different ranks, so this can be equal to an end.
  (first, last) = (low.ordered_bits(), high.ordered_bits())
  kept_inside(F64.from_ordered_bits((first & last) +% ((first ^ last) >> 1)), low, high)
}

// Returns x if it's between the ends, and otherwise the first float that is.
internal inline fn kept_inside(x: F64, low: F64, high: F64) -> F64 {
  claim if any other: F64 { low < other < high } { low < result < high }

  if is_between(x, low, high) { x } else { next_up(low) }
}

// The least float above x. Unlike `nextafter`, it has no branches.
inline fn next_up(x: F64) -> F64 {
  claim every above: F64 {
    if x < above { x < result <= above }
  }

  F64.from_bits(if x < 0.0 { x.bits() -% 1 } else { x.abs().bits() +% 1 })
}
