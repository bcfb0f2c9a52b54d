// What it means for a root to be trapped, and for the trap to be narrow.
//
// Most of these functions run inside vector loops, so they're inline, and they join tests with &
// and |, which don't branch.
import ./floats { Margin, is_between, next_up }
import ./noise { beside }

// A place where the function was evaluated. The residual is its value there, less the target.
pub data Point { x: F64, residual: F64 }

// Two points, in order, whose residuals differ in sign. At an exact root, both ends are that point.
pub data Bracket { low: Point, high: Point }

internal inline fn Bracket.between(a: Point, b: Point) -> Bracket {
  if a.x < b.x { Bracket { low: a, high: b } } else { Bracket { low: b, high: a } }
}

// Whether the ends are in order and on opposite sides of the target.
internal inline fn Bracket.straddles(self) -> Bool {
  @low.x < @high.x
    and (@low.residual < 0.0 < @high.residual or @high.residual < 0.0 < @low.residual)
}

internal inline fn Bracket.is_exact(self) -> Bool { @low.residual == 0.0 and @high == @low }

// How wide a bracket may be and still count as an answer.
pub data Tolerance { absolute: Margin = 0.0, relative: Margin = 4.0 * F64.epsilon() }

// The width that's allowed for a bracket near x.
pub inline fn Tolerance.at(self, x: F64) -> F64 { @absolute + @relative * x.abs() }

// A bracket is narrow if it's within the tolerance at both ends, or if no float lies inside it. One
// that's reversed, or has a NaN for an end, isn't.
pub inline fn Bracket.is_narrow(self, tolerance: Tolerance) -> Bool {
  claim result == are_close(@low.x, @high.x, tolerance)

  width = @high.x - @low.x
  is_within = (width <= tolerance.at(@low.x)) & (width <= tolerance.at(@high.x))
  @low.x <= @high.x
    and ((is_within & width.is_finite()) or not is_between(next_up(@low.x), @low.x, @high.x))
}

// What README.md says of a narrow bracket's ends.
pub spec fn are_close(low: F64, high: F64, tolerance: Tolerance) -> Bool {
  opaque

  width = high - low
  is_within = width.is_finite()
    and width <= tolerance.absolute + tolerance.relative * low.abs()
    and width <= tolerance.absolute + tolerance.relative * high.abs()
  low <= high and (is_within or not any x: F64 { low < x < high })
}

// A quick test that's true of the ends of every narrow bracket, and of few others.
internal inline fn may_be_narrow(low: F64, high: F64, tolerance: Tolerance) -> Bool {
  claim if are_close(low, high, tolerance) { result }

  // Apart from their signs, the bits of two neighbors differ by at most 1.
  are_neighbors = (high.bits() -% low.bits() +% 1) & 0x7fff_ffff_ffff_fffc == 0
  prove if low <= high and not are_neighbors { low < next_up(low) < high }
  (high - low <= tolerance.at(low)) | are_neighbors
}

// Moves the end that has the point's sign to the point. An exact root moves both, and a NaN
// neither.
//
// Callers may use this, but the package never runs it. It's the model that the faster `split`, in
// closing.stet, is proved to match, so the two mustn't be merged.
pub inline fn Bracket.cut_at(self, point: Point) -> Bracket {
  // A cut never loses the root, and never widens the bracket.
  claim if @straddles() and @low.x < point.x < @high.x {
    (result.straddles() or result.is_exact())
      and @low.x <= result.low.x
      and result.high.x <= @high.x
  }

  claim if @straddles() and not point.residual.is_nan() {
    identical(result.low, point) or identical(result.high, point)
  }

  Bracket {
    low: if point.can_replace(@low) { point } else { @low },
    high: if point.can_replace(@high) { point } else { @high },
  }
}

// Signs are compared, and not multiplied, since the product of two tiny residuals is 0.
pub inline fn Point.can_replace(self, end: Point) -> Bool {
  ((@residual <= 0.0) & (end.residual <= 0.0)) | ((@residual >= 0.0) & (end.residual >= 0.0))
}

// The end with the smaller residual.
pub fn Bracket.best(self) -> Point {
  if @high.residual.abs() < @low.residual.abs() { @high } else { @low }
}

// Where to evaluate instead of x, which gave NaN. It's toward the farther end.
internal fn Bracket.detour(self, x: F64) -> F64? {
  claim if result is some(near) and @low.x < x < @high.x { @low.x < near < @high.x and near != x }
  claim if result is none and @low.x < x < @high.x {
    not any other: F64 { @low.x < other < x or x < other < @high.x }
  }

  (down, up) = (beside(x, @low.x), beside(x, @high.x))
  if x - @low.x > @high.x - x { down else up } else { up else down }
}
