// The rules that keep a search clear of a 0/0. A formula gives NaN at that point, and only rounding
// noise right beside it, which can cross any target.
import math { pi }
import ./floats { is_between, kept_inside }

// About a 300th. The next two constants each need a share that's small and isn't a round fraction.
// They don't have to be the same one, so either can be given its own.
const odd_share = 0.01 / pi

// Formulas are often 0/0 at a round number, and a round fraction of the way between two others can
// miss that by only a rounding. The function then gives noise, with no NaN to warn of it. So
// strides and halvings are longer by this factor.
internal const skew = 1.0 + odd_share

// How much of the way a detour goes. That's far enough to clear the noise, and near enough that it
// seldom leaves a stretch of NaNs. Round strides from there don't lead back to the NaN, but
// interpolation can, if the root is within its rounding of it. So x * x / x = 1e-20, from 0 in
// -1..1, meets the NaN at 0 twice and fails.
const detour_share = odd_share

// A point that's a little way from x toward `far`, if any float lies between them.
internal fn beside(x: F64, far: F64) -> F64? {
  claim if result is some(near) { x < near < far or far < near < x }
  claim if result is none {
    not any other: F64 { x < other < far or far < other < x }
  }

  // Going down is going up in a mirror. Each term is scaled first, so that nothing overflows.
  (from, to) = if x < far { (x, far) } else { (-x, -far) }
  near = kept_inside(from + (to * detour_share - from * detour_share), from, to)
  if not is_between(near, from, to) { return none }
  if x < far { near } else { -near }
}

// The nearest whole number, if x is within the margin of it. A formula that's 0/0 there then gives
// NaN, and not noise. Adding 0 turns -0 into 0.
internal inline fn made_whole(x: F64, margin: F64) -> F64 {
  whole = x.round_half_even() + 0.0
  if (x - whole).abs() <= margin { whole } else { x }
}
