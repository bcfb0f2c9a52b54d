// Small tools for floats. They run inside vector loops, so they're inline and don't branch.

// One part of a tolerance or a reach.
pub type Margin = F64 where it >= 0.0 and it.is_finite()

// Positive if a has b's sign, and negative if it has the other. It's like a * b, except that the
// product of two tiny residuals is 0. A b of 0 or NaN counts as positive.
internal inline fn signed_by(a: F64, b: F64) -> F64 {
  if b < 0.0 { -a } else { a }
}

internal inline fn is_between(x: F64, low: F64, high: F64) -> Bool { (low < x) & (x < high) }

// These are one instruction each, where min and max take several to handle NaNs and signed zeros.
internal inline fn lesser(a: F64, b: F64) -> F64 {
  if a < b { a } else { b }
}

internal inline fn greater(a: F64, b: F64) -> F64 {
  if a > b { a } else { b }
}

// Returns x if it's between the ends, and otherwise the first float that is.
internal inline fn kept_inside(x: F64, low: F64, high: F64) -> F64 {
  claim if any other: F64 { low < other < high } { low < result < high }

  if is_between(x, low, high) { x } else { next_up(low) }
}

// The least float above x. Unlike `nextafter`, it has no branches.
internal inline fn next_up(x: F64) -> F64 {
  claim every above: F64 {
    if x < above { x < result <= above }
  }

  F64.from_bits(if x < 0.0 { x.bits() -% 1 } else { x.abs().bits() +% 1 })
}
