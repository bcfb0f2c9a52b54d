// The ways to halve what's left of a search. Creeping up on a NaN takes the plain `middle`, and
// closing the `skewed_middle`. Both turn to the `hurried_middle` once they've gone on for long.
import ./floats { kept_inside, lesser, signed_by }
import ./noise { skew }

// Halves the distance. Each end is halved first, since their sum could overflow.
internal inline fn middle(a: F64, b: F64) -> F64 { a * 0.5 + b * 0.5 }

// A little above the middle, which between two round numbers might be in the noise of a 0/0.
internal inline fn skewed_middle(low: F64, high: F64) -> F64 {
  share = 0.5 * skew
  low * (1.0 - share) + high * share
}

// Where a search that has gone on for long goes next. That's the middle by rank, but most floats
// are tiny, and it could leap past a small root into the noise beside a 0/0 at 0. So it comes down
// from the larger end by a limited factor. To cross all the floats like that would take too many
// steps, so it's only done for sizes that a real quantity may have.
internal inline fn hurried_middle(low: F64, high: F64) -> F64 {
  spec size = max(low.abs(), high.abs())

  claim if any x: F64 { low < x < high } { low < result < high }
  claim if low < high and size >= 1e-50 and (any x: F64 { low < x < high }) {
    result.abs() >= min(size, 1e50) * 1e-4
  }

  far = if -low > high { low } else { high }
  least = if far.abs() < least_real_size {
    0.0
  } else {
    lesser(far.abs(), most_real_size) * least_share
  }

  x = middle_by_rank(low, high)
  if x.abs() < least { signed_by(least, far) } else { x }
}

const least_real_size = 1e-50
const most_real_size = 1e50
const least_share = 1e-4

// Halves the number of floats in between. That ends any search in 64 steps, where `middle` can take
// over 2,000 to reach a root near zero.
inline fn middle_by_rank(low: F64, high: F64) -> F64 {
  claim if any x: F64 { low < x < high } { low < result < high }

  // The two zeros have different ranks, so this can be equal to an end.
  (first, last) = (low.ordered_bits(), high.ordered_bits())
  kept_inside(F64.from_ordered_bits((first & last) +% ((first ^ last) >> 1)), low, high)
}
