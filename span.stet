// Where a root's slope is measured, and what it comes to.
import ./floats { Margin }
import ./noise { made_whole }
import ./problem { Problem }
import ./search { allows }
import ./slope_claims { promised_span }

// How far a slope is measured on each side of a root. With both parts at 0, there are no slopes.
pub data Reach { absolute: Margin = 0.0, relative: Margin = 0.0 }

internal fn Reach.is_zero(self) -> Bool { @absolute == 0.0 and @relative == 0.0 }

// The two points at which a row is evaluated for a slope.
pub data Span { row: Size, low: F64, high: F64 }

// One reach to each side of the root, unless that leaves the row's range or gets nowhere.
internal fn Span.across(root: F64, reach: Reach, row: Size, low: F64, high: F64) -> Span? {
  spec range = Problem { guess: low, low, high }

  claim identical(result, promised_span(root, reach, row, low, high))
  claim if result is some(span) { allows(range, span.low) and allows(range, span.high) }

  distance = reach.absolute + reach.relative * root.abs()
  below = settled(root - distance, distance, low, high)
  above = settled(root + distance, distance, low, high)
  if not (below.is_finite() and above.is_finite() and low <= below < above <= high) { return none }

  // A sum that cancels is 0, which is outside a range that ends at -0.
  Span { row, low: below, high: min(above, high) }
}

// A root is only as good as its rounding, so a round reach from a round root can just miss a 0/0.
fn settled(x: F64, distance: F64, low: F64, high: F64) -> F64 {
  whole = made_whole(x, distance / 1e6)
  if low <= whole <= high { whole } else { x }
}

// The slope from the function's values at the two ends, if that's finite.
internal fn Span.slope(self, at_low: F64, at_high: F64) -> F64? {
  spec gain = at_high - at_low
  spec width = @high - @low

  claim if result is some(slope) {
    slope.is_finite() and at_low.is_finite() and at_high.is_finite()
  }

  claim if gain.is_finite() and width.is_finite() {
    identical(result, if (gain / width).is_finite() { some(gain / width) } else { none })
  }

  (rise, run) = (at_high - at_low, @high - @low)

  // A difference can overflow where the slope doesn't, and one of halves can't.
  slope = if rise.is_finite() and run.is_finite() {
    rise / run
  } else {
    (at_high * 0.5 - at_low * 0.5) / (@high * 0.5 - @low * 0.5)
  }

  if slope.is_finite() { slope } else { none }
}
