// Where a scan evaluates the function before it closes in on anything.
import ./floats { lesser }
import ./noise { beside, made_whole }
import ./problem { ScanOptions, ScanProblem, Spacing }
import ./search { allows }

// The points that cut a row's range into cells, from low to high. Those that coincide count once.
internal fn points(problem: ScanProblem, settings: ScanOptions) -> List<F64> {
  require problem.has_grid(settings.spacing)
  claim 1 <= result.size <= settings.cells + 1, rise_within(result, problem)
  claim identical(result[0], problem.low)
  claim identical(result[result.size - 1], problem.high) or problem.low == problem.high

  (low, high) = (problem.low, problem.high)
  var xs = List.filled(settings.cells + 1, low)
  match settings.spacing {
    :even => space_evenly(low, high, edit xs)
    :ratios => space_by_ratios(low, high, edit xs)
  }

  // Rounding can put a point on or past a neighbor, or an end, and only the ends have to be kept.
  var size = 1
  xs[0] = low
  for i in 1..settings.cells {
    invariant 1 <= size <= i, xs.size == settings.cells + 1, identical(xs[0], low)
    invariant every kept in 1..size { xs[kept - 1] < xs[kept] and low < xs[kept] < high }

    if xs[size - 1] < xs[i] < high {
      xs[size] = xs[i]
      size += 1
    }
  }

  xs.truncate(size)
  if low < high { xs.push(high) }
  xs
}

// Each is in the range, and above the one before.
pub spec fn rise_within(xs: [F64], problem: ScanProblem) -> Bool {
  (every x in xs { allows(problem.as_problem(), x) })
    and every i in 1..xs.size { xs[i - 1] < xs[i] }
}

// Where to evaluate instead of the point at `at`, which gave NaN. It's between that point's
// neighbors, and above it if there's room.
internal fn detour(xs: [F64], at: Size, spacing: Spacing) -> F64? {
  require at < xs.size
  claim every problem: ScanProblem {
    if rise_within(xs, problem) and problem.has_grid(spacing) and result is some(near) {
      (at + 1 < xs.size and xs[at] < near < xs[at + 1]) or (at > 0 and xs[at - 1] < near < xs[at])
    }
  }

  x = xs[at]
  if at + 1 < xs.size {
    // By ratios, the cell above can dwarf the one below, and the detour has to be small for both.
    far = if spacing is :ratios { lesser(3.0 * x, xs[at + 1]) } else { xs[at + 1] }
    if beside(x, far) is some(above) { return above }
  }

  if at > 0 { beside(x, xs[at - 1]) } else { none }
}

simd fn space_evenly(low: F64, high: F64, edit xs: [F64]) {
  // A huge range is measured in a larger unit, so that its width times an index can't overflow.
  larger_end = max(low.abs(), high.abs())
  unit = if larger_end > 1e300 { F64(1 << 22) } else { 1.0 }
  (start, width, cells) = (low / unit, high / unit - low / unit, F64(xs.size - 1))

  // Cells can be narrower than the rounding, and then only the nearest point is made whole.
  rounding = lesser(4.0 * F64.epsilon() * larger_end, 0.5 * width / cells * unit)
  for i, edit x in xs {
    // Dividing last gives round numbers, such as 0.3 and not 3 * 0.1.
    place = (start + width * F64(i) / cells) * unit

    // In a huge range, many whole numbers are within rounding, and 0 is the likeliest 0/0.
    x = if place.abs() < rounding { 0.0 } else { made_whole(place, rounding) }
  }
}

simd fn space_by_ratios(low: F64, high: F64, edit xs: [F64]) {
  // The ends' own logarithms would lose a narrow range's digits, so they're only used if they have
  // to be.
  ratio = high / low
  (unit, start, width) = if ratio.is_finite() {
    (low, 0.0, ratio.log2())
  } else {
    (1.0, low.log2(), high.log2() - low.log2())
  }

  cells = F64(xs.size - 1)

  // As a share of a point's size, this is just under half of a cell, if that's narrow. The width
  // is in doublings, so a narrow cell's share is ln 2 times its part of that, and half of ln 2 is a
  // little over a third.
  half_cell = width / cells / 3.0
  for i, edit x in xs {
    climb = width * F64(i) / cells
    place = (start + climb).exp2() * unit

    // A power's rounding grows with its exponent.
    rounding = F64.epsilon() * (4.0 + 2.0 * (start.abs() + climb))
    x = made_whole(place, lesser(rounding, half_cell) * place)
  }
}
