// Formulas that are smooth, but 0/0 at one point inside the range. A search that lands on that
// point has to get past its NaN. Beside it they give only rounding noise, which mustn't become an
// answer.
import random { Rng }
import roots { Options, Problem, Reach, ScanOptions, ScanOutcome, ScanProblem, Status }
import ./accuracy { expect_findings, is_about }
import ./every_way { scan_every_way, solve_every_way }
import ./watching { nans_met, nans_met_in_scan, watch }

fn annuity(x: F64, periods: Int) -> F64 { (1.0 - (1.0 + x).pow(F64(-periods))) / x }

// An annuity whose payments grow at a rate of their own. It's 0/0 at that rate.
fn growing_annuity(x: F64, growth: F64) -> F64 {
  (1.0 - ((1.0 + growth) / (1.0 + x)).pow(10.0)) / (x - growth)
}

// The annuity as a sum, which has no 0/0.
fn exact_annuity(x: F64, periods: Int) -> F64 {
  List.filled_by(periods, at => (1.0 + x).powi(-1 - at)).sum()
}

fn decay(x: F64, time: F64) -> F64 { (1.0 - (-x * time).exp()) / x }

// It's 0/0 twice over, so its noise reaches much farther than a decay's: to a u of about 1e-7.
fn drag(u: F64) -> F64 { (u - 1.0 + (-u).exp()) / (u * u) }

fn graded_cells(x: F64) -> F64 { (x.pow(10.0) - 1.0) / (x - 1.0) }

fn log_mean(x: F64) -> F64 { (x - 45.0) / (x / 45.0).ln() }

fn has_only_root(found: ScanOutcome, expected: F64) -> Bool {
  found.status is :complete
    and found.findings.size == 1
    and is_about(found.findings[0].root(), expected, :six_digits)
}

// Each whole number from `first` to `last` but 0, divided by `per_unit`.
fn fractions(first: Int, last: Int, per_unit: F64) -> List<F64> {
  List.filled_by(last - first + 1, at => F64(first + at) / per_unit).filter(x => x != 0.0)
}

// Landing on the NaN.

// The curve is 0/0 at `hole`, and the search has to find `root`. Only a guess lands on a round
// number, so it's solved again with the 0/0 moved to where the search goes at this `step`.
fn expect_root_past_nan(
  asked: Problem,
  curve: pure fn(F64) -> F64,
  hole: F64,
  step: Int,
  root: F64,
) {
  expect is_about(solve_every_way([asked], curve)[0].root(), root, :nine_places)

  landing = watch([asked], (_, x) => curve(x))[0].probes[step - 1]
  expect nans_met(asked, x => curve(x - landing + hole)) == 1
  moved = solve_every_way([asked], x => curve(x - landing + hole))[0]
  expect is_about(moved.root(), root - hole + landing, :nine_places)
}

test "the noise beside a NaN isn't taken for the root" {
  // From 40, it's met by the first stride.
  (target, guess, step, root) = each(
    (50.0, 40.0, 2, 55.3573251472),
    (50.0, 45.0, 1, 55.3573251472),
    (66.0, 40.0, 2, 92.6951211799),
  )

  asked = Problem { target, guess, low: 0.0, high: 100.0 }
  expect_root_past_nan(asked, log_mean, hole: 45.0, step, root)
}

test "a root close to a NaN is found, on either side of it" {
  // From 0.5, it's met by the third halving.
  (guess, step) = each((0.5, 8), (0.0, 1))
  (target, root) = each((10.001, -0.0000181805), (9.999, 0.0000181831))
  asked = Problem { target, guess, low: -0.5, high: 0.5 }
  expect_root_past_nan(asked, x => annuity(x, 10), hole: 0.0, step, root)
}

test "a guess may be the NaN, or lead to it" {
  // From 2, it's met by the second halving.
  (guess, step) = each((1.0, 1), (2.0, 6))
  (target, root) = each((12.0, 1.0398902762), (8.0, 0.9492654024))
  asked = Problem { target, guess, low: 0.0, high: 2.0 }
  expect_root_past_nan(asked, graded_cells, hole: 1.0, step, root)
}

test "a stride that lands on the NaN gets past its noise" {
  // The strides from a guess of 0 are round, and the second upward one ends at 0.375.
  offset = each(0.1, 0.001, -0.001)
  asked = Problem { target: annuity(offset, 10), guess: 0.0, low: -0.5, high: 1.0 }
  found = watch([asked], (_, x) => annuity(x - 0.375, 10), Options {})[0]
  expect found.probes.has(0.375) and is_about(found.outcome.root(), 0.375 + offset, :nine_places)
}

test "a lone NaN isn't blamed for a target that's out of reach" {
  asked = Problem { target: 5000.0, guess: 1.0, low: 0.0, high: 2.0 }
  expect nans_met(asked, graded_cells) == 1
  expect solve_every_way([asked], graded_cells)[0].status == :no_sign_change
}

// Draws guesses and ranges that are whole `unit`s from the NaN at `hole`, so that many searches
// start on it. The roots are anywhere, and often close to it.
fn expect_roots_around(hole: F64, unit: F64, curve: fn(F64) -> F64, seed: Int) {
  var rng = random.new(seed), problems = List<Problem>(), expected = List<F64>()
  for _ in 0..200 {
    (below, above) = (1 + rng.below(8), 1 + rng.below(8))
    (low, high) = (hole - F64(below) * unit, hole + F64(above) * unit)
    root = hole + ([low, high][rng.below(2)] - hole) * 0.99 * 0.001.pow(rng.float())
    guess = low + F64(rng.below(below + above + 1)) * unit
    problems.push(Problem { target: curve(root), guess, low, high })
    expected.push(root)
  }

  batch = watch(problems, (_, x) => curve(x))
  expect batch.any(found => found.probes.any(x => curve(x).is_nan()))
  for row, found in batch {
    expect is_about(found.outcome.root(), expected[row], :nine_places)
  }
}

test "each formula gives its true root, from any round guess in any round range" (seed: Int) {
  expect_roots_around(0.0, 0.0625, x => annuity(x, 10), seed)
  expect_roots_around(1.0, 0.125, graded_cells, seed)
  expect_roots_around(45.0, 5.0, log_mean, seed)
}

test "the point beside a NaN at the guess may be a root itself" {
  found = solve_every_way([Problem { target: 1.0, guess: 0.0 }], x => x / x)[0]
  expect found.status == :exact and found.steps == 2
}

test "in a range of a few floats, a detour may be to a point that was tried already" {
  (low, gap) = (1.0, F64.epsilon())
  asked = Problem { guess: low + gap, low, high: low + 3.0 * gap }
  (max_steps, status) = each((4, Status.out_of_steps), (400, Status.not_a_number))
  expect nans_met(asked, x => (x - 1.0) / (x - 1.0), Options { max_steps }) >= 1
  found = solve_every_way([asked], x => (x - 1.0) / (x - 1.0), Options { max_steps })[0]
  expect found.status == status
}

test "a 0/0 at a grid point hides no root, and its noise gives none" {
  (asked, cells, root) = each(
    (ScanProblem { target: 10.001, low: -0.5, high: 0.5 }, 8, -0.0000181805),
    (ScanProblem { target: 9.9, low: 0.0, high: 0.5 }, 10, 0.0018315202),

    // Here the point would round to -1e-17, where the formula gives 0.
    (ScanProblem { target: 9.9, low: -0.1, high: 0.5 }, 6, 0.0018315202),
  )

  expect nans_met_in_scan(asked, x => annuity(x, 10), ScanOptions { cells }) == 1
  found = scan_every_way([asked], x => annuity(x, 10), ScanOptions { cells })[0]
  expect_findings(found, [(:root, :falling, root)])
}

test "a root between a 0/0 at an end of the range and its detour is missed by a scan" {
  asked = ScanProblem { target: 9.999, low: 0.0, high: 1.0 }
  found = scan_every_way([asked], x => annuity(x, 10))[0]
  expect_findings(found, [])
  expect found.steps == 102
    and found.nearest is some(point)
    and point.x.is_near(3.18309886e-5, 5e-14)
}

// Keeping out of the noise.

test "an ordinary loan doesn't get a rate of nothing" {
  (periods, target, guess, end, rate) = each(
    (10, 9.0, 0.4, 0.5, 0.0196299798),
    (360, 166.79, 0.1, 0.5, 0.0050000752),
    (360, 166.79, 0.1, F64.infinity(), 0.0050000752),
  )

  asked = Problem { target, guess, low: -end, high: end }
  expect is_about(solve_every_way([asked], x => annuity(x, periods))[0].root(), rate, :six_digits)
}

test "every annuity and mortgage gives its rate, from every guess" {
  periods = each(5, 10, 20, 30, 360)
  rates = if periods == 360 { fractions(1, 200, 1e4) } else { fractions(-100, 200, 1e3) }
  problems = ([0.0] + fractions(1, 50, 100.0)).flat_map(guess => {
    rates.map(rate => Problem { target: annuity(rate, periods), guess, low: -0.5, high: 0.5 })
  })

  expect nans_met(problems[0], x => annuity(x, periods)) == 1
  for row, found in solve_every_way(problems, x => annuity(x, periods)) {
    rate = rates[row % rates.size]
    expect is_about(found.root(), rate, :six_digits) and is_about(found.root(), rate, :nine_places)
  }
}

test "a scan of every annuity gives its rate, with any number of cells" {
  rates = fractions(-100, 200, 1e3)
  problems = rates.map(rate => ScanProblem { target: annuity(rate, 10), low: -0.5, high: 0.5 })
  settings = ScanOptions { cells: each(1..=100) }
  for row, found in scan_every_way(problems, x => annuity(x, 10), settings) {
    expect has_only_root(found, rates[row])
  }
}

// A range and a 0/0 inside it, in whole hundredths, which floats can only round.
data Layout { low: Int, hole: Int, high: Int }

fn hundredths(count: Int) -> F64 { F64(count) / 100.0 }

fn any_layout(edit rng: Rng) -> Layout {
  hole = if rng.chance(0.3) { 0 } else { rng.below(41) - 10 }
  Layout { low: hole - 1 - rng.below(60), hole, high: hole + 1 + rng.below(60) }
}

fn Layout.at(self, x: F64) -> F64 { growing_annuity(x, hundredths(@hole)) }

// Anywhere in the range, and often close to the 0/0.
fn Layout.any_root(self, edit rng: Rng) -> F64 {
  end = [@low, @high][rng.below(2)]
  hundredths(@hole) + hundredths(end - @hole) * 0.99 * 0.01.pow(rng.float())
}

test "every round guess gives the true root, wherever the 0/0 is" (seed: Int) {
  var rng = random.new(seed)
  layout = any_layout(edit rng)
  (low, high) = (hundredths(layout.low), hundredths(layout.high))

  // A guess of 0 has a limit of its own, in README.md, unless it's the 0/0.
  guesses = fractions(layout.low, layout.high, 100.0) + [hundredths(layout.hole)]
  expected = List.filled_by(4 * guesses.size, _ => layout.any_root(edit rng))
  problems = List.filled_by(expected.size, row => {
    Problem { target: layout.at(expected[row]), guess: guesses[row / 4], low, high }
  })

  for row, found in solve_every_way(problems, x => layout.at(x)) {
    expect is_about(found.root(), expected[row], :nine_places)
  }
}

test "so does a scan, wherever in a cell the 0/0 is" (seed: Int) {
  var rng = random.new(seed)
  layout = any_layout(edit rng)
  (low, high) = (hundredths(layout.low), hundredths(layout.high))
  expected = List.filled_by(20, _ => layout.any_root(edit rng))
  problems = expected.map(root => ScanProblem { target: layout.at(root), low, high })
  for cells in 1..=12 {
    // A grid point is only kept out of the noise at a whole number.
    is_on_grid = (layout.hole - layout.low) * cells % (layout.high - layout.low) == 0
    if is_on_grid and layout.hole != 0 { continue }
    outcomes = roots.scan(
      problems,
      (_, xs, edit values) => {
        for i, x in xs { values[i] = layout.at(x) }
      },
      ScanOptions { cells },
    )

    for row, found in outcomes {
      expect found.status is :complete and found.findings.size == 1
      expect is_about(found.findings[0].root(), expected[row], :nine_places)
    }
  }
}

test "a stride doesn't land in the noise either" {
  // Three strides of round sizes would go from 0.4 to within rounding of 0.05.
  rates = fractions(-100, 200, 1e3).filter(rate => rate != 0.05)
  problems = rates.map(rate => {
    Problem { target: growing_annuity(rate, 0.05), guess: 0.4, low: -0.5, high: 0.5 }
  })

  for row, found in solve_every_way(problems, x => growing_annuity(x, 0.05)) {
    expect is_about(found.root(), rates[row], :six_digits)
  }
}

test "a small root isn't lost to the noise at 0" {
  asked = Problem { target: 50000.0, guess: 1.0, low: -1.0, high: 1.0 }
  expect is_about(
    solve_every_way([asked], x => decay(x, 86400.0))[0].root(),
    1.40692695e-5,
    :six_digits,
  )

  year = ScanProblem { target: 5e6, low: -1.0, high: 1.0 }
  settings = each(ScanOptions {}, ScanOptions { residual_limit: 1e-3 })
  expect has_only_root(scan_every_way([year], x => decay(x, 3.15e7), settings)[0], 1.99628415e-7)
}

test "every decay gives its rate, in a scan and from any guess" {
  time = each(3600.0, 86400.0, 3.15e7)
  rates = fractions(1, 50, 10.0).map(k => k / time)
  ranges = rates.map(rate => ScanProblem { target: decay(rate, time), low: -1.0, high: 1.0 })
  for row, found in scan_every_way(ranges, x => decay(x, time)) {
    expect has_only_root(found, rates[row])
  }

  guess = each(0.0, 0.001, 0.01, 0.1, 0.5, 1.0)
  problems = ranges.map(range => Problem { target: range.target, guess, low: -1.0, high: 1.0 })
  for row, found in solve_every_way(problems, x => decay(x, time)) {
    expect is_about(found.root(), rates[row], :six_digits)
  }
}

test "a true root at 0, or however near it, is still found" {
  asked = Problem { guess: 0.4, low: -0.5, high: 0.5 }
  found = solve_every_way([asked, Problem { ..asked, target: 3e-20 }], x => 3.0 * x)
  expect found[0].status == :exact
    and found[0].root() == 0.0
    and is_about(found[1].root(), 1e-20, :six_digits)

  tiny = solve_every_way([Problem { target: -600.0, guess: 1.0, low: 0.0 }], x => x.ln())[0]
  expect is_about(tiny.root(), 2.65039655e-261, :six_digits)
}

// A search that strides past this one's wall of NaN has to creep back to its root.
fn walled_decay(u: F64) -> F64 {
  if u > 355.0 { F64.nan() } else { decay(u, 1.0) }
}

// The range is from 10 to 1e92 times as wide as the roots, which are about one `unit` from 0.
fn expect_small_roots(curve: pure fn(F64) -> F64, can_scan: Bool, seed: Int) {
  var rng = random.new(seed)
  power = rng.below(90) - 45
  (unit, end) = (10.0.powi(power), 10.0.powi(power + 1 + rng.below(47 - power)))
  expected = List.filled_by(50, _ => (0.1 + 3.0 * rng.float()) * [unit, -unit][rng.below(2)])
  targets = expected.map(root => curve(root / unit))

  problems = targets.map(target => {
    Problem { target, guess: -end * (0.01 + 0.99 * rng.float()), low: -end, high: end }
  })

  for row, found in solve_every_way(problems, x => curve(x / unit)) {
    expect is_about(found.root(), expected[row], :six_digits)
  }

  if not can_scan { return }
  ranges = targets.map(target => ScanProblem { target, low: -end, high: end })
  settings = ScanOptions { cells: 20 + rng.below(20) }
  for row, found in scan_every_way(ranges, x => curve(x / unit), settings) {
    expect has_only_root(found, expected[row])
  }
}

test "a root is found in any units, however much wider its range is" (seed: Int) {
  expect_small_roots(u => decay(u, 1.0), can_scan: true, seed)
  expect_small_roots(drag, can_scan: true, seed)
}

test "so is one that's short of a wall of NaN" (seed: Int) {
  expect_small_roots(walled_decay, can_scan: false, seed)
}

test "drag in small units is solved from a guess of about its root's size" {
  asked = Problem { target: 0.4, guess: each(50000.0, -50000.0, 1e3, 1e6) }
  expect is_about(
    solve_every_way([asked], x => drag(x / 86400.0))[0].root(),
    61350.0793,
    :six_digits,
  )
}

test "a grid point by ratios doesn't add false roots at a 0/0" {
  asked = ScanProblem { target: 9.0, low: 1.0, high: 100.0 }
  settings = ScanOptions { spacing: :ratios }
  log_mean = scan_every_way([asked], x => (x - 10.0) / (x / 10.0).ln(), settings)[0]
  expect has_only_root(log_mean, 8.0689983286)

  found = scan_every_way(
    [ScanProblem { target: 0.4, low: 0.1, high: 10.0 }],
    x => (x - 1.0 - x.ln()) / (x - 1.0).powi(2),
    ScanOptions { ..settings, residual_limit: 1e-6 },
  )

  expect has_only_root(found[0], 1.3853279422)
}

// Slopes beside a 0/0.

test "an annuity has its formula's slope, or none if that's measured from the 0/0" {
  (periods, reach) = (each(5, 10, 20, 30), each(0.01, 0.001))
  options = Options { slope_reach: Reach { absolute: reach } }
  rates = fractions(-100, 200, 1e3)
  ranges = rates.map(rate => ScanProblem { target: annuity(rate, periods), low: -0.5, high: 0.5 })
  problems = ranges.map(range => Problem { target: range.target, guess: 0.5, low: -0.5, high: 0.5 })
  solved = solve_every_way(problems, x => annuity(x, periods), options)
  scanned = scan_every_way(ranges, x => annuity(x, periods), ScanOptions {}, options)
  for row, rate in rates {
    expect is_about(solved[row].root(), rate, :six_digits) and has_only_root(scanned[row], rate)
    rise = exact_annuity(rate + reach, periods) - exact_annuity(rate - reach, periods)
    for slope in [solved[row].slope, scanned[row].findings[0].slope] {
      expect if rate.abs() == reach {
        slope is none
      } else {
        is_about(slope, rise / (2.0 * reach), :six_digits)
      }
    }
  }
}

test "a slope that's measured from 0 is kept if the function has a value there" {
  options = Options { slope_reach: Reach { absolute: 0.01 } }
  asked = Problem { target: 0.03, guess: 0.4, low: -0.5, high: 0.5 }
  expect is_about(solve_every_way([asked], x => 3.0 * x, options)[0].slope, 3.0, :six_digits)

  loan = Problem { ..asked, target: annuity(0.02, 10) }
  expect is_about(
    solve_every_way([loan], x => annuity(x, 10), options)[0].slope,
    -47.05508,
    :six_digits,
  )
}

test "no slope is noise, whichever whole number a 0/0 is at" (seed: Int) {
  var rng = random.new(seed)
  (hole, reach) = (F64(rng.below(101) - 50), F64(1 + rng.below(30)) / 100.0)
  options = Options { slope_reach: Reach { absolute: reach } }
  offsets = [-2.0, -1.0, 1.0, 2.0].map(count => count * reach)
  problems = offsets.map(offset => {
    Problem { target: annuity(offset, 10), guess: hole + 0.5, low: hole - 0.95, high: hole + 0.95 }
  })

  for row, found in solve_every_way(problems, x => annuity(x - hole, 10), options) {
    offset = offsets[row]
    rise = exact_annuity(offset + reach, 10) - exact_annuity(offset - reach, 10)
    expect found.root() is some(root) and is_about(root - hole, offset, :six_digits)
    expect if offset.abs() == reach {
      found.slope is none
    } else {
      is_about(found.slope, rise / (2.0 * reach), :six_digits)
    }
  }
}
