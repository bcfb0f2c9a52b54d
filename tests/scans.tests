// Formulas with several roots, poles and NaNs, and what a scan should say of each.
import roots { Kind, Options, Point, Reach, ScanOptions, ScanProblem, ScanStatus }
import ./accuracy { expect_findings, is_about }
import ./every_way { scan_every_way }
import ./watching { nans_met_in_scan }

test "a slab's eigenvalues alternate with poles, which are roots too unless there's a limit" {
  (settings, pole) =
    each((ScanOptions { residual_limit: 1e-6 }, Kind.break), (ScanOptions {}, Kind.root))
  asked = ScanProblem { target: 1.0, low: 0.0, high: 10.0 }
  found = scan_every_way([asked], x => x * x.tan(), settings)[0]
  expect_findings(found, [
    (:root, :rising, 0.8603335890),
    (pole, :falling, 1.5707963268),
    (:root, :rising, 3.4256184595),
    (pole, :falling, 4.7123889804),
    (:root, :rising, 6.4372981792),
    (pole, :falling, 7.8539816340),
    (:root, :rising, 9.5293344054),
  ])
}

test "a jump is a root only if it's within the limit" {
  (residual_limit, kind) = each((0.5, Kind.break), (1.0, Kind.root))
  found = scan_every_way(
    [ScanProblem { low: 0.0, high: 1.0 }],
    x => if x < 0.3 { -1.0 } else { 1.0 },
    ScanOptions { residual_limit },
  )[0]
  expect_findings(found, [(kind, :rising, 0.3)])
}

test "a gas has three volumes beyond its pole" {
  asked = ScanProblem { target: 0.647, low: 0.1, high: 100.0 }
  settings = ScanOptions { cells: 200, spacing: :ratios, residual_limit: 1e-6 }
  found = scan_every_way([asked], x => 7.2 / (3.0 * x - 1.0) - 3.0 / (x * x), settings)[0]
  expect_findings(found, [
    (:break, :rising, 0.3333333333),
    (:root, :falling, 0.6034016086),
    (:root, :rising, 1.0905303753),
    (:root, :falling, 2.3488294793),
  ])
}

test "roots at grid points take no more steps" {
  found = scan_every_way(
    [ScanProblem { low: 0.0, high: 4.0 }],
    x => x * (x - 1.0).powi(2) * (x - 3.0),
    ScanOptions { cells: 4 },
  )[0]
  expect_findings(found, [(:root, :neither, 0.0), (:root, :neither, 1.0), (:root, :rising, 3.0)])
  expect found.roots() == [0.0, 1.0, 3.0] and found.steps == 5 and found.nearest?.x == 0.0
}

test "two roots in one cell are missed, and in two cells are found" {
  asked = ScanProblem { low: 0.0, high: 1.0 }
  coarse = scan_every_way([asked], x => (x - 0.25) * (x - 0.75), ScanOptions { cells: 1 })[0]
  expect_findings(coarse, [])
  expect coarse.steps == 2 and coarse.nearest == Point { x: 0.0, residual: 0.1875 }

  fine = scan_every_way([asked], x => (x - 0.25) * (x - 0.75), ScanOptions { cells: 2 })[0]
  expect_findings(fine, [(:root, :falling, 0.25), (:root, :rising, 0.75)])
  expect fine.nearest == Point { x: 0.5, residual: -0.0625 }
}

// It's NaN around the points where cells that are 3 wide, from 0, are first halved.
fn holed_cosine(x: F64) -> F64 {
  if [1.505, 4.505, 7.505, 10.505].any(hole => x.is_near(hole, 0.001)) {
    F64.nan()
  } else {
    x.cos()
  }
}

test "a row is complete though each of its cells meets a NaN" {
  (asked, settings) = (ScanProblem { low: 0.0, high: 12.0 }, ScanOptions { cells: 4 })
  expect nans_met_in_scan(asked, holed_cosine, settings) == 4
  expect_findings(scan_every_way([asked], holed_cosine, settings)[0], [
    (:root, :falling, 1.5707963268),
    (:root, :rising, 4.7123889804),
    (:root, :falling, 7.8539816340),
    (:root, :rising, 10.9955742876),
  ])
}

test "a row with a gap keeps the roots on both sides of it" {
  asked = ScanProblem { target: 2.0, low: -4.0, high: 4.0 }
  found = scan_every_way([asked], x => (x * x - 1.0).sqrt(), ScanOptions { cells: 8 })[0]
  expect_findings(
    found,
    [(:root, :falling, -2.2360679775), (:root, :rising, 2.2360679775)],
    :not_a_number,
  )
}

test "a function that's always NaN has no findings and no nearest point" {
  asked = ScanProblem { low: 0.0, high: 4.0 }
  found = scan_every_way([asked], _ => F64.nan(), ScanOptions { cells: 4 })[0]
  expect_findings(found, [], :not_a_number)
  expect found.steps == 10 and found.nearest is none
}

test "max_steps stops a cell's closing, and not the grid" {
  asked = ScanProblem { target: 2.0, low: 0.0, high: 4.0 }
  found =
    scan_every_way([asked], x => x * x * x, ScanOptions { cells: 4 }, Options { max_steps: 1 })[0]
  expect found.status == :out_of_steps and found.steps == 6 and found.roots().is_empty()
  [finding] = found.findings else panic("there should be one finding")
  expect finding.kind == :unfinished(:out_of_steps) and finding.direction == :rising
  expect 1.0 <= finding.bracket.low.x < 1.2599210499 < finding.bracket.high.x <= 2.0
}

test "a cell that fails on a NaN outranks one that's out of steps, on either side of it" {
  (hole, kinds) = each(
    (-1.5, [Kind.unfinished(:not_a_number), :unfinished(:out_of_steps)]),
    (1.5, [:unfinished(:out_of_steps), :unfinished(:not_a_number)]),
  )
  found = scan_every_way(
    [ScanProblem { target: 2.0, low: -2.0, high: 2.0 }],
    x => if x.is_near(hole, 0.2) { F64.nan() } else { x * x },
    ScanOptions { cells: 4 },
    Options { max_steps: 2 },
  )[0]

  expect found.status == :not_a_number and found.steps == 9
  expect found.findings.map(finding => finding.kind) == kinds
}

test "a bad row is never evaluated" {
  (asked, spacing, status) = each<(ScanProblem, roots.Spacing, ScanStatus)>(
    (ScanProblem { target: 1.0, low: 0.0, high: F64.infinity() }, :even, :bad_range),
    (ScanProblem { target: 1.0, low: 0.0, high: 2.0 }, :ratios, :bad_range),
    (ScanProblem { target: F64.nan(), low: 0.0, high: 2.0 }, :even, :bad_target),
    (ScanProblem { target: F64.infinity(), low: 2.0, high: 0.0 }, :even, :bad_target),
  )

  found = scan_every_way([asked], x => x, ScanOptions { spacing })[0]
  expect_findings(found, [], status)
  expect found.steps == 0 and found.nearest is none
}

test "a range can be one point, or all the finite floats" {
  point = scan_every_way([ScanProblem { target: 1.0, low: 1.0, high: 1.0 }], x => x)[0]
  expect_findings(point, [(:root, :neither, 1.0)])
  expect point.steps == 1

  widest = ScanProblem { target: 1.0, low: F64.min_value(), high: F64.max_value() }
  found = scan_every_way([widest], x => x, ScanOptions { cells: 7 })[0]
  expect_findings(found, [(:root, :rising, 1.0)])
}

test "a channel has two depths for one energy" {
  asked = ScanProblem { target: 1.5, low: 0.01, high: 20.0 }
  settings = ScanOptions { cells: 400, spacing: :ratios }
  found = scan_every_way([asked], x => x + 4.0 / (19.62 * x * x), settings)[0]
  expect_findings(found, [(:root, :falling, 0.4381831686), (:root, :rising, 1.3952775553)])
}

// Each finding has the slope that's listed, or none, and they take `cost` more steps between them.
fn expect_slopes(
  asked: ScanProblem,
  curve: pure fn(F64) -> F64,
  settings: ScanOptions,
  options: Options,
  slopes: [F64?],
  cost: Int,
) {
  found = scan_every_way([asked], curve, settings, options)[0]
  bare = scan_every_way([asked], curve, settings, Options { ..options, slope_reach: Reach {} })[0]
  expect found.status == bare.status and found.roots() == bare.roots()
  expect found.steps == bare.steps + cost and found.findings.size == slopes.size
  for i, finding in found.findings {
    expect bare.findings[i].slope is none
    match slopes[i] {
      some(expected) => expect is_about(finding.slope, expected, :six_places)
      none => expect finding.slope is none
    }
  }
}

test "a slab's eigenvalues have slopes, and its breaks have none" {
  expect_slopes(
    ScanProblem { target: 1.0, low: 0.0, high: 10.0 },
    x => x * x.tan(),
    ScanOptions { residual_limit: 1e-6 },
    Options { slope_reach: Reach { relative: 1e-6 } },
    [3.1850133, none, 4.0094546, none, 6.7479875, none, 9.7392127],
    cost: 8,
  )
}

test "roots at grid points have slopes, whatever max_steps is" {
  expect_slopes(
    ScanProblem { low: -1.0, high: 4.0 },
    x => x * (x - 1.0).powi(2) * (x - 3.0),
    ScanOptions { cells: 5 },
    Options { slope_reach: Reach { absolute: 0.5 }, max_steps: each(Int.max_value(), 1) },
    [-4.25, -0.25, 13.75],
    cost: 6,
  )
}

test "a root at an end of the range has no slope" {
  expect_slopes(
    ScanProblem { low: 0.0, high: 3.0 },
    x => x * (x - 1.0).powi(2) * (x - 3.0),
    ScanOptions { cells: 3 },
    Options { slope_reach: Reach { absolute: 0.5 } },
    [none, -0.25, none],
    cost: 2,
  )
}

test "an unfinished finding has no slope" {
  expect_slopes(
    ScanProblem { target: 2.0, low: 0.0, high: 4.0 },
    x => x * x * x,
    ScanOptions { cells: 4 },
    Options { slope_reach: Reach { absolute: 0.5 }, max_steps: 1 },
    [none],
    cost: 0,
  )
}

test "a NaN one reach from a root costs it its slope, and leaves the row complete" {
  expect_slopes(
    ScanProblem { target: 4.0, low: -4.0, high: 4.0 },
    x => if x == 2.5 { F64.nan() } else { x * x },
    ScanOptions { cells: 8 },
    Options { slope_reach: Reach { absolute: 0.5 } },
    [-4.0, none],
    cost: 4,
  )
}
