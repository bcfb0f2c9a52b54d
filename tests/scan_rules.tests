// Checks a scan against the rules in NOTES.md and against the plain version, on hostile tables.
import random { Rng }
import roots { Finding, Kind, Options, Reach, ScanOptions, ScanProblem, ScanStatus, Spacing }
import ./cases { Case, any_case, any_options, any_slope_options, most_steps }
import ./plain { is_tight }
import ./plain_scan { PlainFinding, scan_plainly }
import ./watching { WatchedScan, watch_scan }

fn Case.scan_problem(self) -> ScanProblem {
  ScanProblem { target: @problem.target, low: @problem.low, high: @problem.high }
}

data Table { cases: List<Case>, settings: ScanOptions, options: Options }

fn any_table(edit rng: Rng) -> Table {
  settings = ScanOptions {
    cells: 1 + rng.below([4, 40, 600][rng.below(3)]),
    spacing: if rng.chance(0.3) { :ratios } else { :even },
    residual_limit: [0.0, 1e-6, 1.0, F64.infinity()][rng.below(4)],
  }

  options = any_options(edit rng)
  size = 1 + rng.below(3000 / (settings.cells + 20))
  Table { cases: List.filled_by(size, _ => any_row(edit rng, settings)), settings, options }
}

// Most rows can be scanned, and one in three has a pinhole at a point that's going to be tried.
fn any_row(edit rng: Rng, settings: ScanOptions) -> Case {
  var case = any_case(edit rng)
  if rng.chance(0.9) {
    if not case.problem.low.is_finite() { case.problem.low = [-8.0, F64.min_value()][rng.below(2)] }
    if not case.problem.high.is_finite() {
      case.problem.high = [8.0, F64.max_value()][rng.below(2)]
    }

    if settings.spacing is :ratios and case.problem.low <= 0.0 {
      case.problem.low = [0.01, 5e-324][rng.below(2)]
    }
  }

  if rng.below(3) == 0 {
    case.pinhole =
      rng.choice(scan_plainly(case.scan_problem(), x => case.at(x), settings, Options {}).probes)
  }

  case
}

fn Table.scan(self) -> List<WatchedScan> {
  problems = @cases.map(case => case.scan_problem())
  watch_scan(problems, (row, x) => @cases[row].at(x), @settings, @options)
}

fn for_each_scanned(seed: Int, check: fn(Case, WatchedScan, Table)) {
  var rng = random.new(seed)
  sheet = any_table(edit rng)
  for row, found in sheet.scan() { check(sheet.cases[row], found, sheet) }
}

fn expect_plain_scan(case: Case, found: WatchedScan, sheet: Table) {
  expected = scan_plainly(case.scan_problem(), x => case.at(x), sheet.settings, sheet.options)
  expect found.probes.map(x => x.ordered_bits())
    == expected.probes.map(x => x.ordered_bits()).sorted()
  expect found.outcome.status == expected.status and found.outcome.nearest == expected.nearest
  expect expected.findings == found.outcome.findings.map(finding => {
    PlainFinding {
      kind: finding.kind,
      direction: finding.direction,
      bracket: finding.bracket,
      slope: finding.slope,
    }
  })
}

test "every row does exactly what the plain version does" (seed: Int) {
  for_each_scanned(seed, expect_plain_scan)
}

test "so does every slope" (seed: Int) {
  var rng = random.new(seed)
  sheet = Table { ..any_table(edit rng), options: any_slope_options(edit rng) }
  for row, found in sheet.scan() { expect_plain_scan(sheet.cases[row], found, sheet) }
}

test "slopes change nothing else, and cost at most two steps in range for each root" (seed: Int) {
  var rng = random.new(seed)
  sheet = Table { ..any_table(edit rng), options: any_slope_options(edit rng) }
  without = Table { ..sheet, options: Options { ..sheet.options, slope_reach: Reach {} } }.scan()
  for row, found in sheet.scan() {
    (outcome, bare) = (found.outcome, without[row].outcome)
    expect outcome.status == bare.status and outcome.nearest == bare.nearest
    expect outcome.findings.map(one => (one.kind, one.direction, one.bracket))
      == bare.findings.map(one => (one.kind, one.direction, one.bracket))
    expect found.probes.all(x => sheet.cases[row].allows(x)) and outcome.steps == found.probes.size
    expect bare.steps <= outcome.steps <= bare.steps + 2 * bare.roots().size
    for finding in outcome.findings {
      if finding.slope is some(slope) { expect finding.kind is :root and slope.is_finite() }
    }
  }
}

test "each evaluation is in the range and is counted, and a cell takes few" (seed: Int) {
  for_each_scanned(seed, (case, found, sheet) => {
    expect found.probes.all(x => case.allows(x)) and found.outcome.steps == found.probes.size
    in_cells = found.outcome.findings.size * min(sheet.options.max_steps, most_steps)
    expect found.outcome.steps <= 2 * (sheet.settings.cells + 1) + in_cells
  })
}

test "findings are in order and real, and no root is over the limit" (seed: Int) {
  for_each_scanned(seed, (case, found, sheet) => {
    findings = found.outcome.findings
    for i in 1..findings.size {
      expect findings[i - 1].bracket.high.x <= findings[i].bracket.low.x
    }

    for finding in findings { expect_real(finding, case, sheet.options) }
    expect found.outcome.roots().size == findings.count(finding => finding.kind is :root)
    for root in found.outcome.roots() {
      expect (case.at(root) - case.problem.target).abs() <= sheet.settings.residual_limit
    }
  })
}

fn expect_real(finding: Finding, case: Case, options: Options) {
  (low, high, target) = (finding.bracket.low, finding.bracket.high, case.problem.target)
  for end in [low, high] { expect end.residual == case.at(end.x) - target }
  if low == high {
    expect finding.kind is :root and case.at(low.x) == target
    return
  }

  expect low.x < high.x and is_tight(low.x, high.x, options) == (finding.kind is :root | :break)
  match finding.direction {
    :rising => expect case.at(low.x) < target < case.at(high.x)
    :falling => expect case.at(low.x) > target > case.at(high.x)
    :neither => panic("a crossing has a direction")
  }
}

test "a complete row whose ends differ in sign has a finding" (seed: Int) {
  for_each_scanned(seed, (case, found, _) => {
    // A range from -0 to 0 is one grid point.
    (low, high, target) = (case.problem.low, case.problem.high, case.problem.target)
    (a, b) = (case.at(low), case.at(if high == low { low } else { high }))
    if found.outcome.status is :complete and (a <= target <= b or b <= target <= a) {
      expect not found.outcome.findings.is_empty()
    }
  })
}

test "one NaN doesn't fail a row, unless it has tried the floats on both sides" (seed: Int) {
  for_each_scanned(seed, (case, found, _) => {
    if found.outcome.status is not :not_a_number { return }
    nans = found.probes.filter(x => case.at(x).is_nan())
    expect not nans.is_empty()
    [x] = nans else return
    expect [case.problem.low, case.problem.high].all(end => found.probes.has(x.nextafter(end)))
  })
}

test "a row does the same alone, and at any place in any batch" (seed: Int) {
  var rng = random.new(seed)
  sheet = any_table(edit rng)
  together = sheet.scan()
  for row, case in sheet.cases {
    expect Table { ..sheet, cases: [case] }.scan()[0] == together[row]
  }

  expect Table { ..sheet, cases: sheet.cases.reversed() }.scan() == together.reversed()
}

test "it does the same in parallel, in a table of several parts" {
  var rng = random.new(each(0..4))
  settings = ScanOptions { cells: 50, spacing: each(Spacing.all), residual_limit: 1e-6 }
  cases = List.filled_by(1700, _ => any_row(edit rng, settings))
  options = each(any_options(edit rng), any_slope_options(edit rng))
  outcomes = roots.scan_in_parallel(
    cases.map(case => case.scan_problem()),
    (rows, xs, edit values) => {
      for i, x in xs { values[i] = cases[rows[i]].at(x) }
    },
    settings,
    options,
  )

  expect outcomes == Table { cases, settings, options }.scan().map(found => found.outcome)
}

test "the generated tables reach every status and kind of finding" {
  var statuses = Set<ScanStatus>(), kinds = Set<Kind>()
  for seed in 0..40 {
    for_each_scanned(seed, (_, found, _) => {
      statuses.add(found.outcome.status)
      kinds.extend(found.outcome.findings.map(finding => finding.kind))
    })
  }

  expect statuses == Set.of(ScanStatus.all)
  expect kinds
    == Set.of([Kind.root, :break, :unfinished(:not_a_number), :unfinished(:out_of_steps)])
}
