// Scans large tables in a built program, on one core and with real threads: many rows, and then the
// most cells that a row can have. Each is scanned without slopes, and with them.
import math { pi }
import roots { Finding, Options, Reach, ScanOptions, ScanOutcome, ScanProblem }

fn main() -> u8 {
  channels = wrong_channels(Reach {}) + wrong_channels(Reach { relative: 1e-6 })
  waves = wrong_waves(Reach {}) + wrong_waves(Reach { absolute: 1e-8 })
  Console.print("{channels} wrong channels, and {waves} wrong waves")
  if channels == 0 and waves == 0 { 0 } else { 1 }
}

// A channel's specific energy, at a flow of q for each unit of its width.
fn energy(q: F64, depth: F64) -> F64 { depth + q * q / (19.62 * depth * depth) }

// Each of 100,000 channels has a known depth above its critical one, and another below.
fn wrong_channels(reach: Reach) -> Int {
  flows = List.filled_by(100_000, row => F64(20 + row / 100) / 100.0)
  depths = List.filled_by(flows.size, row => {
    F64(102 + 2 * (row % 100)) / 100.0 * (flows[row] * flows[row] / 9.81).cbrt()
  })

  problems = List.filled_by(flows.size, row => {
    ScanProblem { target: energy(flows[row], depths[row]), low: 0.01, high: 20.0 }
  })

  settings = ScanOptions { cells: 400, spacing: :ratios }
  count_wrong(problems, (row, x) => energy(flows[row], x), settings, reach, (row, found) => {
    [shallow, deep] = found.findings else return false
    for finding in found.findings {
      x = finding.bracket.best().x
      slope = 1.0 - flows[row] * flows[row] / (9.81 * x * x * x)
      if not has_slope(finding, reach, slope, 1e-6) { return false }
    }

    shallow.kind is :root
      and shallow.direction is :falling
      and deep.direction is :rising
      and deep.root() is some(root)
      and root.is_near(depths[row], 1e-9)
  })
}

// In the last row, every other one of a million cells has a root.
fn wrong_waves(reach: Reach) -> Int {
  rates = [1.0, 100.0, 10_000.0, 500_000.0]
  problems = List.filled(rates.size, ScanProblem { low: 0.0, high: 1.0 })
  settings = ScanOptions { cells: 1_000_000, residual_limit: 1e-6 }
  count_wrong(
    problems,
    (row, x) => (pi * (rates[row] * x - 0.3)).sin_full_range(),
    settings,
    reach,
    (row, found) => {
      places = found.roots()
      for i, root in places {
        if not root.is_near((F64(i) + 0.3) / rates[row], 1e-12) { return false }
        slope = pi * rates[row] * if i % 2 == 0 { 1.0 } else { -1.0 }
        if not has_slope(found.findings[i], reach, slope, 1e-4 * slope.abs()) { return false }
      }

      F64(places.size) == rates[row] and found.findings.size == places.size
    },
  )
}

fn has_slope(finding: Finding, reach: Reach, expected: F64, margin: F64) -> Bool {
  if reach == Reach {} { return finding.slope is none }
  finding.slope is some(slope) and slope.is_near(expected, margin)
}

fn count_wrong(
  problems: [ScanProblem],
  curve: pure fn(Size, F64) -> F64,
  settings: ScanOptions,
  slope_reach: Reach,
  is_right: fn(Size, ScanOutcome) -> Bool,
) -> Int {
  options = Options { slope_reach }
  outcomes = roots.scan(problems, (rows, xs, edit values) => {
    for i, x in xs { values[i] = curve(rows[i], x) }
  }, settings, options)

  in_parallel = roots.scan_in_parallel(problems, (rows, xs, edit values) => {
    for i, x in xs { values[i] = curve(rows[i], x) }
  }, settings, options)

  var wrong = 0
  for row, found in outcomes {
    alone = roots.scan(problems[row..row + 1], (_, xs, edit values) => {
      for i, x in xs { values[i] = curve(row, x) }
    }, settings, options)

    is_same = found == in_parallel[row] and found == alone[0]
    if not (found.status is :complete and is_same and is_right(row, found)) { wrong += 1 }
  }

  wrong
}
