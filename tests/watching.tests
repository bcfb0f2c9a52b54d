// Solves and scans while keeping every point that the function is asked for.
import roots { Options, Outcome, Problem, ScanOptions, ScanOutcome, ScanProblem }

// A problem's outcome, and every x that its function was evaluated at, in that order.
pub data Watched { outcome: Outcome, probes: List<F64> }

// The same for a scanned row, but from low x to high, since its cells take turns.
pub data WatchedScan { outcome: ScanOutcome, probes: List<F64> }

// Solves curve(row, x) = target, and checks the blocks and the counts of steps on the way.
pub fn watch(
  problems: [Problem],
  curve: fn(Size, F64) -> F64,
  options: Options = Options {},
) -> List<Watched> {
  var probes = List.filled(problems.size, List<F64>())
  outcomes = roots.solve(problems, (rows, xs, edit values) => {
    evaluate(curve, rows, xs, edit values, edit probes)
  }, options)

  expect outcomes.map(found => found.steps) == probes.map(xs => Int(xs.size))
  List.filled_by(problems.size, row => Watched { outcome: outcomes[row], probes: probes[row] })
}

// Scans for it, with the same checks.
pub fn watch_scan(
  problems: [ScanProblem],
  curve: fn(Size, F64) -> F64,
  settings: ScanOptions = ScanOptions {},
  options: Options = Options {},
) -> List<WatchedScan> {
  var probes = List.filled(problems.size, List<F64>())
  outcomes = roots.scan(problems, (rows, xs, edit values) => {
    evaluate(curve, rows, xs, edit values, edit probes)
  }, settings, options)

  expect outcomes.map(found => found.steps) == probes.map(xs => Int(xs.size))
  List.filled_by(problems.size, row => WatchedScan {
    outcome: outcomes[row],
    probes: probes[row].sorted_by(x => x.ordered_bits()),
  })
}

// How many NaNs the function gives while this problem is solved. A test that's about meeting one
// asks, since a change to the strides or the halvings could take its search past them all.
pub fn nans_met(asked: Problem, curve: fn(F64) -> F64, options: Options = Options {}) -> Int {
  watch([asked], (_, x) => curve(x), options)[0].probes.count(x => curve(x).is_nan())
}

// The same, while this row is scanned.
pub fn nans_met_in_scan(asked: ScanProblem, curve: fn(F64) -> F64, settings: ScanOptions) -> Int {
  watch_scan([asked], (_, x) => curve(x), settings)[0].probes.count(x => curve(x).is_nan())
}

fn evaluate(
  curve: fn(Size, F64) -> F64,
  rows: [Size],
  xs: [F64],
  edit values: [F64],
  edit probes: [List<F64>],
) {
  expect 1 <= rows.size <= 256 and xs.size == rows.size and values.size == rows.size
  for i, row in rows {
    probes[row].push(xs[i])
    values[i] = curve(row, xs[i])
  }
}
