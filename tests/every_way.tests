// Solves or scans some problems in every way that a caller can, which all have to agree.
import roots { Options, Outcome, Problem, ScanOptions, ScanOutcome, ScanProblem }
import ./watching { watch, watch_scan }

// Returns the outcomes. Each has to be the same alone, in this batch and all through a large table,
// on one core or in parallel.
pub fn solve_every_way(
  problems: [Problem],
  curve: pure fn(F64) -> F64,
  options: Options = Options {},
) -> List<Outcome> {
  batch = watch(problems, (_, x) => curve(x), options)
  expect batch == problems.flat_map(asked => watch([asked], (_, x) => curve(x), options))

  // That's enough copies to fill the lanes three times, and enough rows for three parts.
  sources = spread(problems.size, filled: 450, rows: 9000)
  large = sources.map(source => source.map(row => problems[row]) else Problem { guess: F64.nan() })
  outcomes = watch(large, (_, x) => curve(x), options).map(found => found.outcome)
  for at, source in sources { expect outcomes[at] == batch[source else continue].outcome }
  expect outcomes == roots.solve_in_parallel(large, (_, xs, edit values) => {
    for i, x in xs { values[i] = curve(x) }
  }, options)

  batch.map(found => found.outcome)
}

// The same for a scan.
pub fn scan_every_way(
  problems: [ScanProblem],
  curve: pure fn(F64) -> F64,
  settings: ScanOptions = ScanOptions {},
  options: Options = Options {},
) -> List<ScanOutcome> {
  batch = watch_scan(problems, (_, x) => curve(x), settings, options)
  expect batch
    == problems.flat_map(asked => watch_scan([asked], (_, x) => curve(x), settings, options))

  // That's enough grid points for three parts.
  sources = spread(problems.size, filled: 21, rows: 100_000 / (settings.cells + 1))
  refused = ScanProblem { low: 1.0, high: 0.0 }
  large = sources.map(source => source.map(row => problems[row]) else refused)
  outcomes = watch_scan(large, (_, x) => curve(x), settings, options).map(found => found.outcome)
  for at, source in sources { expect outcomes[at] == batch[source else continue].outcome }
  expect outcomes == roots.scan_in_parallel(large, (_, xs, edit values) => {
    for i, x in xs { values[i] = curve(x) }
  }, settings, options)

  batch.map(found => found.outcome)
}

// Says which of `count` problems each row of a large table has. They're repeated until at least
// `filled` rows have one, and spread over at least `rows`. The rows in between get a problem that's
// refused, which makes such a table cheap.
fn spread(count: Size, filled: Size, rows: Size) -> List<Size?> {
  copies = max(count, filled)
  gap = rows.ceil_div(copies)
  List.filled_by(copies * gap, at => if at % gap == 0 { Size(at / gap % count) } else { none })
}
