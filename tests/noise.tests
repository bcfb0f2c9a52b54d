// Formulas that are smooth, but 0/0 at one point inside the range. Beside that point they give only
// rounding noise, which mustn't become an answer.
import roots { Options, Outcome, Problem, ScanOptions, ScanOutcome, ScanProblem }

fn annuity(x: F64, periods: Int) -> F64 { (1.0 - (1.0 + x).pow(F64(-periods))) / x }

// Returns the outcomes, which have to be the same alone, in a batch and in parallel.
fn solve_every_way(
  problems: [Problem],
  curve: pure fn(F64) -> F64,
  options: Options = Options {},
) -> List<Outcome> {
  batch = roots.solve(problems, (_, xs, edit values) => values.copy_from(xs.map(curve)), options)
  expect batch == problems.flat_map(asked => {
    roots.solve([asked], (_, xs, edit values) => values.copy_from(xs.map(curve)), options)
  })

  // The rows in front are refused, which makes a table of several parts cheap.
  padded = List.filled(4096, Problem { guess: F64.nan() }) + problems
  expect batch
    == roots.solve_in_parallel(
      padded,
      (_, xs, edit values) => values.copy_from(xs.map(curve)),
      options,
    )[4096..]

  batch
}

fn scan_every_way(
  problems: [ScanProblem],
  curve: pure fn(F64) -> F64,
  settings: ScanOptions = ScanOptions {},
  options: Options = Options {},
) -> List<ScanOutcome> {
  batch =
    roots.scan(problems, (_, xs, edit values) => values.copy_from(xs.map(curve)), settings, options)
  expect batch == problems.flat_map(asked => {
    roots.scan([asked], (_, xs, edit values) => values.copy_from(xs.map(curve)), settings, options)
  })

  refused = List.filled(50_000 / settings.cells, ScanProblem { low: 1.0, high: 0.0 })
  expect batch
    == roots.scan_in_parallel(
      refused + problems,
      (_, xs, edit values) => values.copy_from(xs.map(curve)),
      settings,
      options,
    )[refused.size..]

  batch
}

fn is_about(found: F64?, expected: F64) -> Bool {
  found is some(x) and x.is_near(expected, 1e-6 * expected.abs())
}

fn gives_only(found: ScanOutcome, expected: F64) -> Bool {
  found.status is :complete
    and found.findings.size == 1
    and is_about(found.findings[0].root(), expected)
}

// Each whole number from `first` to `last` but 0, divided by `per_unit`.
fn fractions(first: Int, last: Int, per_unit: F64) -> List<F64> {
  List.filled_by(last - first + 1, at => F64(first + at) / per_unit).filter(x => x != 0.0)
}

test "an ordinary loan doesn't get a rate of nothing" {
  (periods, target, guess, end, rate) = each(
    (10, 9.0, 0.4, 0.5, 0.0196299798),
    (360, 166.79, 0.1, 0.5, 0.0050000752),
    (360, 166.79, 0.1, F64.infinity(), 0.0050000752),
  )

  asked = Problem { target, guess, low: -end, high: end }
  expect is_about(solve_every_way([asked], x => annuity(x, periods))[0].root(), rate)
}

test "every annuity and mortgage gives its rate, from every guess" {
  periods = each(5, 10, 20, 30, 360)
  rates = if periods == 360 { fractions(1, 200, 1e4) } else { fractions(-100, 200, 1e3) }
  problems = ([0.0] + fractions(1, 50, 100.0)).flat_map(guess => {
    rates.map(rate => Problem { target: annuity(rate, periods), guess, low: -0.5, high: 0.5 })
  })

  for row, found in solve_every_way(problems, x => annuity(x, periods)) {
    expect is_about(found.root(), rates[row % rates.size])
  }
}

test "a scan of every annuity gives its rate, with any number of cells" {
  rates = fractions(-100, 200, 1e3)
  problems = rates.map(rate => ScanProblem { target: annuity(rate, 10), low: -0.5, high: 0.5 })
  settings = ScanOptions { cells: each(1..=100) }
  for row, found in scan_every_way(problems, x => annuity(x, 10), settings) {
    expect gives_only(found, rates[row])
  }
}
