// Times the solver on each table, from the call until every row's status and root has been read.
// The answers go to standard output, so that two builds can be compared, and the times to the log.
import roots { Outcome, Problem, ScanOptions, ScanOutcome, ScanProblem }
import ./tables { Table }

fn main() -> u8 {
  numbers = Env.args().map(arg => arg.to_int() else 0)
  (size, repeats) = (numbers.get(0) else 100_000, numbers.get(1) else 100)
  if numbers.size > 2 or numbers.any(n => not (1 <= n <= 1_000_000_000)) {
    Log.line("usage: bench [ROWS [REPEATS]]")
    return 2
  }

  time("cubic", tables.cubics(size), repeats, (cubic, x) => cubic.at(x))
  time("kepler", tables.orbits(size), repeats, (orbit, x) => orbit.at(x))
  time("colebrook", tables.pipes(size), repeats, (pipe, x) => pipe.at(x))
  time("manning", tables.channels(size), repeats, (channel, x) => channel.at(x))

  // This one is unusual: no row has a root, so each is searched to both ends of the floats.
  var hopeless = tables.cubics(size.ceil_div(10))
  hopeless.problems = hopeless.problems.map(asked => Problem { target: -1.0, guess: asked.guess })
  time("no roots", hopeless, repeats, (cubic, x) => cubic.c * x * x)

  // A scanned row takes at least ten times as many steps.
  time_scan("scan", size.ceil_div(10), repeats, ScanOptions {})
  time_scan("scan by ratios", size.ceil_div(10), repeats, ScanOptions { spacing: :ratios })
  0
}

fn time<Row>(name: Str, sheet: Table<Row>, repeats: Int, curve: pure fn(Row, F64) -> F64) {
  (tally, nanos) = best_time(sheet.rows.size, repeats, () => {
    Tally.of(roots.solve(sheet.problems, (rows, xs, edit values) => {
      for i, x in xs { values[i] = curve(sheet.rows[rows[i]], x) }
    }))
  })

  (_, parallel_nanos) = best_time(sheet.rows.size, repeats, () => {
    Tally.of(roots.solve_in_parallel(sheet.problems, (rows, xs, edit values) => {
      for i, x in xs { values[i] = curve(sheet.rows[rows[i]], x) }
    }))
  })

  report(name, tally, nanos, parallel_nanos)
}

// Finds both depths at which each channel has a specific energy of 3 m.
fn time_scan(name: Str, size: Size, repeats: Int, settings: ScanOptions) {
  flows = List.filled_by(size, row => 1.0 + 5.0 * F64(row) / F64(size))
  problems = List.filled(size, ScanProblem { target: 3.0, low: 0.01, high: 20.0 })
  (tally, nanos) = best_time(size, repeats, () => {
    Tally.of_scan(
      roots.scan(problems, (rows, xs, edit values) => {
        for i, x in xs { values[i] = energy(flows[rows[i]], x) }
      }, settings)
    )
  })

  (_, parallel_nanos) = best_time(size, repeats, () => {
    Tally.of_scan(
      roots.scan_in_parallel(problems, (rows, xs, edit values) => {
        for i, x in xs { values[i] = energy(flows[rows[i]], x) }
      }, settings)
    )
  })

  report(name, tally, nanos, parallel_nanos)
}

fn energy(flow: F64, depth: F64) -> F64 { depth + flow * flow / (19.62 * depth * depth) }

fn report(name: Str, tally: Tally, nanos: F64, parallel_nanos: F64) {
  Console.print("{name}: {tally}")
  Log.line("{name}: {nanos.to_fixed(1)} ns a row, or {parallel_nanos.to_fixed(1)} in parallel")
}

// Returns the answers, and the nanoseconds for each row.
fn best_time(size: Size, repeats: Int, solve: fn() -> Tally) -> (Tally, F64) {
  // The clock is too coarse for one call on a tiny table.
  calls = max(1, 10_000 / size)
  var best = 1h, tally = Tally {}
  for _ in 0..repeats {
    start = Clock.monotonic()
    for _ in 0..calls { tally = solve() }
    best = min(best, Clock.monotonic() - start)
  }

  (tally, best.float_seconds() * 1e9 / F64(calls * size))
}

data Tally { failures: Int = 0, steps: Int = 0, sum_of_roots: F64 = 0.0 }

fn Tally.of(outcomes: [Outcome]) -> Tally {
  var tally = Tally {}
  for outcome in outcomes {
    if not outcome.status.is_success { tally.failures += 1 }
    if outcome.root() is some(root) { tally.sum_of_roots += root }
    tally.steps += outcome.steps
  }

  tally
}

fn Tally.of_scan(outcomes: [ScanOutcome]) -> Tally {
  var tally = Tally {}
  for outcome in outcomes {
    if outcome.status is not :complete { tally.failures += 1 }
    for root in outcome.roots() { tally.sum_of_roots += root }
    tally.steps += outcome.steps
  }

  tally
}
