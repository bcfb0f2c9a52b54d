import random
import roots { Options, Problem }
import /bench/tables { Table }
import ./cases { Case, any_case, any_cases, any_options, any_slope_options, solve_watched }
import ./plain { solve_plainly }
import ./watching { Watched, watch }

fn expect_plain(found: Watched, problem: Problem, curve: fn(F64) -> F64, options: Options) {
  expected = solve_plainly(problem, curve, options)
  expect found.probes.map(x => x.bits()) == expected.probes.map(x => x.bits())
  expect found.outcome.status == expected.status and found.outcome.bracket == expected.bracket
  expect found.outcome.steps == expected.probes.size and found.outcome.slope == expected.slope
}

fn compare_cases(batch: [Case], options: Options) {
  for row, found in solve_watched(batch, options) {
    expect_plain(found, batch[row].problem, x => batch[row].at(x), options)
  }
}

test "every lane does exactly what the plain version does" (seed: Int) {
  var rng = random.new(seed)
  batch = any_cases(edit rng)
  compare_cases(batch, any_options(edit rng))
}

test "so does every slope" (seed: Int) {
  var rng = random.new(seed)
  batch = any_cases(edit rng)
  compare_cases(batch, any_slope_options(edit rng))
}

test "so does a batch that fills the lanes many times over" {
  var rng = random.new(each(0..8))
  batch = List.filled_by(4000, _ => any_case(edit rng))
  compare_cases(batch, any_options(edit rng))
}

test "so does a row whose detour has to go behind its guess" {
  // The range ends at the next float, where the function is NaN.
  problem = Problem {
    guess: -2.5155452537783347,
    low: -3.5864114578315403,
    high: -2.5155452537783343,
  }

  compare_cases([Case { problem, shape: :noise, center: 0.0, gain: 1.0 }], Options {})
}

fn compare_table<Row>(sheet: Table<Row>, curve: fn(Row, F64) -> F64) {
  for row, found in watch(sheet.problems, (row, x) => curve(sheet.rows[row], x), Options {}) {
    expect_plain(found, sheet.problems[row], x => curve(sheet.rows[row], x), Options {})
  }
}

test "so do the benchmark's tables" {
  compare_table(tables.cubics(5000), (cubic, x) => cubic.at(x))
  compare_table(tables.orbits(5000), (orbit, x) => orbit.at(x))
  compare_table(tables.pipes(5000), (pipe, x) => pipe.at(x))
  compare_table(tables.channels(5000), (channel, x) => channel.at(x))
}

test "solving in parallel gives the same outcomes, in one part or several" {
  var rng = random.new(1)
  batch = List.filled_by(each(0, 50, 4097, 9000), _ => any_case(edit rng))
  options = Options { max_steps: each(12, 400) }
  outcomes = roots.solve_in_parallel(batch.map(case => case.problem), (rows, xs, edit values) => {
    for i, x in xs { values[i] = batch[rows[i]].at(x) }
  }, options)

  expect outcomes == solve_watched(batch, options).map(found => found.outcome)
}

test "solving in parallel gives each row its own slope" {
  var rng = random.new(each(0..4))
  batch = List.filled_by(9000, _ => any_case(edit rng))
  options = any_slope_options(edit rng)
  outcomes = roots.solve_in_parallel(batch.map(case => case.problem), (rows, xs, edit values) => {
    for i, x in xs { values[i] = batch[rows[i]].at(x) }
  }, options)

  expect outcomes == solve_watched(batch, options).map(found => found.outcome)
}

data Stray { row: Size, x: F64 }

// The proof of a parallel solve's outcomes leaves out a function that's able to fail.
test "solving in parallel stays in range and agrees, with a function that could fail" {
  var rng = random.new(each(0..4))
  batch = List.filled_by(each(4096, 8192, 8193), _ => any_case(edit rng))
  options = any_options(edit rng)
  outcomes = roots.solve_in_parallel(batch.map(case => case.problem), (rows, xs, edit values) => {
    for i, x in xs {
      case = batch[rows[i]]
      if not case.allows(x) { fail Stray { row: rows[i], x } }
      values[i] = case.at(x)
    }
  }, options)

  expect outcomes == solve_watched(batch, options).map(found => found.outcome)
}
