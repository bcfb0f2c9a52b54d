// Times the solver on three equations, each in a table with as many rows as the argument says. It
// exits with 1 if any row isn't solved.
import random
import roots { Problem }

const repeats = 9

fn main() -> u8 {
  size = match Env.args() {
    [] => some(10_000)
    [rows] => rows.to_int()
    else => none
  }

  if size is some(rows) and rows >= 1 {
    return if time_all(rows) { 0 } else { 1 }
  }

  Log.line("usage: bench [ROWS]")
  2
}

fn time_all(size: Size) -> Bool {
  var rng = random.new(1)
  parameters = List.filled_by(size, _ => 0.05 + 0.9 * rng.float())
  problems =
    List.filled_by(size, _ => Problem { target: 0.1 + 3.0 * rng.float(), guess: 1.0, low: 0.0 })

  // The cubic costs almost nothing to evaluate, so its time is the solver's own.
  results = [
    time("cubic", problems, (row, x) => x * (x * x + parameters[row])),
    time("kepler", problems, (row, x) => x - parameters[row] * x.sin()),
    time("far root", problems, (row, x) => 1e-3 * parameters[row] * x.sqrt()),
  ]

  results.all(is_solved => is_solved)
}

// Prints the best of several runs, and returns whether every row was solved.
fn time(name: Str, problems: [Problem], curve: fn(Size, F64) -> F64) -> Bool {
  var best = 1h, steps = 0, solved = 0
  for _ in 0..repeats {
    start = Clock.monotonic()
    outcomes = roots.solve(problems, (rows, xs, edit values) => {
      for i, x in xs { values[i] = curve(rows[i], x) }
    })

    best = min(best, Clock.monotonic() - start)
    steps = outcomes.sum(outcome => outcome.steps)
    solved = outcomes.count(outcome => outcome.status.is_success)
  }

  (nanos, size) = (best.float_seconds() * 1e9, F64(problems.size))
  per_row = "{(F64(steps) / size).to_fixed(1)} steps and {(nanos / size).to_fixed(0)} ns a row"
  Console.print("{name}: {solved} of {problems.size} solved in {best}, {per_row}")
  solved == problems.size
}
