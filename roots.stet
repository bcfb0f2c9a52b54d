// Solves one equation for many parameter sets at once.
//
//     problems = loads.map(load => roots.Problem { target: load, guess: 1.0, low: 0.0 })
//     outcomes = roots.solve(problems, (rows, xs, edit values) => {
//       for i, x in xs { values[i] = stiffness[rows[i]] * x + x * x * x }
//     })
pub module

import ./bracket
import ./closing { Closing }
import ./lanes
import ./outcome
import ./problem
import ./striding { Striding }
import ./widening { Widening }

pub type Problem = problem.Problem
pub type Options = problem.Options
pub type StepLimit = problem.StepLimit
pub type Tolerance = bracket.Tolerance
pub type Margin = bracket.Margin
pub type Outcome = outcome.Outcome
pub type Status = outcome.Status
pub type Bracket = bracket.Bracket
pub type Point = bracket.Point

// Returns an outcome for each problem, in order.
//
// `function` is given a block as `(rows, xs, edit values)`, three slices of one size. It has to set
// each `values[i]` to the function at `xs[i]`, with the parameters of `problems[rows[i]]`. The rows
// come in no particular order. If it fails, so does `solve`, with the same failure.
pub fn solve<E>(
  problems: [Problem],
  function: fn([Size], [F64], edit [F64]) fails E,
  options: Options = Options {},
) -> List<Outcome> fails E {
  var striding = Striding.new(), widening = Widening.new(), closing = Closing.new()
  var outcomes = List<Outcome>(), next_row = 0
  outcomes.reserve_exact(problems.size)
  loop {
    // The outcomes grow just ahead of the lanes, so each is still in the cache when it's replaced.
    while next_row < problems.size and not striding.is_full() {
      end = min(next_row + lanes.capacity, problems.size)
      outcomes.grow_to(end, Outcome.unbracketed(:out_of_steps, 0))
      next_row = striding.admit(problems[..end], next_row, edit outcomes)
    }

    if striding.is_empty() { break }
    striding.step(function, options, edit widening, edit closing, edit outcomes)
  }

  widening.finish(function, options, edit closing, edit outcomes)
  closing.finish(function, options, edit outcomes)
  outcomes
}
