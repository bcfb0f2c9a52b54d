// Solves one equation for many parameter sets at once.
//
//     problems = loads.map(load => roots.Problem { target: load, guess: 1.0, low: 0.0 })
//     outcomes = roots.solve(problems, (rows, xs, edit values) => {
//       for i, x in xs { values[i] = stiffness[rows[i]] * x + x * x * x }
//     })
pub module

import ./bracket
import ./alone { go_as_alone, is_as_alone_with_slope, start_as_alone }
import ./blocks { are_in_range, are_in_scan, call_for_rows, call_for_lanes, is_pointwise }
import ./findings
import ./floats
import ./lanes
import ./model { is_earned }
import ./outcome { placeholder }
import ./problem
import ./scan_claims { is_scanned, is_truly_scanned }
import ./scanning { rows_per_part, scan_part }
import ./sites
import ./slopes { add_row_slopes }
import ./span
import ./stages { Stages }

pub type Problem = problem.Problem
pub type Options = problem.Options
pub type StepLimit = problem.StepLimit
pub type Tolerance = bracket.Tolerance
pub type Margin = floats.Margin
pub type Reach = span.Reach
pub type Outcome = outcome.Outcome
pub type Status = outcome.Status
pub type Bracket = bracket.Bracket
pub type Point = bracket.Point

pub type ScanProblem = problem.ScanProblem
pub type ScanOptions = problem.ScanOptions
pub type CellCount = problem.CellCount
pub type Spacing = problem.Spacing
pub type ResidualLimit = problem.ResidualLimit
pub type ScanOutcome = findings.ScanOutcome
pub type ScanStatus = findings.ScanStatus
pub type Finding = findings.Finding
pub type Kind = findings.Kind
pub type Direction = sites.Direction

// Returns an outcome for each problem, in order.
//
// `function` is given a block as `(rows, xs, edit values)`, three slices of one size. It has to set
// each `values[i]` to the function at `xs[i]`, with the parameters of `problems[rows[i]]`. The rows
// come in no particular order. If it fails, so does `solve`, with the same failure.
pub fn solve<E>(
  problems: [Problem],
  function: fn([Size], [F64], edit [F64]) fails E,
  options: Options = Options {},
) -> List<Outcome> fails E {
  claim terminates

  // The function is never evaluated outside a row's range.
  claim before call_for_lanes(_, rows, xs, _) { are_in_range(rows, xs, problems) }
  claim before call_for_rows(_, rows, xs, _) { are_in_range(rows, xs, problems) }

  // A success is an exact zero, or a narrow bracket whose ends differ in sign.
  claim if succeeds {
    result.size == problems.size and every row, found in result {
      is_earned(found.status, found.bracket, problems[row], options)
    }
  }

  // Each row gets the outcome that it would get alone.
  claim if succeeds and is_pointwise(function) {
    every row in 0..problems.size {
      is_as_alone_with_slope(result[row], problems[row], row, function, options)
    }
  }

  var stages = Stages.new(problems, 0, options), outcomes = List<Outcome>()
  outcomes.reserve_exact(problems.size)
  proof start_as_alone(stages.ledger.book.runs, function)

  // The outcomes grow just ahead of the lanes, so each is still in the cache when it's replaced.
  while outcomes.size < problems.size {
    invariant stages.is_in_order(options, outcomes), stages.is_solving(problems, 0)
    invariant stages.next_row == outcomes.size
    invariant if is_pointwise(function) { go_as_alone(stages.ledger.book.runs, function) }

    outcomes.grow_by(min(lanes.capacity, problems.size - outcomes.size), placeholder)
    stages.feed(problems[..outcomes.size], function, options, edit outcomes)
  }

  stages.finish(function, options, edit outcomes)
  add_row_slopes(problems, 0, function, options, edit outcomes)
  outcomes
}

// Returns what `solve` would, and shares a large table among all cores. The function has to be
// pure, so it can read what it captures but not change it. If it fails on several blocks, any of
// those failures may be the one that's passed on.
pub fn solve_in_parallel<E>(
  problems: [Problem],
  function: pure fn([Size], [F64], edit [F64]) fails E,
  options: Options = Options {},
) -> List<Outcome> fails E {
  // A claim can't follow calls across cores, so the one on the range is made of each part, below.
  // Those on the outcomes are in proved.stet.
  claim never uses call_for_lanes except [solve, solve_part]
  claim never uses call_for_rows except [solve, solve_part]

  if problems.size <= part_size { return solve(problems, function, options) }
  var outcomes = List.filled(problems.size, placeholder)
  outcomes.parallel_chunks(part_size, (first, edit part) => {
    claim before call_for_lanes(_, rows, xs, _) { are_in_range(rows, xs, problems) }
    claim before call_for_rows(_, rows, xs, _) { are_in_range(rows, xs, problems) }

    solve_part(problems, first, function, options, edit part)
  })

  outcomes
}

// Solves a row for each outcome, from `first` on.
fn solve_part<E>(
  problems: [Problem],
  first: Size,
  function: fn([Size], [F64], edit [F64]) fails E,
  options: Options,
  edit outcomes: [Outcome],
) fails E {
  require first + outcomes.size <= problems.size
  claim before call_for_lanes(_, rows, xs, _) { are_in_range(rows, xs, problems) }
  claim before call_for_rows(_, rows, xs, _) { are_in_range(rows, xs, problems) }
  claim if succeeds {
    every at, found in outcomes {
      is_earned(found.status, found.bracket, problems[first + at], options)
    }
  }

  claim if succeeds and is_pointwise(function) {
    every at, found in outcomes {
      is_as_alone_with_slope(found, problems[first + at], first + at, function, options)
    }
  }

  var stages = Stages.new(problems, first, options)
  stages.feed(problems[..first + outcomes.size], function, options, edit outcomes)
  stages.finish(function, options, edit outcomes)
  add_row_slopes(problems, first, function, options, edit outcomes)
}

// How many rows a core takes at a time. Each part ends with its lanes half empty, so smaller ones
// waste more time, and larger ones are shared less evenly.
const part_size = 4096

// Looks for every root in each problem's range, and returns an outcome for each, in order.
//
// `function` is as for `solve`, except that a block can have the same row many times. The tolerance
// and `max_steps` apply to closing in on each cell, and not to the grid or the slopes.
pub fn scan<E>(
  problems: [ScanProblem],
  function: fn([Size], [F64], edit [F64]) fails E,
  settings: ScanOptions = ScanOptions {},
  options: Options = Options {},
) -> List<ScanOutcome> fails E {
  claim terminates

  // The function is never evaluated outside a row's range.
  claim before call_for_rows(_, rows, xs, _) { are_in_scan(rows, xs, problems) }

  // Each grid point at the target, and each cell that crosses it, gives its row one earned finding.
  claim if succeeds {
    result.size == problems.size
      and every row, found in result { is_scanned(found, problems[row], settings, options) }
  }

  // That grid has the function's own values, for that row.
  claim if succeeds and is_pointwise(function) {
    every row, found in result {
      is_truly_scanned(found, problems[row], row, function, settings, options)
    }
  }

  var outcomes = List.filled(problems.size, unscanned), first: Size = 0
  while first < problems.size {
    invariant if is_pointwise(function) {
      every row in 0..first {
        is_truly_scanned(outcomes[row], problems[row], row, function, settings, options)
      }
    }

    decreases problems.size - first

    end = min(first + rows_per_part(settings), problems.size)
    scan_part(problems, first, function, settings, options, edit outcomes[first..end])
    first = end
  }

  outcomes
}

// Returns what `scan` would, and shares the rows among all cores. The function has to be pure, as
// for `solve_in_parallel`.
pub fn scan_in_parallel<E>(
  problems: [ScanProblem],
  function: pure fn([Size], [F64], edit [F64]) fails E,
  settings: ScanOptions = ScanOptions {},
  options: Options = Options {},
) -> List<ScanOutcome> fails E {
  // As for `solve_in_parallel`, the claim on the range is made of each part, and the others are in
  // proved.stet.
  claim never uses call_for_rows except [scan_part]

  var outcomes = List.filled(problems.size, unscanned)
  outcomes.parallel_chunks(rows_per_part(settings), (first, edit part) => {
    claim before call_for_rows(_, rows, xs, _) { are_in_scan(rows, xs, problems) }

    scan_part(problems, first, function, settings, options, edit part)
  })

  outcomes
}

// Holds a row's place until it's scanned.
const unscanned = ScanOutcome.refused(:out_of_steps)
