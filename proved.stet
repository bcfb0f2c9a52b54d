// Laws that can't be written on the functions that they're about.
part laws, proofs/laws

import ./alone { is_as_alone_with_slope, is_as_alone_before_slope, run_alone }
import ./blocks { is_pointwise, value_at }
import ./bracket { Bracket, Point, are_close }
import ./findings { ScanOutcome }
import ./model { Move, Run, is_earned }
import ./outcome { Outcome, Status }
import ./problem { Options, Problem, ScanOptions, ScanProblem }
import ./roots
import ./scan_claims { is_scanned, is_truly_scanned }
import ./search { Search, Side, allows, first_stride }
import ./slope_claims {
  is_truly_measured, no_reach_no_span, slope_over, promised_span, promised_row_span,
}
import ./span { Reach }

// The prover can't follow a parallel loop whose passes may fail, so this function can't.
pub fn solved_in_parallel(
  problems: [Problem],
  function: pure fn([Size], [F64], edit [F64]),
  options: Options,
) -> List<Outcome> {
  claim result.size == problems.size and every row, found in result {
    is_earned(found.status, found.bracket, problems[row], options)
  }

  claim if is_pointwise(function) {
    every row in 0..problems.size {
      is_as_alone_with_slope(result[row], problems[row], row, function, options)
    }
  }

  roots.solve_in_parallel(problems, function, options)
}

pub fn scanned_in_parallel(
  problems: [ScanProblem],
  function: pure fn([Size], [F64], edit [F64]),
  settings: ScanOptions,
  options: Options,
) -> List<ScanOutcome> {
  claim result.size == problems.size
    and every row, found in result { is_scanned(found, problems[row], settings, options) }

  claim if is_pointwise(function) {
    every row, found in result {
      is_truly_scanned(found, problems[row], row, function, settings, options)
    }
  }

  roots.scan_in_parallel(problems, function, settings, options)
}

// If no function were pointwise, the claims that ask for one would say nothing.
pub proof fn an_ordinary_function_is_pointwise() { claim is_pointwise(scaled_squares) }

fn scaled_squares(rows: [Size], xs: [F64], edit values: [F64]) {
  claim never panics
  claim terminates
  claim if rows.size == xs.size and values.size == xs.size {
    every i, x in xs { identical(values[i], F64(rows[i]) * x * x) }
  }

  if rows.size != xs.size or values.size != xs.size { return }
  for i, x in xs { values[i] = F64(rows[i]) * x * x }
}
