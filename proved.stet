// Laws that can't be written on the functions that they're about.
import ./alone { is_as_alone }
import ./blocks { is_pointwise }
import ./model { is_earned }
import ./roots { Options, Outcome, Problem }

// The prover can't follow a parallel loop whose passes may fail, so this function can't.
pub fn solved_in_parallel(
  problems: [Problem],
  function: pure fn([Size], [F64], edit [F64]),
  options: Options,
) -> List<Outcome> {
  claim result.size == problems.size and every row, found in result {
    is_earned(found.status, found.bracket, problems[row], options)
  }

  claim if is_pointwise(function) {
    every row in 0..problems.size {
      is_as_alone(result[row], problems[row], row, function, options)
    }
  }

  roots.solve_in_parallel(problems, function, options)
}
