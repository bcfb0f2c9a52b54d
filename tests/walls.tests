// Functions that are only numbers between two walls, which the solver isn't told of. The claims
// would let it give up at the first NaN, or take any number of steps, so both are tested here.
import random { Rng }
import roots { Options, Problem, Tolerance }
import ./cases { most_steps }
import ./watching { watch }

// It's NaN outside the walls. Between them it's negative up to the cliff, and positive after it.
data Walled { low: F64, guess: F64, high: F64, cliff: F64 }

fn Walled.at(self, x: F64) -> F64 {
  if not (@low <= x <= @high) { return F64.nan() }

  // The size is noise, which misleads both the choice of a side and the interpolation.
  size = 1.0 + F64((x.bits() *% 0x9e37_79b9_7f4a_7c15) >> 40)
  if x > @cliff { size } else { -size }
}

// Often among the smallest floats or the largest, where searches are longest.
fn any_place(edit rng: Rng) -> F64 {
  exponent = [rng.below(2098), rng.below(100), 2097 - rng.below(100)][rng.below(3)]
  (2.0 * rng.float() - 1.0).ldexp(exponent - 1074)
}

fn any_walled(edit rng: Rng) -> Walled {
  places = List.filled_by(3, _ => any_place(edit rng)).sorted()
  (low, guess, high) = (places[0], places[1], places[2])
  cliff = [low, high.nextafter(low), any_place(edit rng)][rng.below(3)]
  Walled { low, guess, high, cliff }
}

test "a crossing between two walls of NaN is found in time, even beside one" (seed: Int) {
  var rng = random.new(seed)
  batch = List.filled_by(300, _ => any_walled(edit rng))
  problems = batch.map(walled => Problem { guess: walled.guess })
  options = Options { tolerance: Tolerance { relative: 0.0 } }
  for row, found in watch(problems, (row, x) => batch[row].at(x), options) {
    (walled, outcome) = (batch[row], found.outcome)
    if walled.low <= walled.cliff < walled.high {
      expect outcome.status == :converged and outcome.bracket?.low.x == walled.cliff
    } else {
      expect outcome.status == :not_a_number
    }

    expect outcome.steps == found.probes.size and outcome.steps <= most_steps
  }
}
