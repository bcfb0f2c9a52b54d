// Functions that are NaN over whole stretches, which the solver isn't told of. The claims would let
// it give up at a second NaN, or take any number of steps, so both are tested here.
import random { Rng }
import roots { Options, Problem, Status, Tolerance }
import ./accuracy { is_about }
import ./cases { most_steps }
import ./every_way { solve_every_way }
import ./watching { nans_met, watch }

// It's NaN outside the walls. Between them it's negative up to the cliff, and positive after it.
data Walled { low: F64, guess: F64, high: F64, cliff: F64 }

fn Walled.at(self, x: F64) -> F64 {
  if not (@low <= x <= @high) { return F64.nan() }

  // The size is noise, which misleads both the choice of a side and the interpolation.
  size = 1.0 + F64((x.bits() *% 0x9e37_79b9_7f4a_7c15) >> 40)
  if x > @cliff { size } else { -size }
}

// Often among the smallest floats or the largest, where searches are longest.
fn any_place(edit rng: Rng) -> F64 {
  exponent = [rng.below(2098), rng.below(100), 2097 - rng.below(100)][rng.below(3)]
  (2.0 * rng.float() - 1.0).ldexp(exponent - 1074)
}

fn any_walled(edit rng: Rng) -> Walled {
  places = List.filled_by(3, _ => any_place(edit rng)).sorted()
  (low, guess, high) = (places[0], places[1], places[2])
  cliff = [low, high.nextafter(low), any_place(edit rng)][rng.below(3)]
  Walled { low, guess, high, cliff }
}

test "a crossing between two walls of NaN is found in time, even beside one" (seed: Int) {
  var rng = random.new(seed)
  batch = List.filled_by(300, _ => any_walled(edit rng))
  problems = batch.map(walled => Problem { guess: walled.guess })
  options = Options { tolerance: Tolerance { relative: 0.0 } }
  for row, found in watch(problems, (row, x) => batch[row].at(x), options) {
    (walled, outcome) = (batch[row], found.outcome)
    if walled.low <= walled.cliff < walled.high {
      expect outcome.status == :converged and outcome.bracket?.low.x == walled.cliff
    } else {
      expect outcome.status == :not_a_number
    }

    expect outcome.steps == found.probes.size and outcome.steps <= most_steps
  }
}

test "a stretch of NaNs still ends the search on its side" {
  asked = Problem { target: 0.01, guess: 2.0, low: -10.0, high: 10.0 }
  expect nans_met(asked, x => (x * x - 1.0).sqrt()) >= 2
  found = solve_every_way([asked], x => (x * x - 1.0).sqrt())[0]
  expect is_about(found.root(), 1.0000499988, :nine_places)
  expect solve_every_way([Problem { target: -1.0, guess: 1.0 }], x => x.sqrt())[0].status
    == :not_a_number
}

test "a root beside a stretch of NaNs is found, however near to it a stride lands" {
  // From 8 or more, the strides jump the whole stretch.
  asked = Problem { target: 0.01, guess: F64(each(101..800)) / 100.0, low: -10.0, high: 10.0 }
  expect nans_met(asked, x => (x * x - 1.0).sqrt()) >= 1
  found = watch([asked], (_, x) => (x * x - 1.0).sqrt())[0]
  expect is_about(found.outcome.root(), 1.0000499988, :nine_places)
}

test "a function that's always NaN gets a second step, if there's a point and a step for it" {
  (low, high, max_steps, status, steps) = each(
    (0.0, 2.0, Int.max_value(), Status.not_a_number, 2),
    (0.0, 2.0, 2, Status.not_a_number, 2),
    (0.0, 2.0, 1, Status.out_of_steps, 1),
    (1.0, 1.0, Int.max_value(), Status.not_a_number, 1),
    (1.0, 1.0, 1, Status.not_a_number, 1),
  )
  found =
    solve_every_way([Problem { guess: 1.0, low, high }], _ => F64.nan(), Options { max_steps })[0]
  expect found.status == status and found.steps == steps and found.bracket is none
}
