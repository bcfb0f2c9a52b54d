import random
import ./cases { any_cases, any_options, solve_watched }
import ./plain { solve_plainly }

test "every lane does exactly what the plain version does" (seed: Int) {
  var rng = random.new(seed)
  batch = any_cases(edit rng)
  options = any_options(edit rng)
  for row, found in solve_watched(batch, options) {
    expected = solve_plainly(batch[row].problem, x => batch[row].at(x), options)
    expect found.probes.map(x => x.bits()) == expected.probes.map(x => x.bits())
    expect found.outcome.status == expected.status and found.outcome.bracket == expected.bracket
  }
}
