// The points that a search probes after its guess, until it crosses, runs out of room or has
// `most`. A round `stride` in place of the first makes them easy to read.
fn probes(
  problem: Problem,
  curve: fn(F64) -> F64,
  most: Size = 1000,
  stride: F64? = none,
) -> List<F64> {
  var probe = Point { x: problem.guess, residual: curve(problem.guess) }
  var search = Search.new(problem, probe.residual, stride else first_stride(problem))
  var xs = List<F64>()
  while xs.size < most and not search.is_crossed_by(probe) {
    var x = probe.x
    if search.lets_off(probe) {
      x = search.detour(x) else break
      search.was_let_off = true
    } else {
      search = search.after(probe)
      if not search.can_continue() { break }
      x = search.active.next_x()
      search.active.stride *= growth(xs.size)
    }

    probe = Point { x, residual: curve(x) }
    xs.push(x)
  }

  xs
}

test "on a flat function, the sides take turns, and each ends at its limit" {
  expect probes(Problem { guess: 8.0, low: 2.0, high: 30.0 }, _ => 1.0, stride: 1.0)
    == [9.0, 7.0, 11.0, 5.0, 15.0, 2.0, 23.0, 30.0]
}

test "the side that's nearer the target leads, but not forever" {
  expect probes(Problem { guess: 8.0 }, x => x - 100.0, stride: 1.0)
    == [9.0, 11.0, 15.0, 23.0, 7.0, 39.0, 5.0, 71.0, 1.0, 135.0]
  expect probes(Problem { guess: 8.0 }, x => x - 2.0, stride: 1.0) == [9.0, 7.0, 5.0, 1.0]
}

fn rounded(xs: [F64]) -> List<F64> { xs.map(x => (x * 1000.0).round() / 1000.0) }

test "a side that meets one NaN steps just past it, and strides on" {
  xs = probes(
    Problem { guess: 8.0, high: 8.0 },
    x => if x == 1.0 { F64.nan() } else { x },
    stride: 1.0,
  )
  expect rounded(xs) == [7.0, 5.0, 1.0, 0.987, -7.013]
}

test "a side that meets a second NaN creeps up on it" {
  xs = probes(
    Problem { guess: 8.0, high: 8.0 },
    x => if x < 2.0 { F64.nan() } else { x - 2.25 },
    stride: 1.0,
  )
  expect rounded(xs) == [7.0, 5.0, 1.0, 0.987, 2.994, 1.99, 2.492, 2.241]
}

test "after a NaN at the guess, both sides start from a point toward the farther end" {
  side = each(1.0, -1.0)
  problem = Problem { guess: 0.0, low: 2.0 * side - 8.0, high: 2.0 * side + 8.0 }
  xs = probes(problem, x => x / x, 3)
  expect xs[0].is_near(side * 0.0004, 1e-5) and xs[1..] == [xs[0] + 0.125, xs[0] - 0.125]
}

test "a guess that's a root or is the whole range needs no probes" {
  expect probes(Problem { guess: 1.0 }, _ => 0.0).is_empty()
  expect probes(Problem { guess: 1.0, low: 1.0, high: 1.0 }, _ => each(1.0, F64.nan())).is_empty()
}

test "a search ends if its guess and its detour both give NaN" {
  expect probes(Problem { guess: 1.0 }, _ => F64.nan()).size == 1
}

test "an endless range is searched to the last finite floats, from any guess" {
  guess = each(0.0, 5e-324, -1e-300, 1.0, 1e300, F64.min_value())
  xs = probes(Problem { guess }, _ => 1.0) + [guess]
  expect xs.min() == F64.min_value() and xs.max() == F64.max_value() and xs.size < 130
  expect Set.of(xs.map(x => x.bits())).size == xs.size
}

test "the first stride fits a narrow range, and always moves" {
  expect first_stride(Problem { guess: -8.0 }) == 1.003183098861838
  expect first_stride(Problem { guess: 1000.0, low: 999.0, high: 1001.0 }) == 0.2507957747154595
  expect first_stride(Problem { guess: 0.0 }) == 0.125
  expect first_stride(Problem { guess: 0.0, low: -0.25, high: 0.25 }) == 0.0625
  expect first_stride(Problem { guess: 1.0, low: 1.0, high: 1.0 + 4e-16 }) == F64.epsilon()
}
