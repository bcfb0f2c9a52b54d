import ./bracket { Bracket, Point, Tolerance }
import ./middles { skewed_middle }

// Closes in on curve(row, x) = 0, for each row and pair of ends.
fn close(
  cells: [(Size, F64, F64)],
  curve: fn(Size, F64) -> F64,
  options: Options = Options {},
) -> List<Outcome> {
  sites = cells.map(((row, low, high)) => {
    bracket = Bracket {
      low: Point { x: low, residual: curve(row, low) },
      high: Point { x: high, residual: curve(row, high) },
    }

    Site { row, target: 0.0, bracket, direction: :neither }
  })

  close_in(sites, (rows, xs, edit values) => {
    for i, x in xs { values[i] = curve(rows[i], x) }
  }, options)
}

test "each site is solved with its own row's parameters, across several blocks" {
  cells = List.filled_by(500, i => Size(i + 2)).flat_map(row => [(row, 0.0, 0.0), (row, 1.0, 30.0)])
  outcomes = close(cells, (row, x) => x * (x * x - F64(row)))
  for i, found in outcomes {
    expected = if i % 2 == 0 { 0.0 } else { F64(cells[i].0).sqrt() }
    expect found.root() is some(root) and root.is_near(expected, 1e-13)
  }
}

test "a grid point at the target, or a cell that's narrow already, takes no step" {
  loose = Options { tolerance: Tolerance { absolute: 2.0 } }
  outcomes = close([(0, 1.0, 1.0), (0, 0.5, 2.0)], (_, x) => x - 1.0, loose)
  expect outcomes.map(found => (found.status, found.root(), found.steps))
    == [(:exact, 1.0, 0), (:converged, 0.5, 0)]
}

test "each cell of a row is let off its own first NaN" {
  cells = List.filled_by(5, i => (Size(0), F64(3 * i + 1), F64(3 * i + 3)))

  // A cell's first step is a halving.
  holes = cells.map(((_, low, high)) => skewed_middle(low, high))
  var met = List<F64>()
  outcomes = close(cells, (_, x) => {
    if not holes.has(x) { return x.cos() }
    met.push(x)
    F64.nan()
  })

  expect met.sorted() == holes and outcomes.all(found => found.status.is_success)
}

test "each cell has all of max_steps, with the lanes full" {
  max_steps = each(1..=40)
  cells = List.filled(3 * capacity, (Size(0), 0.0, 1.0))
  outcomes = close(cells, (_, x) => if x < 0.3 { -1.0 } else { 1.0 }, Options { max_steps })
  expect outcomes.all(found => found.status == :out_of_steps and found.steps == max_steps)
}
