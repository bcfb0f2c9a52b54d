import ./problem { Options }

fn flags_at(lanes: [Int]) -> Flags {
  var flags: Flags = [0; capacity]
  for lane in lanes { flags[lane] = 1 }
  flags
}

fn three_lanes() -> Lanes {
  var lanes = Lanes.new()
  for row in 10..13 {
    lane = lanes.add(Ticket { row, target: 1.0, steps: row })
    (lanes.xs[lane], lanes.values[lane]) = (F64(row), 7.0)
  }

  lanes
}

test "the function sees only the running problems, and each is charged a step" {
  var lanes = three_lanes()
  lanes.vacate(flags_at([0]))
  var ledger = Ledger.new(proof_only([]), 0, Options {})
  expect lanes.close_gap(:closing, edit ledger) == (0, 2)
  expect lanes.close_gap(:closing, edit ledger) is none
  lanes.evaluate((rows, xs, edit values) => {
    expect rows == [12, 11] and xs == [12.0, 11.0] and values.size == 2
    for i, x in xs { values[i] = 2.0 * x }
  }, :closing, edit ledger)

  expect lanes.probe(0) == Point { x: 12.0, residual: 23.0 }
  expect lanes.ticket(0) == Ticket { row: 12, target: 1.0, steps: 13 }
  expect lanes.has_taken(0, 13) and not lanes.has_taken(0, each(14, Int.max_value()))
}

test "a value that the function doesn't write is NaN" {
  var lanes = three_lanes()
  var ledger = Ledger.new(proof_only([]), 0, Options {})
  lanes.evaluate((_, _, edit values) => { values[1] = 1.0 }, :closing, edit ledger)
  expect lanes.values[..3].map(value => value.is_nan()) == [true, false, true]
}

test "a new problem takes a vacant lane before an unused one" {
  var lanes = three_lanes()
  lanes.vacate(flags_at([0, 2]))
  expect [20, 21, 22].map(row => lanes.add(Ticket { row, target: 0.0, steps: 0 })) == [2, 0, 3]
  expect lanes.rows[..lanes.count] == [21, 11, 20, 22]
}
