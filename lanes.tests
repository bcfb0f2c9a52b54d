fn three_lanes() -> Lanes {
  var lanes = Lanes {}
  for row in 10..13 {
    _ = lanes.push(Ticket { row, target: 1.0, steps: row }, Point { x: F64(row), residual: 7.0 })
  }

  lanes
}

test "the function sees only the running problems, and each is charged a step" {
  var lanes = three_lanes()
  expect lanes.swap_remove(0) == 2
  lanes.evaluate((rows, xs, edit values) => {
    expect rows == [12, 11] and xs == [12.0, 11.0] and values.size == 2
    for i, x in xs { values[i] = 2.0 * x }
  })

  expect lanes.probes.get(0) == Point { x: 12.0, residual: 23.0 }
  expect lanes.ticket(0) == Ticket { row: 12, target: 1.0, steps: 13 }
}

test "a value that the function doesn't write is NaN" {
  var lanes = three_lanes()
  lanes.evaluate((_, _, edit values) => { values[1] = 1.0 })
  expect lanes.probes.residuals[..3].map(residual => residual.is_nan()) == [true, false, true]
}

test "stopped lanes come last to first, and stale flags are left out" {
  var lanes = Lanes { count: each(0, 1, 63, 64, 65, 200, 256) }
  flagged = [255, 200, 199, 64, 63, 1, 0]
  for lane in flagged { lanes.has_stopped[lane] = 1 }
  expect lanes.stopped().list() == flagged.filter(lane => lane < lanes.count)
}
