// How a stage's lanes match its seats in the ledger.
part of lanes

pub spec fn Ticket.is_for(self, seat: Seat) -> Bool {
  @row == seat.row and identical(@target, seat.run.problem.target) and @steps == seat.run.steps
}

// Each seat's lane has its row, its target and its count of steps.
pub spec fn Lanes.have_tickets(self, seats: Seats) -> Bool {
  opaque

  every lane in 0..capacity {
    if seats.get(lane) is some(seat) {
      @rows[lane] == seat.row
        and identical(@targets[lane], seat.run.problem.target)
        and @round - @starts[lane] == seat.run.steps
    }
  }
}

// The running lanes have just these problems.
pub spec fn Lanes.hold(self, seats: Seats) -> Bool {
  opaque

  @have_tickets(seats) and every lane in 0..capacity { seats.has(lane) == @is_running(lane) }
}

// The same of all the lanes, since the problems of any that were just vacated haven't left yet.
pub spec fn Lanes.all_hold(self, seats: Seats) -> Bool {
  opaque

  @have_tickets(seats) and every lane in 0..capacity { seats.has(lane) == (lane < @count) }
}

// The problems of just the first few vacated lanes have left.
pub spec fn Lanes.have_let_go(self, places: Int, seats: Seats) -> Bool {
  every lane in 0..capacity {
    seats.has(lane) == (lane < @count and not @vacant.has_before(places, lane))
  }
}

// Each problem is about to be evaluated where the model would evaluate it.
pub spec fn Lanes.ask_for(self, seats: Seats) -> Bool {
  opaque

  every lane in 0..capacity {
    if seats.get(lane) is some(seat) {
      not seat.run.has_stopped() and identical(@xs[lane], seat.run.next_x())
    }
  }
}

pub spec fn Lanes.have_probes(self, seats: Seats) -> Bool {
  opaque

  every lane in 0..capacity {
    if seats.get(lane) is some(seat) {
      seat.run.steps > 0 and identical(@probe(lane), seat.run.probe)
    }
  }
}

// The block has each seat's row and next point, at that seat's lane.
spec fn is_block_of(seats: Seats, rows: [Size], xs: [F64]) -> Bool {
  opaque

  rows.size == xs.size and every lane in 0..capacity {
    if seats.get(lane) is some(Seat { row, run }) {
      lane < xs.size
        and rows[lane] == row
        and not run.has_stopped()
        and identical(xs[lane], run.next_x())
    }
  }
}

proof fn Lanes.ask_in_range(self, stage: Stage, ledger: Ledger) {
  spec seats = ledger.book.seats(stage)

  require @vacant.size == 0, @hold(seats), @ask_for(seats)

  claim are_in_range(@rows[..@count], @xs[..@count], ledger.book.problems)
  claim @all_hold(seats), is_block_of(seats, @rows[..@count], @xs[..@count])

  prove every lane in 0..@count {
    seats.get(lane) is some(seat) and allows(seat.run.problem, @xs[lane])
  } by {
    (seats.get(lane) else never).run.stays_sound()
  }
}

proof fn block_is_as_alone<E>(
  before: Ledger,
  after: Book,
  stage: Stage,
  rows: [Size],
  xs: [F64],
  values: [F64],
  function: fn([Size], [F64], edit [F64]) fails E,
) {
  spec seats = before.book.seats(stage)

  require go_as_alone(before.book.runs, function), after.has_recorded(before.book, stage, values)
  require is_block_of(seats, rows, xs), xs.size <= values.size
  require every i in 0..xs.size { identical(values[i], value_at(function, rows[i], xs[i])) }

  claim go_as_alone(after.runs, function)

  // A row is in one lane only, so this block gives it just the one step that it would take alone.
  before.has_sound_seats(stage)
  before.has_one_run(stage)
  prove every lane in 0..capacity {
    if after.seats(stage).get(lane) is some(Seat { row, run }) {
      identical(run, run_alone(run.problem, row, function, run.options, run.steps))
    }
  } by {
    if seats.get(lane) is some(seat) { step_is_as_alone(seat.run, seat.row, function) }
  }
}
