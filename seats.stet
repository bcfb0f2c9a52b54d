// Which problem each of a stage's lanes should have, and how far it has got. It's only for proofs.
import ./lanes { Lane, capacity }
import ./model { Run }
import ./problem { Options, Problem }

// A lane's problem, as the model has it.
pub spec data Seat { row: Int, run: Run }

// A seat for each of a stage's lanes that has a problem.
pub spec data Seats { all: List<Seat?> } where all.size == capacity

pub spec fn Seats.get(self, lane: Lane) -> Seat? { @all[lane] }

pub spec fn Seats.has(self, lane: Lane) -> Bool { @get(lane) is not none }

pub spec fn Seats.with_seat(self, lane: Lane, seat: Seat?) -> Seats {
  Seats { all: @all.with_item_at(lane, seat) }
}

// Whether these are the seats from `before`, once each has been given its lane's value.
pub spec fn Seats.follow(self, before: Seats, values: [F64]) -> Bool {
  opaque

  every lane in 0..capacity {
    match before.get(lane) {
      some(seat) => lane < values.size
        and identical(
          @get(lane),
          some(Seat { row: seat.row, run: seat.run.given_value(values[lane]) }),
        )
      none => not @has(lane)
    }
  }
}

pub spec fn Seats.are_empty(self) -> Bool {
  every lane in 0..capacity { not @has(lane) }
}

pub spec fn Seats.are_sound(self, options: Options) -> Bool {
  opaque

  every lane in 0..capacity {
    if @get(lane) is some(seat) { seat.run.is_sound() and identical(seat.run.options, options) }
  }
}

pub spec fn Seats.are_from(self, problems: [Problem]) -> Bool {
  opaque

  every lane in 0..capacity {
    if @get(lane) is some(seat) {
      0 <= seat.row < problems.size and identical(seat.run.problem, problems[seat.row])
    }
  }
}
