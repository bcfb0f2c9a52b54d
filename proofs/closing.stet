// How the closing stage's lanes match the model, at each point in a round.
part of closing

spec fn Closing.wait(self, lane: Lane) -> Int { @hurry_at[lane] - @lanes.round }

spec fn Closing.move(self, lane: Lane) -> Move {
  :close(@bracket(lane), @dropped.get(lane), @wait(lane), @was_let_off[lane])
}

// Between rounds, each running lane has its problem's next move.
pub spec fn Closing.holds(self, seats: Seats) -> Bool { @lanes.hold(seats) and @has_moves(seats) }

spec fn Closing.has_moves(self, seats: Seats) -> Bool {
  opaque

  every lane in 0..capacity {
    if seats.get(lane) is some(seat) { identical(seat.run.next(), @move(lane)) }
  }
}

// It has taken some rounds, and no other stage's problems were touched.
spec fn Closing.has_run(self, before: Book, book: Book, outcomes: [Outcome]) -> Bool {
  @holds(book.closing)
    and book.differs_only_in(before, :closing, :closing)
    and book.is_written_in(outcomes)
}

spec fn Closing.has_chosen(self, seats: Seats) -> Bool {
  opaque

  @lanes.hold(seats) and @lanes.ask_for(seats) and every lane in 0..capacity {
    if seats.get(lane) is some(seat) {
      is_probing(seat.run.next(), @bracket(lane), @wait(lane) - 1, @was_let_off[lane])
    }
  }
}

spec fn Closing.has_evaluated(self, seats: Seats) -> Bool {
  opaque

  @lanes.all_hold(seats) and @lanes.have_probes(seats) and every lane in 0..capacity {
    if seats.get(lane) is some(seat) {
      is_probing(seat.run.latest, @bracket(lane), @wait(lane), @was_let_off[lane])
    }
  }
}

spec fn Closing.has_cut(self, seats: Seats) -> Bool {
  opaque

  @lanes.have_tickets(seats) and @lanes.have_probes(seats) and every lane in 0..capacity {
    if seats.get(lane) is some(seat) {
      is_left_with(seat.run, @move(lane))
        and (@lanes.vacant.has(lane) or identical(seat.run.next(), @move(lane)))
    }
  }
}

// The move probes this bracket, and leaves this many rounds until one that hurries.
spec fn is_probing(move: Move, bracket: Bracket, next_wait: Int, was_let_off: Bool) -> Bool {
  opaque

  move is :close(ends, _, wait, let_off)
    and identical(ends, bracket)
    and let_off == was_let_off
    and next_wait == if wait == 0 { 1 } else { wait - 1 }
}

spec fn is_cut(before: Bracket, probe: Point, after: Bracket, dropped: Point) -> Bool {
  opaque

  identical((after, dropped), split(before, probe))
}

// What `let_off` does to one lane.
spec fn with_detour(move: Move, probe: Point) -> Move {
  if move is :close(ends, _, wait, false)
      and probe.residual.is_nan()
      and ends.detour(probe.x) is some(x) {
    return :close(ends, Point { x, residual: F64.nan() }, wait + 1, true)
  }

  move
}

spec fn Closing.can_go_on(self, lane: Lane, options: Options) -> Bool {
  not are_close(@bracket(lane).low.x, @bracket(lane).high.x, options.tolerance)
    and not @lanes.probe(lane).residual.is_nan()
    and @lanes.round - @lanes.starts[lane] < options.max_steps
}

// The run's latest probe has left it this move's bracket. It makes the move, unless it has stopped.
spec fn is_left_with(run: Run, move: Move) -> Bool {
  opaque

  :close(ends, dropped, wait, was_let_off) = move else return false
  if ends.low.residual == 0.0 {
    ends.low.x.is_finite() and identical(run.next(), stop_at(ends.low))
  } else {
    ends.straddles()
      and run.problem.target.is_finite()
      and identical(run.next(), run.trapped(ends, dropped, wait, was_let_off))
  }
}

proof fn cut_is_the_models(
  run: Run,
  before: Bracket,
  wait: Int,
  was_let_off: Bool,
  probe: Point,
  after: Bracket,
  dropped: Point,
) {
  about is_probing(run.latest, before, wait, was_let_off),
    is_cut(before, probe, after, dropped),
    run.is_sound()

  require run.is_sound(), run.steps > 0, identical(probe, run.probe)
  require is_probing(run.latest, before, wait, was_let_off), is_cut(before, probe, after, dropped)

  claim is_left_with(run, with_detour(:close(after, dropped, wait, was_let_off), probe))
  claim after.low.x <= after.high.x
  claim are_close(after.low.x, after.high.x, run.options.tolerance)
    or probe.residual.is_nan()
    or identical(run.next(), run.trapped(after, dropped, wait, was_let_off))
}

proof fn nan_comes_from_value(value: F64, target: F64) {
  require target.is_finite()
  claim (value - target).is_nan() == value.is_nan()
}

proof fn outcome_is_the_models(
  run: Run,
  ends: Bracket,
  dropped: Point,
  wait: Int,
  was_let_off: Bool,
  found: Outcome,
) {
  require is_left_with(run, :close(ends, dropped, wait, was_let_off)),
    ends.straddles(),
    0 <= run.steps <= Int.max_value()
  require identical(
    found,
    Outcome.bracketed(
      ends,
      run.probe.residual.is_nan() and not is_detour(dropped),
      run.steps,
      run.options.tolerance,
    ),
  )
  claim if found.status is :out_of_steps and run.steps < run.options.max_steps {
    identical(run.next(), Move.close(ends, dropped, wait, was_let_off))
  } else {
    run.ends_with(found)
  }
}

proof fn Closing.was_evaluated(self, asking: Closing, asked: Seats, seats: Seats) {
  require asking.has_chosen(asked), identical(self, Closing { ..asking, lanes: @lanes })
  require @lanes.round == asking.lanes.round + 1, seats.follow(asked, @lanes.values)
  require @lanes.all_hold(seats), @lanes.have_probes(seats)
  claim @has_evaluated(seats)
}
