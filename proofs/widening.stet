// How the widening stage's lanes match the model, at each point in a round.
part of widening

spec data State { search: Search, probe: Point, steps: Int }

spec fn Widening.state(self, lane: Lane) -> State {
  State {
    search: @search(lane),
    probe: @lanes.probe(lane),
    steps: @lanes.round - @lanes.starts[lane],
  }
}

// Between rounds, no lane is vacant, and each has a probe that its search hasn't seen.
pub spec fn Widening.holds(self, seats: Seats) -> Bool {
  opaque

  @lanes.vacant.size == 0 and @lanes.all_hold(seats) and every lane in 0..capacity {
    if seats.get(lane) is some(seat) { @state(lane).has_probed(seat.run) }
  }
}

// The closing stage and the outcomes are still right, and the first stage's problems weren't
// touched.
spec fn has_run(closing: Closing, before: Book, book: Book, outcomes: [Outcome]) -> Bool {
  closing.holds(book.closing)
    and book.differs_only_in(before, :widening, :closing)
    and book.is_written_in(outcomes)
}

spec fn Widening.has_advanced(self, seats: Seats) -> Bool {
  opaque

  @lanes.have_tickets(seats) and every lane in 0..capacity {
    if seats.get(lane) is some(seat) {
      if @lanes.vacant.has(lane) {
        @state(lane).is_leaving(seat.run)
      } else {
        @state(lane).will_probe(seat.run, false)
      }
    }
  }
}

// The same, except that any of these lanes may be waiting at its first NaN.
spec fn Widening.has_advanced_but(self, waiting: LaneList, seats: Seats) -> Bool {
  opaque

  @lanes.all_hold(seats) and every lane in 0..capacity {
    if seats.get(lane) is some(seat) {
      if waiting.has(lane) and @search(lane).lets_off(@lanes.probe(lane)) {
        @state(lane).has_probed(seat.run)
      } else if @lanes.vacant.has(lane) {
        @state(lane).is_leaving(seat.run)
      } else {
        @state(lane).will_probe(seat.run, false)
      }
    }
  }
}

spec fn Widening.has_chosen(self, seats: Seats, has_hurried: Bool) -> Bool {
  opaque

  @lanes.hold(seats) and every lane in 0..capacity {
    if seats.get(lane) is some(seat) { @state(lane).will_probe(seat.run, has_hurried) }
  }
}

spec fn State.has_probed(self, run: Run) -> Bool {
  run.steps > 0 and identical(@probe, run.probe) and run.is_searching(@search)
}

spec fn State.will_probe(self, run: Run, has_hurried: Bool) -> Bool {
  opaque

  identical(run.next(), Move.widen(@search, if has_hurried { @probe.x } else { @hurried_x() }))
}

spec fn State.hurried_x(self) -> F64 {
  side = @search.active
  if side.is_blocked and @steps > patient_widening_rounds { side.hurried_x() } else { @probe.x }
}

spec fn State.is_leaving(self, run: Run) -> Bool {
  opaque

  if @probe.residual == 0.0 {
    @probe.x.is_finite() and identical(run.next(), stop_at(@probe))
  } else if @search.is_crossed_by(@probe) {
    identical(@probe, run.probe)
      and run.has_crossed(@search.resting.edge, @search.active.edge, @search.was_let_off)
  } else {
    identical(run.next(), Move.stop(@search.failure(@probe), none))
  }
}

// What `advance` does to one lane.
spec fn advances(before: State, options: Options, after: State, stops: Bool) -> Bool {
  opaque

  if before.search.is_crossed_by(before.probe) or before.search.lets_off(before.probe) {
    return stops and identical(after, before)
  }

  if not (0 < before.steps <= options.max_steps) { return true }
  var moved = before.search.after(before.probe)
  probe = Point { x: moved.active.next_x(), residual: before.probe.residual }
  moved.active.stride *= growth(before.steps - 1)
  identical(after, State { search: moved, probe, steps: before.steps })
    and stops == (not moved.can_continue() or before.steps == options.max_steps)
}

proof fn advance_is_the_models(
  run: Run,
  before: State,
  options: Options,
  after: State,
  stops: Bool,
) {
  about advances(before, options, after, stops), run.is_sound()

  require run.is_sound(), identical(run.options, options), run.steps == before.steps
  require before.has_probed(run), advances(before, options, after, stops)

  claim if after.search.lets_off(after.probe) {
    stops and after.has_probed(run)
  } else if stops {
    after.is_leaving(run)
  } else {
    after.will_probe(run, false)
  }

  run.goes_on_from(before.search)
}

// What `let_off` does to one lane that has stopped.
spec fn is_sent_on(before: State, options: Options, after: State, stops: Bool) -> Bool {
  opaque

  State { search, probe, steps } = before
  if search.lets_off(probe) and steps < options.max_steps and search.detour(probe.x) is some(x) {
    sent = Search { ..search, was_let_off: true }
    return not stops
      and identical(after, State { search: sent, probe: Point { ..probe, x }, steps })
  }

  stops and identical(after, before)
}

proof fn detour_is_the_models(
  run: Run,
  before: State,
  options: Options,
  after: State,
  stops: Bool,
) {
  about is_sent_on(before, options, after, stops), run.is_sound()

  require run.is_sound(), identical(run.options, options), run.steps == before.steps
  require before.has_probed(run), before.search.lets_off(before.probe)
  require is_sent_on(before, options, after, stops)

  claim if stops { after.is_leaving(run) } else { after.will_probe(run, false) }
}
