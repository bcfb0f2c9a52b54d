// How the first stage's lanes match the model, at each point in a round.
part of striding

spec data State { search: Search, probe: Point, steps: Int }

spec fn Striding.state(self, lane: Lane) -> State {
  State {
    search: @search(lane),
    probe: @lanes.probe(lane),
    steps: @lanes.round - @lanes.starts[lane],
  }
}

// Between rounds, each running lane has its problem's next move.
pub spec fn Striding.holds(self, seats: Seats) -> Bool {
  opaque

  @lanes.hold(seats) and @lanes.ask_for(seats) and every lane in 0..capacity {
    if seats.get(lane) is some(seat) {
      is_kept_for(@search(lane), seat.run.next(), seat.run.problem, seat.run.steps == 0)
    }
  }
}

spec fn Striding.has_admitted(self, before: Book, book: Book, outcomes: [Outcome]) -> Bool {
  @holds(book.striding) and book.only_starts_rows(before) and book.is_written_in(outcomes)
}

// The later stages and the outcomes are still right, and no row was started.
spec fn has_run(
  widening: Widening,
  closing: Closing,
  before: Book,
  book: Book,
  outcomes: [Outcome],
) -> Bool {
  widening.holds(book.widening)
    and closing.holds(book.closing)
    and book.differs_only_in(before, :striding, :closing)
    and book.is_written_in(outcomes)
}

spec fn Striding.has_evaluated(self, seats: Seats) -> Bool {
  opaque

  @lanes.all_hold(seats) and @lanes.have_probes(seats) and every lane in 0..capacity {
    if seats.get(lane) is some(seat) {
      is_kept_for(@search(lane), seat.run.latest, seat.run.problem, seat.run.steps == 1)
    }
  }
}

spec fn Striding.has_judged(self, seats: Seats) -> Bool {
  opaque

  @lanes.have_tickets(seats) and every lane in 0..capacity {
    if seats.get(lane) is some(seat) {
      if @lanes.vacant.has(lane) {
        @state(lane).is_leaving(seat.run)
      } else {
        @state(lane).is_staying(seat.run)
      }
    }
  }
}

// Whether a lane has what it needs for a move. For the first, that leaves out the active edge and
// the residuals, which are still those of the lane's last problem.
spec fn is_kept_for(kept: Search, move: Move, problem: Problem, is_first: Bool) -> Bool {
  opaque

  if not is_first { return move is :widen(sought, _) and identical(kept, sought) }
  start = Search.new(problem, kept.resting.edge.residual, first_stride(problem))
  move is :guess and identical(with_edge(kept, kept.resting.edge), start)
}

spec fn with_edge(sought: Search, edge: Point) -> Search {
  var moved = sought
  moved.active.edge = edge
  moved
}

// The move that `choose` makes.
spec fn State.stride(self) -> Move {
  opaque

  var moved = with_edge(@search, @probe).with_next_side()
  x = moved.active.next_x()
  moved.active.stride *= growth(0)
  :widen(moved, x)
}

spec fn State.is_staying(self, run: Run) -> Bool {
  run.steps > 0 and identical(run.next(), @stride())
}

spec fn State.is_leaving(self, run: Run) -> Bool {
  opaque

  if run.steps <= 0 or not identical(@probe, run.probe) { return false }
  if signed_by(@probe.residual, @search.resting.edge.residual) < 0.0 {
    run.has_crossed(@search.resting.edge, @search.active.edge, false)
  } else if @probe.residual == 0.0 {
    @probe.x.is_finite() and identical(run.next(), stop_at(@probe))
  } else {
    run.is_searching(if @steps == 1 { with_edge(@search, @probe) } else { @search })
  }
}

// What `judge` does to one lane.
spec fn judges(before: State, options: Options, after: State, stops: Bool) -> Bool {
  opaque

  var filled = before.search
  if before.steps < 2 { filled.resting.edge.residual = before.probe.residual }
  can_stay = signed_by(before.probe.residual, filled.resting.edge.residual) > 0.0
    and (before.probe.x != filled.active.limit or filled.resting.has_room())
    and before.steps < options.max_steps
    and before.steps <= patient_widening_rounds
  identical(after, State { ..before, search: filled }) and (stops or can_stay)
}

// This stage's shortcuts give what `Search.is_crossed_by` and `Search.after` would.
proof fn judgment_is_the_models(
  run: Run,
  before: State,
  options: Options,
  after: State,
  stops: Bool,
) {
  about judges(before, options, after, stops), run.is_sound()

  require run.is_sound(), identical(run.options, options), run.steps == before.steps, run.steps > 0
  require identical(before.probe, run.probe),
    is_kept_for(before.search, run.latest, run.problem, run.steps == 1)
  require not before.search.active.is_blocked, not before.search.resting.is_blocked
  require not before.search.was_let_off
  require judges(before, options, after, stops)

  claim after.is_leaving(run)
  claim stops or after.is_staying(run)

  run.goes_on_from(if run.steps == 1 { with_edge(after.search, run.probe) } else { after.search })
}

proof fn Striding.is_done_with(self, lane: Lane, seats: Seats) {
  require @has_judged(seats), seats.has(lane), @lanes.vacant.has(lane)
  claim seats.get(lane) is some(seat)
    and @lanes.ticket(lane).is_for(seat)
    and @state(lane).is_leaving(seat.run)
}

proof fn Striding.was_evaluated(self, asking: Striding, asked: Seats, seats: Seats) {
  require asking.holds(asked), identical(self, Striding { ..asking, lanes: @lanes })
  require @lanes.round == asking.lanes.round + 1, seats.follow(asked, @lanes.values)
  require @lanes.all_hold(seats), @lanes.have_probes(seats)
  claim @has_evaluated(seats)
}
