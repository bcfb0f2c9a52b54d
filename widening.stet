// Runs a block of searches side by side, and hands each bracket that they find to the closing
// stage.
import cpu/simd512
import ./bracket { Bracket }
import ./closing { Closing }
import ./lanes { Column, Flags, Lane, Lanes, Points, Ticket, capacity, select }
import ./outcome { Outcome }
import ./problem { Options, Problem }
import ./search { Search, Side, first_stride, growth, patient_rounds }

// The problems that have no bracket yet. They all start at round 0 together, so a round's number is
// the same for a problem in any batch.
pub type Widening { lanes: Lanes = Lanes {}, active: Sides = Sides {}, resting: Sides = Sides {} }

// A column of sides.
type Sides {
  edges: Points<capacity> = Points {},
  limits: Column = [0.0; capacity],
  is_blocked: Flags = [0; capacity],
  strides: Column = [0.0; capacity],
}

pub fn Widening.new() -> Widening { Widening {} }

// Adds a problem that wasn't refused. Its range waits in the limits until `start` reads it.
pub inline fn Widening.add(edit self, row: Size, problem: Problem) {
  lane = @lanes.add(Ticket { row, target: problem.target, steps: 0 })
  @lanes.xs[lane] = problem.guess
  @active.limits[lane] = problem.low
  @resting.limits[lane] = problem.high
}

// Runs until every problem has either moved to `closing` or had its outcome written at its row.
pub fn Widening.run<E>(
  edit self,
  function: fn([Size], [F64], edit [F64]) fails E,
  options: Options,
  edit closing: Closing,
  edit outcomes: [Outcome],
) fails E {
  if @lanes.count == 0 { return }
  for round in 0..options.max_steps {
    @lanes.evaluate(function)
    if round == 0 { @start() }
    @advance(growth(round), options)
    @retire(function, options, edit closing, edit outcomes)
    while @lanes.close_gap() is some((gap, last)) { @set_search(gap, @search(last)) }
    if @lanes.count == 0 { return }
    if round >= patient_rounds { @hurry_blocked_sides() }
  }

  panic("a problem ran past max_steps")
}

// Starts each search, once its guess has been evaluated.
simd fn Widening.start(edit self) {
  for lane in 0..@lanes.count {
    guess = @lanes.probe(lane)
    problem = Problem { guess: guess.x, low: @active.limits[lane], high: @resting.limits[lane] }
    @set_search(lane, Search.new(problem, guess.residual, first_stride(problem)))
  }
}

// Records each probe, and chooses the next. A lane that has crossed keeps its probe and its sides,
// which make up its bracket.
simd fn Widening.advance(edit self, stride_growth: F64, options: Options) {
  simd512.enable()
  @lanes.vacant = select(@lanes.count, lane => {
    before = @search(lane)
    probe = @lanes.probe(lane)
    has_crossed = before.is_crossed_by(probe)
    var after = before.after(probe)
    x = after.active.next_x()
    after.active.stride *= stride_growth
    @set_search(lane, if has_crossed { before } else { after })
    @lanes.xs[lane] = if has_crossed { probe.x } else { x }
    has_crossed | (not after.can_continue()) | @lanes.has_taken(lane, options.max_steps)
  })
}

simd fn Widening.hurry_blocked_sides(edit self) {
  for lane in 0..@lanes.count {
    side = @active.get(lane)
    @lanes.xs[lane] = if side.is_blocked { side.hurried_x() } else { @lanes.xs[lane] }
  }
}

fn Widening.retire<E>(
  self,
  function: fn([Size], [F64], edit [F64]) fails E,
  options: Options,
  edit closing: Closing,
  edit outcomes: [Outcome],
) fails E {
  for place in 0..@lanes.vacant.size {
    lane = @lanes.vacant.at(place)
    ticket = @lanes.ticket(lane)
    probe = @lanes.probe(lane)
    stopped = @search(lane)
    if probe.residual == 0.0 {
      root = Bracket { low: probe, high: probe }
      outcomes[ticket.row] = Outcome.bracketed(root, false, ticket.steps, options.tolerance)
    } else if stopped.is_crossed_by(probe) {
      if closing.is_full() { closing.make_room(function, options, edit outcomes) }
      closing.add(ticket, stopped.resting.edge, stopped.active.edge, probe, options, edit outcomes)
    } else {
      outcomes[ticket.row] = Outcome.unbracketed(stopped.failure(), ticket.steps)
    }
  }
}

inline fn Widening.search(self, lane: Lane) -> Search {
  Search { active: @active.get(lane), resting: @resting.get(lane) }
}

inline fn Widening.set_search(edit self, lane: Lane, search: Search) {
  @active.set(lane, search.active)
  @resting.set(lane, search.resting)
}

inline fn Sides.get(self, lane: Lane) -> Side {
  Side {
    edge: @edges.get(lane),
    limit: @limits[lane],
    is_blocked: @is_blocked[lane] != 0,
    stride: @strides[lane],
  }
}

inline fn Sides.set(edit self, lane: Lane, side: Side) {
  @edges.set(lane, side.edge)
  @limits[lane] = side.limit
  @is_blocked[lane] = u64(side.is_blocked)
  @strides[lane] = side.stride
}
