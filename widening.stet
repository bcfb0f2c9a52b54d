// The stage for searches that have met a NaN, run out of room or steps, or gone on for long. Few
// do, but those can take hundreds of steps, so they wait here until they fill a block.
part proofs/widening

import ./bracket { Point }
import ./closing { Closing }
import ./lane_list { Flags, flag }
import ./lanes { Lane, LaneCount, Lanes, Ticket, capacity }
import ./model { Move, Run, stop_at }
import ./outcome { Outcome }
import ./problem { Options }
import ./search { Search, growth, patient_rounds }
import ./seats { Seats }
import ./sides { Sides }

// Between steps, each lane has a probe that has been evaluated, but that its search hasn't seen.
pub type Widening {
  lanes: Lanes = Lanes.new(),
  active: Sides = Sides {},
  resting: Sides = Sides {},
  is_active_blocked: Flags = [0; capacity],
  is_resting_blocked: Flags = [0; capacity],
}

pub fn Widening.new() -> Widening { Widening {} }

// Takes over a search whose latest probe, at x, gave `value`.
pub fn Widening.add(edit self, ticket: Ticket, search: Search, x: F64, value: F64) {
  lane = @lanes.add(ticket)
  (@lanes.xs[lane], @lanes.values[lane]) = (x, value)
  @set_search(lane, search)
}

// Takes steps until at most `left` problems are running. Each that stops either moves to `closing`
// or has its outcome written.
pub fn Widening.run_until<E>(
  edit self,
  left: LaneCount,
  function: fn([Size], [F64], edit [F64]) fails E,
  options: Options,
  edit closing: Closing,
  edit outcomes: [Outcome],
) fails E {
  if @lanes.running() <= left { return }
  for _ in 0..options.max_steps {
    @advance(options)
    @retire(function, options, edit closing, edit outcomes)
    while @lanes.close_gap() is some((gap, last)) { @set_search(gap, @search(last)) }
    if @is_active_blocked[..@lanes.count].has(1) { @hurry_blocked_sides() }
    if @lanes.count > 0 { @lanes.evaluate(function) }
    if @lanes.running() <= left { return }
  }

  panic("a problem ran past max_steps")
}

// Records each probe, and chooses the next. A lane that has crossed keeps its probe and its sides,
// which make up its bracket.
simd fn Widening.advance(edit self, options: Options) {
  claim every seats: Seats {
    if (old self).holds(seats) and seats.are_sound(options) {
      @lanes.all_hold(seats) and @has_advanced(seats)
    }
  }

  var stops: Flags = [0; capacity]
  for lane in 0..@lanes.span() {
    invariant every later in lane..capacity { identical(@state(later), (old self).state(later)) }
    invariant every done in 0..lane {
      advances((old self).state(done), options, @state(done), stops[done] != 0)
    }

    before = @search(lane)
    probe = @lanes.probe(lane)
    has_crossed = before.is_crossed_by(probe)
    var after = before.after(probe)
    x = after.active.next_x()
    after.active.stride *= growth(@lanes.steps(lane) - 1)
    @set_search(lane, if has_crossed { before } else { after })
    @lanes.xs[lane] = if has_crossed { probe.x } else { x }
    stops[lane] =
      flag(has_crossed | (not after.can_continue()) | @lanes.has_taken(lane, options.max_steps))
  }

  @lanes.vacate(stops)
}

simd fn Widening.hurry_blocked_sides(edit self) {
  claim every seats: Seats {
    if (old self).has_chosen(seats, false) { @has_chosen(seats, true) }
  }

  for lane in 0..@lanes.count {
    invariant every later in lane..capacity { identical(@lanes.xs[later], old @lanes.xs[later]) }
    invariant every done in 0..lane {
      identical(@lanes.xs[done], (old self).state(done).hurried_x())
    }

    side = @search(lane).active
    is_hurried = side.is_blocked & @lanes.has_taken(lane, patient_rounds + 1)
    @lanes.xs[lane] = if is_hurried { side.hurried_x() } else { @lanes.xs[lane] }
  }
}

fn Widening.retire<E>(
  self,
  function: fn([Size], [F64], edit [F64]) fails E,
  options: Options,
  edit closing: Closing,
  edit outcomes: [Outcome],
) fails E {
  for place in 0..@lanes.vacant.size {
    lane = @lanes.vacant.at(place)
    ticket = @lanes.ticket(lane)
    probe = @lanes.probe(lane)
    stopped = @search(lane)
    if probe.residual == 0.0 {
      outcomes[ticket.row] = Outcome.exact(probe, ticket.steps)
    } else if stopped.is_crossed_by(probe) {
      closing.run_until(capacity - 1, function, options, edit outcomes)
      closing.add(ticket, stopped.resting.edge, stopped.active.edge, probe, options, edit outcomes)
    } else {
      outcomes[ticket.row] = Outcome.unbracketed(stopped.failure(), ticket.steps)
    }
  }
}

inline fn Widening.search(self, lane: Lane) -> Search {
  Search {
    active: @active.get(lane, @is_active_blocked[lane] == 1),
    resting: @resting.get(lane, @is_resting_blocked[lane] == 1),
  }
}

inline fn Widening.set_search(edit self, lane: Lane, search: Search) {
  @active.set(lane, search.active)
  @resting.set(lane, search.resting)
  @is_active_blocked[lane] = u64(search.active.is_blocked)
  @is_resting_blocked[lane] = u64(search.resting.is_blocked)
}
