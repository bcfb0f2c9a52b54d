// The stage for searches that have met a NaN, run out of room or steps, or gone on for long. Few
// do, but those can take hundreds of steps, so they wait here until they fill a block.
part proofs/widening

import ./bracket { Point }
import ./closing { Closing }
import ./blocks { are_in_range, call_for_lanes }
import ./lane_list { Flags, LaneList, flag }
import ./lanes { Lane, LaneCount, Lanes, Ticket, capacity }
import ./ledger { Book, Ledger }
import ./model { Move, Run, stop_at }
import ./outcome { Outcome }
import ./problem { Options }
import ./search { Search, growth, patient_widening_rounds }
import ./seats { Seats }
import ./sides { Sides }

// Between steps, each lane has a probe that has been evaluated, but that its search hasn't seen.
pub type Widening {
  lanes: Lanes = Lanes.new(),
  active: Sides = Sides {},
  resting: Sides = Sides {},
  is_active_blocked: Flags = [0; capacity],
  is_resting_blocked: Flags = [0; capacity],
  was_let_off: Flags = [0; capacity],
}

pub fn Widening.new() -> Widening { Widening {} }

// Takes over a search from a lane of the first stage. Its latest probe, at x, gave `value`.
internal fn Widening.add(
  edit self,
  from_lane: Lane,
  ticket: Ticket,
  search: Search,
  x: F64,
  value: F64,
  edit ledger: Ledger,
) {
  spec before = old ledger.book
  spec probe = Point { x, residual: value - ticket.target }

  proved require @holds(before.widening)
  proved require before.striding.get(from_lane) is some(seat)
    and ticket.is_for(seat)
    and State { search, probe, steps: ticket.steps }.has_probed(seat.run)
  claim @holds(ledger.book.widening), ledger.book.keeps_reports(before)
  claim ledger.book.has_passed_on(before, :striding, from_lane, :widening)

  lane = @lanes.add(ticket)
  (@lanes.xs[lane], @lanes.values[lane]) = (x, value)
  @set_search(lane, search)
  ledger.move(:striding, from_lane, :widening, lane)
}

// Takes steps until at most `left` problems are running. Each that stops either moves to `closing`
// or has its outcome written.
internal fn Widening.run_until<E>(
  edit self,
  left: LaneCount,
  function: fn([Size], [F64], edit [F64]) fails E,
  options: Options,
  edit closing: Closing,
  edit ledger: Ledger,
  edit outcomes: [Outcome],
) fails E {
  spec before = old ledger.book

  proved require @holds(before.widening),
    closing.holds(before.closing),
    before.is_for(options, outcomes)
  claim before call_for_lanes(_, rows, xs, _) { are_in_range(rows, xs, before.problems) }
  claim if succeeds { ledger.book.goes_as_alone(before, function) }
  claim if succeeds {
    @holds(ledger.book.widening) and has_run(closing, before, ledger.book, outcomes)
  }

  claim if succeeds and left == 0 { ledger.book.widening.are_empty() }

  if @lanes.running() <= left { return }
  for _ in 0..options.max_steps {
    invariant @holds(ledger.book.widening), has_run(closing, before, ledger.book, outcomes)
    invariant ledger.book.goes_as_alone(before, function)

    @step(function, options, edit closing, edit ledger, edit outcomes)
    if @lanes.running() <= left { return }
  }

  panic("a problem ran past max_steps")
}

// Moves every search on from its latest probe, and evaluates those that stay here once more.
fn Widening.step<E>(
  edit self,
  function: fn([Size], [F64], edit [F64]) fails E,
  options: Options,
  edit closing: Closing,
  edit ledger: Ledger,
  edit outcomes: [Outcome],
) fails E {
  spec before = old ledger.book

  proved require @holds(before.widening), closing.holds(before.closing)
  proved require before.is_for(options, outcomes)
  claim before call_for_lanes(_, rows, xs, _) { are_in_range(rows, xs, before.problems) }
  claim if succeeds { ledger.book.goes_as_alone(before, function) }
  claim if succeeds {
    @holds(ledger.book.widening) and has_run(closing, before, ledger.book, outcomes)
  }

  proof ledger.has_sound_seats(:widening)
  @advance(options)
  @let_off(options)
  @retire(function, options, edit closing, edit ledger, edit outcomes)
  @line_up(edit ledger)
  if @lanes.count > 0 { @lanes.evaluate(function, :widening, edit ledger) }
}

// Records each probe, and chooses the next. A lane that has crossed keeps its probe and its sides,
// which make up its bracket. So does one that has met its first NaN, which is left to `let_off`.
simd fn Widening.advance(edit self, options: Options) {
  claim every seats: Seats {
    if (old self).holds(seats) and seats.are_sound(options) {
      @has_advanced_but(@lanes.vacant, seats)
    }
  }

  var stops: Flags = [0; capacity]
  for lane in 0..@lanes.padded_count() {
    invariant every done in 0..lane {
      advances((old self).state(done), options, @state(done), stops[done] != 0)
    }

    before = @search(lane)
    probe = @lanes.probe(lane)
    is_kept = before.is_crossed_by(probe) | before.lets_off(probe)
    var after = before.after(probe)
    x = after.active.next_x()
    after.active.stride *= growth(@lanes.steps(lane) - 1)
    @set_search(lane, if is_kept { before } else { after })
    @lanes.xs[lane] = if is_kept { probe.x } else { x }
    stops[lane] =
      flag(is_kept | (not after.can_continue()) | @lanes.has_taken(lane, options.max_steps))
  }

  @lanes.vacate(stops)
}

// Sends each search that stopped at its first NaN on its detour, if it has one and a step for it.
fn Widening.let_off(edit self, options: Options) {
  claim every seats: Seats {
    if (old self).has_advanced_but(old @lanes.vacant, seats) and seats.are_sound(options) {
      @lanes.all_hold(seats) and @has_advanced(seats)
    }
  }

  var stopped = copy @lanes.vacant
  while stopped.pop() is some(lane) {
    invariant every other in 0..capacity {
      if (old @lanes.vacant).has(other) and not stopped.has(other) {
        is_sent_on((old self).state(other), options, @state(other), @lanes.vacant.has(other))
      } else {
        identical(@state(other), (old self).state(other))
          and @lanes.vacant.has(other) == (old @lanes.vacant).has(other)
          and stopped.has(other) == @lanes.vacant.has(other)
      }
    }

    (search, probe) = (@search(lane), @lanes.probe(lane))
    if search.lets_off(probe)
        and not @lanes.has_taken(lane, options.max_steps)
        and search.detour(probe.x) is some(x) {
      @lanes.xs[lane] = x
      @was_let_off[lane] = 1
      @lanes.resume(lane)
    }
  }
}

// Closes the gaps, and settles where each lane is evaluated next.
fn Widening.line_up(edit self, edit ledger: Ledger) {
  proved require @has_advanced(ledger.book.widening), @lanes.hold(ledger.book.widening)
  claim @has_chosen(ledger.book.widening, true),
    ledger.book.only_reseats(old ledger.book, :widening)
  claim @lanes.vacant.size == 0,
    @lanes.hold(ledger.book.widening),
    @lanes.ask_for(ledger.book.widening)

  while @lanes.close_gap(:widening, edit ledger) is some((gap, last)) {
    invariant @has_chosen(ledger.book.widening, false)

    @set_search(gap, @search(last))
  }

  if @is_active_blocked[..@lanes.count].has(1) { @hurry_blocked_sides() }
}

simd fn Widening.hurry_blocked_sides(edit self) {
  claim every seats: Seats {
    if (old self).has_chosen(seats, false) { @has_chosen(seats, true) }
  }

  for lane in 0..@lanes.count {
    side = @search(lane).active
    is_hurried = side.is_blocked & @lanes.has_taken(lane, patient_widening_rounds + 1)
    @lanes.xs[lane] = if is_hurried { side.hurried_x() } else { @lanes.xs[lane] }
  }
}

fn Widening.retire<E>(
  self,
  function: fn([Size], [F64], edit [F64]) fails E,
  options: Options,
  edit closing: Closing,
  edit ledger: Ledger,
  edit outcomes: [Outcome],
) fails E {
  spec before = old ledger.book

  proved require @lanes.all_hold(before.widening), @has_advanced(before.widening)
  proved require closing.holds(before.closing), before.is_for(options, outcomes)
  claim before call_for_lanes(_, rows, xs, _) { are_in_range(rows, xs, before.problems) }
  claim if succeeds { ledger.book.goes_as_alone(before, function) }
  claim if succeeds {
    @lanes.hold(ledger.book.widening) and @has_advanced(ledger.book.widening)
  }

  claim if succeeds { has_run(closing, before, ledger.book, outcomes) }

  for place in 0..@lanes.vacant.size {
    invariant @lanes.have_let_go(place, ledger.book.widening), @has_advanced(ledger.book.widening)
    invariant has_run(closing, before, ledger.book, outcomes)
    invariant ledger.book.goes_as_alone(before, function)

    lane = @lanes.vacant.at(place)
    ticket = @lanes.ticket(lane)
    probe = @lanes.probe(lane)
    stopped = @search(lane)
    if probe.residual == 0.0 {
      ledger.report(:widening, lane, ticket.row, Outcome.exact(probe, ticket.steps), edit outcomes)
    } else if stopped.is_crossed_by(probe) {
      closing.run_until(capacity - 1, function, options, edit ledger, edit outcomes)
      closing.add(
        :widening,
        lane,
        ticket,
        stopped.resting.edge,
        stopped.active.edge,
        probe,
        stopped.was_let_off,
        options,
        edit ledger,
        edit outcomes,
      )
    } else {
      ledger.report(
        :widening,
        lane,
        ticket.row,
        Outcome.unbracketed(stopped.failure(probe), ticket.steps),
        edit outcomes,
      )
    }
  }
}

inline fn Widening.search(self, lane: Lane) -> Search {
  Search {
    active: @active.get(lane, @is_active_blocked[lane] == 1),
    resting: @resting.get(lane, @is_resting_blocked[lane] == 1),
    was_let_off: @was_let_off[lane] == 1,
  }
}

inline fn Widening.set_search(edit self, lane: Lane, search: Search) {
  @active.set(lane, search.active)
  @resting.set(lane, search.resting)
  @is_active_blocked[lane] = u64(search.active.is_blocked)
  @is_resting_blocked[lane] = u64(search.resting.is_blocked)
  @was_let_off[lane] = u64(search.was_let_off)
}
