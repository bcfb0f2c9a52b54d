// The first stage, which takes in the problems and widens each guess for as long as that's simple:
// the function gives numbers, and the stride only doubles. Most searches cross their target here,
// and go straight to the closing stage. The few others are left to the widening stage, whose vector
// code has to do about twice as much.
part proofs/striding

import ./bracket { Point }
import ./closing { Closing }
import ./blocks { are_in_range, call_for_lanes }
import ./floats { signed_by }
import ./lane_list { Flags, flag }
import ./lanes { Lane, LaneCount, Lanes, Ticket, capacity }
import ./ledger { Book, Ledger }
import ./model { Move, Run, stop_at }
import ./outcome { Outcome }
import ./problem { Options, Problem }
import ./search { Search, first_stride, growth, patient_widening_rounds }
import ./seats { Seats }
import ./sides { Sides }
import ./widening { Widening }

pub type Striding {
  lanes: Lanes = Lanes.new(),
  active: Sides = Sides {},
  resting: Sides = Sides {},
}

pub fn Striding.new() -> Striding { Striding {} }

// Starts problems from the row `first` on, until the lanes are full or the problems run out.
// Returns the next row to start. It isn't vector code, but `simd` gets it shorter instructions.
internal simd fn Striding.admit(
  edit self,
  problems: [Problem],
  first: Size,
  edit ledger: Ledger,
  edit outcomes: [Outcome],
) -> Size {
  spec before = old ledger.book

  require first < problems.size, not @lanes.is_full()
  proved require @holds(before.striding), before.is_written_in(outcomes)
  proved require first == before.next_row, before.begins_with(problems)
  claim @has_admitted(before, ledger.book, outcomes), ledger.book.next_row == result
  claim first < result <= problems.size

  var row = first
  while row < problems.size and not @lanes.is_full() {
    invariant @has_admitted(before, ledger.book, outcomes), ledger.book.next_row == row

    problems.prefetch(row + capacity)
    outcomes.prefetch(row - ledger.first_row + 2 * capacity)
    match problems[row].refusal() {
      some(status) => ledger.refuse(row, Outcome.unbracketed(status, 0), edit outcomes)
      none => @add(row, problems[row], edit ledger)
    }

    row += 1
  }

  row
}

// The rest of the search is filled in once the guess has been evaluated.
inline fn Striding.add(edit self, row: Size, problem: Problem, edit ledger: Ledger) {
  spec before = old ledger.book

  proved require @holds(before.striding), problem.refusal() is none
  proved require row == before.next_row,
    row < before.problems.size,
    identical(problem, before.problems[row])
  claim @holds(ledger.book.striding), ledger.book.only_starts_rows(before)
  claim ledger.book.next_row == row + 1, ledger.book.keeps_reports(before)

  proof ledger.next_row_is_new()
  lane = @lanes.add(Ticket { row, target: problem.target, steps: 0 })
  search = Search.new(problem, F64.nan(), first_stride(problem))
  @lanes.xs[lane] = search.active.edge.x
  @active.limits[lane] = search.active.limit
  @active.strides[lane] = search.active.stride
  @resting.edges.xs[lane] = search.resting.edge.x
  @resting.limits[lane] = search.resting.limit
  @resting.strides[lane] = search.resting.stride
  ledger.start(lane)
}

// Takes steps until at most `left` problems are running.
internal fn Striding.run_until<E>(
  edit self,
  left: LaneCount,
  function: fn([Size], [F64], edit [F64]) fails E,
  options: Options,
  edit widening: Widening,
  edit closing: Closing,
  edit ledger: Ledger,
  edit outcomes: [Outcome],
) fails E {
  spec before = old ledger.book

  proved require @holds(before.striding), before.is_for(options, outcomes)
  proved require widening.holds(before.widening), closing.holds(before.closing)
  claim before call_for_lanes(_, rows, xs, _) { are_in_range(rows, xs, before.problems) }
  claim if succeeds { ledger.book.goes_as_alone(before, function) }
  claim if succeeds {
    @holds(ledger.book.striding) and has_run(widening, closing, before, ledger.book, outcomes)
  }

  claim if succeeds and left == 0 { ledger.book.striding.are_empty() }

  if @lanes.running() <= left { return }
  for _ in 0..options.max_steps {
    invariant @holds(ledger.book.striding),
      has_run(widening, closing, before, ledger.book, outcomes)
    invariant ledger.book.goes_as_alone(before, function)

    @step(function, options, edit widening, edit closing, edit ledger, edit outcomes)
    if @lanes.running() <= left { return }
  }

  panic("a problem ran past max_steps")
}

// Evaluates every problem once, and passes on those that this stage is done with.
fn Striding.step<E>(
  edit self,
  function: fn([Size], [F64], edit [F64]) fails E,
  options: Options,
  edit widening: Widening,
  edit closing: Closing,
  edit ledger: Ledger,
  edit outcomes: [Outcome],
) fails E {
  spec before = old ledger.book

  proved require @holds(before.striding), before.is_for(options, outcomes)
  proved require widening.holds(before.widening), closing.holds(before.closing)
  claim before call_for_lanes(_, rows, xs, _) { are_in_range(rows, xs, before.problems) }
  claim if succeeds { ledger.book.goes_as_alone(before, function) }
  claim if succeeds {
    @holds(ledger.book.striding) and has_run(widening, closing, before, ledger.book, outcomes)
  }

  @close_gaps(edit ledger)
  spec (asking, asked) = (self, ledger.book.striding)
  @lanes.evaluate(function, :striding, edit ledger)
  proof ledger.has_sound_seats(:striding)
  proof @was_evaluated(asking, asked, ledger.book.striding)
  @judge(options)
  for place in 0..@lanes.vacant.size {
    invariant @lanes.have_let_go(place, ledger.book.striding), @has_judged(ledger.book.striding)
    invariant has_run(widening, closing, before, ledger.book, outcomes)
    invariant ledger.book.goes_as_alone(before, function)

    lane = @lanes.vacant.at(place)
    @pass_on(lane, function, options, edit widening, edit closing, edit ledger, edit outcomes)
  }

  @choose()
}

// Moves a vacated lane's problem to a later stage, or writes its outcome.
inline fn Striding.pass_on<E>(
  self,
  lane: Lane,
  function: fn([Size], [F64], edit [F64]) fails E,
  options: Options,
  edit widening: Widening,
  edit closing: Closing,
  edit ledger: Ledger,
  edit outcomes: [Outcome],
) fails E {
  spec before = old ledger.book

  proved require @has_judged(before.striding), before.striding.has(lane), @lanes.vacant.has(lane)
  proved require widening.holds(before.widening), closing.holds(before.closing)
  proved require before.is_for(options, outcomes)
  claim before call_for_lanes(_, rows, xs, _) { are_in_range(rows, xs, before.problems) }
  claim if succeeds { ledger.book.goes_as_alone(before, function) }
  claim if succeeds {
    identical(ledger.book.striding, before.striding.with_seat(lane, none))
  }

  claim if succeeds { has_run(widening, closing, before, ledger.book, outcomes) }

  (ticket, probe) = (@lanes.ticket(lane), @lanes.probe(lane))
  behind = @resting.edges.get(lane)
  proof @is_done_with(lane, ledger.book.striding)
  if signed_by(probe.residual, behind.residual) < 0.0 {
    if closing.is_full() {
      closing.run_until(capacity - 1, function, options, edit ledger, edit outcomes)
    }

    closing.add(
      :striding,
      lane,
      ticket,
      behind,
      @active.edges.get(lane),
      probe,
      was_let_off: false,
      options,
      edit ledger,
      edit outcomes,
    )
  } else if probe.residual == 0.0 {
    ledger.report(:striding, lane, ticket.row, Outcome.exact(probe, ticket.steps), edit outcomes)
  } else {
    var search = @search(lane)
    if ticket.steps == 1 { search.active.edge = probe }
    widening.run_until(capacity - 1, function, options, edit closing, edit ledger, edit outcomes)
    widening.add(lane, ticket, search, probe.x, @lanes.values[lane], edit ledger)
  }
}

fn Striding.close_gaps(edit self, edit ledger: Ledger) {
  proved require @holds(ledger.book.striding)
  claim @holds(ledger.book.striding), ledger.book.only_reseats(old ledger.book, :striding)
  claim @lanes.vacant.size == 0
  claim @lanes.hold(ledger.book.striding), @lanes.ask_for(ledger.book.striding)

  while @lanes.close_gap(:striding, edit ledger) is some((gap, last)) {
    invariant @holds(ledger.book.striding), ledger.book.only_reseats(old ledger.book, :striding)

    @set_search(gap, @search(last))
  }
}

// Vacates every lane but those whose probe has the guess's sign, and that have somewhere to go
// next.
simd fn Striding.judge(edit self, options: Options) {
  claim every seats: Seats {
    if (old self).has_evaluated(seats) and seats.are_sound(options) {
      @lanes.all_hold(seats) and @has_judged(seats)
    }
  }

  most_steps = min(options.max_steps, patient_widening_rounds + 1)
  var stops: Flags = [0; capacity]
  for lane in 0..@lanes.padded_count() {
    invariant every done in 0..lane {
      judges((old self).state(done), options, @state(done), stops[done] != 0)
    }

    probe = @lanes.probe(lane)
    behind = if @lanes.has_taken(lane, 2) { @resting.edges.residuals[lane] } else { probe.residual }
    @resting.edges.residuals[lane] = behind
    is_stuck = (probe.x == @active.limits[lane]) & (not @resting.get(lane).has_room())
    stops[lane] = flag(
      (not (signed_by(probe.residual, behind) > 0.0))
        | is_stuck
        | @lanes.has_taken(lane, most_steps)
    )
  }

  @lanes.vacate(stops)
}

// Moves each active side's edge to its probe, and chooses the next. Vacant lanes come to no harm.
simd fn Striding.choose(edit self) {
  claim every seats: Seats {
    if (old self).has_judged(seats) and (old @lanes).hold(seats) { @holds(seats) }
  }

  for lane in 0..@lanes.count {
    invariant every done in 0..lane {
      identical(Move.widen(@search(done), @lanes.xs[done]), (old self).state(done).stride())
    }

    var search = @search(lane)
    search.active.edge = @lanes.probe(lane)
    search = search.with_next_side()
    @lanes.xs[lane] = search.active.next_x()
    search.active.stride *= growth(0)
    @set_search(lane, search)
  }
}

inline fn Striding.search(self, lane: Lane) -> Search {
  Search { active: @active.get(lane), resting: @resting.get(lane) }
}

inline fn Striding.set_search(edit self, lane: Lane, search: Search) {
  @active.set(lane, search.active)
  @resting.set(lane, search.resting)
}
