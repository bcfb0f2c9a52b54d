// Closes in on a bracketed root, by Chandrupatla's method: inverse quadratic interpolation where
// the last three points show that it's safe, and halving elsewhere.
part proofs/closing

import ./blocks { are_in_range, call_for_lanes }
import ./bracket { Bracket, Point, Tolerance, are_close, may_be_narrow }
import ./floats { greater, is_between, kept_inside, lesser, signed_by }
import ./lane_list { Flags, LaneList, flag }
import ./lanes { Lane, LaneCount, Lanes, Points, Ticket, capacity }
import ./ledger { Book, Ledger, Stage }
import ./middles { hurried_middle, skewed_middle }
import ./model { Move, Run, is_site_of, stop_at }
import ./outcome { Outcome }
import ./problem { Options }
import ./seats { Seats }
import ./sites { Site }

// After a problem has had this many rounds here, every other one hurries. That ends it within 240
// more, since at most 53 of those try 0 or come down toward it, and 64 halve by rank.
pub const patient_closing_rounds = 16

// The problems whose roots are trapped.
pub type Closing {
  lanes: Lanes = Lanes.new(),

  // The low ends of the brackets, and then the high ends.
  ends: Points<2 * capacity> = Points {},

  // The end that each bracket lost in its last cut, which is the third point to interpolate by.
  // After a NaN that was let off, it's the detour instead, whose residual is NaN as it isn't known.
  dropped: Points<capacity> = Points {},

  // The round in which each problem is next to hurry.
  hurry_at: [Int; capacity] = [0; capacity],

  // Whether each problem has been let off a NaN, which happens only once.
  was_let_off: [Bool; capacity] = [false; capacity],
}

pub fn Closing.new() -> Closing { Closing {} }

pub inline fn Closing.is_full(self) -> Bool { @lanes.is_full() }

// Takes over an earlier stage's problem, which has crossed the target between `near` and `across`.
// `behind` is another point with `near`'s sign, on the far side of it, or else `near` again. After
// a detour it may be anywhere, which at worst makes the first estimate a poor one.
internal inline fn Closing.add(
  edit self,
  from: Stage,
  from_lane: Lane,
  ticket: Ticket,
  behind: Point,
  near: Point,
  across: Point,
  was_let_off: Bool,
  options: Options,
  edit ledger: Ledger,
  edit outcomes: [Outcome],
) {
  spec before = old ledger.book

  require not @is_full()
  proved require from is not :closing, @holds(before.closing), before.is_for(options, outcomes)
  proved require before.seats(from).get(from_lane) is some(seat)
    and ticket.is_for(seat)
    and identical(across, seat.run.probe)
    and seat.run.has_crossed(behind, near, was_let_off)
  claim @holds(ledger.book.closing), ledger.book.is_written_in(outcomes)
  claim ledger.book.has_passed_on(before, from, from_lane, :closing)

  proof ledger.has_sound_seats(from)
  (low, high) = (lesser(near.x, across.x), greater(near.x, across.x))
  if ticket.steps >= options.max_steps or may_be_narrow(low, high, options.tolerance) {
    bracket = Bracket.between(near, across)
    if ticket.steps >= options.max_steps or bracket.is_narrow(options.tolerance) {
      outcome = Outcome.bracketed(bracket, false, ticket.steps, options.tolerance)
      ledger.report(from, from_lane, ticket.row, outcome, edit outcomes)
      return
    }
  }

  lane = @give_lane(ticket, behind, near, across, was_let_off)
  ledger.move(from, from_lane, :closing, lane)
}

// Starts a scan's site, which has taken no step, and writes its outcome at once if it needs none.
// Its `place` in the list of sites stands for a row.
internal inline fn Closing.add_site(
  edit self,
  place: Size,
  site: Site,
  options: Options,
  edit ledger: Ledger,
  edit outcomes: [Outcome],
) {
  spec before = old ledger.book

  require not @is_full()
  proved require @holds(before.closing), before.is_for(options, outcomes)
  proved require place == before.next_row, place < before.problems.size
  proved require identical(before.problems[place], site.problem()),
    is_site_of(site.bracket, site.problem())
  claim @holds(ledger.book.closing), ledger.book.is_written_in(outcomes)
  claim ledger.book.has_started_site(before)

  ends = site.bracket
  if ends.low.residual == 0.0 {
    ledger.report_site(place, ends, Outcome.exact(ends.low, 0), edit outcomes)
    return
  }

  if may_be_narrow(ends.low.x, ends.high.x, options.tolerance)
      and ends.is_narrow(options.tolerance) {
    outcome = Outcome.bracketed(ends, met_nan: false, steps: 0, options.tolerance)
    ledger.report_site(place, ends, outcome, edit outcomes)
    return
  }

  // A cell has no third point to interpolate by. With one of its ends for that, it's halved first.
  ticket = Ticket { row: place, target: site.target, steps: 0 }
  lane = @give_lane(ticket, behind: ends.low, near: ends.low, across: ends.high, was_let_off: false)
  ledger.start_site(ends, lane)
}

// Gives a problem a lane, with a bracket from `near` to `across`.
inline fn Closing.give_lane(
  edit self,
  ticket: Ticket,
  behind: Point,
  near: Point,
  across: Point,
  was_let_off: Bool,
) -> Lane {
  require not @is_full()

  // An index puts the ends in order, where a branch would be mispredicted half of the time.
  lane = @lanes.add(ticket)
  offset = capacity * Int(across.x < near.x)
  @ends.set(lane + offset, near)
  @ends.set(lane + capacity - offset, across)
  @dropped.set(lane, behind)
  @hurry_at[lane] = @lanes.round + patient_closing_rounds
  @was_let_off[lane] = was_let_off
  lane
}

// Takes steps until at most `left` problems are running, and writes the outcome of each that stops.
internal fn Closing.run_until<E>(
  edit self,
  left: LaneCount,
  function: fn([Size], [F64], edit [F64]) fails E,
  options: Options,
  edit ledger: Ledger,
  edit outcomes: [Outcome],
) fails E {
  spec before = old ledger.book

  proved require @holds(before.closing), before.is_for(options, outcomes)
  claim before call_for_lanes(_, rows, xs, _) { are_in_range(rows, xs, before.problems) }
  claim if succeeds { ledger.book.goes_as_alone(before, function) }
  claim if succeeds { @has_run(before, ledger.book, outcomes) }
  claim if succeeds and left == 0 { ledger.book.closing.are_empty() }

  if @lanes.running() <= left { return }
  for _ in 0..options.max_steps {
    invariant @has_run(before, ledger.book, outcomes)
    invariant ledger.book.goes_as_alone(before, function)

    @step(function, options, edit ledger, edit outcomes)
    if @lanes.running() <= left { return }
  }

  panic("a problem ran past max_steps")
}

// Evaluates every problem once.
fn Closing.step<E>(
  edit self,
  function: fn([Size], [F64], edit [F64]) fails E,
  options: Options,
  edit ledger: Ledger,
  edit outcomes: [Outcome],
) fails E {
  spec before = old ledger.book

  proved require @holds(before.closing), before.is_for(options, outcomes)
  claim before call_for_lanes(_, rows, xs, _) { are_in_range(rows, xs, before.problems) }
  claim if succeeds { ledger.book.goes_as_alone(before, function) }
  claim if succeeds { @has_run(before, ledger.book, outcomes) }

  @close_gaps(edit ledger)
  proof ledger.has_sound_seats(:closing)
  @choose(options)
  spec (asking, asked) = (self, ledger.book.closing)
  @lanes.evaluate(function, :closing, edit ledger)
  proof ledger.has_sound_seats(:closing)
  proof @was_evaluated(asking, asked, ledger.book.closing)
  @cut(options)
  @retire(options, edit ledger, edit outcomes)
}

simd fn Closing.choose(edit self, options: Options) {
  claim @lanes.vacant.size == old @lanes.vacant.size
  claim every seats: Seats {
    if (old self).holds(seats) and seats.are_sound(options) {
      @has_chosen(seats) and @lanes.hold(seats) and @lanes.ask_for(seats)
    }
  }

  var hurries: Flags = [0; capacity]
  for lane in 0..@lanes.padded_count() {
    invariant every done in 0..lane {
      identical(@lanes.xs[done], next_x(@bracket(done), @dropped.get(done), options.tolerance))
        and (hurries[done] != 0) == (@hurry_at[done] == @lanes.round)
    }

    @lanes.xs[lane] = next_x(@bracket(lane), @dropped.get(lane), options.tolerance)
    hurries[lane] = flag(@hurry_at[lane] == @lanes.round)
  }

  var hurried = LaneList.flagged(hurries, @lanes.count)
  spec unhurried = self
  while hurried.pop() is some(lane) {
    invariant every other in 0..@lanes.count {
      if hurries[other] != 0 and not hurried.has(other) {
        identical(@lanes.xs[other], hurried_x(@bracket(other), @was_let_off[other]))
          and @wait(other) == 2
      } else {
        identical(@lanes.xs[other], unhurried.lanes.xs[other])
          and @hurry_at[other] == unhurried.hurry_at[other]
          and hurried.has(other) == (hurries[other] != 0)
      }
    }

    @lanes.xs[lane] = hurried_x(@bracket(lane), @was_let_off[lane])
    @hurry_at[lane] += 2
  }
}

// Cuts each bracket at its newest point, and vacates the lanes that may have stopped.
simd fn Closing.cut(edit self, options: Options) {
  claim every seats: Seats {
    if (old self).has_evaluated(seats) and seats.are_sound(options) {
      @lanes.all_hold(seats) and @has_cut(seats)
    }
  }

  var stops: Flags = [0; capacity], nans = flag(false)
  for lane in 0..@lanes.padded_count() {
    invariant every done in 0..lane {
      is_cut((old self).bracket(done), @lanes.probe(done), @bracket(done), @dropped.get(done))
    }

    invariant every done in 0..lane { stops[done] != 0 or @can_go_on(done, options) }
    invariant every done in 0..lane { nans != 0 or not @lanes.probe(done).residual.is_nan() }
    invariant every later in lane..capacity {
      identical(@bracket(later), (old self).bracket(later))
    }

    newest = @lanes.probe(lane)
    (after, dropped) = split(@bracket(lane), newest)
    @set_bracket(lane, after)
    @dropped.set(lane, dropped)
    nans |= flag(newest.residual.is_nan())
    stops[lane] = flag(
      may_be_narrow(after.low.x, after.high.x, options.tolerance)
        | newest.residual.is_nan()
        | @lanes.has_taken(lane, options.max_steps)
    )
  }

  if nans != 0 { @let_off() }
  @lanes.vacate(stops)
}

// Gives a detour to each problem that has just met its first NaN, if its bracket has room for one.
fn Closing.let_off(edit self) {
  claim every lane in 0..@lanes.count {
    identical(@move(lane), with_detour((old self).move(lane), @lanes.probe(lane)))
  }

  for lane in 0..@lanes.count {
    probe = @lanes.probe(lane)
    if probe.residual.is_nan()
        and not @was_let_off[lane]
        and @bracket(lane).detour(probe.x) is some(x) {
      @dropped.set(lane, Point { x, residual: F64.nan() })
      @was_let_off[lane] = true

      // The detour stands in for this round's probe, so it's never a round that hurries.
      @hurry_at[lane] += 1
    }
  }
}

// Writes the outcome of each vacated lane. About half are exact roots, at random, so those are set
// apart first, to make the branches easy to predict.
fn Closing.retire(edit self, options: Options, edit ledger: Ledger, edit outcomes: [Outcome]) {
  spec before = old ledger.book

  proved require @lanes.all_hold(before.closing),
    @has_cut(before.closing),
    before.is_for(options, outcomes)
  claim @has_run(before, ledger.book, outcomes), identical(ledger.book.runs, before.runs)

  var (exact, others) = @lanes.vacant.partition(lane => @ends.residuals[lane] == 0.0)
  while exact.pop() is some(lane) {
    invariant ledger.book.has_reported(before, :closing, outcomes), @has_cut(ledger.book.closing)
    invariant every other in 0..capacity {
      if exact.has(other) { @lanes.vacant.has(other) and @ends.residuals[other] == 0.0 }
    }

    invariant every other in 0..capacity {
      ledger.book.closing.has(other)
        == (@lanes.is_running(other) or exact.has(other) or others.has(other))
    }

    ticket = @lanes.ticket(lane)
    outcome = Outcome.exact(@ends.get(lane), ticket.steps)
    ledger.report(:closing, lane, ticket.row, outcome, edit outcomes)
  }

  while others.pop() is some(lane) {
    invariant ledger.book.has_reported(before, :closing, outcomes), @has_cut(ledger.book.closing)
    invariant every other in 0..capacity {
      if others.has(other) { @lanes.vacant.has(other) and @ends.residuals[other] != 0.0 }
    }

    invariant every other in 0..capacity {
      ledger.book.closing.has(other) == (@lanes.is_running(other) or others.has(other))
    }

    proof ledger.has_sound_seats(:closing)
    ticket = @lanes.ticket(lane)
    met_nan = @lanes.values[lane].is_nan() and not is_detour(@dropped.get(lane))
    outcome = Outcome.bracketed(@bracket(lane), met_nan, ticket.steps, options.tolerance)
    spec run = (ledger.book.closing.get(lane) else never).run
    prove is_left_with(run, @move(lane))
    prove identical(run.options, options),
      run.steps == ticket.steps,
      identical(run.probe, @lanes.probe(lane))
    proof nan_comes_from_value(@lanes.values[lane], ticket.target)
    prove met_nan == (run.probe.residual.is_nan() and not is_detour(@dropped.get(lane)))
    proof outcome_is_the_models(
      run,
      @bracket(lane),
      @dropped.get(lane),
      @wait(lane),
      @was_let_off[lane],
      outcome,
    )
    if outcome.status is :out_of_steps and ticket.steps < options.max_steps {
      // It has a detour to take, or it passed the quick test but isn't quite narrow.
      @lanes.resume(lane)
    } else {
      ledger.report(:closing, lane, ticket.row, outcome, edit outcomes)
    }
  }
}

fn Closing.close_gaps(edit self, edit ledger: Ledger) {
  proved require @holds(ledger.book.closing)
  claim @holds(ledger.book.closing), ledger.book.only_reseats(old ledger.book, :closing)
  claim @lanes.vacant.size == 0

  while @lanes.close_gap(:closing, edit ledger) is some((gap, last)) {
    invariant @holds(ledger.book.closing), ledger.book.only_reseats(old ledger.book, :closing)

    @set_bracket(gap, @bracket(last))
    @dropped.set(gap, @dropped.get(last))
    @hurry_at[gap] = @hurry_at[last]
    @was_let_off[gap] = @was_let_off[last]
  }
}

inline fn Closing.bracket(self, lane: Lane) -> Bracket {
  Bracket { low: @ends.get(lane), high: @ends.get(capacity + lane) }
}

inline fn Closing.set_bracket(edit self, lane: Lane, bracket: Bracket) {
  @ends.set(lane, bracket.low)
  @ends.set(capacity + lane, bracket.high)
}

// Cuts a bracket that straddles its root, and also returns the end that was dropped. It takes half
// as many comparisons as its model, `cut_at`, which works on any bracket.
inline fn split(bracket: Bracket, point: Point) -> (Bracket, Point) {
  claim if bracket.straddles() { identical(result.0, bracket.cut_at(point)) }

  lean = signed_by(point.residual, bracket.low.residual)
  low = if lean >= 0.0 { point } else { bracket.low }
  high = if lean <= 0.0 { point } else { bracket.high }
  (Bracket { low, high }, if lean >= 0.0 { bracket.low } else { bracket.high })
}

pub inline fn is_detour(dropped: Point) -> Bool { dropped.residual.is_nan() }

// Chooses where to evaluate next. The bracket's newest end is the one beside the dropped point.
pub inline fn next_x(bracket: Bracket, dropped: Point, tolerance: Tolerance) -> F64 {
  // Whatever the function gave, a problem that goes on is evaluated strictly inside its bracket.
  claim if bracket.low.x <= bracket.high.x and not bracket.is_narrow(tolerance) {
    bracket.low.x < result < bracket.high.x
  }

  (low, high) = (bracket.low.x, bracket.high.x)
  moved_low = dropped.x <= low
  estimate = interpolate(
    newest: if moved_low { bracket.low } else { bracket.high },
    opposite: if moved_low { bracket.high } else { bracket.low },
    dropped,
  )

  // Estimates tend to close in from one side. Keeping clear of the ends makes the last one land
  // just past the root, which brings the far end in too. A NaN passes through, to be refused below.
  floor = low + clearance(low, tolerance)
  ceiling = high - clearance(high, tolerance)
  raised = if estimate < floor { floor } else { estimate }
  cleared = if raised > ceiling { ceiling } else { raised }
  x = if is_detour(dropped) { dropped.x } else { cleared }
  if is_between(x, low, high) { x } else { kept_inside(skewed_middle(low, high), low, high) }
}

// Where to evaluate in a round that hurries. A root at 0 is common, and it's a long way down to it,
// so 0 is tried first, as long as a NaN there would be let off.
pub inline fn hurried_x(bracket: Bracket, was_let_off: Bool) -> F64 {
  claim if any x: F64 { bracket.low.x < x < bracket.high.x } {
    bracket.low.x < result < bracket.high.x
  }

  (low, high) = (bracket.low.x, bracket.high.x)
  if low < 0.0 < high and not was_let_off { 0.0 } else { hurried_middle(low, high) }
}

// Half of the tolerance, and at least enough to reach the next float.
inline fn clearance(x: F64, tolerance: Tolerance) -> F64 {
  (half, least) = (0.5 * tolerance.at(x), F64.epsilon() * x.abs())
  if half > least { half } else { least }
}

// Fits x as a quadratic in the residual, and returns its value at a residual of 0. It's NaN if that
// curve doubles back between the points, as Chandrupatla's test shows.
//
// The residuals are scaled by their spread, so that their products can't overflow or vanish.
// Division is the slowest part of a step, so the formulas are arranged to need only two.
inline fn interpolate(newest: Point, opposite: Point, dropped: Point) -> F64 {
  scale = 1.0 / (dropped.residual - opposite.residual)
  share = (newest.residual - opposite.residual) * scale
  rest = 1.0 - share
  (to_opposite, to_dropped) = (opposite.x - newest.x, dropped.x - newest.x)
  width = (dropped.x - opposite.x).abs()
  is_safe = (share * share * width < to_opposite.abs()) & (rest * rest * width < to_dropped.abs())

  pull = to_opposite * (dropped.residual * scale * rest)
    + to_dropped * (opposite.residual * scale * share)
  x = newest.x + pull * (newest.residual * scale / (share * rest))
  if is_safe { x } else { F64.nan() }
}
