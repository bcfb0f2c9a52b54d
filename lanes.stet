// The problems that one stage is working on. Each has a lane, and each field is a column with an
// item for every lane, so that a loop over the lanes becomes vector code.
//
// A problem that stops leaves its lane vacant for the next one. Any gaps are closed before the
// caller's function is evaluated, so it never sees a problem that has stopped.
part proofs/lanes

import ./alone { go_as_alone, run_alone, step_is_as_alone }
import ./blocks { are_in_range, call_for_lanes, value_at }
import ./bracket { Point }
import ./lane_list { Flags, LaneList }
import ./ledger { Book, Ledger, Stage }
import ./problem { StepLimit }
import ./search { allows }
import ./seats { Seat, Seats }

// At this size, the two busy stages fit in the first-level cache together. It isn't a power of two,
// or one lane's items would compete for the same few sets of that cache. A LaneList needs a
// multiple of 16 that's at most 256.
pub const capacity = 144

pub type Lane = Int where 0 <= it < capacity
pub type LaneCount = Int where 0 <= it <= capacity
pub type Column = [F64; capacity]

// A column of points.
pub data Points<n> { xs: [F64; n] = [0.0; n], residuals: [F64; n] = [0.0; n] }

pub inline fn Points.get<n>(self, at: Size) -> Point {
  require at < n

  Point { x: @xs[at], residual: @residuals[at] }
}

pub inline fn Points.set<n>(edit self, at: Size, point: Point) {
  require at < n

  @xs[at] = point.x
  @residuals[at] = point.residual
}

// What a problem takes with it from one stage to the next.
pub data Ticket { row: Size, target: F64, steps: Int }

pub type Lanes {
  // The lanes before this are running or vacant.
  pub readonly count: LaneCount = 0,
  pub readonly vacant: LaneList = LaneList.new(),

  // How many blocks this stage has evaluated. A problem has taken `round - start` steps, so no
  // column has to be updated to count them.
  pub readonly round: Size = 0,
  pub readonly starts: [Int; capacity] = [0; capacity],
  rows: [Size; capacity] = [0; capacity],
  targets: Column = [0.0; capacity],

  // A stage writes where to evaluate next, and `evaluate` writes the function's values.
  pub xs: Column = [0.0; capacity],
  pub values: Column = [0.0; capacity],
}
  claim every lane in @count..capacity { not @vacant.has(lane) }

pub inline fn Lanes.new() -> Lanes { Lanes {} }

pub spec fn Lanes.is_running(self, lane: Lane) -> Bool { lane < @count and not @vacant.has(lane) }

pub inline fn Lanes.is_full(self) -> Bool { @vacant.size == 0 and @count == capacity }

pub inline fn Lanes.running(self) -> Int {
  claim if result <= 0 {
    every lane in 0..capacity { not @is_running(lane) }
  }

  claim every seats: Seats {
    if result <= 0 and @hold(seats) { seats.are_empty() }
  }

  proof if @vacant.size >= @count { @vacant.has_all_if_full(@count) }
  @count - @vacant.size
}

// How many lanes a vector loop visits. It does whole groups, so it may also see a few idle lanes.
pub inline fn Lanes.padded_count(self) -> LaneCount {
  claim result >= @count

  @count.ceil_div(16) * 16
}

pub inline fn Lanes.ticket(self, lane: Lane) -> Ticket {
  Ticket { row: @rows[lane], target: @targets[lane], steps: @steps(lane) }
}

pub inline fn Lanes.steps(self, lane: Lane) -> Int { @round - @starts[lane] }

pub inline fn Lanes.has_taken(self, lane: Lane, steps: StepLimit) -> Bool {
  @starts[lane] <= @round - steps
}

// The point that was last evaluated.
pub inline fn Lanes.probe(self, lane: Lane) -> Point {
  Point { x: @xs[lane], residual: @values[lane] - @targets[lane] }
}

// Gives a problem a lane.
pub inline fn Lanes.add(edit self, ticket: Ticket) -> Lane {
  require not @is_full()

  // It never takes the lane of another problem.
  claim not (old self).is_running(result) and identical(@ticket(result), ticket)
  claim every lane in 0..capacity {
    @is_running(lane) == ((old self).is_running(lane) or lane == result)
  }

  lane = @vacant.pop() else {
    @count += 1
    @count - 1
  }

  @set_ticket(lane, ticket)
  lane
}

inline fn Lanes.set_ticket(edit self, lane: Lane, ticket: Ticket) {
  @rows[lane] = ticket.row
  @targets[lane] = ticket.target
  @starts[lane] = @round - ticket.steps
}

// Fills a vacant lane from the last one, and says which they were, so that the stage can do the
// same. The highest gap goes first, so a lane is never filled from another gap.
internal inline fn Lanes.close_gap(edit self, stage: Stage, edit ledger: Ledger) -> (Lane, Lane)? {
  spec before = old ledger.book
  spec seats = before.seats(stage)

  proved require @hold(seats)
  claim @hold(ledger.book.seats(stage)), ledger.book.only_reseats(before, stage)
  claim identical(ledger.book.seats(stage), match result {
    some((gap, last)) if gap != last => seats.with_seat(last, none).with_seat(gap, seats.get(last))
    else => seats
  })

  claim if result is none { @vacant.size == 0 and identical(self, old self) }
  claim if result is some((gap, last)) {
    not (old self).is_running(gap) and every lane in 0..capacity {
      @is_running(lane)
        == (lane != last and (old self).is_running(if lane == gap { last } else { lane }))
    }
  }

  gap = try @vacant.pop()
  @count -= 1
  @set_ticket(gap, @ticket(@count))
  @xs[gap] = @xs[@count]
  if gap != @count { ledger.move(stage, @count, stage, gap) }
  (gap, @count)
}

// Vacates the lanes that are flagged.
pub inline fn Lanes.vacate(edit self, flags: Flags) { @vacant = LaneList.flagged(flags, @count) }

// Lets a problem whose lane was just vacated go on after all.
pub inline fn Lanes.resume(edit self, lane: Lane) { @vacant.remove(lane) }

// Takes a step for every problem, with one call of the caller's function.
//
// The caller's loop is compiled into this. It isn't a `simd fn`, since a loop that calls `pow`
// would be three times slower in the version for AVX-512.
internal fn Lanes.evaluate<E>(
  edit self,
  function: fn([Size], [F64], edit [F64]) fails E,
  stage: Stage,
  edit ledger: Ledger,
) fails E {
  spec before = old ledger.book

  require @vacant.size == 0
  proved require @hold(before.seats(stage)), @ask_for(before.seats(stage))
  claim before call_for_lanes(_, rows, xs, _) { are_in_range(rows, xs, before.problems) }
  claim if succeeds { ledger.book.goes_as_alone(before, function) }
  claim if succeeds {
    @round == old @round + 1
      and @all_hold(ledger.book.seats(stage))
      and @have_probes(ledger.book.seats(stage))
      and ledger.book.seats(stage).follow(before.seats(stage), @values)
  }

  claim ledger.book.differs_only_in(before, stage, stage), ledger.book.keeps_reports(before)

  clear(edit @values)
  proof @ask_in_range(stage, ledger)
  call_for_lanes(function, @rows[..@count], @xs[..@count], edit @values[..@count])
  spec unrecorded = ledger
  @count_step(stage, edit ledger)
  proof if go_as_alone(before.runs, function) {
    block_is_as_alone(
      unrecorded,
      ledger.book,
      stage,
      @rows[..@count],
      @xs[..@count],
      @values,
      function,
    )
  }
}

inline fn Lanes.count_step(edit self, stage: Stage, edit ledger: Ledger) {
  spec before = old ledger.book

  proved require @all_hold(before.seats(stage)), @ask_for(before.seats(stage))
  claim @all_hold(ledger.book.seats(stage)), @have_probes(ledger.book.seats(stage))
  claim ledger.book.differs_only_in(before, stage, stage), ledger.book.keeps_reports(before)
  claim ledger.book.has_recorded(before, stage, @values), @round == old @round + 1

  proof ledger.has_sound_seats(stage)
  ledger.record(stage, @values)
  @round += 1
}

// If the function skips an item, that mustn't be taken for a value left by another problem.
simd fn clear(edit values: Column) {
  claim every value in values { value.is_nan() }

  for edit value in values { value = F64.nan() }
}
