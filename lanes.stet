// The problems that one stage is working on. Each has a lane, and each field is a column with an
// item for every lane, so that a loop over the lanes becomes vector code.
//
// A problem that stops leaves its lane vacant for the next one. Any gaps are closed before the
// caller's function is evaluated, so it never sees a problem that has stopped.
import masks
import ./bracket { Point }
import ./problem { StepLimit }

// At this size, the two busy stages fit in the first-level cache together. It isn't a power of two,
// or one lane's items would compete for the same few sets of that cache. `select` needs a multiple
// of 16 that's at most 256.
pub const capacity = 144

pub type Lane = Int where 0 <= it < capacity
pub type LaneCount = Int where 0 <= it <= capacity
pub type Column = [F64; capacity]

// A column of points.
pub data Points<n> { xs: [F64; n] = [0.0; n], residuals: [F64; n] = [0.0; n] }

pub inline fn Points.get<n>(self, at: Size) -> Point {
  require at < n

  Point { x: @xs[at], residual: @residuals[at] }
}

pub inline fn Points.set<n>(edit self, at: Size, point: Point) {
  require at < n

  @xs[at] = point.x
  @residuals[at] = point.residual
}

// What a problem takes with it from one stage to the next.
pub data Ticket { row: Size, target: F64, steps: Int }

pub data Lanes {
  // The lanes before this are running or vacant.
  count: LaneCount = 0,
  vacant: LaneList = LaneList {},

  // How many blocks this stage has evaluated. A problem has taken `round - start` steps, so no
  // column has to be updated to count them.
  round: Size = 0,
  starts: [Int; capacity] = [0; capacity],
  rows: [Size; capacity] = [0; capacity],
  targets: Column = [0.0; capacity],

  // A stage writes where to evaluate next, and `evaluate` writes the function's values.
  xs: Column = [0.0; capacity],
  values: Column = [0.0; capacity],
}

pub inline fn Lanes.is_full(self) -> Bool { @vacant.size == 0 and @count == capacity }

pub inline fn Lanes.running(self) -> Int { @count - @vacant.size }

pub inline fn Lanes.ticket(self, lane: Lane) -> Ticket {
  Ticket { row: @rows[lane], target: @targets[lane], steps: @steps(lane) }
}

pub inline fn Lanes.steps(self, lane: Lane) -> Int { @round - @starts[lane] }

pub inline fn Lanes.has_taken(self, lane: Lane, steps: StepLimit) -> Bool {
  @starts[lane] <= @round - steps
}

// The point that was last evaluated.
pub inline fn Lanes.probe(self, lane: Lane) -> Point {
  Point { x: @xs[lane], residual: @values[lane] - @targets[lane] }
}

// Gives a problem a lane.
pub inline fn Lanes.add(edit self, ticket: Ticket) -> Lane {
  require not @is_full()

  lane = @vacant.pop() else {
    @count += 1
    @count - 1
  }

  @set_ticket(lane, ticket)
  lane
}

inline fn Lanes.set_ticket(edit self, lane: Lane, ticket: Ticket) {
  @rows[lane] = ticket.row
  @targets[lane] = ticket.target
  @starts[lane] = @round - ticket.steps
}

// Fills a vacant lane from the last one, and says which they were, so that the stage can do the
// same. The highest gap goes first, so a lane is never filled from another gap.
pub inline fn Lanes.close_gap(edit self) -> (Lane, Lane)? {
  gap = try @vacant.pop()
  @count -= 1
  @set_ticket(gap, @ticket(@count))
  @xs[gap] = @xs[@count]
  (gap, @count)
}

// Takes a step for every problem, with one call of the caller's function.
//
// The caller's loop is compiled into this. It isn't a `simd fn`, since a loop that calls `pow`
// would be three times slower in the version for AVX-512.
pub fn Lanes.evaluate<E>(edit self, function: fn([Size], [F64], edit [F64]) fails E) fails E {
  require @vacant.size == 0

  @clear_values()
  function(@rows[..@count], @xs[..@count], edit @values[..@count])
  @round += 1
}

// If the function skips an item, that mustn't be taken for a value left by another problem.
simd fn Lanes.clear_values(edit self) {
  for edit value in @values { value = F64.nan() }
}

// Some of the lanes, in rising order. `select` writes eight at a time, so there's room to spare.
pub type LaneList {
  pub readonly size: LaneCount = 0,
  lanes: [u8; capacity + 8] = [0; capacity + 8],
}

pub inline fn LaneList.at(self, place: Size) -> Lane {
  require place < @size

  @lanes[place]
}

pub inline fn LaneList.pop(edit self) -> Lane? {
  if @size == 0 { return none }
  @size -= 1
  @lanes[@size]
}

pub inline fn LaneList.new() -> LaneList { LaneList {} }

pub fn LaneList.remove(edit self, lane: Lane) {
  place = @lanes[..@size].find(u8(lane)) else panic("the lane isn't listed")
  @lanes[place..@size].rotate_left(1)
  @size -= 1
}

// Splits the lanes into those that pass a test and the rest, with no branch.
pub inline fn LaneList.partition(
  self,
  edit passed: LaneList,
  edit failed: LaneList,
  passes: fn(Lane) -> Bool,
) {
  var count = 0
  for place in 0..@size {
    lane = @lanes[place]
    (passed.lanes[count], failed.lanes[place - count]) = (lane, lane)
    count += Int(passes(lane))
  }

  (passed.size, failed.size) = (count, @size - count)
}

// Runs `visit` on the first `count` lanes as vector code, and lists those where it's true, without
// a hard-to-predict branch on each. It runs on whole groups, so it may also see a few idle lanes.
pub inline fn select(count: LaneCount, visit: fn(Lane) -> Bool) -> LaneList {
  // With a row of flags, the compiler does 16 lanes at once, and reads their bits from its masks.
  var bits = [u8(0); capacity / 8]
  for group in 0..count.ceil_div(16) {
    var flags = [u64(0); 16]
    for k in 0..16 {
      flags[k] = if visit(group * 16 + k) { u64.max_value() } else { 0 }
    }

    bits.store_le16(group * 2, masks.bitmask_x16(k => flags[k] != 0))
  }

  var lanes = [u8(0); capacity + 8], size = 0
  for at in 0..count.ceil_div(8) {
    lanes.store_le64(size, set_bits[bits[at]] | (u64(at) * 0x0808_0808_0808_0808))
    size += bits[at].count_ones()
  }

  while size > 0 and lanes[size - 1] >= count { size -= 1 }
  LaneList { size, lanes }
}

// For each byte, the positions of its set bits, with one in each byte from the lowest up.
const set_bits: [u64; 256] = list_set_bits()

fn list_set_bits() -> [u64; 256] {
  var lists = [u64(0); 256]
  for byte, edit positions in lists {
    for bit in reverse 0..8 {
      if (byte >> bit) & 1 == 1 { positions = (positions << 8) | u64(bit) }
    }
  }

  lists
}
