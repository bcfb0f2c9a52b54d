// The problems that one stage is working on. Each has a lane, and each field is a column with an
// item for every lane, so that a loop over the lanes becomes vector code.
//
// The running problems always fill the first lanes, with no gaps or padding. So the caller's
// function is never evaluated for a problem that has stopped, and slow problems don't make vectors
// idle.
import masks
import ./bracket { Point }

// A stage's columns fit in the first-level cache at this size.
pub const capacity = 256

pub type Lane = Int where 0 <= it < capacity
pub type LaneCount = Int where 0 <= it <= capacity
pub type Column = [F64; capacity]

// A Bool that's as wide as a float, since a vector loop is slower if its columns differ in width.
pub type Flags = [u64; capacity]

// A column of points.
pub data Points { xs: Column = [0.0; capacity], residuals: Column = [0.0; capacity] }

pub inline fn Points.get(self, lane: Lane) -> Point {
  Point { x: @xs[lane], residual: @residuals[lane] }
}

pub inline fn Points.set(edit self, lane: Lane, point: Point) {
  @xs[lane] = point.x
  @residuals[lane] = point.residual
}

// What a problem takes with it from one stage to the next.
pub data Ticket { row: Size, target: F64, steps: Size }

pub data Lanes {
  count: LaneCount = 0,
  rows: [Size; capacity] = [0; capacity],
  targets: Column = [0.0; capacity],
  steps: [Size; capacity] = [0; capacity],

  // A stage writes where to evaluate next, and `evaluate` fills in the residuals.
  probes: Points = Points {},
  has_stopped: Flags = [0; capacity],
}

pub inline fn Lanes.ticket(self, lane: Lane) -> Ticket {
  Ticket { row: @rows[lane], target: @targets[lane], steps: @steps[lane] }
}

pub inline fn Lanes.push(edit self, ticket: Ticket, probe: Point) -> Lane {
  require @count < capacity

  lane = @count
  @count += 1
  @put(lane, ticket, probe)
  lane
}

// Fills a lane from the last one, and returns which that was, so that the stage can do the same.
pub inline fn Lanes.swap_remove(edit self, lane: Lane) -> Lane {
  require lane < @count

  @count -= 1
  @put(lane, @ticket(@count), @probes.get(@count))
  @count
}

inline fn Lanes.put(edit self, lane: Lane, ticket: Ticket, probe: Point) {
  @rows[lane] = ticket.row
  @targets[lane] = ticket.target
  @steps[lane] = ticket.steps
  @probes.set(lane, probe)
}

// Takes a step for every running problem, with one call of the caller's function.
pub fn Lanes.evaluate<E>(edit self, function: fn([Size], [F64], edit [F64]) fails E) fails E {
  // If the function skips an item, that mustn't be taken for a value left by another problem.
  @probes.residuals[..@count].fill(F64.nan())
  function(@rows[..@count], @probes.xs[..@count], edit @probes.residuals[..@count])
  @subtract_targets()
}

simd fn Lanes.subtract_targets(edit self) {
  for lane in 0..@count {
    @probes.residuals[lane] -= @targets[lane]
    @steps[lane] += 1
  }
}

// The lanes that have stopped, from last to first. In that order, `swap_remove` only ever fills a
// lane from one that's still running.
pub simd fn Lanes.stopped(self) -> Stopped {
  var found = Stopped { words: [0; word_count], size: @count.ceil_div(64) }
  for word in 0..found.size {
    flags = masks.bitmask_x64(bit => @has_stopped[word * 64 + bit] != 0)
    running = min(@count - word * 64, 64)
    found.words[word] = flags & (u64.max_value() >> (64 - running))
  }

  found
}

const word_count = capacity / 64

// A bit for each lane. Visiting the bits that are set saves a hard-to-predict branch on each lane.
pub type Stopped { words: [u64; word_count], size: Size } where size <= word_count

pub Stopped is Iterator {
  inline fn next(edit self) -> Lane? {
    while @size > 0 and @words[@size - 1] == 0 { @size -= 1 }
    if @size == 0 { return none }
    bit = @words[@size - 1].bit_width() - 1
    @words[@size - 1] ^= u64(1) << bit
    (@size - 1) * 64 + bit
  }
}
