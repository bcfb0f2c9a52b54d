// Lists of lanes, which are made without a hard-to-predict branch on each lane.
part proofs/lane_list

import masks
import ./lanes { Lane, LaneCount, capacity }

// A Bool that's as wide as a float, since a vector loop is slower if its columns differ in width.
pub type Flags = [u64; capacity]

pub inline fn flag(is_set: Bool) -> u64 {
  if is_set { u64.max_value() } else { 0 }
}

// Some of the lanes. They're added eight at a time, so there's room to spare.
pub type LaneList {
  pub readonly size: LaneCount = 0,
  lanes: [u8; capacity + 8] = [0; capacity + 8],
}
  claim are_rising(@lanes, @size)

spec fn are_rising(lanes: [u8], size: Int) -> Bool {
  opaque

  require size <= lanes.size

  (every place in 0..size { lanes[place] < capacity }) and every later in 0..size {
    every earlier in 0..later { lanes[earlier] < lanes[later] }
  }
}

spec fn is_among(lane: Int, lanes: [u8], size: Int) -> Bool {
  opaque

  require size <= lanes.size

  any place in 0..size { lanes[place] == lane }
}

pub spec fn LaneList.has(self, lane: Int) -> Bool { is_among(lane, @lanes, @size) }

pub spec fn LaneList.has_before(self, place: Int, lane: Int) -> Bool {
  is_among(lane, @lanes, min(place, @size))
}

pub inline fn LaneList.new() -> LaneList { LaneList {} }

// Lists those of the first `count` lanes that are flagged.
pub simd fn LaneList.flagged(flags: Flags, count: LaneCount) -> LaneList {
  claim every lane in 0..capacity { result.has(lane) == (lane < count and flags[lane] != 0) }

  var list = LaneList {}
  for pair in 0..count.ceil_div(16) {
    invariant every lane in 0..capacity {
      list.has(lane) == (lane < pair * 16 and flags[lane] != 0)
    }

    bits = masks.bitmask_x16(k => flags[pair * 16 + k] != 0)
    (low, high) = (u8.wrap(bits), u8(bits >> 8))
    list.add_group(pair * 2, low)
    list.add_group(pair * 2 + 1, high)
  }

  while list.size > 0 and list.at(list.size - 1) >= count {
    invariant every lane in 0..count { list.has(lane) == (flags[lane] != 0) }

    _ = list.pop()
  }

  list
}

type Group = Int where 0 <= it < capacity / 8

// Adds those of a group's eight lanes whose bits are set.
inline fn LaneList.add_group(edit self, group: Group, bits: u8) {
  proved require every lane in group * 8..capacity { not @has(lane) }
  claim every lane in 0..capacity {
    @has(lane) == ((old self).has(lane) or is_set(bits, lane - group * 8))
  }

  spec (before, size) = (@lanes, @size)
  proof all_are_below(before, size, group * 8)
  word = set_bits[bits] | (u64(group) * 0x0808_0808_0808_0808)
  @lanes.store_le64(@size, word)
  proof {
    set_bits_are_listed(bits)
    prove every place in 0..size { @lanes[place] == before[place] }
    prove every k in 0..bits.count_ones() {
      @lanes[size + k] == group * 8 + byte_of(set_bits[bits], k)
    } by {
      group_is_added(set_bits[bits], group, k)
    }
  }

  @size += bits.count_ones()
}

spec fn is_set(bits: u8, bit: Int) -> Bool { 0 <= bit < 8 and (u64(bits) >> bit) & 1 == 1 }

pub inline fn LaneList.at(self, place: Size) -> Lane {
  require place < @size
  claim @has(result), not @has_before(place, result)
  claim every lane in 0..capacity {
    @has_before(place + 1, lane) == (@has_before(place, lane) or lane == result)
  }

  @lanes[place]
}

// Removes the highest lane.
pub inline fn LaneList.pop(edit self) -> Lane? {
  claim (result is none) == (old @size == 0)
  claim if result is none { identical(self, old self) }
  claim if result is some(highest) {
    (old self).has(highest)
      and @size == old @size - 1
      and (every lane in 0..capacity { @has(lane) == ((old self).has(lane) and lane != highest) })
      and (every lane in highest..capacity { not @has(lane) })
  }

  if @size == 0 { return none }
  @size -= 1
  @lanes[@size]
}

pub fn LaneList.remove(edit self, lane: Lane) {
  claim every other in 0..capacity { @has(other) == ((old self).has(other) and other != lane) }

  place = @lanes[..@size].find(u8(lane)) else panic("the lane isn't listed")
  @lanes[place..@size].rotate_left(1)
  @size -= 1
}

// Splits the lanes into those that pass a test and the rest, with no branch.
pub inline fn LaneList.partition(self, passes: fn(Lane) -> Bool) -> (LaneList, LaneList) {
  claim every lane in 0..capacity { result.0.has(lane) == (@has(lane) and passes(lane)) }
  claim every lane in 0..capacity { result.1.has(lane) == (@has(lane) and not passes(lane)) }

  var passed = [u8(0); capacity + 8], failed = [u8(0); capacity + 8], count = 0
  for place in 0..@size {
    // Each lane is written to the end of both lists, and only one of them grows to include it.
    invariant 0 <= count <= place, are_rising(passed, count), are_rising(failed, place - count)
    invariant every lane in 0..capacity {
      is_among(lane, passed, count) == (is_among(lane, @lanes, place) and passes(lane))
    }

    invariant every lane in 0..capacity {
      is_among(lane, failed, place - count) == (is_among(lane, @lanes, place) and not passes(lane))
    }

    lane = @lanes[place]
    proof appending(passed, count, lane)
    proof appending(failed, place - count, lane)
    (passed[count], failed[place - count]) = (lane, lane)
    count += Int(passes(lane))
  }

  (LaneList { size: count, lanes: passed }, LaneList { size: @size - count, lanes: failed })
}

// A list that's as long as the range that its lanes are in has all of them.
pub proof fn LaneList.has_all_if_full(self, count: LaneCount) {
  require @size >= count, every lane in count..capacity { not @has(lane) }
  claim every lane in 0..count { @has(lane) }

  if count == 0 { return }
  prove @has(@lanes[@size - 1])
  prove every lane in 0..count { @lanes[lane] == lane and @has(lane) } by {
    lanes_outrun_places(@lanes, 0, lane, @size)
  }
}

// For each byte, the positions of its set bits, with one in each byte from the lowest up.
const set_bits: [u64; 256] = list_set_bits()

fn list_set_bits() -> [u64; 256] {
  var lists = [u64(0); 256]
  for byte, edit positions in lists {
    for bit in reverse 0..8 {
      if (byte >> bit) & 1 == 1 { positions = (positions << 8) | u64(bit) }
    }
  }

  lists
}
