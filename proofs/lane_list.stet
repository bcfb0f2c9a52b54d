// Lemmas about lanes in rising order, and about the table of set bits.
part of lane_list

proof fn appending(lanes: [u8], size: Int, next: u8) {
  spec longer = lanes.with_item_at(size, next)

  require 0 <= size < lanes.size, are_rising(lanes, size), next < capacity
  require every lane in next..capacity { not is_among(lane, lanes, size) }

  claim are_rising(longer, size), are_rising(longer, size + 1)
  claim every lane in 0..capacity { is_among(lane, longer, size) == is_among(lane, lanes, size) }
  claim every lane in 0..capacity {
    is_among(lane, longer, size + 1) == (is_among(lane, lanes, size) or lane == next)
  }

  all_are_below(lanes, size, next)
}

proof fn all_are_below(lanes: [u8], size: Int, limit: Int) {
  require size <= lanes.size, are_rising(lanes, size)
  require every lane in limit..capacity { not is_among(lane, lanes, size) }
  claim every place in 0..size { lanes[place] < limit }

  prove every place in 0..size { is_among(lanes[place], lanes, size) }
}

proof fn lanes_outrun_places(lanes: [u8], earlier: Int, later: Int, size: Int) {
  require 0 <= earlier <= later < size <= lanes.size, are_rising(lanes, size)
  claim lanes[later] - lanes[earlier] >= later - earlier

  if later > earlier { lanes_outrun_places(lanes, earlier, later - 1, size) }
}

spec fn byte_of(word: u64, place: Int) -> Int {
  require 0 <= place < 8

  Int((word >> (8 * place)) & 255)
}

proof fn group_is_added(word: u64, group: Group, place: Int) {
  require 0 <= place < 8, byte_of(word, place) < 8
  claim byte_of(word | (u64(group) * 0x0808_0808_0808_0808), place)
    == group * 8 + byte_of(word, place)
}

proof fn set_bits_are_listed(bits: u8) {
  claim every place in 0..bits.count_ones() { is_set(bits, byte_of(set_bits[bits], place)) }
  claim every later in 0..bits.count_ones() {
    every earlier in 0..later {
      byte_of(set_bits[bits], earlier) < byte_of(set_bits[bits], later)
    }
  }

  claim every bit in 0..8 {
    if is_set(bits, bit) {
      any place in 0..bits.count_ones() { byte_of(set_bits[bits], place) == bit }
    }
  }
}
