fn select(count: LaneCount, is_flagged: fn(Int) -> Bool) -> LaneList {
  var flags: Flags = [0; capacity]
  for lane in 0..capacity { flags[lane] = flag(is_flagged(lane)) }
  LaneList.flagged(flags, count)
}

fn LaneList.list(self) -> List<Int> { List.filled_by(@size, place => @at(place)) }

test "selected lanes come in order, and idle ones are left out" {
  count = each(0..=capacity)
  flagged = [0, 1, 63, 64, 99, 100, capacity - 1]
  expect select(count, lane => flagged.has(lane)).list() == flagged.filter(lane => lane < count)
  expect select(count, _ => true).list() == List.filled_by(count, lane => lane)
}

test "a list can be split by a test, or lose a lane, and stays in order" {
  var lanes = select(7, lane => lane != 2)
  (even, odd) = lanes.partition(lane => lane % 2 == 0)
  expect even.list() == [0, 4, 6] and odd.list() == [1, 3, 5]
  lanes.remove(3)
  expect lanes.list() == [0, 1, 4, 5, 6]
}
