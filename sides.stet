// One side of each lane's search, as columns.
import ./lanes { Column, Lane, Points, capacity }
import ./search { Side }

// Whether a side is blocked isn't kept here, since only one stage has sides that are.
pub data Sides {
  edges: Points<capacity> = Points {},
  limits: Column = [0.0; capacity],
  strides: Column = [0.0; capacity],
}

pub inline fn Sides.get(self, lane: Lane, is_blocked: Bool = false) -> Side {
  Side { edge: @edges.get(lane), limit: @limits[lane], is_blocked, stride: @strides[lane] }
}

pub inline fn Sides.set(edit self, lane: Lane, side: Side) {
  @edges.set(lane, side.edge)
  @limits[lane] = side.limit
  @strides[lane] = side.stride
}
