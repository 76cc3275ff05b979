// A batch is the slices that are worked on together, with one in each lane.

import ./geometry { Coordinate, Placement, Shape }
import ./lanes { lane_count }

// Up to `lane_count` slices of a slab. `first` counts from the start of the volume, and `offset`
// from the start of the slab.
pub data Batch {
  shape: Shape,
  first: Coordinate,
  offset: Size,
  slices: Int where 1 <= it <= lane_count,
} where first + slices <= shape.height

// Returns the batch that begins `offset` slices into a slab, which has `slices` from `first` on.
pub fn Batch.new(shape: Shape, first: Coordinate, slices: Size, offset: Size) -> Batch {
  Batch { shape, first: first + offset, offset, slices: min(lane_count, slices - offset) }
}

// Returns the number, within the slab, of a lane's line at depth z.
pub fn Batch.line(self, lane: Int, z: Coordinate) -> Int { (@offset + lane) * @shape.thickness + z }

pub fn Batch.sees_any_slice(self, placement: Placement) -> Bool {
  for lane in 0..@slices {
    if placement.sees_slice(@shape, @first + lane) { return true }
  }

  false
}
