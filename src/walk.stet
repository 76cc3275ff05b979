// Walks along one line of a tile, through the cells that a view saw. Smearing and projecting share
// this, so they agree on where each cell lands.

import ./batch { Batch }
import ./geometry { Coordinate, Placement, Position, Stretch }
import ./lanes { Mask, lane_count, mask_where }
import ./sight { Sight }
import ./tile { Tile }

// Calls `visit` with each of the tile's cells at depth z that a view may have seen in some slice.
// It gets the cell's index, the position at which it lands, and the slices in which it was seen.
pub inline fn each_seen(
  batch: Batch,
  placement: Placement,
  sight: Sight,
  tile: Tile,
  z: Coordinate,
  visit: fn(Int, Position, Mask),
) {
  proved require tile.zs.start <= z < tile.zs.end, tile.xs.end <= batch.shape.width

  var x = tile.xs.start
  if placement.across(x, z) < sight.outer.start {
    x = max(x, placement.cells_before(sight.outer.start, batch.shape.width, z))
  }

  var cursor = Cursor { cell: tile.index(x, z), position: placement.across(x, z) }
  (end, step) = (tile.index(tile.xs.end, z), placement.per_x)
  before_inner = Stretch { start: sight.outer.start, end: min(sight.outer.end, sight.inner.start) }
  cursor.walk(
    end,
    step,
    before_inner,
    (cell, position) => visit(cell, position, lanes_on_image(batch, placement, position)),
  )

  // The cells in the middle are most of the work, so their mask is fixed, and if possible constant.
  inner = Stretch { start: max(sight.outer.start, sight.inner.start), end: sight.inner.end }
  if sight.lanes == [true; lane_count] {
    cursor.walk(end, step, inner, (cell, position) => visit(cell, position, mask_where(_ => true)))
  } else {
    lanes = mask_where(k => sight.lanes[k])
    cursor.walk(end, step, inner, (cell, position) => visit(cell, position, lanes))
  }

  cursor.walk(
    end,
    step,
    sight.outer,
    (cell, position) => visit(cell, position, lanes_on_image(batch, placement, position)),
  )
}

// Returns the slices whose tracks are on the image at one position.
inline fn lanes_on_image(batch: Batch, placement: Placement, position: Position) -> Mask {
  claim every k in 0..lane_count {
    (result[k] != 0) == placement.is_on_image(batch.shape, position, batch.first + k)
  }

  point = placement.moved(placement.point(position), batch.first)
  mask_where(k => batch.shape.has_point(placement.moved(point, k)))
}

// A cell of a tile's line, and the position at which it lands.
type Cursor { cell: Int, position: Int }

// Visits each cell before `end`, until one lands outside the stretch.
inline fn Cursor.walk(edit self, end: Int, step: Size, stretch: Stretch, visit: fn(Int, Position)) {
  if @position < stretch.start { return }

  while @cell < end and @position < stretch.end {
    invariant @position == old @position + (@cell - old @cell) * step

    visit(@cell, @position)
    @cell += 1
    @position += step
  }
}
