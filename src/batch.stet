// Sharpens the rows that a batch of slices needs, and cuts the batch into tiles.

import ./geometry {
  Coordinate, Extent, Placement, Position, Shape, Span, Stretch, View, image_at, longest_row,
}
import ./lanes { Lanes, Mask, lane_count, lane_of, mask_where, zeros }
import ./ramp { Ramp, Scratch }
import ./sampling { image_row }

// Up to `lane_count` slices of a slab. `first` counts from the start of the volume, and `offset`
// from the start of the slab.
pub data Batch {
  shape: Shape,
  first: Coordinate,
  offset: Size,
  slices: Int where 1 <= it <= lane_count,
} where first + slices <= shape.height

// Returns the batch that begins `offset` slices into a slab, which has `slices` from `first` on.
pub fn Batch.new(shape: Shape, first: Coordinate, slices: Size, offset: Size) -> Batch {
  Batch { shape, first: first + offset, offset, slices: min(lane_count, slices - offset) }
}

// Returns the number, within the slab, of a lane's line at depth z.
pub fn Batch.line(self, lane: Int, z: Coordinate) -> Int { (@offset + lane) * @shape.thickness + z }

// Where a view sees a batch's slices.
pub data Sight {
  // The slices whose tracks cross the image.
  lanes: [Bool; lane_count],
  // None of those is on the image outside `outer`, and all of them are throughout `inner`.
  outer: Stretch,
  inner: Stretch,
}

// Whether a sight keeps to its view's padded row.
pub fn Sight.is_in_row(self, placement: Placement) -> Bool {
  row = placement.whole_row()
  row.start <= @outer.start and @outer.end <= row.end and @inner.end <= row.end
}

// Whether a sight is right about one lane.
pub spec fn Batch.is_right_sight(self, sight: Sight, placement: Placement, lane: Int) -> Bool {
  require 0 <= lane < @slices

  chord = placement.chord(@shape, @first + lane)
  in_row = chord.overlap(placement.whole_row())
  if chord.is_empty() { return not sight.lanes[lane] }
  sight.lanes[lane]
    and sight.outer.start <= in_row.start
    and in_row.end <= sight.outer.end
    and chord.start <= sight.inner.start
    and sight.inner.end <= chord.end
}

pub fn Batch.sight(self, placement: Placement) -> Sight {
  claim result.is_in_row(placement)
  claim every lane in 0..@slices { @is_right_sight(result, placement, lane) }

  row = placement.whole_row()
  var sight = Sight {
    lanes: [false; lane_count],
    outer: Stretch { start: row.end, end: row.start },
    inner: row,
  }

  for lane in 0..@slices {
    chord = placement.chord(@shape, @first + lane)
    if chord.is_empty() { continue }

    sight.lanes[lane] = true
    sight.outer = sight.outer.hull(chord.overlap(row))
    sight.inner = sight.inner.overlap(chord)
  }

  sight
}

// Returns the slices whose tracks are on the image at one position.
inline fn Batch.lanes_on_image(self, placement: Placement, position: Position) -> Mask {
  claim every k in 0..lane_count {
    (result[k] != 0) == placement.is_on_image(@shape, position, @first + k)
  }

  point = placement.moved(placement.point(position), @first)
  mask_where(k => @shape.has_point(placement.moved(point, k)))
}

// A padded row has an extra sample at each end, so every position on the image is between two.
pub fn padded_size(view: View) -> Size { view.placement.row_size + 2 }

// Returns how far apart the views' padded rows are, when they're kept in one list.
pub fn row_stride(views: [View]) -> Size { longest_row(views) + 2 }

// The value at one place in a view's padded row for slice y, once that's sharpened and weighted.
pub spec fn sharp_value(
  stack: [F32],
  shape: Shape,
  view: View,
  ramp: Ramp,
  at: Int,
  y: Coordinate,
) -> F32 {
  opaque
  x = max(min(at, view.placement.row_size), 1) - 1
  image = image_at(stack, shape.image_size(), view.image)
  ramp.sharpened(image_row(image, shape, view.placement, y), F32(view.weight.to_radians()), x)
}

// Whether each lane whose track crosses the image holds this view's padded row for its own slice.
pub spec fn Batch.is_sharp_row(self, row: [Lanes], stack: [F32], view: View, ramp: Ramp) -> Bool {
  every lane in 0..@slices {
    every at in 0..row.size {
      if view.placement.sees_slice(@shape, @first + lane) {
        identical(row[at][lane], sharp_value(stack, @shape, view, ramp, at, @first + lane))
      }
    }
  }
}

// Returns a padded row for each view, sharpened and weighted.
pub fn Batch.sharp_rows(self, stack: [F32], views: [View], ramp: Ramp) -> List<Lanes> {
  proved require ramp.has_room_for(longest_row(views))
  claim result.size == views.size * row_stride(views)
  claim every i, view in views {
    @is_sharp_row(result.chunk(i, row_stride(views))[..padded_size(view)], stack, view, ramp)
  }

  stride = row_stride(views)
  var rows = List.filled(views.size * stride, zeros), scratch = ramp.scratch()
  for i, view in views {
    invariant scratch.fits(ramp)
    invariant every j in 0..i {
      @is_sharp_row(rows.chunk(j, stride)[..padded_size(views[j])], stack, views[j], ramp)
    }

    @fill_sharp_row(
      stack,
      view,
      ramp,
      edit rows.chunk(i, stride)[..padded_size(view)],
      edit scratch,
    )
  }

  rows
}

fn Batch.fill_sharp_row(
  self,
  stack: [F32],
  view: View,
  ramp: Ramp,
  edit row: [Lanes],
  edit scratch: Scratch,
) {
  proved require row.size == padded_size(view), scratch.fits(ramp)
  proved require ramp.has_room_for(view.placement.row_size)
  require (view.image + 1) * @shape.image_size() <= stack.size
  claim never panics
  claim @is_sharp_row(row, stack, view, ramp)
  claim scratch.fits(ramp)

  if not @sees_any_slice(view.placement) { return }

  size = view.placement.row_size
  image = stack.chunk(view.image, @shape.image_size())
  sampling.read_row(self, image, view.placement, edit row[1..size + 1])
  prove identical(image, image_at(stack, @shape.image_size(), view.image))
  prove every lane in 0..@slices {
    identical(
      lane_of(row[1..size + 1], lane),
      image_row(image, @shape, view.placement, @first + lane),
    )
  }

  ramp.sharpen(edit row[1..size + 1], F32(view.weight.to_radians()), edit scratch)
  row[0] = row[1]
  row[size + 1] = row[size]
}

pub fn Batch.sees_any_slice(self, placement: Placement) -> Bool {
  for lane in 0..@slices {
    if placement.sees_slice(@shape, @first + lane) { return true }
  }

  false
}

// A tile stays in the processor's fastest cache while every view passes over it.
const tile_width = 64
const tile_depth = 8

pub const tile_size = tile_width * tile_depth

// A rectangle of cells, which is at the same place in each slice of a batch.
pub data Tile { xs: Span, zs: Span }
  where xs.end - xs.start <= tile_width and zs.end - zs.start <= tile_depth

pub spec fn Tile.has(self, x: Int, z: Int) -> Bool {
  @xs.start <= x < @xs.end and @zs.start <= z < @zs.end
}

fn tiles_across(shape: Shape) -> Extent { shape.width.ceil_div(tile_width) }

pub fn tile_count(shape: Shape) -> Size {
  claim every z in 0..shape.thickness {
    every x in 0..shape.width { 0 <= tile_number(shape, x, z) < result }
  }

  tiles_across(shape) * shape.thickness.ceil_div(tile_depth)
}

// The number of the one tile that has a cell.
pub spec fn tile_number(shape: Shape, x: Int, z: Int) -> Int {
  z / tile_depth * tiles_across(shape) + x / tile_width
}

// Returns one of the `tile_count` tiles of a slice. They're numbered across, and then down.
pub fn Tile.new(shape: Shape, number: Size) -> Tile {
  claim result.xs.end <= shape.width and result.zs.end <= shape.thickness
  claim every z in 0..shape.thickness {
    every x in 0..shape.width { result.has(x, z) == (tile_number(shape, x, z) == number) }
  }

  left = number % tiles_across(shape) * tile_width
  top = number / tiles_across(shape) * tile_depth
  Tile {
    xs: Span { start: left, end: min(left + tile_width, shape.width) },
    zs: Span { start: top, end: min(top + tile_depth, shape.thickness) },
  }
}

// Returns where a cell is among the tile's `tile_size` cells.
pub fn Tile.index(self, x: Coordinate, z: Coordinate) -> Int {
  (z - @zs.start) * tile_width + x - @xs.start
}

// These two undo `index`.
pub spec fn Tile.x_of(self, cell: Int) -> Int { @xs.start + cell % tile_width }

pub spec fn Tile.z_of(self, cell: Int) -> Int { @zs.start + cell / tile_width }

// Calls `visit` with each of the tile's cells at depth z that a view may have seen in some slice.
// It gets the cell's index, the position at which it lands, and the slices in which it was seen.
pub inline fn Batch.each_seen(
  self,
  placement: Placement,
  sight: Sight,
  tile: Tile,
  z: Coordinate,
  visit: fn(Int, Position, Mask),
) {
  proved require tile.zs.start <= z < tile.zs.end, tile.xs.end <= @shape.width

  var x = tile.xs.start
  if placement.across(x, z) < sight.outer.start {
    x = max(x, placement.cells_before(sight.outer.start, @shape.width, z))
  }

  var cursor = Cursor { cell: tile.index(x, z), position: placement.across(x, z) }
  (end, step) = (tile.index(tile.xs.end, z), placement.per_x)
  before_inner = Stretch { start: sight.outer.start, end: min(sight.outer.end, sight.inner.start) }
  cursor.walk(
    end,
    step,
    before_inner,
    (cell, position) => visit(cell, position, @lanes_on_image(placement, position)),
  )

  // The cells in the middle are most of the work, so their mask is fixed, and if possible constant.
  inner = Stretch { start: max(sight.outer.start, sight.inner.start), end: sight.inner.end }
  if sight.lanes == [true; lane_count] {
    cursor.walk(end, step, inner, (cell, position) => visit(cell, position, mask_where(_ => true)))
  } else {
    lanes = mask_where(k => sight.lanes[k])
    cursor.walk(end, step, inner, (cell, position) => visit(cell, position, lanes))
  }

  cursor.walk(
    end,
    step,
    sight.outer,
    (cell, position) => visit(cell, position, @lanes_on_image(placement, position)),
  )
}

// A cell of a tile's line, and the position at which it lands.
type Cursor { cell: Int, position: Int }

// Visits each cell before `end`, until one lands outside the stretch.
inline fn Cursor.walk(edit self, end: Int, step: Size, stretch: Stretch, visit: fn(Int, Position)) {
  if @position < stretch.start { return }

  while @cell < end and @position < stretch.end {
    invariant @position == old @position + (@cell - old @cell) * step

    visit(@cell, @position)
    @cell += 1
    @position += step
  }
}
