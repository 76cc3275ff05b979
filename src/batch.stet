// Reads the image rows that a batch of slices needs, and cuts the batch into tiles.

import ./geometry { Coordinate, Placement, Shape, Span, View }
import ./lanes { Lanes, lane_count, zeros }
import ./ramp { Ramp }

// Up to `lane_count` slices of a slab. `first` counts from the start of the volume, and `offset`
// from the start of the slab.
pub data Batch {
  shape: Shape,
  first: Coordinate,
  offset: Size,
  slices: Int where 1 <= it <= lane_count,
}

// Cuts a slab of this many cells into batches.
pub fn each_in_slab(shape: Shape, first: Coordinate, cells: Size, visit: fn(Batch)) {
  slices = cells / shape.slice_size()
  for offset in 0..slices by lane_count {
    visit(Batch { shape, first: first + offset, offset, slices: min(lane_count, slices - offset) })
  }
}

// Returns the number, within the slab, of a lane's line at depth z.
pub fn Batch.line(self, lane: Int, z: Coordinate) -> Int { (@offset + lane) * @shape.thickness + z }

// Reads the row of a view that each slice lands on, which may lie between two rows of pixels. A
// slice that's off the image gets zeros.
pub simd fn Batch.read_row(self, stack: [F32], view: View, edit row: [Lanes]) {
  (width, height) = (@shape.width, @shape.height)
  image = stack.chunk(view.image, @shape.image_size())
  row.fill(zeros)
  for lane in 0..@slices {
    if not view.placement.sees_slice(@shape, @first + lane) { continue }

    // The outer half of an edge pixel has that pixel's value.
    (next, share) = geometry.between_pixels(view.placement.down(@first + lane))
    above = image.chunk(max(next - 1, 0), width)
    below = image.chunk(min(next, height - 1), width)
    for x in 0..width { row[x][lane] = above[x] + share * (below[x] - above[x]) }
  }
}

// A padded row has an extra pixel at each end, so every position on the image is between two.
pub fn padded_size(shape: Shape) -> Size { shape.width + 2 }

// Returns a padded row for each view, sharpened and weighted.
pub fn Batch.sharp_rows(self, stack: [F32], views: [View], ramp: Ramp) -> List<Lanes> {
  (width, size) = (@shape.width, padded_size(@shape))
  var rows = List.filled(views.size * size, zeros), scratch = ramp.scratch()
  for i, view in views {
    edit row = rows.chunk(i, size)
    @read_row(stack, view, edit row[1..width + 1])
    ramp.sharpen(edit row[1..width + 1], F32(view.weight.to_radians()), edit scratch)
    row[0] = row[1]
    row[width + 1] = row[width]
  }

  rows
}

// A tile stays in the processor's fastest cache while every view passes over it.
const tile_width = 64
const tile_depth = 8

pub const tile_size = tile_width * tile_depth

// A rectangle of cells, which is at the same place in each slice of a batch.
pub data Tile { xs: Span, zs: Span }

pub inline fn Batch.each_tile(self, visit: fn(Tile)) {
  for z in 0..@shape.thickness by tile_depth {
    zs = Span { start: z, end: min(z + tile_depth, @shape.thickness) }
    for x in 0..@shape.width by tile_width {
      visit(Tile { xs: Span { start: x, end: min(x + tile_width, @shape.width) }, zs })
    }
  }
}

// Returns where a cell is among the tile's `tile_size` cells.
pub fn Tile.index(self, x: Coordinate, z: Coordinate) -> Int {
  (z - @zs.start) * tile_width + x - @xs.start
}

// Calls `visit` with each cell of the tile that lands between the image's left and right edges. It
// gets the cell's index, and the result of `between_pixels` for where it lands.
pub inline fn Tile.each_seen(self, placement: Placement, shape: Shape, visit: fn(Int, Int, F32)) {
  for z in @zs.start..@zs.end {
    seen = placement.span(shape.width, z)
    (start, end) = (max(seen.start, @xs.start), min(seen.end, @xs.end))
    var position = placement.across(start, z)
    for cell in @index(start, z)..@index(end, z) {
      (next, share) = geometry.between_pixels(position)
      visit(cell, next, share)
      position += placement.per_x
    }
  }
}
