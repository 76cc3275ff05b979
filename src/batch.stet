// Reads the image rows that a batch of slices needs, and cuts the batch into tiles.

import ./geometry { Coordinate, Extent, Placement, Shape, Span, View, image_at }
import ./lanes { Lanes, lane_count, lane_of, zeros }
import ./ramp { Ramp, Scratch }

// Up to `lane_count` slices of a slab. `first` counts from the start of the volume, and `offset`
// from the start of the slab.
pub data Batch {
  shape: Shape,
  first: Coordinate,
  offset: Size,
  slices: Int where 1 <= it <= lane_count,
} where first + slices <= shape.height

// Returns the batch that begins `offset` slices into a slab, which has `slices` from `first` on.
pub fn Batch.new(shape: Shape, first: Coordinate, slices: Size, offset: Size) -> Batch {
  Batch { shape, first: first + offset, offset, slices: min(lane_count, slices - offset) }
}

// Returns the number, within the slab, of a lane's line at depth z.
pub fn Batch.line(self, lane: Int, z: Coordinate) -> Int { (@offset + lane) * @shape.thickness + z }

// The row of a view that slice y lands on.
pub spec fn image_row(stack: [F32], shape: Shape, view: View, y: Coordinate) -> [F32] {
  opaque

  claim result.size == shape.image_width
  claim every x in 0..shape.image_width {
    identical(result[x], image_value(stack, shape, view, x, y))
  }

  range_list(0, shape.image_width).map(x => image_value(stack, shape, view, x, y))
}

pub spec fn image_value(stack: [F32], shape: Shape, view: View, x: Int, y: Coordinate) -> F32 {
  if not view.placement.sees_slice(shape, y) { return 0.0 }

  (next, share) = geometry.between_pixels(view.placement.down(y))
  above = pixel_at(stack, shape, view.image, x, max(next - 1, 0))
  below = pixel_at(stack, shape, view.image, x, min(next, shape.image_height - 1))
  above + share * (below - above)
}

pub spec fn pixel_at(stack: [F32], shape: Shape, image: Int, x: Int, y: Int) -> F32 {
  image_at(stack, shape.image_size(), image).get(y * shape.image_width + x) else 0.0
}

// Reads the row of a view that each slice lands on, which may lie between two rows of pixels. A
// slice that's off the image gets zeros.
simd fn Batch.read_row(self, stack: [F32], view: View, edit row: [Lanes]) {
  proved require row.size == @shape.image_width
  claim every lane in 0..@slices {
    every x in 0..row.size {
      identical(row[x][lane], image_value(stack, @shape, view, x, @first + lane))
    }
  }

  (width, height) = (@shape.image_width, @shape.image_height)
  image = stack.chunk(view.image, @shape.image_size())
  row.fill(zeros)
  for lane in 0..@slices {
    invariant every k in 0..@slices {
      every x in 0..width {
        identical(
          row[x][k],
          if k < lane { image_value(stack, @shape, view, x, @first + k) } else { 0.0 },
        )
      }
    }

    if not view.placement.sees_slice(@shape, @first + lane) { continue }

    // The outer half of an edge pixel has that pixel's value.
    (next, share) = geometry.between_pixels(view.placement.down(@first + lane))
    above = image.chunk(max(next - 1, 0), width)
    below = image.chunk(min(next, height - 1), width)
    prove every x in 0..width {
      identical(above[x], pixel_at(stack, @shape, view.image, x, max(next - 1, 0)))
    }

    prove every x in 0..width {
      identical(below[x], pixel_at(stack, @shape, view.image, x, min(next, height - 1)))
    }

    for x in 0..width { row[x][lane] = above[x] + share * (below[x] - above[x]) }
  }
}

// A padded row has an extra pixel at each end, so every position on the image is between two.
pub fn padded_size(shape: Shape) -> Size { shape.image_width + 2 }

// The value at one place in a view's padded row for slice y, once that's sharpened and weighted.
pub spec fn sharp_value(
  stack: [F32],
  shape: Shape,
  view: View,
  ramp: Ramp,
  at: Int,
  y: Coordinate,
) -> F32 {
  opaque
  x = max(min(at, shape.image_width), 1) - 1
  ramp.sharpened(image_row(stack, shape, view, y), F32(view.weight.to_radians()), x)
}

// Whether each of the batch's lanes holds this view's padded row for its own slice.
pub spec fn Batch.is_sharp_row(self, row: [Lanes], stack: [F32], view: View, ramp: Ramp) -> Bool {
  every lane in 0..@slices {
    every at in 0..row.size {
      identical(row[at][lane], sharp_value(stack, @shape, view, ramp, at, @first + lane))
    }
  }
}

// Returns a padded row for each view, sharpened and weighted.
pub fn Batch.sharp_rows(self, stack: [F32], views: [View], ramp: Ramp) -> List<Lanes> {
  proved require ramp.has_room_for(@shape.image_width)
  claim result.size == views.size * padded_size(@shape)
  claim every i, view in views {
    @is_sharp_row(result.chunk(i, padded_size(@shape)), stack, view, ramp)
  }

  size = padded_size(@shape)
  var rows = List.filled(views.size * size, zeros), scratch = ramp.scratch()
  for i, view in views {
    invariant scratch.fits(ramp)
    invariant every j in 0..i { @is_sharp_row(rows.chunk(j, size), stack, views[j], ramp) }

    @fill_sharp_row(stack, view, ramp, edit rows.chunk(i, size), edit scratch)
  }

  rows
}

fn Batch.fill_sharp_row(
  self,
  stack: [F32],
  view: View,
  ramp: Ramp,
  edit row: [Lanes],
  edit scratch: Scratch,
) {
  proved require row.size == padded_size(@shape), scratch.fits(ramp)
  proved require ramp.has_room_for(@shape.image_width)
  claim @is_sharp_row(row, stack, view, ramp)
  claim scratch.fits(ramp)

  width = @shape.image_width
  @read_row(stack, view, edit row[1..width + 1])
  prove every lane in 0..@slices {
    identical(lane_of(row[1..width + 1], lane), image_row(stack, @shape, view, @first + lane))
  }

  ramp.sharpen(edit row[1..width + 1], F32(view.weight.to_radians()), edit scratch)
  row[0] = row[1]
  row[width + 1] = row[width]
}

// A tile stays in the processor's fastest cache while every view passes over it.
const tile_width = 64
const tile_depth = 8

pub const tile_size = tile_width * tile_depth

// A rectangle of cells, which is at the same place in each slice of a batch.
pub data Tile { xs: Span, zs: Span }
  where xs.end - xs.start <= tile_width and zs.end - zs.start <= tile_depth

pub spec fn Tile.has(self, x: Int, z: Int) -> Bool {
  @xs.start <= x < @xs.end and @zs.start <= z < @zs.end
}

fn tiles_across(shape: Shape) -> Extent { shape.width.ceil_div(tile_width) }

pub fn tile_count(shape: Shape) -> Size {
  claim every z in 0..shape.thickness {
    every x in 0..shape.width { 0 <= tile_number(shape, x, z) < result }
  }

  tiles_across(shape) * shape.thickness.ceil_div(tile_depth)
}

// The number of the one tile that has a cell.
pub spec fn tile_number(shape: Shape, x: Int, z: Int) -> Int {
  z / tile_depth * tiles_across(shape) + x / tile_width
}

// Returns one of the `tile_count` tiles of a slice. They're numbered across, and then down.
pub fn Tile.new(shape: Shape, number: Size) -> Tile {
  claim result.xs.end <= shape.width and result.zs.end <= shape.thickness
  claim every z in 0..shape.thickness {
    every x in 0..shape.width { result.has(x, z) == (tile_number(shape, x, z) == number) }
  }

  left = number % tiles_across(shape) * tile_width
  top = number / tiles_across(shape) * tile_depth
  Tile {
    xs: Span { start: left, end: min(left + tile_width, shape.width) },
    zs: Span { start: top, end: min(top + tile_depth, shape.thickness) },
  }
}

// Returns where a cell is among the tile's `tile_size` cells.
pub fn Tile.index(self, x: Coordinate, z: Coordinate) -> Int {
  (z - @zs.start) * tile_width + x - @xs.start
}

// These two undo `index`.
pub spec fn Tile.x_of(self, cell: Int) -> Int { @xs.start + cell % tile_width }

pub spec fn Tile.z_of(self, cell: Int) -> Int { @zs.start + cell / tile_width }

// Calls `visit` with each of the tile's cells at depth z that lands between the image's left and
// right edges. It gets the cell's index, and the result of `between_pixels` for where it lands.
pub inline fn Tile.each_seen(
  self,
  placement: Placement,
  shape: Shape,
  z: Coordinate,
  visit: fn(Int, Int, F32),
) {
  seen = placement.span(placement.whole_row(), shape.width, z)
  (start, end) = (max(seen.start, @xs.start), min(seen.end, @xs.end))
  var position = placement.across(start, z)
  for cell in @index(start, z)..@index(end, z) {
    invariant position == placement.across(start, z) + (cell - @index(start, z)) * placement.per_x

    (next, share) = geometry.between_pixels(position)
    visit(cell, next, share)
    position += placement.per_x
  }
}
