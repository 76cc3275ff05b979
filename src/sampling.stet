// Reads a row of samples from an image, along the track of each slice in a batch.

import ./batch { Batch }
import ./geometry { Coordinate, Placement, Point, Sample, Shape, between_pixels, center_of }
import ./lanes { Lanes, blend_each, gather, lane_count, zeros }

// The row of a view for slice y.
pub spec fn image_row(image: [F32], shape: Shape, placement: Placement, y: Coordinate) -> [F32] {
  opaque

  claim result.size == placement.row_size
  claim every x in 0..placement.row_size {
    identical(result[x], sample_of(image, shape, placement, x, y))
  }

  range_list(0, placement.row_size).map(x => sample_of(image, shape, placement, x, y))
}

spec fn sample_of(
  image: [F32],
  shape: Shape,
  placement: Placement,
  x: Sample,
  y: Coordinate,
) -> F32 {
  if placement.is_upright(shape) {
    (next, share) = between_pixels(placement.down(y))
    (above, below) = (pixel_at(image, shape, x, next - 1), pixel_at(image, shape, x, next))
    return above + share * (below - above)
  }

  // Beyond the image, a row keeps the value that it has at the edge.
  chord = placement.chord(shape, y)
  position = if center_of(x) < chord.start { chord.start } else { min(center_of(x), chord.end) }
  value_at(image, shape, placement.moved(placement.point(position), y))
}

// A blend of the four pixels around a point.
spec fn value_at(image: [F32], shape: Shape, point: Point) -> F32 {
  ((x, across), (y, down)) = (between_pixels(point.x), between_pixels(point.y))
  (top_left, top_right) = (pixel_at(image, shape, x - 1, y - 1), pixel_at(image, shape, x, y - 1))
  (bottom_left, bottom_right) = (pixel_at(image, shape, x - 1, y), pixel_at(image, shape, x, y))
  above = (top_right - top_left).mul_add(across, top_left)
  below = (bottom_right - bottom_left).mul_add(across, bottom_left)
  (below - above).mul_add(down, above)
}

spec fn pixel_at(image: [F32], shape: Shape, x: Int, y: Int) -> F32 {
  image.get(row_start(shape, y) + column(shape, x)) else 0.0
}

// The outer half of an edge pixel has that pixel's value, so these two stop at the edges.
pub inline fn column(shape: Shape, x: Int) -> Int { x.clamp(0, shape.image_width - 1) }

pub inline fn row_start(shape: Shape, y: Int) -> Int {
  y.clamp(0, shape.image_height - 1) * shape.image_width
}

// Reads a view's row for each slice of a batch.
pub fn read_row(batch: Batch, image: [F32], placement: Placement, edit row: [Lanes]) {
  proved require row.size == placement.row_size
  claim every lane in 0..batch.slices {
    every x in 0..row.size {
      identical(row[x][lane], sample_of(image, batch.shape, placement, x, batch.first + lane))
    }
  }

  if placement.is_upright(batch.shape) {
    read_upright(batch, image, placement, edit row)
  } else {
    read_rotated(batch, image, placement, edit row)
  }
}

// Each track lies between two rows of pixels.
simd fn read_upright(batch: Batch, image: [F32], placement: Placement, edit row: [Lanes]) {
  proved require row.size == placement.row_size, placement.is_upright(batch.shape)
  claim every lane in 0..batch.slices {
    every x in 0..row.size {
      identical(row[x][lane], sample_of(image, batch.shape, placement, x, batch.first + lane))
    }
  }

  for lane in 0..batch.slices {
    invariant every k in 0..lane {
      every x in 0..row.size {
        identical(row[x][k], sample_of(image, batch.shape, placement, x, batch.first + k))
      }
    }

    (next, share) = between_pixels(placement.down(batch.first + lane))
    above = image[row_start(batch.shape, next - 1)..][..row.size]
    below = image[row_start(batch.shape, next)..][..row.size]
    for x in 0..row.size { row[x][lane] = above[x] + share * (below[x] - above[x]) }
  }
}

// The lanes' samples are side by side on the image, so this reads them together.
simd fn read_rotated(batch: Batch, image: [F32], placement: Placement, edit row: [Lanes]) {
  proved require row.size == placement.row_size, not placement.is_upright(batch.shape)
  claim every lane in 0..batch.slices {
    every x in 0..row.size {
      identical(row[x][lane], sample_of(image, batch.shape, placement, x, batch.first + lane))
    }
  }

  shape = batch.shape
  var starts = [0; lane_count], ends = [0; lane_count], firsts = zeros, lasts = zeros
  for lane in 0..batch.slices {
    y = batch.first + lane
    chord = placement.chord(shape, y)
    (starts[lane], ends[lane]) = (chord.start, chord.end)
    firsts[lane] = read_value(image, shape, placement.moved(placement.point(chord.start), y))
    lasts[lane] = read_value(image, shape, placement.moved(placement.point(chord.end), y))
  }

  outer = batch.sight(placement).outer
  for x in 0..row.size {
    position = center_of(x)
    var values = zeros
    if outer.has(position) {
      values = read_values(
        image,
        shape,
        placement,
        placement.moved(placement.point(position), batch.first),
      )
    }

    for k in 0..lane_count {
      values[k] = if position < starts[k] {
        firsts[k]
      } else if position >= ends[k] {
        lasts[k]
      } else {
        values[k]
      }
    }

    row[x] = values
  }
}

fn read_value(image: [F32], shape: Shape, point: Point) -> F32 {
  claim identical(result, value_at(image, shape, point))

  ((x, across), (y, down)) = (between_pixels(point.x), between_pixels(point.y))
  (left, right) = (column(shape, x - 1), column(shape, x))
  (top, bottom) = (row_start(shape, y - 1), row_start(shape, y))
  above = (image[top + right] - image[top + left]).mul_add(across, image[top + left])
  below = (image[bottom + right] - image[bottom + left]).mul_add(across, image[bottom + left])
  (below - above).mul_add(down, above)
}

// Does the same for a point on the first slice's track, and the matching one on each of the next.
inline fn read_values(image: [F32], shape: Shape, placement: Placement, first: Point) -> Lanes {
  claim every k in 0..lane_count {
    identical(result[k], value_at(image, shape, placement.moved(first, k)))
  }

  fetch_ahead(image, shape, placement, first)
  var lefts = [0; lane_count], rights = [0; lane_count]
  var tops = [0; lane_count], bottoms = [0; lane_count]
  var across = zeros, down = zeros
  for k in 0..lane_count {
    point = placement.moved(first, k)
    ((x, x_share), (y, y_share)) = (between_pixels(point.x), between_pixels(point.y))
    (lefts[k], rights[k], across[k]) = (column(shape, x - 1), column(shape, x), x_share)
    (tops[k], bottoms[k], down[k]) = (row_start(shape, y - 1), row_start(shape, y), y_share)
  }

  above = blend_each(gather(image, tops, lefts), gather(image, tops, rights), across)
  below = blend_each(gather(image, bottoms, lefts), gather(image, bottoms, rights), across)
  blend_each(above, below, down)
}

// A steep track reaches a new row of pixels at each sample, which the processor doesn't foresee.
pub inline fn fetch_ahead(image: [F32], shape: Shape, placement: Placement, first: Point) {
  ahead = Point { x: first.x + 16 * placement.cos, y: first.y + 16 * placement.sin }
  for point in [ahead, placement.moved(ahead, lane_count)] {
    image.prefetch(row_start(shape, between_pixels(point.y).0) + between_pixels(point.x).0)
  }
}
