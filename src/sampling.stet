// Reads a row of samples from an image, along the track of each slice in a batch.

import ./batch { Batch }
import ./geometry {
  Axis, Coordinate, Placement, Point, Position, Sample, Shape, between_pixels, center_of,
}
import ./lanes { Lanes, each_lane, lane_count, zeros }
import ./sight { Sight }

// The row of a view for slice y.
pub spec fn image_row(image: [F32], shape: Shape, placement: Placement, y: Coordinate) -> [F32] {
  opaque

  claim result.size == placement.row_size
  claim every x in 0..placement.row_size {
    identical(result[x], sample_of(image, shape, placement, x, y))
  }

  range_list(0, placement.row_size).map(x => sample_of(image, shape, placement, x, y))
}

spec fn sample_of(
  image: [F32],
  shape: Shape,
  placement: Placement,
  x: Sample,
  y: Coordinate,
) -> F32 {
  if placement.is_upright(shape) {
    (next, share) = between_pixels(placement.distance_from_top(y))
    (above, below) = (pixel_at(image, shape, x, next - 1), pixel_at(image, shape, x, next))
    return above + share * (below - above)
  }

  // Beyond the image, a row keeps the value that it has at the edge.
  chord = placement.chord(shape, y)
  position = if center_of(x) < chord.start { chord.start } else { min(center_of(x), chord.end) }
  value_on_track(image, shape, placement, position, y)
}

// A blend of the four pixels around a position on a slice's track.
spec fn value_on_track(
  image: [F32],
  shape: Shape,
  placement: Placement,
  position: Position,
  slice: Coordinate,
) -> F32 {
  point = placement.moved(placement.point(position), slice)
  (y, share) = between_pixels(point.y)
  above = value_between(image, shape.vertical().index(y - 1), shape.horizontal(), point.x)
  below = value_between(image, shape.vertical().index(y), shape.horizontal(), point.x)
  (below - above).mul_add(share, above)
}

// A blend of the two pixels around a position, in the row or column that begins at `start`.
spec fn value_between(image: [F32], start: Int, axis: Axis, position: Int) -> F32 {
  (first, share) = axis.pair_around(position)
  at = start + first
  (before, after) = (image.get(at) else 0.0, image.get(at + axis.pair_step()) else 0.0)
  (after - before).mul_add(share, before)
}

spec fn pixel_at(image: [F32], shape: Shape, x: Int, y: Int) -> F32 {
  image.get(shape.vertical().index(y) + x) else 0.0
}

// Reads a view's row for each slice of a batch, to be sharpened.
pub fn read_row(batch: Batch, image: [F32], placement: Placement, edit row: [Lanes]) {
  proved require row.size == placement.row_size, image.size == batch.shape.image_size()
  claim never panics
  claim every lane in 0..batch.slices {
    every x in 0..row.size {
      identical(row[x][lane], sample_of(image, batch.shape, placement, x, batch.first + lane))
    }
  }

  if placement.is_upright(batch.shape) {
    read_row_upright(batch, image, placement, edit row)
  } else {
    read_row_rotated(batch, image, placement, edit row)
  }
}

// Each track lies between two rows of pixels.
simd fn read_row_upright(batch: Batch, image: [F32], placement: Placement, edit row: [Lanes]) {
  proved require row.size == placement.row_size, image.size == batch.shape.image_size()
  proved require placement.is_upright(batch.shape)
  claim never panics
  claim every lane in 0..batch.slices {
    every x in 0..row.size {
      identical(row[x][lane], sample_of(image, batch.shape, placement, x, batch.first + lane))
    }
  }

  for lane in 0..batch.slices {
    (next, share) = between_pixels(placement.distance_from_top(batch.first + lane))
    above = image[batch.shape.vertical().index(next - 1)..][..row.size]
    below = image[batch.shape.vertical().index(next)..][..row.size]
    for x in 0..row.size { row[x][lane] = above[x] + share * (below[x] - above[x]) }
  }
}

// The lanes' samples are side by side on the image, so this reads them together.
simd fn read_row_rotated(batch: Batch, image: [F32], placement: Placement, edit row: [Lanes]) {
  proved require row.size == placement.row_size, image.size == batch.shape.image_size()
  proved require not placement.is_upright(batch.shape)
  claim never panics
  claim every lane in 0..batch.slices {
    every x in 0..row.size {
      identical(row[x][lane], sample_of(image, batch.shape, placement, x, batch.first + lane))
    }
  }

  shape = batch.shape
  var starts = [0; lane_count], ends = [0; lane_count], firsts = zeros, lasts = zeros
  for lane in 0..batch.slices {
    invariant every k in 0..lane {
      y = batch.first + k
      chord = placement.chord(shape, y)
      starts[k] == chord.start
        and ends[k] == chord.end
        and identical(firsts[k], value_on_track(image, shape, placement, chord.start, y))
        and identical(lasts[k], value_on_track(image, shape, placement, chord.end, y))
    }

    y = batch.first + lane
    chord = placement.chord(shape, y)
    (starts[lane], ends[lane]) = (chord.start, chord.end)
    firsts[lane] = read_value(image, shape, placement.moved(placement.point(chord.start), y))
    lasts[lane] = read_value(image, shape, placement.moved(placement.point(chord.end), y))
  }

  outer = Sight.new(batch, placement).outer
  for x in 0..row.size {
    invariant every k in 0..batch.slices {
      every n in 0..x {
        identical(row[n][k], sample_of(image, shape, placement, n, batch.first + k))
      }
    }

    position = center_of(x)
    var values = zeros
    if outer.has(position) {
      first = placement.moved(placement.point(position), batch.first)
      fetch_ahead(image, shape, placement, first)
      values = read_values(image, shape, placement, first)
      prove every k in 0..batch.slices {
        identical(values[k], value_on_track(image, shape, placement, position, batch.first + k))
      }
    }

    row[x] = each_lane(k => if position < starts[k] {
      firsts[k]
    } else if position >= ends[k] {
      lasts[k]
    } else {
      values[k]
    })
  }
}

inline fn read_value(image: [F32], shape: Shape, point: Point) -> F32 {
  ((x, across), (y, down)) = (shape.horizontal().pair_around(point.x), between_pixels(point.y))
  (top, bottom) = (shape.vertical().index(y - 1) + x, shape.vertical().index(y) + x)
  step = shape.horizontal().pair_step()
  above = (image[top + step] - image[top]).mul_add(across, image[top])
  below = (image[bottom + step] - image[bottom]).mul_add(across, image[bottom])
  (below - above).mul_add(down, above)
}

// Does the same for a point on the first slice's track, and the matching one on each of the next.
inline fn read_values(image: [F32], shape: Shape, placement: Placement, first: Point) -> Lanes {
  xs = each_lane(k => placement.moved(first, k).x)
  ys = each_lane(k => placement.moved(first, k).y)
  above = read_between(
    image,
    each_lane(k => shape.vertical().index(between_pixels(ys[k]).0 - 1)),
    shape.horizontal(),
    xs,
  )
  below = read_between(
    image,
    each_lane(k => shape.vertical().index(between_pixels(ys[k]).0)),
    shape.horizontal(),
    xs,
  )
  each_lane(k => (below[k] - above[k]).mul_add(between_pixels(ys[k]).1, above[k]))
}

// Returns the `value_between` for each lane's start and position.
pub inline fn read_between(
  image: [F32],
  starts: [Int; lane_count],
  axis: Axis,
  positions: [Int; lane_count],
) -> Lanes {
  proved require every k in 0..lane_count {
    0 <= starts[k] < image.size - (axis.size - 1) * axis.stride
  }

  places = each_lane(k => starts[k] + axis.pair_around(positions[k]).0)
  shares = each_lane(k => axis.pair_around(positions[k]).1)
  afters = image[axis.pair_step()..]
  befores = image[..afters.size]
  prove every k in 0..lane_count { 0 <= places[k] < afters.size }
  each_lane(k => (afters[places[k]] - befores[places[k]]).mul_add(shares[k], befores[places[k]]))
}

// How far along a track pixels are fetched before they're read. It only has to give them time to
// arrive, and anything from 8 to 64 is about as fast. It's unrelated to `lane_count`, which counts
// slices.
const samples_ahead = 16

// A steep track reaches a new row of pixels at each sample, which the processor doesn't foresee. So
// this asks for the pixels ahead of `first`, on each side of the batch's band of tracks.
pub inline fn fetch_ahead(image: [F32], shape: Shape, placement: Placement, first: Point) {
  ahead = Point {
    x: first.x + samples_ahead * placement.cos,
    y: first.y + samples_ahead * placement.sin,
  }

  for point in [ahead, placement.moved(ahead, lane_count)] {
    image.prefetch(between_pixels(point.y).0 * shape.image_width + between_pixels(point.x).0)
  }
}
