// Projects the volume forward, to find the views that disagree with it.
//
// A view always finds its own smear in the volume, and so would agree with it however wrong it was.
// So each view is compared with what the others predict: the volume, less that view's smear.

import math
import ./batch { Batch }
import ./geometry { Placement, Shape, View, between_pixels, center_of, longest_row, within_pixel }
import ./lanes { Lane, Lanes, blend, each_lane, lane_count, zeros }
import ./sampling { read_between }
import ./sharpening { padded_size, row_stride }
import ./sight { Sight }
import ./tile { Tile, tile_count, tile_size }
import ./walk { each_seen }

// How well one view matches one slice. These are the sums that a correlation is made from.
pub data Fit { product: F64, measured_squares: F64, predicted_squares: F64 }

pub const no_fit = Fit { product: 0.0, measured_squares: 0.0, predicted_squares: 0.0 }

// Rows are compared in bins of this many pixels. Finer detail is mostly noise, which no other view
// can predict.
const bin_size = 4

// Sets each view's fit to each slice of a batch that it saw. `fits` has a row for each slice of
// the slab, with a place for every image. `rows` are the `sharp_rows` that the batch was made from.
pub fn compare(
  batch: Batch,
  stack: [F32],
  views: [View],
  rows: [Lanes],
  slab: [F32],
  edit fits: [Fit],
) {
  spec image_count = stack.size / batch.shape.image_size()

  proved require rows.size == views.size * row_stride(views)
  proved require (batch.offset + batch.slices) * batch.shape.slice_size() <= slab.size
  proved require (batch.offset + batch.slices) * image_count <= fits.size
  proved require every view in views { view.image < image_count }
  claim never panics

  shape = batch.shape
  (images, stride) = (stack.size / shape.image_size(), row_stride(views))
  projections = project(batch, views, rows, slab)
  var measured = List.filled(longest_row(views), zeros)
  for i, view in views {
    placement = view.placement
    if not batch.sees_any_slice(placement) { continue }

    size = placement.row_size
    read_measured(
      batch,
      stack.chunk(view.image, shape.image_size()),
      placement,
      edit measured[..size],
    )
    predicted = projections.chunk(i, stride)[1..size + 1]
    shares = path_shares(placement, shape)
    var bins = Bins.new(shares, 0, size)
    for lane in 0..batch.slices {
      (start, end) = placement.samples_on_image(shape, batch.first + lane)
      if start >= end { continue }

      // If the view isn't rotated, every slice has the same bins.
      if (start, end) != (bins.start, bins.end) { bins = Bins.new(shares, start, end) }
      if bins.weights[bins.heaviest] == 0.0 { continue }

      fits.chunk(batch.offset + lane, images)[view.image] =
        Fit.of(bins.of(measured, lane), bins.of(predicted, lane))
    }
  }
}

// Reads a view's row for each slice of a batch, to be compared. It's blended differently from the
// row that's sharpened, for the reason given at `neighbor_shares`.
fn read_measured(batch: Batch, image: [F32], placement: Placement, edit row: [Lanes]) {
  proved require row.size == placement.row_size, image.size == batch.shape.image_size()
  claim never panics

  if placement.is_upright(batch.shape) {
    read_measured_upright(batch, image, placement, edit row)
  } else {
    read_measured_rotated(batch, image, placement, edit row)
  }
}

// Each sample is a blend of the three nearest rows of pixels.
simd fn read_measured_upright(batch: Batch, image: [F32], placement: Placement, edit row: [Lanes]) {
  proved require row.size == batch.shape.image_width, image.size == batch.shape.image_size()
  claim never panics

  (width, last) = (batch.shape.image_width, batch.shape.image_height - 1)
  for lane in 0..batch.slices {
    (next, share) = between_pixels(placement.distance_from_top(batch.first + lane))
    (y, offset) = if share < 0.5 { (next - 1, share) } else { (next, share - 1.0) }
    (up, down) = neighbor_shares(offset)
    above = image.chunk((y - 1).clamp(0, last), width)
    nearest = image.chunk(y.clamp(0, last), width)
    below = image.chunk((y + 1).clamp(0, last), width)
    for x, pixel in nearest {
      row[x][lane] = pixel + up * (above[x] - pixel) + down * (below[x] - pixel)
    }
  }
}

// Each sample blends three rows too, in the two columns that it lies between. On a steep track,
// rows and columns trade places. Samples that are off the image aren't compared, and may be left
// out.
simd fn read_measured_rotated(batch: Batch, image: [F32], placement: Placement, edit row: [Lanes]) {
  proved require row.size == placement.row_size, image.size == batch.shape.image_size()
  claim never panics

  shape = batch.shape
  is_steep = geometry.is_steep(placement.cos, placement.sin)
  (along, across) = if is_steep {
    (shape.vertical(), shape.horizontal())
  } else {
    (shape.horizontal(), shape.vertical())
  }

  outer = Sight.new(batch, placement).outer.widened()
  for x in 0..row.size {
    if not outer.has(center_of(x)) { continue }

    first = placement.moved(placement.point(center_of(x)), batch.first)
    sampling.fetch_ahead(image, shape, placement, first)
    (start_x, step_x, start_y, step_y) = if is_steep {
      (first.y, placement.cos, first.x, -placement.sin)
    } else {
      (first.x, -placement.sin, first.y, placement.cos)
    }

    (xs, ys) = (each_lane(k => start_x + k * step_x), each_lane(k => start_y + k * step_y))
    rows = each_lane(k => within_pixel(ys[k]).0)
    depths = each_lane(k => within_pixel(ys[k]).1)
    above = read_between(image, each_lane(k => across.index(rows[k] - 1)), along, xs)
    nearest = read_between(image, each_lane(k => across.index(rows[k])), along, xs)
    below = read_between(image, each_lane(k => across.index(rows[k] + 1)), along, xs)
    row[x] = each_lane(k => {
      (up, down) = neighbor_shares(depths[k] - 0.5)
      nearest[k] + up * (above[k] - nearest[k]) + down * (below[k] - nearest[k])
    })
  }
}

// Returns the shares of the rows above and below the nearest one, for a place that's `offset` below
// its center. The blend is centered on that place, and the squares of its three shares add up to a
// half, so it always halves the noise. A blend of two rows would keep all of the noise when a shift
// is whole, and that view would seem to disagree.
inline fn neighbor_shares(offset: F32) -> (F32, F32) {
  mean = (2.0 - (1.0 - 3.0 * offset * offset).sqrt()) / 6.0
  (mean - offset / 2.0, mean + offset / 2.0)
}

fn Fit.of(measured: [F64], predicted: [F64]) -> Fit {
  proved require measured.size == predicted.size

  Fit {
    product: math.dot(measured, predicted),
    measured_squares: math.dot(measured, measured),
    predicted_squares: math.dot(predicted, predicted),
  }
}

// Returns how much each sample of a row counts. A ray that leaves by the volume's side also sees
// parts of the specimen that the volume doesn't hold, so it counts by how much of it is inside.
fn path_shares(placement: Placement, shape: Shape) -> List<F64> {
  claim never panics
  claim result.size == placement.row_size

  var shares = List.filled(placement.row_size, 0.0)
  for x in 0..shares.size { shares[x] = placement.path_share(shape, x) }
  shares
}

// The bins that hold a row's samples from `start` up to `end`, and how much each one counts. Bins
// are counted off from the row's first sample, so the two at the ends may have fewer samples.
type Bins { start: Size, end: Size, weights: List<F64>, heaviest: Size }
  where start < end
    and weights.size == end.ceil_div(bin_size) - start / bin_size
    and heaviest < weights.size

fn Bins.new(shares: [F64], start: Size, end: Size) -> Bins {
  proved require start < end <= shares.size
  claim never panics
  claim result.start == start and result.end == end

  var weights = List.filled(end.ceil_div(bin_size) - start / bin_size, 0.0)
  for x in start..end { weights[x / bin_size - start / bin_size] += shares[x] }
  heaviest = weights.find_max_by(weight => weight) else panic("a row has a sample")
  Bins { start, end, weights, heaviest }
}

// Returns one lane's weighted bins, less their mean, since the filter took the background out of
// the volume.
fn Bins.of(self, row: [Lanes], lane: Lane) -> List<F64> {
  proved require @end <= row.size
  claim never panics
  claim result.size == @weights.size

  var bins = List.filled_by(@weights.size, i => {
    first = (@start / bin_size + i) * bin_size

    // Most bins are full, and a mean of a fixed size is faster.
    if @start <= first and first + bin_size <= @end {
      return mean_of(row[first..][..bin_size], lane)
    }

    mean_of(row[max(first, @start)..min(first + bin_size, @end)], lane)
  })

  // Measuring from one of the bins leaves an even row exactly 0, with no rounding to correlate.
  level = bins[@heaviest]
  var total = 0.0
  for i, weight in @weights { total += weight * weight * (bins[i] - level) }
  mean = level + total / math.dot(@weights, @weights)
  for i, weight in @weights { bins[i] = weight * (bins[i] - mean) }
  bins
}

inline fn mean_of(samples: [Lanes], lane: Lane) -> F64 {
  var sum = 0.0
  for values in samples { sum += F64(values[lane]) }
  sum / F64(samples.size)
}

// Returns a padded row for each view, with what the other views put along its rays.
fn project(batch: Batch, views: [View], rows: [Lanes], slab: [F32]) -> List<Lanes> {
  proved require rows.size == views.size * row_stride(views)
  proved require (batch.offset + batch.slices) * batch.shape.slice_size() <= slab.size
  claim never panics
  claim result.size == rows.size

  (stride, sights) = (row_stride(views), views.map(view => Sight.new(batch, view.placement)))
  var predicted = List.filled(rows.size, zeros), cells = List.filled(tile_size, zeros)
  for number in 0..tile_count(batch.shape) {
    tile = Tile.new(batch.shape, number)
    load(batch, tile, slab, edit cells)
    for i, view in views {
      size = padded_size(view)
      project_tile(
        batch,
        cells,
        tile,
        view.placement,
        sights[i],
        rows.chunk(i, stride)[..size],
        edit predicted.chunk(i, stride)[..size],
      )
    }
  }

  // The last sample on the image stands for all that lies between it and the edge.
  for i, view in views {
    edit row = predicted.chunk(i, stride)
    for lane in 0..batch.slices {
      (start, end) = view.placement.samples_on_image(batch.shape, batch.first + lane)
      if start >= end { continue }

      row[start + 1][lane] += row[start][lane]
      row[end][lane] += row[end + 1][lane]
    }
  }

  predicted
}

fn load(batch: Batch, tile: Tile, slab: [F32], edit cells: [Lanes]) {
  for lane in 0..batch.slices {
    for z in tile.zs.start..tile.zs.end {
      line = slab.chunk(batch.line(lane, z), batch.shape.width)
      for x in tile.xs.start..tile.xs.end { cells[tile.index(x, z)][lane] = line[x] }
    }
  }
}

simd fn project_tile(
  batch: Batch,
  cells: [Lanes],
  tile: Tile,
  placement: Placement,
  sight: Sight,
  own: [Lanes],
  edit predicted: [Lanes],
) {
  require cells.size == tile_size, tile.xs.end <= batch.shape.width
  require own.size == placement.row_size + 2, predicted.size == own.size
  require sight.is_in_row(placement)
  claim never panics

  for z in tile.zs.start..tile.zs.end {
    each_seen(batch, placement, sight, tile, z, (cell, position, is_seen) => {
      (next, share) = between_pixels(position)
      smeared = blend(own[next], own[next + 1], share)
      var others = zeros
      for k in 0..lane_count { others[k] = cells[cell][k] - smeared[k] }
      for k in 0..lane_count {
        others[k] = if is_seen[k] != 0 { others[k] } else { 0.0 }
      }

      for k in 0..lane_count { predicted[next][k] += (1.0 - share) * others[k] }
      for k in 0..lane_count { predicted[next + 1][k] += share * others[k] }
    })
  }
}
