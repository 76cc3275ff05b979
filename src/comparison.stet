// Projects the volume forward, to find the views that disagree with it.
//
// A view always finds its own smear in the volume, and so would agree with it however wrong it was.
// So each view is compared with what the others predict: the volume, less that view's smear.

import math
import ./batch { Batch, Sight, Tile, padded_size, row_stride, tile_count, tile_size }
import ./geometry { Placement, Shape, View }
import ./lanes { Lanes, blend, lane_count, zeros }

// How well one view matches one slice. These are the sums that a correlation is made from.
pub data Fit { product: F64, measured_squares: F64, predicted_squares: F64 }

pub const no_fit = Fit { product: 0.0, measured_squares: 0.0, predicted_squares: 0.0 }

// Rows are compared in bins of this many pixels. Finer detail is mostly noise, which no other view
// can predict.
const bin_size = 4

// Sets each view's fit to each slice of a batch that it saw. `fits` has a row for each slice of
// the slab, with a place for every image. `rows` are the `sharp_rows` that the batch was made from.
pub fn compare(
  batch: Batch,
  stack: [F32],
  views: [View],
  rows: [Lanes],
  slab: [F32],
  edit fits: [Fit],
) {
  shape = batch.shape
  images = stack.size / shape.image_size()
  projections = project(batch, views, rows, slab)
  var measured = List.filled(shape.image_width, zeros)
  for i, view in views {
    if not view.placement.is_upright(shape) { continue }

    read_measured(batch, stack, view, edit measured)
    predicted = projections.chunk(i, row_stride(views))[1..shape.image_width + 1]
    weights = bin_weights(view.placement, shape)
    if weights.all(weight => weight == 0.0) { continue }

    for lane in 0..batch.slices {
      if not view.placement.sees_slice(shape, batch.first + lane) { continue }

      fits.chunk(batch.offset + lane, images)[view.image] =
        Fit.of(binned(measured, weights, lane), binned(predicted, weights, lane))
    }
  }
}

// Reads the row of a view that each slice lands on, as a blend of the three nearest rows of pixels.
simd fn read_measured(batch: Batch, stack: [F32], view: View, edit row: [Lanes]) {
  proved require row.size == batch.shape.image_width
  require (view.image + 1) * batch.shape.image_size() <= stack.size
  claim never panics

  (width, last) = (batch.shape.image_width, batch.shape.image_height - 1)
  image = stack.chunk(view.image, batch.shape.image_size())
  for lane in 0..batch.slices {
    (next, share) = geometry.between_pixels(view.placement.down(batch.first + lane))
    (y, offset) = if share < 0.5 { (next - 1, share) } else { (next, share - 1.0) }
    (up, down) = neighbor_shares(offset)
    above = image.chunk((y - 1).clamp(0, last), width)
    nearest = image.chunk(y.clamp(0, last), width)
    below = image.chunk((y + 1).clamp(0, last), width)
    for x, pixel in nearest {
      row[x][lane] = pixel + up * (above[x] - pixel) + down * (below[x] - pixel)
    }
  }
}

// Returns the shares of the rows above and below the nearest one, for a place that's `offset` below
// its center. The blend is centered on that place, and the squares of its three shares add up to a
// half, so it always halves the noise. A blend of two rows would keep all of the noise when a shift
// is whole, and that view would seem to disagree.
fn neighbor_shares(offset: F32) -> (F32, F32) {
  mean = (2.0 - (1.0 - 3.0 * offset * offset).sqrt()) / 6.0
  (mean - offset / 2.0, mean + offset / 2.0)
}

fn Fit.of(measured: [F64], predicted: [F64]) -> Fit {
  Fit {
    product: math.dot(measured, predicted),
    measured_squares: math.dot(measured, measured),
    predicted_squares: math.dot(predicted, predicted),
  }
}

// Returns how much each bin of a row counts. A ray that leaves by the volume's side also sees parts
// of the sample that the volume doesn't hold, so a pixel counts by how much of its path is inside.
fn bin_weights(placement: Placement, shape: Shape) -> List<F64> {
  claim never panics
  claim result.size == shape.image_width.ceil_div(bin_size)

  var weights = List.filled(shape.image_width.ceil_div(bin_size), 0.0)
  for x in 0..shape.image_width { weights[x / bin_size] += placement.path_share(shape, x) }
  weights
}

// Returns one lane's weighted bins, less their mean, since the filter took the background out of
// the volume.
fn binned(row: [Lanes], weights: [F64], lane: Int) -> List<F64> {
  proved require 1 <= weights.size, weights.size == row.size.ceil_div(bin_size)
  proved require 0 <= lane < lane_count
  claim never panics
  claim result.size == weights.size

  var bins = List.filled_by(weights.size, bin => {
    pixels = row[bin * bin_size..].first_items(bin_size)
    var sum = 0.0
    for values in pixels { sum += F64(values[lane]) }
    sum / F64(pixels.size)
  })

  // Measuring from one of the bins leaves an even row exactly 0, with no rounding to correlate.
  level = bins[weights.find_max_by(weight => weight) else panic("a row has a pixel")]
  var total = 0.0
  for i, weight in weights { total += weight * weight * (bins[i] - level) }
  mean = level + total / math.dot(weights, weights)
  for i, weight in weights { bins[i] = weight * (bins[i] - mean) }
  bins
}

// Returns a padded row for each view, with what the other views put along its rays.
fn project(batch: Batch, views: [View], rows: [Lanes], slab: [F32]) -> List<Lanes> {
  (stride, sights) = (row_stride(views), views.map(view => batch.sight(view.placement)))
  var predicted = List.filled(rows.size, zeros), cells = List.filled(tile_size, zeros)
  for number in 0..tile_count(batch.shape) {
    tile = Tile.new(batch.shape, number)
    load(batch, tile, slab, edit cells)
    for i, view in views {
      size = padded_size(view)
      project_tile(
        batch,
        cells,
        tile,
        view.placement,
        sights[i],
        rows.chunk(i, stride)[..size],
        edit predicted.chunk(i, stride)[..size],
      )
    }
  }

  // The padding stands for the outer half of each end pixel.
  for i, view in views {
    size = padded_size(view)
    edit row = predicted.chunk(i, stride)
    for k in 0..lane_count {
      row[1][k] += row[0][k]
      row[size - 2][k] += row[size - 1][k]
    }
  }

  predicted
}

fn load(batch: Batch, tile: Tile, slab: [F32], edit cells: [Lanes]) {
  for lane in 0..batch.slices {
    for z in tile.zs.start..tile.zs.end {
      line = slab.chunk(batch.line(lane, z), batch.shape.width)
      for x in tile.xs.start..tile.xs.end { cells[tile.index(x, z)][lane] = line[x] }
    }
  }
}

simd fn project_tile(
  batch: Batch,
  cells: [Lanes],
  tile: Tile,
  placement: Placement,
  sight: Sight,
  own: [Lanes],
  edit predicted: [Lanes],
) {
  require cells.size == tile_size, tile.xs.end <= batch.shape.width
  require own.size == placement.row_size + 2, predicted.size == own.size
  require sight.is_in_row(placement)
  claim never panics

  for z in tile.zs.start..tile.zs.end {
    batch.each_seen(placement, sight, tile, z, (cell, position, is_seen) => {
      (next, share) = geometry.between_pixels(position)
      smeared = blend(own[next], own[next + 1], share)
      var others = zeros
      for k in 0..lane_count { others[k] = cells[cell][k] - smeared[k] }
      for k in 0..lane_count {
        others[k] = if is_seen[k] != 0 { others[k] } else { 0.0 }
      }

      for k in 0..lane_count { predicted[next][k] += (1.0 - share) * others[k] }
      for k in 0..lane_count { predicted[next + 1][k] += share * others[k] }
    })
  }
}
