// A slow, obvious version of the library, one cell at a time and in F64. It shares no code with it.

import math { pi }
import /src/comparison { Fit }
import ./samples { Series }

// Returns a cell's u, which is how far from the tilt axis it lands.
fn distance_from_axis(series: Series, view: Int, x: Int, z: Int) -> F64 {
  angle = series.tilts[view].degrees * pi / 180.0
  (F64(x) - middle(series.volume_width())) * angle.cos()
    + (F64(z) - middle(series.settings.thickness)) * angle.sin()
}

// Returns a place on slice y's track, in pixels from the center of the image's top left one.
fn place_on_track(series: Series, view: Int, u: F64, y: Int) -> (F64, F64) {
  tilt = series.tilts[view]
  (cos, sin) = turn(series, view)
  v = F64(y) - middle(series.slices())
  (
    middle(series.settings.width) + u * cos - v * sin + tilt.shift_x,
    middle(series.settings.height) + u * sin + v * cos + tilt.shift_y,
  )
}

fn turn(series: Series, view: Int) -> (F64, F64) {
  angle = series.tilts[view].rotation * pi / 180.0
  (angle.cos(), angle.sin())
}

fn landing(series: Series, view: Int, x: Int, y: Int, z: Int) -> (F64, F64) {
  place_on_track(series, view, distance_from_axis(series, view, x, z), y)
}

fn middle(size: Int) -> F64 { F64(size - 1) / 2.0 }

pub fn saw(series: Series, view: Int, x: Int, y: Int, z: Int) -> Bool {
  (across, down) = landing(series, view, x, y, z)
  -0.5 <= across < F64(series.settings.width) - 0.5
    and -0.5 <= down < F64(series.settings.height) - 0.5
}

// Whether any cell lands on this column of a view.
pub fn is_landed_on(series: Series, view: Int, column: Int) -> Bool {
  for z in 0..series.settings.thickness {
    for x in 0..series.volume_width() {
      if (landing(series, view, x, 0, z).0 - F64(column)).abs() < 0.5 { return true }
    }
  }

  false
}

// Whether a view's tracks run more nearly down its image than across it.
fn is_steep(series: Series, view: Int) -> Bool {
  45.0 <= (series.tilts[view].rotation + 360.0) % 180.0 < 135.0
}

// Returns the u of each sample on a view's tracks: as few as reach across the whole image.
fn sample_places(series: Series, view: Int) -> List<F64> {
  (width, height) = (series.settings.width, series.settings.height)
  (cos, sin) = turn(series, view)
  var count = 2 - (if is_steep(series, view) { height } else { width }) % 2
  while F64(count) < F64(width) * cos.abs() + F64(height) * sin.abs() - 1e-12 { count += 2 }

  nearest_to_center = -series.tilts[view].shift_x * cos - series.tilts[view].shift_y * sin
  List.filled_by(count, i => nearest_to_center + F64(i) - middle(count))
}

// Returns the u at which slice y's track enters the image, and the u at which it leaves.
fn track_ends(series: Series, view: Int, y: Int) -> (F64, F64) {
  (cos, sin) = turn(series, view)
  (across, down) = place_on_track(series, view, 0.0, y)
  var enters = -F64.infinity(), leaves = F64.infinity()
  for (size, start, step) in [
    (series.settings.width, across, cos),
    (series.settings.height, down, sin),
  ] {
    (a, b) = ((-0.5 - start) / step, (F64(size) - 0.5 - start) / step)
    enters = max(enters, min(a, b))
    leaves = min(leaves, max(a, b))
  }

  (enters, leaves)
}

fn pixel(series: Series, view: Int, column: F64, row: F64) -> F64 {
  (width, height) = (series.settings.width, series.settings.height)
  (x, y) = (whole(column).clamp(0, width - 1), whole(row).clamp(0, height - 1))
  F64(series.stack[(view * height + y) * width + x])
}

// Returns the two whole numbers around a place, each with its share of a straight blend.
fn straight_blend(place: F64) -> List<(F64, F64)> {
  [(place.floor(), 1.0 - (place - place.floor())), (place.floor() + 1.0, place - place.floor())]
}

fn blended(series: Series, view: Int, columns: [(F64, F64)], rows: [(F64, F64)]) -> F64 {
  var sum = 0.0
  for (column, column_share) in columns {
    for (row, row_share) in rows {
      sum += column_share * row_share * pixel(series, view, column, row)
    }
  }

  sum
}

// Returns the samples of slice y's track, which keeps the values that it has at the image's edges.
fn sampled_row(series: Series, view: Int, y: Int) -> List<F64> {
  (enters, leaves) = track_ends(series, view, y)
  sample_places(series, view).map(u => {
    (across, down) = place_on_track(series, view, min(max(u, enters), leaves), y)
    blended(series, view, straight_blend(across), straight_blend(down))
  })
}

// Filters one sample. Each end sample stands for all of those beyond it too, and as the taps add up
// to 0, half of the ones that are at least n away add up to 1 / (pi² (1 - 2n)).
fn sharp_sample(row: [F64], x: Int) -> F64 {
  at = x.clamp(0, row.size - 1)
  var sum = row[0] / F64(1 - 2 * (at + 1)) + row[row.size - 1] / F64(1 - 2 * (row.size - at))
  for i, value in row { sum += value * 2.0 / F64(1 - 4 * (i - at) * (i - at)) }
  sum / (pi * pi)
}

// Returns the degrees that a view stands for, among the views that were accepted.
fn weight(series: Series, accepted: [Int], view: Int) -> F64 {
  angle = series.tilts[view].degrees
  angles = accepted.map(i => series.tilts[i].degrees)
  var below = F64.infinity(), above = F64.infinity(), range = 0.0
  for other in angles {
    if other < angle { below = min(below, angle - other) }
    if other > angle { above = min(above, other - angle) }
    range = max(range, (other - angle).abs())
  }

  if not below.is_finite() { below = min(above, 180.0 - range) }
  if not above.is_finite() { above = min(below, 180.0 - range) }
  (below + above) / 2.0 / F64(angles.count(other => other == angle))
}

// Returns what some of the accepted views add to each cell of slice y.
pub fn slice(series: Series, accepted: [Int], views: [Int], y: Int) -> List<F64> {
  var cells = List.filled(series.slice_size(), 0.0)
  for view in views {
    radians = weight(series, accepted, view) * pi / 180.0
    (enters, leaves) = track_ends(series, view, y)
    if enters >= leaves { continue }

    (row, first) = (sampled_row(series, view, y), sample_places(series, view)[0])
    for i, edit cell in cells {
      (x, z) = (i % series.volume_width(), i / series.volume_width())
      if not saw(series, view, x, y, z) { continue }

      for (sample, share) in straight_blend(distance_from_axis(series, view, x, z) - first) {
        cell += radians * share * sharp_sample(row, whole(sample))
      }
    }
  }

  cells
}

// Returns the numbers of the samples on slice y's track that are on the image.
fn compared_samples(series: Series, view: Int, y: Int) -> List<Int> {
  (enters, leaves) = track_ends(series, view, y)
  places = sample_places(series, view)
  List.filled_by(places.size, i => i).filter(i => enters <= places[i] <= leaves)
}

// Returns the row that the other views' smears in slice y would cast on a view.
fn predicted_row(series: Series, accepted: [Int], view: Int, y: Int) -> List<F64> {
  (places, compared) = (sample_places(series, view), compared_samples(series, view, y))
  var row = List.filled(places.size, 0.0)
  for i, cell in slice(series, accepted, accepted.filter(other => other != view), y) {
    (x, z) = (i % series.volume_width(), i / series.volume_width())
    if not saw(series, view, x, y, z) { continue }

    for (sample, share) in straight_blend(distance_from_axis(series, view, x, z) - places[0]) {
      row[whole(sample).clamp(compared[0], compared[compared.size - 1])] += share * cell
    }
  }

  row
}

// Returns a straight blend that's blurred by just enough that the squares of its shares add up to a
// half.
fn blurred_blend(place: F64) -> List<(F64, F64)> {
  gap = (place - place.round()).abs()
  (a, b, c) = (6.0, 6.0 * gap - 4.0, (1.0 - gap).powi(2) + gap.powi(2) - 0.5)
  blur = (-b - (b * b - 4.0 * a * c).sqrt()) / (2.0 * a)
  [(-1.0, blur), (0.0, -2.0 * blur), (1.0, blur)].map(((step, extra)) => {
    (place.round() + step, max(1.0 - (place - place.round() - step).abs(), 0.0) + extra)
  })
}

// Returns the row of a view that slice y lands on, blurred across its track.
fn measured_row(series: Series, view: Int, y: Int) -> List<F64> {
  sample_places(series, view).map(u => {
    (across, down) = place_on_track(series, view, u, y)
    if is_steep(series, view) {
      blended(series, view, blurred_blend(across), straight_blend(down))
    } else {
      blended(series, view, straight_blend(across), blurred_blend(down))
    }
  })
}

// Returns how far a ray travels in a slice, if it passes this far to the right of the center.
fn path_length(series: Series, view: Int, offset: F64) -> F64 {
  angle = series.tilts[view].degrees * pi / 180.0
  var enters = -F64.infinity(), leaves = F64.infinity()
  for (size, start, step) in [
    (series.volume_width(), offset * angle.cos(), -angle.sin()),
    (series.settings.thickness, offset * angle.sin(), angle.cos()),
  ] {
    (a, b) = ((-F64(size) / 2.0 - start) / step, (F64(size) / 2.0 - start) / step)
    enters = max(enters, min(a, b))
    leaves = min(leaves, max(a, b))
  }

  max(leaves - enters, 0.0)
}

// Returns each sample's path through the volume, as a share of the path through its center.
fn path_shares(series: Series, view: Int) -> List<F64> {
  sample_places(series, view)
    .map(u => path_length(series, view, u) / path_length(series, view, 0.0))
}

// Averages a row's compared samples in fours, weights each four by its paths, and takes away the
// closest even row.
fn bins(row: [F64], shares: [F64], compared: [Int]) -> List<F64> {
  fours = compared.chunks_by(i => i / 4)
  weights = fours.map(four => math.sum(four.map(i => shares[i])))
  means = fours.map(four => math.sum(four.map(i => row[i])) / F64(four.size))
  weighted = List.filled_by(means.size, i => weights[i] * means[i])
  background = math.dot(weighted, weights) / math.dot(weights, weights)
  List.filled_by(means.size, i => weighted[i] - weights[i] * background)
}

pub fn fit(series: Series, accepted: [Int], view: Int, y: Int) -> Fit {
  var sums = Fit { product: 0.0, measured_squares: 0.0, predicted_squares: 0.0 }
  if not accepted.has(view) { return sums }

  (shares, compared) = (path_shares(series, view), compared_samples(series, view, y))
  if compared.all(i => shares[i] == 0.0) { return sums }

  predicted = bins(predicted_row(series, accepted, view, y), shares, compared)
  for i, measured in bins(measured_row(series, view, y), shares, compared) {
    sums.product += measured * predicted[i]
    sums.measured_squares += measured * measured
    sums.predicted_squares += predicted[i] * predicted[i]
  }

  sums
}

// Returns a view's correlation with its prediction, and how many times stronger it is.
fn likeness(series: Series, accepted: [Int], view: Int) -> (F64, F64) {
  fits = List.filled_by(series.slices(), y => fit(series, accepted, view, y))
  measured = math.sum(fits.map(sums => sums.measured_squares))
  predicted = math.sum(fits.map(sums => sums.predicted_squares))
  product = math.sum(fits.map(sums => sums.product))
  (product / (measured * predicted).sqrt(), (measured / predicted).sqrt())
}

// Returns the standard deviation of a view's pixels.
fn spread(series: Series, view: Int) -> F64 {
  size = series.settings.width * series.settings.height
  pixels = series.stack.chunk(view, size).map(value => F64(value))
  mean = math.sum(pixels) / F64(size)
  (math.sum(pixels.map(value => (value - mean).powi(2))) / F64(size)).sqrt()
}

// Returns the score of each accepted view, over every slice.
pub fn scores(series: Series, accepted: [Int]) -> List<F64> {
  views = accepted.map(view => likeness(series, accepted, view))
  median = views.sorted_by(view => view.1)[views.size / 2].1
  spreads = accepted.map(view => spread(series, view))
  median_spread = spreads.sorted_by(value => value)[views.size / 2]
  List.filled_by(views.size, i => {
    (correlation, strength) = views[i]
    times_usual = max(strength / max(median, 1.0), spreads[i] / median_spread)
    1.0 - correlation + (times_usual.log2() - 1.0).clamp(0.0, 24.0)
  })
}

fn whole(number: F64) -> Int { number.to_int() else panic("it's a pixel's position") }
