// A slow, obvious version of the library, one cell at a time and in F64. It shares no code with it.

import math { pi }
import /src/comparison { Fit }
import ./samples { Series }

// Returns where a cell lands on a view's image, in pixels from the center of the top left one.
fn landing(series: Series, view: Int, x: Int, y: Int, z: Int) -> (F64, F64) {
  tilt = series.tilts[view]
  angle = tilt.degrees * pi / 180.0
  u = (F64(x) - middle(series.volume_width())) * angle.cos()
    + (F64(z) - middle(series.settings.thickness)) * angle.sin()
  v = F64(y) - middle(series.slices())
  (
    middle(series.settings.width) + u + tilt.shift_x,
    middle(series.settings.height) + v + tilt.shift_y,
  )
}

fn middle(size: Int) -> F64 { F64(size - 1) / 2.0 }

pub fn saw(series: Series, view: Int, x: Int, y: Int, z: Int) -> Bool {
  (across, down) = landing(series, view, x, y, z)
  -0.5 <= across < F64(series.settings.width) - 0.5
    and -0.5 <= down < F64(series.settings.height) - 0.5
}

// Whether any cell lands on this column of a view.
pub fn is_landed_on(series: Series, view: Int, column: Int) -> Bool {
  for z in 0..series.settings.thickness {
    for x in 0..series.volume_width() {
      if (landing(series, view, x, 0, z).0 - F64(column)).abs() < 0.5 { return true }
    }
  }

  false
}

// Filters one pixel. Each end pixel stands for all of those beyond it too, and as the taps add up
// to 0, half of the ones that are at least n away add up to 1 / (pi² (1 - 2n)).
fn sharp_pixel(series: Series, view: Int, x: Int, y: Int) -> F64 {
  (width, height) = (series.settings.width, series.settings.height)
  row = series.stack.chunk(view * height + y.clamp(0, height - 1), width)
  at = x.clamp(0, width - 1)
  var sum = F64(row[0]) / F64(1 - 2 * (at + 1)) + F64(row[width - 1]) / F64(1 - 2 * (width - at))
  for i, pixel in row { sum += F64(pixel) * 2.0 / F64(1 - 4 * (i - at) * (i - at)) }
  sum / (pi * pi)
}

// Returns the degrees that a view stands for, among the views that were accepted.
fn weight(series: Series, accepted: [Int], view: Int) -> F64 {
  angle = series.tilts[view].degrees
  angles = accepted.map(i => series.tilts[i].degrees)
  var below = F64.infinity(), above = F64.infinity(), range = 0.0
  for other in angles {
    if other < angle { below = min(below, angle - other) }
    if other > angle { above = min(above, other - angle) }
    range = max(range, (other - angle).abs())
  }

  if not below.is_finite() { below = min(above, 180.0 - range) }
  if not above.is_finite() { above = min(below, 180.0 - range) }
  (below + above) / 2.0 / F64(angles.count(other => other == angle))
}

// Returns what one view adds to a cell.
fn smear(series: Series, accepted: [Int], view: Int, x: Int, y: Int, z: Int) -> F64 {
  if not saw(series, view, x, y, z) { return 0.0 }

  (across, down) = landing(series, view, x, y, z)
  radians = weight(series, accepted, view) * pi / 180.0
  var sum = 0.0
  for column in [across.floor(), across.floor() + 1.0] {
    for row in [down.floor(), down.floor() + 1.0] {
      share = (1.0 - (across - column).abs()) * (1.0 - (down - row).abs())
      sum += radians * share * sharp_pixel(series, view, whole(column), whole(row))
    }
  }

  sum
}

pub fn density(series: Series, accepted: [Int], x: Int, y: Int, z: Int) -> F64 {
  math.sum(accepted.map(view => smear(series, accepted, view, x, y, z)))
}

// Returns the row that the other views' smears in slice y would cast on a view.
fn predicted_row(series: Series, accepted: [Int], view: Int, y: Int) -> List<F64> {
  width = series.settings.width
  others = accepted.filter(other => other != view)
  var row = List.filled(width, 0.0)
  for z in 0..series.settings.thickness {
    for x in 0..series.volume_width() {
      if not saw(series, view, x, y, z) { continue }

      cell = math.sum(others.map(other => smear(series, accepted, other, x, y, z)))
      (across, _) = landing(series, view, x, y, z)
      for column in [across.floor(), across.floor() + 1.0] {
        row[whole(column).clamp(0, width - 1)] += (1.0 - (across - column).abs()) * cell
      }
    }
  }

  row
}

// Returns the row of a view that slice y lands on: a straight blend of two rows, blurred by just
// enough that the squares of the rows' shares add up to a half.
fn measured_row(series: Series, view: Int, y: Int) -> List<F64> {
  (width, height) = (series.settings.width, series.settings.height)
  (_, down) = landing(series, view, 0, y, 0)
  gap = (down - down.round()).abs()
  (a, b, c) = (6.0, 6.0 * gap - 4.0, (1.0 - gap).powi(2) + gap.powi(2) - 0.5)
  blur = (-b - (b * b - 4.0 * a * c).sqrt()) / (2.0 * a)
  var measured = List.filled(width, 0.0)
  for (step, extra) in [(-1.0, blur), (0.0, -2.0 * blur), (1.0, blur)] {
    row = down.round() + step
    share = max(1.0 - (down - row).abs(), 0.0) + extra
    for x, pixel in series.stack.chunk(view * height + whole(row).clamp(0, height - 1), width) {
      measured[x] += share * F64(pixel)
    }
  }

  measured
}

// Returns how far a ray travels in a slice, if it passes this far to the right of the center.
fn path_length(series: Series, view: Int, offset: F64) -> F64 {
  angle = series.tilts[view].degrees * pi / 180.0
  var enters = -F64.infinity(), leaves = F64.infinity()
  for (size, start, step) in [
    (series.volume_width(), offset * angle.cos(), -angle.sin()),
    (series.settings.thickness, offset * angle.sin(), angle.cos()),
  ] {
    (a, b) = ((-F64(size) / 2.0 - start) / step, (F64(size) / 2.0 - start) / step)
    enters = max(enters, min(a, b))
    leaves = min(leaves, max(a, b))
  }

  max(leaves - enters, 0.0)
}

// Returns each column's path through the volume, as a share of the path through its center.
fn path_shares(series: Series, view: Int) -> List<F64> {
  center = middle(series.settings.width) + series.tilts[view].shift_x
  List.filled_by(series.settings.width, column => {
    path_length(series, view, F64(column) - center) / path_length(series, view, 0.0)
  })
}

// Averages a row in fours, weights each four by its paths, and takes away the closest even row.
fn bins(row: [F64], shares: [F64]) -> List<F64> {
  weights = shares.chunks(4).map(four => math.sum(four))
  means = row.chunks(4).map(four => math.sum(four) / F64(four.size))
  weighted = List.filled_by(means.size, i => weights[i] * means[i])
  background = math.dot(weighted, weights) / math.dot(weights, weights)
  List.filled_by(means.size, i => weighted[i] - weights[i] * background)
}

pub fn fit(series: Series, accepted: [Int], view: Int, y: Int) -> Fit {
  var sums = Fit { product: 0.0, measured_squares: 0.0, predicted_squares: 0.0 }
  (_, down) = landing(series, view, 0, y, 0)
  if not (accepted.has(view) and -0.5 <= down < F64(series.settings.height) - 0.5) { return sums }

  shares = path_shares(series, view)
  if math.sum(shares) == 0.0 { return sums }

  predicted = bins(predicted_row(series, accepted, view, y), shares)
  for i, measured in bins(measured_row(series, view, y), shares) {
    sums.product += measured * predicted[i]
    sums.measured_squares += measured * measured
    sums.predicted_squares += predicted[i] * predicted[i]
  }

  sums
}

// Returns a view's correlation with its prediction, and how many times stronger it is.
fn likeness(series: Series, accepted: [Int], view: Int) -> (F64, F64) {
  fits = List.filled_by(series.slices(), y => fit(series, accepted, view, y))
  measured = math.sum(fits.map(sums => sums.measured_squares))
  predicted = math.sum(fits.map(sums => sums.predicted_squares))
  product = math.sum(fits.map(sums => sums.product))
  (product / (measured * predicted).sqrt(), (measured / predicted).sqrt())
}

// Returns the score of each accepted view, over every slice.
pub fn scores(series: Series, accepted: [Int]) -> List<F64> {
  views = accepted.map(view => likeness(series, accepted, view))
  median = views.sorted_by(view => view.1)[views.size / 2].1
  views.map(((correlation, strength)) => {
    1.0 - correlation + (strength.log2() - max(median, 1.0).log2() - 1.0).clamp(0.0, 24.0)
  })
}

fn whole(number: F64) -> Int { number.to_int() else panic("it's a pixel's position") }
