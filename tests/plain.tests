// A slow, obvious version of the library, one cell at a time and in F64. It shares no code with it.

import math { pi }
import ./samples { Series }

// Returns where a cell lands on a view's image, in pixels from the center of the top left one.
fn landing(series: Series, view: Int, x: Int, y: Int, z: Int) -> (F64, F64) {
  tilt = series.tilts[view]
  angle = tilt.degrees * pi / 180.0
  middle_x = F64(series.settings.width - 1) / 2.0
  middle_z = F64(series.settings.thickness - 1) / 2.0
  turned = (F64(x) - middle_x) * angle.cos() + (F64(z) - middle_z) * angle.sin()
  (middle_x + turned + tilt.shift_x, F64(y) + tilt.shift_y)
}

pub fn saw(series: Series, view: Int, x: Int, y: Int, z: Int) -> Bool {
  (across, down) = landing(series, view, x, y, z)
  -0.5 <= across < F64(series.settings.width) - 0.5
    and -0.5 <= down < F64(series.settings.height) - 0.5
}

// Filters one pixel. Each end pixel stands for all of those beyond it too, and as the taps add up
// to 0, half of the ones that are at least n away add up to 1 / (pi² (1 - 2n)).
fn sharp_pixel(series: Series, view: Int, x: Int, y: Int) -> F64 {
  (width, height) = (series.settings.width, series.settings.height)
  row = series.stack.chunk(view * height + y.clamp(0, height - 1), width)
  at = x.clamp(0, width - 1)
  var sum = F64(row[0]) / F64(1 - 2 * (at + 1)) + F64(row[width - 1]) / F64(1 - 2 * (width - at))
  for i, pixel in row { sum += F64(pixel) * 2.0 / F64(1 - 4 * (i - at) * (i - at)) }
  sum / (pi * pi)
}

// Returns the degrees that a view stands for, among the views that were accepted.
fn weight(series: Series, accepted: [Int], view: Int) -> F64 {
  angle = series.tilts[view].degrees
  angles = accepted.map(i => series.tilts[i].degrees)
  var below = F64.infinity(), above = F64.infinity(), range = 0.0
  for other in angles {
    if other < angle { below = min(below, angle - other) }
    if other > angle { above = min(above, other - angle) }
    range = max(range, (other - angle).abs())
  }

  if not below.is_finite() { below = min(above, 180.0 - range) }
  if not above.is_finite() { above = min(below, 180.0 - range) }
  (below + above) / 2.0 / F64(angles.count(other => other == angle))
}

pub fn density(series: Series, accepted: [Int], x: Int, y: Int, z: Int) -> F64 {
  var sum = 0.0
  for view in accepted.filter(i => saw(series, i, x, y, z)) {
    (across, down) = landing(series, view, x, y, z)
    radians = weight(series, accepted, view) * pi / 180.0
    for column in [across.floor(), across.floor() + 1.0] {
      for row in [down.floor(), down.floor() + 1.0] {
        share = (1.0 - (across - column).abs()) * (1.0 - (down - row).abs())
        sum += radians * share * sharp_pixel(series, view, whole(column), whole(row))
      }
    }
  }

  sum
}

fn whole(number: F64) -> Int { number.to_int() else panic("it's a pixel's position") }
