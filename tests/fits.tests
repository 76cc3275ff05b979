// Checks how much of a view's image reaches its fits.

import math
import /tomo { Tilt }
import ./noise { Shot, noisy_series }
import ./plain
import ./samples { Series }

test "no pixel that a cell lands on escapes the comparison" (shot: Shot, extra: u8, seed: u32) {
  (width, thickness) = (24 + Int(extra) % 4, 12)
  var series = noisy_series(width, 1, thickness, [Shot { ..shot, quality: :good }], seed)
  series.tilts[0].shift_y = 0.0
  sound = series.fits(0, series.volume())[0]
  for column in 0..width {
    if not plain.is_landed_on(series, 0, column) { continue }

    var spoiled = copy series
    spoiled.stack[column] = 1e15
    expect spoiled.fits(0, spoiled.volume())[0].measured_squares > 100.0 * sound.measured_squares
  }
}

// How much of a view's noise reaches the comparison, in slices that every shift leaves on the
// image.
fn compared_noise(take series: Series, shift_x: F64, shift_y: F64, rotation: F64 = 0.0) -> F64 {
  series.tilts[0] = Tilt { degrees: 0.0, shift_x, shift_y, rotation }
  math.sum(series.fits(0, series.volume())[4..60].map(fit => fit.measured_squares))
}

test "a view's noise counts the same whatever its shifts" (across: i8, down: i8) {
  series = noisy_series(256, 64, 1, [Shot { quality: :good, tens_of_degrees: 0 }], 1)
  shifted = compared_noise(series, F64(across) / 64.0, F64(down) / 64.0)
  expect 0.95 < shifted / compared_noise(series, 0.0, 0.0) < 1.05
}

test "a rotated view's noise counts about as an unrotated one's does" (turn: i16) {
  var series = noisy_series(160, 160, 1, [Shot { quality: :good, tens_of_degrees: 0 }], 1)
  (series.settings.volume_width, series.settings.volume_height) = (100, 100)
  unrotated = compared_noise(series, 0.0, 0.0)
  expect 0.8 < compared_noise(series, 0.0, 0.0, F64(turn) / 100.0) / unrotated < 1.1
}
