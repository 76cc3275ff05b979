// Turns the camera by quarter turns, and expects the same counts, values, fits and scores.

import ./helpers { expect_near_fit }
import ./noise { Shot, Trial, noisy_series }
import ./samples { Series }

fn expect_same_when_turned(series: Series) {
  (counts, volume) = (series.coverage(), series.volume())
  (fits, scores) = (series.fits(0, volume), series.scores())
  var turned = series
  for _ in 0..3 {
    turned = turned.turned()
    expect turned.coverage() == counts
    for i, value in turned.volume() { expect (value - volume[i]).abs() < 1e-5 }
    for i, fit in turned.fits(0, turned.volume()) { expect_near_fit(fit, fits[i]) }
    for i, score in turned.scores() { expect is_same_score(score, scores[i]) }
  }
}

fn is_same_score(score: F64?, other: F64?) -> Bool {
  if score is some(a) and other is some(b) { (a - b).abs() <= 0.001 } else { score == other }
}

test "how the camera was mounted doesn't matter" (trial: Trial) {
  expect_same_when_turned(trial.series())
}

type RightAngles = Int where -1 <= it <= 1

// Views at right angles to each other predict flat rows, which hold nothing but rounding, if their
// cells are in step with their pixels.
type Crossing {
  width: Int where 5 <= it <= 17,
  height: Int where 1 <= it <= 4,
  thickness: Int where 1 <= it <= 17,
  right_angles: List<RightAngles> where 2 <= it.size <= 3,
  seed: u32,
}

test "turning changes nothing when a view has no prediction" (crossing: Crossing) {
  shots = crossing.right_angles.map(n => Shot { quality: :good, tens_of_degrees: 9 * n })
  var series =
    noisy_series(crossing.width, crossing.height, crossing.thickness, shots, crossing.seed)
  for edit tilt in series.tilts {
    // A whole shift at 90 degrees could put cells on the image's very edge, where counts may
    // differ.
    tilt.shift_x = if tilt.degrees == 0.0 { 0.0 } else { tilt.shift_x / 8.0 }
    tilt.shift_y /= 8.0
  }

  expect_same_when_turned(series)
}

test "turning changes nothing when samples fall exactly on the edges of pixels or of the image" {
  (width, height) = each((13, 3), (12, 4), (9, 6), (6, 6))
  var series =
    noisy_series(width, height, 2, [-1, 2].map(n => Shot { quality: :good, tens_of_degrees: n }), 1)
  rotation = each(30.0, 45.0, -60.0)
  (series.settings.volume_width, series.settings.volume_height) = (8, 3)
  for edit tilt in series.tilts {
    (tilt.shift_x, tilt.shift_y, tilt.rotation) = (0.0, 0.0, rotation)
  }

  expect_same_when_turned(series)
}
