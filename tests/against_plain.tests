// Compares the library with the plain version, on series of noise.

import ./helpers { expect_near_fit, is_near }
import ./noise { Shot, Trial, good_views, noisy_series, rotated }
import ./plain
import ./samples { Series }

fn expect_plain_results(series: Series, accepted: [Int]) {
  (width, thickness) = (series.volume_width(), series.settings.thickness)
  counts = series.coverage()
  densities = List.filled_by(series.slices(), y => plain.slice(series, accepted, accepted, y))
  for i, value in series.volume() {
    (x, y, z) = (i % width, i / width / thickness, i / width % thickness)
    expect Int(counts[i]) == accepted.count(view => plain.saw(series, view, x, y, z))
    expect (F64(value) - densities[y][z * width + x]).abs() < 1e-5
    expect counts[i] > 0 or value == 0.0
  }
}

test "values and counts are the plain version's" (trial: Trial) {
  expect_plain_results(trial.series(), good_views(trial.all_shots()))
}

test "values and counts are the plain version's in a volume of several tiles" {
  shots = [-7, 0, 4, 9].map(n => Shot { quality: :good, tens_of_degrees: n })
  expect_plain_results(noisy_series(70, 5, 11, shots, 1), [0, 1, 2, 3])
  expect_plain_results(rotated(noisy_series(70, 37, 9, shots, 1), 2), [0, 1, 2, 3])
}

fn expect_plain_fits(series: Series, accepted: [Int]) {
  for i, fit in series.fits(0, series.volume()) {
    expect_near_fit(fit, plain.fit(series, accepted, i % series.tilts.size, i / series.tilts.size))
  }
}

test "fits are the plain version's" (trial: Trial) {
  expect_plain_fits(trial.series(), good_views(trial.all_shots()))
}

test "fits and scores are the plain version's across several tiles and batches" {
  (width, height, thickness) = each((70, 5, 11), (30, 35, 3))
  var shots = [-7, 0, 1, 4, 6].map(n => Shot { quality: :good, tens_of_degrees: n })
  shots[2].quality = :dark
  (unrotated, accepted) = (noisy_series(width, height, thickness, shots, 1), good_views(shots))
  series = if each(false, true) { rotated(unrotated, 2) } else { unrotated }
  expect_plain_fits(series, accepted)
  expect_plain_scores(series, accepted)
}

test "scores are the plain version's when an image has a hot pixel in its corner" {
  shots = [-7, 0, 4, 6].map(n => Shot { quality: :good, tens_of_degrees: n })
  var series = noisy_series(30, 12, 3, shots, 1)
  series.stack[0] = 100.0
  expect_plain_scores(series, good_views(shots))
}

fn expect_plain_scores(series: Series, accepted: [Int]) {
  scores = series.scores()
  for i, expected in plain.scores(series, accepted) {
    expect scores[accepted[i]] is some(score) and is_near(score, expected)
  }
}
