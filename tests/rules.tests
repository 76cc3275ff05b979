// Tries the spec's rules on series of noise, in which any slip shows.

import math
import random
import sim
import /src/comparison { Fit }
import /tomo { Tilt }
import ./plain
import ./samples { Series, sized }

// Whether an image is usable, or else why it isn't.
type Quality = good | dark | blank | corrupt | excluded

// Few angles, so that views often share one.
type Shot { quality: Quality, tens_of_degrees: Int where -9 <= it <= 9 }

type Side = Int where 0 <= it <= 20

// A series may have no rotations, which takes other code, and so may any one view of the rest.
type Trial {
  width: Int where 1 <= it <= 17,
  height: Int where 1 <= it <= 20,
  thickness: Int where 1 <= it <= 5,
  volume_size: (Side, Side)?,
  shots: List<Shot> where it.size <= 5,
  is_rotated: Bool,
  seed: u32,
}

// Two good views come last, so that there's something to judge a dark one by. Dark views that
// would get the series refused are blank instead.
fn Trial.all_shots(self) -> List<Shot> {
  var shots = @shots
    + [Shot { quality: :good, tens_of_degrees: 3 }, Shot { quality: :good, tens_of_degrees: -5 }]
  good = good_views(shots).size
  var dark = 0
  for edit shot in shots {
    if shot.quality == :dark {
      dark += 1
      if dark >= good { shot.quality = :blank }
    }
  }

  shots
}

// An image of one pixel is always blank.
fn Trial.series(self) -> Series {
  height = if @width == 1 { @height + 1 } else { @height }
  var series = noise(@width, height, @thickness, @all_shots(), @seed)
  if @is_rotated { series = rotated(series, @seed) }
  if @volume_size is some(size) {
    (series.settings.volume_width, series.settings.volume_height) = size
  }

  series
}

fn noise(width: Int, height: Int, thickness: Int, shots: [Shot], seed: u32) -> Series {
  var rng = random.new(seed), tilts = List<Tilt>(), stack = List<F32>()
  for shot in shots {
    (shift_x, shift_y) = (6.0 * rng.float() - 3.0, 6.0 * rng.float() - 3.0)
    is_excluded = shot.quality == :excluded
    tilts.push(Tilt { degrees: F64(10 * shot.tens_of_degrees), shift_x, shift_y, is_excluded })
    for i in 0..width * height {
      pixel = F32(1.0 + rng.float())
      stack.push(match shot.quality {
        :good | :excluded => pixel
        :dark => pixel / 100.0
        :blank => 7.0
        :corrupt => if i == 1 { F32.nan() } else { pixel }
      })
    }
  }

  Series { settings: sized(width, height, thickness), tilts, stack }
}

// Gives each view its own rotation, which is often a multiple of 45 degrees or close to one.
fn rotated(take series: Series, seed: u32) -> Series {
  var rng = random.new(u64(seed) + 1)
  for edit tilt in series.tilts {
    tilt.rotation = match rng.below(5) {
      0 => 0.0
      1 => F64(45 * rng.below(17) - 360)
      2 => F64(45 * rng.below(15) - 315) + rng.float() - 0.5
      else => 720.0 * rng.float() - 360.0
    }
  }

  series
}

fn good_views(shots: [Shot]) -> List<Int> {
  List.filled_by(shots.size, i => i).filter(i => shots[i].quality == :good)
}

fn bits(values: [F32]) -> List<u32> { values.map(value => value.bits()) }

fn expect_plain_results(series: Series, accepted: [Int]) {
  (width, thickness) = (series.volume_width(), series.settings.thickness)
  counts = series.coverage()
  densities = List.filled_by(series.slices(), y => plain.slice(series, accepted, accepted, y))
  for i, value in series.volume() {
    (x, y, z) = (i % width, i / width / thickness, i / width % thickness)
    expect Int(counts[i]) == accepted.count(view => plain.saw(series, view, x, y, z))
    expect (F64(value) - densities[y][z * width + x]).abs() < 1e-5
    expect counts[i] > 0 or value == 0.0
  }
}

test "values and counts are the plain version's" (trial: Trial) {
  expect_plain_results(trial.series(), good_views(trial.all_shots()))
}

test "so they are in a volume of several tiles" {
  shots = [-7, 0, 4, 9].map(n => Shot { quality: :good, tens_of_degrees: n })
  expect_plain_results(noise(70, 5, 11, shots, 1), [0, 1, 2, 3])
  expect_plain_results(rotated(noise(70, 37, 9, shots, 1), 2), [0, 1, 2, 3])
}

fn expect_plain_fits(series: Series, accepted: [Int]) {
  for i, fit in series.fits(0, series.volume()) {
    expect_near_fit(fit, plain.fit(series, accepted, i % series.tilts.size, i / series.tilts.size))
  }
}

fn expect_near_fit(fit: Fit, expected: Fit) {
  expect is_near(fit.product, expected.product)
  expect is_near(fit.measured_squares, expected.measured_squares)
  expect is_near(fit.predicted_squares, expected.predicted_squares)
}

fn is_near(value: F64, expected: F64) -> Bool {
  (value - expected).abs() < 1e-4 * (1.0 + expected.abs())
}

test "fits are the plain version's" (trial: Trial) {
  expect_plain_fits(trial.series(), good_views(trial.all_shots()))
}

test "so are the fits and the scores of several tiles, and of several batches" {
  (width, height, thickness) = each((70, 5, 11), (30, 35, 3))
  var shots = [-7, 0, 1, 4, 6].map(n => Shot { quality: :good, tens_of_degrees: n })
  shots[2].quality = :dark
  (unrotated, accepted) = (noise(width, height, thickness, shots, 1), good_views(shots))
  series = if each(false, true) { rotated(unrotated, 2) } else { unrotated }
  expect_plain_fits(series, accepted)
  expect_plain_scores(series, accepted)
}

test "so are the scores when a view has a hot pixel in the corner of its image" {
  shots = [-7, 0, 4, 6].map(n => Shot { quality: :good, tens_of_degrees: n })
  var series = noise(30, 12, 3, shots, 1)
  series.stack[0] = 100.0
  expect_plain_scores(series, good_views(shots))
}

fn expect_plain_scores(series: Series, accepted: [Int]) {
  scores = series.scores()
  for i, expected in plain.scores(series, accepted) {
    expect scores[accepted[i]] is some(score) and is_near(score, expected)
  }
}

test "no pixel that a cell lands on escapes the comparison" (shot: Shot, extra: u8, seed: u32) {
  (width, thickness) = (24 + Int(extra) % 4, 12)
  var series = noise(width, 1, thickness, [Shot { ..shot, quality: :good }], seed)
  series.tilts[0].shift_y = 0.0
  sound = series.fits(0, series.volume())[0]
  for column in 0..width {
    if not plain.is_landed_on(series, 0, column) { continue }

    var spoiled = copy series
    spoiled.stack[column] = 1e15
    expect spoiled.fits(0, spoiled.volume())[0].measured_squares > 100.0 * sound.measured_squares
  }
}

// How much of a view's noise reaches the comparison, in slices that every shift leaves on the
// image.
fn compared_noise(take series: Series, shift_x: F64, shift_y: F64, rotation: F64 = 0.0) -> F64 {
  series.tilts[0] = Tilt { degrees: 0.0, shift_x, shift_y, rotation }
  math.sum(series.fits(0, series.volume())[4..60].map(fit => fit.measured_squares))
}

test "a view's noise counts the same whatever its shifts" (across: i8, down: i8) {
  series = noise(256, 64, 1, [Shot { quality: :good, tens_of_degrees: 0 }], 1)
  shifted = compared_noise(series, F64(across) / 64.0, F64(down) / 64.0)
  expect 0.95 < shifted / compared_noise(series, 0.0, 0.0) < 1.05
}

test "any slab has exactly the values that the whole volume has there" (trial: Trial) {
  series = trial.series()
  first = Sim.below(series.slices())
  slices = 1 + Sim.below(series.slices() - first)
  (start, end) = (first * series.slice_size(), (first + slices) * series.slice_size())
  var slab = List.filled(end - start, F32(1e9)), counts = List<u16>.filled(end - start, 5)
  series.plan().reconstruct(series.stack, first, edit slab)
  series.plan().count_coverage(first, edit counts)

  expect bits(slab) == bits(series.volume()[start..end])
  expect counts == series.coverage()[start..end]

  views = series.tilts.size
  expect series.fits(first, slab)
    == series.fits(0, series.volume())[first * views..(first + slices) * views]
}

test "a series gives exactly what it would if its spoiled views were never taken" (trial: Trial) {
  series = trial.series()
  kept = good_views(trial.all_shots())
  image_size = series.settings.width * series.settings.height
  without = Series {
    settings: series.settings,
    tilts: kept.map(i => series.tilts[i]),
    stack: kept.flat_map(i => series.stack.chunk(i, image_size)),
  }

  expect bits(series.volume()) == bits(without.volume())
  expect series.coverage() == without.coverage()

  scores = series.scores()
  expect kept.map(i => scores[i]) == without.scores()
  for i, score in scores { expect kept.has(i) or score is none }
}

fn expect_same_when_turned(series: Series) {
  (counts, volume) = (series.coverage(), series.volume())
  (fits, scores) = (series.fits(0, volume), series.scores())
  var turned = series
  for _ in 0..3 {
    turned = turned.turned()
    expect turned.coverage() == counts
    for i, value in turned.volume() { expect (value - volume[i]).abs() < 1e-5 }
    for i, fit in turned.fits(0, turned.volume()) { expect_near_fit(fit, fits[i]) }
    for i, score in turned.scores() { expect is_same_score(score, scores[i]) }
  }
}

fn is_same_score(score: F64?, other: F64?) -> Bool {
  if score is some(a) and other is some(b) { (a - b).abs() <= 0.001 } else { score == other }
}

test "how the camera was mounted doesn't matter" (trial: Trial) {
  expect_same_when_turned(trial.series())
}

type RightAngles = Int where -1 <= it <= 1

// Views at right angles to each other predict flat rows, which hold nothing but rounding, if their
// cells are in step with their pixels.
type Crossing {
  width: Int where 5 <= it <= 17,
  height: Int where 1 <= it <= 4,
  thickness: Int where 1 <= it <= 17,
  right_angles: List<RightAngles> where 2 <= it.size <= 3,
  seed: u32,
}

test "nor does it when a view has nothing to be predicted from" (crossing: Crossing) {
  shots = crossing.right_angles.map(n => Shot { quality: :good, tens_of_degrees: 9 * n })
  var series = noise(crossing.width, crossing.height, crossing.thickness, shots, crossing.seed)
  for edit tilt in series.tilts {
    // A whole shift at 90 degrees could put cells on the image's very edge, where counts may
    // differ.
    tilt.shift_x = if tilt.degrees == 0.0 { 0.0 } else { tilt.shift_x / 8.0 }
    tilt.shift_y /= 8.0
  }

  expect_same_when_turned(series)
}

test "nor does it when samples fall exactly on the edges of pixels or of the image" {
  (width, height) = each((13, 3), (12, 4), (9, 6), (6, 6))
  var series =
    noise(width, height, 2, [-1, 2].map(n => Shot { quality: :good, tens_of_degrees: n }), 1)
  rotation = each(30.0, 45.0, -60.0)
  (series.settings.volume_width, series.settings.volume_height) = (8, 3)
  for edit tilt in series.tilts {
    (tilt.shift_x, tilt.shift_y, tilt.rotation) = (0.0, 0.0, rotation)
  }

  expect_same_when_turned(series)
}

test "a rotated view's noise counts about as an unrotated one's does" (turn: i16) {
  var series = noise(160, 160, 1, [Shot { quality: :good, tens_of_degrees: 0 }], 1)
  (series.settings.volume_width, series.settings.volume_height) = (100, 100)
  unrotated = compared_noise(series, 0.0, 0.0)
  expect 0.8 < compared_noise(series, 0.0, 0.0, F64(turn) / 100.0) / unrotated < 1.1
}

test "the most extreme series that's allowed still gives finite numbers" {
  var series = noise(9, 2, 7, List.filled(3, Shot { quality: :good, tens_of_degrees: 0 }), 1)
  for i, edit pixel in series.stack {
    pixel = if i % 2 == 0 { 1e20 } else { -1e20 }
  }

  series.tilts[1] = Tilt {
    degrees: each(-90.0, 1e-300, 89.999_999_99, 90.0),
    shift_x: each(-1.0, 0.0, 1.0) * F64(tomo.max_extent),
    shift_y: each(-1.0, 0.0, 1.0) * F64(tomo.max_extent),
    rotation: each(0.0, 1e-8, 85.0, -360.0),
  }

  expect series.volume().all(value => value.is_finite())
  expect series.scores().all(score => score is none or (score is some(n) and n.is_finite()))
}
