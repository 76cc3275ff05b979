// Spoils one view of a good series, and expects the comparison to find it.

import random
import /src/comparison { no_fit }
import /tomo { Settings, Tilt }
import ./samples { Blob, Series, jittered, photograph, sized }

const settings = sized(96, 6, 28)
const views = 25

fn scattered_blobs(seed: u64) -> List<Blob> {
  var rng = random.new(seed)
  List.filled_by(12, _ => Blob {
    x: 12.0 + 72.0 * rng.float(),
    y: 6.0 * rng.float(),
    z: 5.0 + 18.0 * rng.float(),
    radius: 1.5 + rng.float(),
  })
}

fn usual_tilts() -> List<Tilt> { jittered(List.filled_by(views, i => F64(5 * i - 60)), 1.0) }

fn series_of(seed: u64) -> Series { photograph(scattered_blobs(seed), settings, usual_tilts()) }

test "the views of a good series agree" {
  expect series_of(each(1, 2)).all_scores().all(score => 0.0 <= score < 0.2)
}

type Fault = wrong_shift | wrong_tilt | other_sample | noise

test "a faulty view scores over twice as high as any other" {
  var series = series_of(1), rng = random.new(3)
  faulty = each(4, 19)
  size = settings.width * settings.height
  match each(Fault.all) {
    :wrong_shift => series.tilts[faulty].shift_x += 5.0
    :wrong_tilt => series.tilts[faulty].degrees = 2.0 - series.tilts[faulty].degrees
    :other_sample =>
      series.stack.chunk(faulty, size).copy_from(series_of(2).stack.chunk(faulty, size))
    :noise => for edit pixel in series.stack.chunk(faulty, size) {
      pixel = F32(40.0 + 20.0 * rng.float())
    }
  }

  scores = series.all_scores()
  for view, score in scores { expect view == faulty or 2.0 * score < scores[faulty] }
}

// A series with a view that's far too bright is refused, except at a dark fraction of 0.
fn unscreened_series() -> Series {
  Series { ..series_of(1), settings: Settings { ..settings, dark_fraction: 0.0 } }
}

fn overexpose(edit series: Series, view: Int, factor: F32) {
  for edit pixel in series.stack.chunk(view, settings.width * settings.height) { pixel *= factor }
}

test "an overexposed view scores highest" {
  (faulty, factor) = (each(0, 12), each(F32(4), 100.0, F32(1 << 37)))
  var series = if factor < 10.0 { series_of(1) } else { unscreened_series() }
  overexpose(edit series, faulty, factor)
  expect series.all_scores().find_max_by(score => score) == faulty
}

type ViewNumber = Int where 0 <= it < views

// A fault that makes a view 2^doublings times too strong, in all of its pixels or by way of one.
type Glare { view: ViewNumber, doublings: Int where 3 <= it <= 50, is_one_pixel: Bool }

test "a view that swamps the volume stands out, and not the views that it spoils" (glare: Glare) {
  var series = unscreened_series()
  factor = F32(glare.doublings).exp2()
  if glare.is_one_pixel {
    series.stack.chunk(glare.view * settings.height + 3, settings.width)[48] *= 10.0 * factor
  } else {
    overexpose(edit series, glare.view, factor)
  }

  scores = series.all_scores()
  for view, score in scores {
    expect view == glare.view or score + 0.5 < scores[glare.view]
  }
}

test "a steep view with a grid bar across one side scores highest" {
  var series = series_of(1)
  (faulty, start) = (each(2, 22), each(0, 72))
  for y in 0..settings.height {
    series.stack.chunk(faulty * settings.height + y, settings.width)[start..start + 24].fill(0.0)
  }

  expect series.all_scores().find_max_by(score => score) == faulty
}

type Flaw = hot_pixel | hot_column | hot_row | upright_bar | level_bar

// A large fault at any place on a 48 by 24 image, beside a volume that may cover little of it.
type Blemish {
  flaw: Flaw,
  view: ViewNumber,
  x: Int where 0 <= it < 48,
  y: Int where 0 <= it < 24,
  doublings: Int where 12 <= it <= 66,
  volume_width: Int where 16 <= it <= 60,
  volume_height: Int where 4 <= it <= 30,
  quarter_turns: Int where 0 <= it < 4,
}

// Returns what the fault makes of a pixel. A bar covers a sixth of the image, and leaks a little.
fn Blemish.spoiled(self, x: Int, y: Int, pixel: F32) -> F32 {
  (hot, black) = (F32(@doublings).exp2(), F32(x * y % 3))
  match @flaw {
    :hot_pixel if (x, y) == (@x, @y) => hot
    :hot_column if x == @x => hot
    :hot_row if y == @y => hot
    :upright_bar if 0 <= x - min(@x, 40) < 8 => black
    :level_bar if 0 <= y - min(@y, 20) < 4 => black
    else => pixel
  }
}

test "a view with a large fault scores highest, wherever on its image that is" (blemish: Blemish) {
  blobs = scattered_blobs(1)
    .map(blob => Blob { ..blob, x: blob.x / 2.0, y: blob.y * 4.0, z: blob.z / 4.0 })
  var series = photograph(blobs, sized(48, 24, 7), usual_tilts())
  series.settings.dark_fraction = 0.0
  series.settings.volume_width = blemish.volume_width
  series.settings.volume_height = blemish.volume_height
  for i, edit pixel in series.stack.chunk(blemish.view, 48 * 24) {
    pixel = blemish.spoiled(i % 48, i / 48, pixel)
  }

  for _ in 0..blemish.quarter_turns { series = series.turned() }

  scores = series.all_scores()
  for view, score in scores {
    expect view == blemish.view or score + 0.5 < scores[blemish.view]
  }
}

test "a sound view isn't blamed for a shift of a whole number of rows" {
  // Every row shows the same thing but for its noise, so any shift down is the right one.
  var series = series_of(1), stack = List<F32>(), rng = random.new(3)
  for view in 0..views {
    row = series.stack.chunk(view * settings.height + 3, settings.width)
    for _ in 0..64 {
      stack.append(row.map(pixel => pixel + F32(16.0 * rng.float())))
    }
  }

  series.stack = stack
  series.settings.height = 64
  series.tilts[12].shift_y = 0.0
  whole = series.all_scores()[12]
  series.tilts[12].shift_y = 0.5
  expect (whole - series.all_scores()[12]).abs() < 0.01
}

test "a view that was shifted off the volume scores 25" {
  var series = series_of(1)
  series.tilts[3].shift_x = 500.0
  series.tilts[7].shift_y = -10.0
  for view, score in series.all_scores() { expect (score == 25.0) == (view == 3 or view == 7) }
}

test "a view isn't blamed for a slice that it missed" {
  var series = series_of(1)
  series.tilts[7].shift_y = 2.0
  fits = series.fits(0, series.volume())
  for y in 0..settings.height { expect (fits[y * views + 7] == no_fit) == (y >= 4) }
}

test "a view that shows only stripes is unrelated to the others" {
  var series = series_of(1)
  for y in 0..settings.height {
    series.stack.chunk(7 * settings.height + y, settings.width).fill(F32(50 + y))
  }

  expect series.scores()[7] == 1.0
}
