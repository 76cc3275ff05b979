// Three blobs, photographed with the tilt axis at an angle that drifts from view to view.

import math { tau }
import /tomo { Settings, Tilt }
import ./samples { Blob, Series, photograph, sized }

// The cells that the blobs are centered on.
const centers = [(44, 34, 17), (19, 60, 6), (35, 52, 12)]

// Each blob is 1 at its brightest on an image.
const blobs = centers.map(((x, y, z)) => Blob {
  x: F64(x),
  y: F64(y),
  z: F64(z),
  radius: 3.0,
  density: 1.0 / (3.0 * tau.sqrt()),
})

fn series_at(rotation: F64) -> Series {
  tilts = List.filled_by(41, k => Tilt {
    degrees: F64(3 * k - 60),
    shift_x: 1.3 * F64(k % 5 - 2),
    shift_y: 0.7 * F64(k % 3 - 1),
    rotation: rotation + F64(k) / 20.0,
  })

  settings = Settings { ..sized(97, 65, 25), volume_width: 65, volume_height: 97 }
  photograph(blobs, settings, tilts, background: 0.0)
}

fn index_of(x: Int, y: Int, z: Int) -> Int { (y * 25 + z) * 65 + x }

fn expect_blobs_at(series: Series, cells: [(Int, Int, Int)]) {
  (volume, counts) = (series.volume(), series.coverage())
  for (x, y, z) in cells {
    peak = volume[index_of(x, y, z)]
    expect 0.082 <= peak <= 0.090 and counts[index_of(x, y, z)] == 41
    for i in 0..9 * 9 * 9 {
      expect volume[index_of(x + i % 9 - 4, y + i / 9 % 9 - 4, z + i / 81 - 4)] <= peak
    }
  }

  expect series.all_scores().all(score => score < 0.12)
}

test "each blob shows up in its place, and every view agrees" {
  expect_blobs_at(series_at(each(84.0, 44.0, -170.0)), centers)
}

test "an even background draws no streaks at the images' edges or corners" {
  series = series_at(each(84.0, 44.0))
  brighter = Series { ..series, stack: series.stack.map(pixel => pixel + 100.0) }
  volume = series.volume()
  expect brighter.coverage() == series.coverage()
  for i, value in brighter.volume() { expect (value - volume[i]).abs() <= 0.001 }
}

test "a view whose rotation is badly wrong stands out" {
  var series = series_at(84.0)
  series.tilts[28].rotation += 20.0
  scores = series.all_scores()
  expect 0.45 < scores[28] < 0.55
  for view, score in scores { expect view == 28 or score + 0.2 < scores[28] }
}

test "rotations that are all a half turn off give the mirror image, with good scores" {
  var series = series_at(84.0)
  for edit tilt in series.tilts { tilt.rotation += 180.0 }
  expect_blobs_at(series, [(20, 62, 7), (45, 36, 18), (29, 44, 12)])
}
