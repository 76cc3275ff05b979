// Small series whose results the owner worked out.

import /tomo { Settings, Tilt }
import ./helpers { digit_lines }
import ./samples { Series, sized }

fn are_near(values: [F32], expected: [F32]) -> Bool {
  values.size == expected.size
    and List
      .filled_by(values.size, i => values[i] - expected[i])
      .all(error => error.abs() <= 0.0002)
}

fn tiny_series(volume_width: Int, volume_height: Int) -> Series {
  Series {
    settings: Settings { ..sized(3, 2, 2), volume_width, volume_height },
    tilts: [
      Tilt { degrees: -30.5, shift_x: 1.0, shift_y: 0.0 },
      Tilt { degrees: 0.0, shift_x: 0.0, shift_y: 1.0 },
      Tilt { degrees: 45.0, shift_x: -0.75, shift_y: 0.0 },
    ],
    stack: [1, 5, 2, 7, 3, 4, 6, 2, 9, 1, 8, 3, 4, 9, 1, 2, 2, 7].map(pixel => F32(pixel)),
  }
}

test "a narrow volume is the middle of the usual one" {
  series = tiny_series(1, each(0, 2))
  expect series.coverage() == [3, 3, 2, 2]
  expect are_near(series.volume(), [0.5255, 1.3806, -0.1506, -0.3746])
}

test "a large volume reaches beyond the usual one on every side" {
  series = tiny_series(5, 4)
  expect digit_lines(series.coverage(), 5)
    == ["01110", "01110", "12321", "13321", "11211", "12211", "00000", "00000"]
  expect are_near(series.volume()[..5], [0.0, 0.1113, -0.7343, 0.3783, 0.0])
  expect are_near(series.volume()[10..15], [0.1243, -0.1618, 0.5255, 0.3728, 0.5566])
}

test "without its middle view, the tiny series has the same results whatever that view holds" {
  var series = tiny_series(0, 0)
  nan = F64.nan()
  if each(false, true) { series.stack[6..12].fill(0.0) }
  if each(false, true) { series.stack[7] = F32.nan() }
  if each(false, true) {
    series.tilts[1] = Tilt { degrees: nan, shift_x: nan, shift_y: nan, rotation: nan }
  }

  series.tilts[1].is_excluded = true

  expect series.plan().views().map(view => view.verdict) == [:accepted, :excluded, :accepted]
  expect series.plan().views().map(view => view.weight) == [75.5, 0.0, 75.5]
  expect series.coverage() == [1, 2, 1, 2, 2, 1, 1, 2, 1, 2, 2, 1]
  expect are_near(series.volume()[..6], [0.4808, -0.5341, 0.9241, 0.4690, 0.9952, 0.9338])
  expect are_near(series.volume()[6..], [-0.4232, -0.2670, -0.4911, -0.7566, -0.6937, -0.2528])
}

test "one view that isn't excluded is enough for a volume" {
  var series = tiny_series(0, 0)
  for view in [0, 2] { series.tilts[view].is_excluded = true }
  expect series.plan().views().map(view => view.weight) == [0.0, 180.0, 0.0]
  expect series.coverage() == [1, 1, 1, 1, 1, 1, 0, 0, 0, 0, 0, 0]
  expect are_near(series.volume()[..6], [-1.6977, 3.8197, -0.8488, -1.6977, 3.8197, -0.8488])
  expect series.volume()[6..] == [0.0; 6]
}

test "a problem names its view by a number that counts the excluded ones" {
  var series = tiny_series(0, 0)
  series.tilts[0].is_excluded = true
  series.tilts[2].degrees = 91.0
  expect series.plan() fails :bad_tilt(2)
}

fn turned_series() -> Series {
  Series {
    settings: Settings { ..sized(2, 3, 2), volume_width: 3, volume_height: 2 },
    tilts: [
      Tilt { degrees: -30.5, shift_x: 0.0, shift_y: 1.0, rotation: 90.0 },
      Tilt { degrees: 0.0, shift_x: 1.0, shift_y: 0.0, rotation: -90.0 },
      Tilt { degrees: 45.0, shift_x: 0.0, shift_y: -0.75, rotation: -270.0 },
    ],
    stack: [7, 1, 3, 5, 4, 2, 9, 3, 2, 8, 6, 1, 2, 4, 2, 9, 7, 1].map(pixel => F32(pixel)),
  }
}

test "with each image turned, the tiny series has the same results" {
  series = each(tiny_series(0, 0), turned_series())
  expect series.plan().views().map(view => view.weight) == [30.5, 37.75, 45.0]
  expect series.coverage() == [2, 3, 2, 3, 3, 2, 1, 2, 1, 2, 2, 1]
  expect are_near(series.volume()[..6], [-0.1618, 0.5255, 0.3728, -0.2264, 1.3806, 0.3785])
  expect are_near(series.volume()[6..], [-0.1710, -0.1506, -0.2927, -0.3484, -0.3746, -0.1507])
}

test "a bad rotation is refused after its view's shifts, unless the view is blank" {
  var series = turned_series()
  series.tilts[1].rotation = each(360.5, F64.nan())
  expect series.plan() fails :bad_rotation(1)
  series.tilts[1].shift_x = F64.nan()
  expect series.plan() fails :bad_shift(1)
  series.stack[6..12].fill(0.0)
  expect series.plan() succeeds
}

test "a cell that no rotated view saw is 0" {
  series = Series {
    settings: Settings { ..sized(4, 3, 2), volume_width: 5, volume_height: 4 },
    tilts: [
      Tilt { degrees: 0.0, shift_x: 0.0, shift_y: 0.0, rotation: 30.0 },
      Tilt { degrees: 40.0, shift_x: 0.5, shift_y: -0.25, rotation: -110.0 },
    ],
    stack: List.filled_by(24, i => F32(i % 12 + 1)),
  }

  counts = series.coverage()
  expect digit_lines(counts, 5)
    == ["01221", "11221", "12222", "22221", "22221", "22221", "01110", "01200"]
  for i, value in series.volume() { expect (value == 0.0) == (counts[i] == 0) }
}

test "views at right angles have the same scores when the camera is turned" {
  series = Series {
    settings: sized(5, 2, 2),
    tilts: [
      Tilt { degrees: 0.0, shift_x: 0.0, shift_y: 0.1 },
      Tilt { degrees: 90.0, shift_x: 0.25, shift_y: 0.3 },
    ],
    stack: [9, 1, 7, 7, 4, 9, 2, 1, 2, 2, 8, 8, 5, 6, 7, 4, 9, 7, 1, 2].map(pixel => F32(pixel)),
  }

  turned = series.turned()
  expect turned.stack.map(pixel => "{pixel}").join("") == "99211727244898751627"
  expect series.scores() == [none, none] and turned.scores() == [none, none]
}
