// Small series whose results the owner worked out.

import /tomo { Settings, Tilt }
import ./samples { Series, sized }

fn are_near(values: [F32], expected: [F32]) -> Bool {
  values.size == expected.size
    and List
      .filled_by(values.size, i => values[i] - expected[i])
      .all(error => error.abs() <= 0.0002)
}

fn small_series(volume_width: Int, volume_height: Int) -> Series {
  Series {
    settings: Settings { ..sized(3, 2, 2), volume_width, volume_height },
    tilts: [
      Tilt { degrees: -30.5, shift_x: 1.0, shift_y: 0.0 },
      Tilt { degrees: 0.0, shift_x: 0.0, shift_y: 1.0 },
      Tilt { degrees: 45.0, shift_x: -0.75, shift_y: 0.0 },
    ],
    stack: [1, 5, 2, 7, 3, 4, 6, 2, 9, 1, 8, 3, 4, 9, 1, 2, 2, 7].map(pixel => F32(pixel)),
  }
}

test "a narrow volume is the middle of the usual one" {
  series = small_series(1, each(0, 2))
  expect series.coverage() == [3, 3, 2, 2]
  expect are_near(series.volume(), [0.5255, 1.3806, -0.1506, -0.3746])
}

test "a large volume reaches beyond the usual one on every side" {
  series = small_series(5, 4)
  expect series.coverage().chunks(5).map(line => line.map(count => "{count}").join(""))
    == ["01110", "01110", "12321", "13321", "11211", "12211", "00000", "00000"]
  expect are_near(series.volume()[..5], [0.0, 0.1113, -0.7343, 0.3783, 0.0])
  expect are_near(series.volume()[10..15], [0.1243, -0.1618, 0.5255, 0.3728, 0.5566])
}
