// Series of noise, in which any slip shows. A test that takes a Trial gets many of them.

import random
import /tomo { Tilt }
import ./samples { Series, sized }

// Whether an image is usable, or else why it isn't.
pub type Quality = good | dark | blank | corrupt | excluded

// Few angles, so that views often share one.
pub data Shot { quality: Quality, tens_of_degrees: Int where -9 <= it <= 9 }

pub type Side = Int where 0 <= it <= 20

// A series may have no rotations, which takes other code, and so may any one view of the rest.
pub data Trial {
  width: Int where 1 <= it <= 17,
  height: Int where 1 <= it <= 20,
  thickness: Int where 1 <= it <= 5,
  volume_size: (Side, Side)?,
  shots: List<Shot> where it.size <= 5,
  is_rotated: Bool,
  seed: u32,
}

// Two good views come last, so that there's something to judge a dark one by. Dark views that
// would get the series refused are blank instead.
pub fn Trial.all_shots(self) -> List<Shot> {
  var shots = @shots
    + [Shot { quality: :good, tens_of_degrees: 3 }, Shot { quality: :good, tens_of_degrees: -5 }]
  good = good_views(shots).size
  var dark = 0
  for edit shot in shots {
    if shot.quality == :dark {
      dark += 1
      if dark >= good { shot.quality = :blank }
    }
  }

  shots
}

// An image of one pixel is always blank.
pub fn Trial.series(self) -> Series {
  height = if @width == 1 { @height + 1 } else { @height }
  var series = noisy_series(@width, height, @thickness, @all_shots(), @seed)
  if @is_rotated { series = rotated(series, @seed) }
  if @volume_size is some(size) {
    (series.settings.volume_width, series.settings.volume_height) = size
  }

  series
}

pub fn noisy_series(width: Int, height: Int, thickness: Int, shots: [Shot], seed: u32) -> Series {
  var rng = random.new(seed), tilts = List<Tilt>(), stack = List<F32>()
  for shot in shots {
    (shift_x, shift_y) = (6.0 * rng.float() - 3.0, 6.0 * rng.float() - 3.0)
    is_excluded = shot.quality == :excluded
    tilts.push(Tilt { degrees: F64(10 * shot.tens_of_degrees), shift_x, shift_y, is_excluded })
    for i in 0..width * height {
      pixel = F32(1.0 + rng.float())
      stack.push(match shot.quality {
        :good | :excluded => pixel
        :dark => pixel / 100.0
        :blank => 7.0
        :corrupt => if i == 1 { F32.nan() } else { pixel }
      })
    }
  }

  Series { settings: sized(width, height, thickness), tilts, stack }
}

// Gives each view its own rotation, which is often a multiple of 45 degrees or close to one.
pub fn rotated(take series: Series, seed: u32) -> Series {
  var rng = random.new(u64(seed) + 1)
  for edit tilt in series.tilts {
    tilt.rotation = match rng.below(5) {
      0 => 0.0
      1 => F64(45 * rng.below(17) - 360)
      2 => F64(45 * rng.below(15) - 315) + rng.float() - 0.5
      else => 720.0 * rng.float() - 360.0
    }
  }

  series
}

pub fn good_views(shots: [Shot]) -> List<Int> {
  List.filled_by(shots.size, i => i).filter(i => shots[i].quality == :good)
}
