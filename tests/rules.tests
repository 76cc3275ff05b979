// Tries the rules on slabs, on rejected views and on extreme input, on series of noise.

import sim
import /tomo { Tilt }
import ./noise { Shot, Trial, good_views, noisy_series }
import ./samples { Series }

fn bits(values: [F32]) -> List<u32> { values.map(value => value.bits()) }

test "any slab has exactly the values that the whole volume has there" (trial: Trial) {
  series = trial.series()
  first = Sim.below(series.slices())
  slices = 1 + Sim.below(series.slices() - first)
  (start, end) = (first * series.slice_size(), (first + slices) * series.slice_size())
  var slab = List.filled(end - start, F32(1e9)), counts = List<u16>.filled(end - start, 5)
  series.plan().reconstruct(series.stack, first, edit slab)
  series.plan().count_coverage(first, edit counts)

  expect bits(slab) == bits(series.volume()[start..end])
  expect counts == series.coverage()[start..end]

  views = series.tilts.size
  expect series.fits(first, slab)
    == series.fits(0, series.volume())[first * views..(first + slices) * views]
}

test "a series gives exactly what it would if its spoiled views were never taken" (trial: Trial) {
  series = trial.series()
  kept = good_views(trial.all_shots())
  image_size = series.settings.width * series.settings.height
  without = Series {
    settings: series.settings,
    tilts: kept.map(i => series.tilts[i]),
    stack: kept.flat_map(i => series.stack.chunk(i, image_size)),
  }

  expect bits(series.volume()) == bits(without.volume())
  expect series.coverage() == without.coverage()

  scores = series.scores()
  expect kept.map(i => scores[i]) == without.scores()
  for i, score in scores { expect kept.has(i) or score is none }
}

test "the most extreme series that's allowed still gives finite numbers" {
  var series = noisy_series(9, 2, 7, List.filled(3, Shot { quality: :good, tens_of_degrees: 0 }), 1)
  for i, edit pixel in series.stack {
    pixel = if i % 2 == 0 { 1e20 } else { -1e20 }
  }

  series.tilts[1] = Tilt {
    degrees: each(-90.0, 1e-300, 89.999_999_99, 90.0),
    shift_x: each(-1.0, 0.0, 1.0) * F64(tomo.max_extent),
    shift_y: each(-1.0, 0.0, 1.0) * F64(tomo.max_extent),
    rotation: each(0.0, 1e-8, 85.0, -360.0),
  }

  expect series.volume().all(value => value.is_finite())
  expect series.scores().all(score => score is none or (score is some(n) and n.is_finite()))
}
