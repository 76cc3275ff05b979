// Which views a plan rejects, and which series it refuses, going by each image's brightness.

import /src/screening { Verdict }
import /tomo { Plan, Settings }
import ./samples { unshifted }

const two_pixels = Settings { width: 2, height: 1, thickness: 1, dark_fraction: 0.125 }

// A brightness of 0 gives a blank image, and NaN a corrupt one.
fn images_of(brightnesses: [F32]) -> List<F32> {
  brightnesses.flat_map(mean => [mean * 0.5, mean * 1.5])
}

fn verdicts_for(
  brightnesses: [F32],
  excluded: [Int] = [],
  dark_fraction: F64 = two_pixels.dark_fraction,
) -> List<Verdict> {
  var tilts = unshifted(brightnesses.map(_ => 0.0))
  for view in excluded { tilts[view].is_excluded = true }
  plan = Plan.new(images_of(brightnesses), tilts, Settings { ..two_pixels, dark_fraction })
  plan.views().map(view => view.verdict)
}

test "a view is dark only below the fraction" {
  expect verdicts_for([80.0, 80.0, 10.0, 9.5]) == [:accepted, :accepted, :accepted, :dark]
}

test "dark views are found wherever they are, until they're half of the series" {
  expect verdicts_for([1.0, 90.0, 2.0, 100.0, 95.0])
    == [:dark, :accepted, :dark, :accepted, :accepted]
  expect verdicts_for([1.0, 90.0, 2.0, 100.0, 1.0]) fails :half_dark(3)
}

test "one overexposed view doesn't make the others dark" {
  expect verdicts_for([100.0, 700.0, 60.0, 1.0, 90.0])
    == [:accepted, :accepted, :accepted, :dark, :accepted]
}

test "a fraction of zero keeps dark views" {
  expect verdicts_for([100.0, 100.0, 1e-9], dark_fraction: 0.0) == [:accepted, :accepted, :accepted]
}

test "a series is refused once half of it is dark beside the brightest view" {
  expect verdicts_for([80.0, 80.0, 80.0, 1.0, 1.0])
    == [:accepted, :accepted, :accepted, :dark, :dark]
  expect verdicts_for([80.0, 80.0, 1.0, 1.0]) fails :half_dark(0)
  expect verdicts_for([100.0, 1e6, 60.0, 1.0]) fails :half_dark(1)
}

test "a view that's exactly at the fraction doesn't count toward a refusal" {
  expect verdicts_for([80.0, 10.0, 10.0]) == [:accepted, :accepted, :accepted]
  expect verdicts_for([9.5, 80.0]) fails :half_dark(1)
  expect verdicts_for([80.0]) == [:accepted]
}

test "blank and corrupt views count neither toward a refusal nor against one" {
  expect verdicts_for([80.0, 80.0, 1.0, 0.0, 0.0, 0.0, 0.0, 0.0, F32.nan()])
    == [:accepted, :accepted, :dark, :blank, :blank, :blank, :blank, :blank, :corrupt]

  stack = [F32(1e9), 1e9, F32.nan(), 1e9] + images_of([80.0, 1.0, 1.0])
  expect Plan.new(stack, unshifted([0.0; 5]), two_pixels) fails :half_dark(2)
  expect verdicts_for([0.0, 0.0, 0.0]) fails :no_usable_views
}

test "an excluded view gets that verdict, whatever its pixels hold" {
  brightness = each(F32(80), 1.0, 1e6, 0.0, F32.nan())
  expect verdicts_for([80.0, brightness, 80.0, 1.0], excluded: [1])
    == [:accepted, :excluded, :accepted, :dark]
}

test "excluded views neither make others dark nor count toward a refusal" {
  brightness = each(F32(1e6), 1.0)
  expect verdicts_for([brightness, brightness, 80.0], excluded: [0, 1])
    == [:excluded, :excluded, :accepted]
}

test "a series is refused if the views that aren't excluded are half dark" {
  expect verdicts_for([90.0, 80.0, 1.0], excluded: [0]) fails :half_dark(1)
  expect verdicts_for([90.0, 80.0, 1.0], excluded: [0, 2]) == [:excluded, :accepted, :excluded]
}

test "one lit view has to be left, however dim" {
  series = [F32(80), 1.0, 0.0, F32.nan()]
  expect verdicts_for(series, excluded: [0]) == [:excluded, :accepted, :blank, :corrupt]
  expect verdicts_for(series, excluded: [0, 1]) fails :no_usable_views
  expect verdicts_for(series, excluded: [0, 1, 2, 3]) fails :no_usable_views
}

test "a half dark series is refused after its sizes and settings, and before its tilts" {
  (stack, tilts) = (images_of([80.0, 1.0, 1.0]), unshifted([0.0, F64.nan(), 0.0]))
  expect Plan.new(stack, tilts, two_pixels) fails :half_dark(0)
  expect Plan.new(stack[..5], tilts, two_pixels) fails :wrong_stack_size
  expect Plan.new(stack, tilts, Settings {
    ..two_pixels,
    dark_fraction: 1.1,
  }) fails :bad_dark_fraction
}

// Blanks just enough of the dimmer views that the series isn't refused.
fn short_of_half_dark(take brightnesses: List<F32>) -> List<F32> {
  level = 0.125 * (brightnesses.max() else 0.0)
  while 2 * brightnesses.count(mean => 0.0 < mean < level) >= brightnesses.count(mean => mean > 0.0)
      and brightnesses.find_where(mean => 0.0 < mean < level) is some(view) {
    brightnesses[view] = 0.0
  }

  brightnesses
}

test "leaving out the rejected views doesn't change the other verdicts" (exponents: List<u8>) {
  brightnesses = short_of_half_dark(exponents.map(n => F32(Int(n) % 16).exp2() - 1.0))
  if brightnesses.all(mean => mean == 0.0) {
    expect verdicts_for(brightnesses) fails :no_usable_views
    return
  }

  var kept = List<F32>()
  for i, verdict in verdicts_for(brightnesses) {
    if verdict == :accepted { kept.push(brightnesses[i]) }
  }

  expect verdicts_for(kept).all(verdict => verdict == :accepted)
}
