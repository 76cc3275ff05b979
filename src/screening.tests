// Judges a series whose images have two pixels each, and these brightnesses.
fn verdicts_for(brightnesses: [F32], dark_fraction: F64 = 0.125) -> List<Verdict> {
  stack = brightnesses.flat_map(mean => [mean * 0.5, mean * 1.5])
  judge(stack, 2, brightnesses.map(_ => false), dark_fraction).verdicts
}

test "a view is dark only below the fraction" {
  expect verdicts_for([80.0, 80.0, 10.0, 9.5]) == [:accepted, :accepted, :accepted, :dark]
}

test "dark views are found wherever they are, until they're half of the series" {
  expect verdicts_for([1.0, 90.0, 2.0, 100.0, 95.0])
    == [:dark, :accepted, :dark, :accepted, :accepted]
  expect verdicts_for([1.0, 90.0, 2.0, 100.0, 1.0]) fails HalfDark { brightest: 3 }
}

test "one overexposed view doesn't make the others dark" {
  expect verdicts_for([100.0, 700.0, 60.0, 1.0, 90.0])
    == [:accepted, :accepted, :accepted, :dark, :accepted]
}

test "a fraction of zero keeps dark views" {
  expect verdicts_for([100.0, 100.0, 1e-9], 0.0) == [:accepted, :accepted, :accepted]
}

test "images with a mean of zero are judged by their contrast" {
  expect judge([-5.0, 5.0, 4.0, -4.0, 0.1, -0.1], 2, [false; 3], 0.1).verdicts
    == [:accepted, :accepted, :dark]
}

test "a flat image is blank at any brightness, and isn't a reference" {
  level = each(F32(0), -3.0, 1e9)
  expect judge([level, level, level, level, 1.0, 2.0], 2, [false; 3], 0.1).verdicts
    == [:blank, :blank, :accepted]
}

test "a lit image's spread is its standard deviation, however bright it is" {
  level = each(F32(0), -3.0, 16e6)
  image = [F32(2), 4.0, 4.0, 4.0, 5.0, 5.0, 7.0, 9.0].map(pixel => pixel + level)
  expect judge(image + image + List.filled(8, level), 8, [false, true, false], 0.1).spreads
    == [2.0, 0.0, 0.0]
}

test "one bad pixel makes an image corrupt" {
  bad = each(F32.nan(), F32.infinity(), -F32.infinity(), F32.max_value())
  expect judge([1.0, bad, bad, bad, 1.0, 2.0], 2, [false; 3], 0.1).verdicts
    == [:corrupt, :corrupt, :accepted]
}

// Blanks just enough of the dimmer views that the series isn't refused.
fn short_of_half_dark(take brightnesses: List<F32>) -> List<F32> {
  level = 0.125 * (brightnesses.max() else 0.0)
  while 2 * brightnesses.count(mean => 0.0 < mean < level) >= brightnesses.count(mean => mean > 0.0)
      and brightnesses.find_where(mean => 0.0 < mean < level) is some(view) {
    brightnesses[view] = 0.0
  }

  brightnesses
}

test "leaving out the rejected views doesn't change the other verdicts" (exponents: List<u8>) {
  brightnesses = short_of_half_dark(exponents.map(n => F32(Int(n) % 16).exp2() - 1.0))
  var kept = List<F32>()
  for i, verdict in verdicts_for(brightnesses) {
    if verdict == :accepted { kept.push(brightnesses[i]) }
  }

  expect verdicts_for(kept).all(verdict => verdict == :accepted)
}
