test "images with a mean of zero are judged by their contrast" {
  expect judge([-5.0, 5.0, 4.0, -4.0, 0.1, -0.1], 2, [false; 3], 0.1).verdicts
    == [:accepted, :accepted, :dark]
}

test "a flat image is blank at any brightness, and isn't a reference" {
  level = each(F32(0), -3.0, 1e9)
  expect judge([level, level, level, level, 1.0, 2.0], 2, [false; 3], 0.1).verdicts
    == [:blank, :blank, :accepted]
}

test "a lit image's spread is its standard deviation, however bright it is" {
  level = each(F32(0), -3.0, 16e6)
  image = [F32(2), 4.0, 4.0, 4.0, 5.0, 5.0, 7.0, 9.0].map(pixel => pixel + level)
  expect judge(image + image + List.filled(8, level), 8, [false, true, false], 0.1).spreads
    == [2.0, 0.0, 0.0]
}

test "one bad pixel makes an image corrupt" {
  bad = each(F32.nan(), F32.infinity(), -F32.infinity(), F32.max_value())
  expect judge([1.0, bad, bad, bad, 1.0, 2.0], 2, [false; 3], 0.1).verdicts
    == [:corrupt, :corrupt, :accepted]
}
