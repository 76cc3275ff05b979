test "evenly spaced views weigh their spacing" {
  expect angular_weights([-6.0, -3.0, 0.0, 3.0, 6.0]) == [3.0, 3.0, 3.0, 3.0, 3.0]
}

test "a view weighs half the gap to each neighbor, in whatever order they were taken" {
  expect angular_weights([0.0, 2.0, -4.0, 10.0]) == [3.0, 5.0, 4.0, 8.0]
}

test "views at the same tilt share its weight" {
  expect angular_weights([0.0, 4.0, -0.0, -4.0]) == [2.0, 4.0, 2.0, 4.0]
}

test "a half turn isn't counted twice where it closes" {
  expect angular_weights([-90.0, -30.0, 30.0, 90.0]) == [30.0, 60.0, 60.0, 30.0]
  expect angular_weights([-90.0, -30.0, 30.0]) == [60.0, 60.0, 60.0]
}

test "a lone tilt stands for every direction" {
  expect angular_weights([12.0]) == [180.0]
  expect angular_weights([12.0, 12.0]) == [90.0, 90.0]
}

type WholeTilt = Int where -90 <= it <= 90

test "every view counts, and together they span their range but never over a half turn" (
  first: WholeTilt,
  others: List<WholeTilt>,
) {
  tilts = (others + [first]).map(tilt => F64(tilt)).sorted_by(tilt => tilt)
  weights = angular_weights(tilts)
  var total = 0.0
  for weight in weights { total += weight }

  expect weights.all(weight => weight > 0.0)
  expect tilts[tilts.size - 1] - tilts[0] - 1e-9 <= total <= 180.0 + 1e-9
}
