import /tests/helpers { plain_shape }

// The total of a view that matches its prediction in all but its strength.
fn with_strength(strength: F64) -> Fit {
  Fit { product: strength, measured_squares: strength * strength, predicted_squares: 1.0 }
}

// Scores one slice of views that all have the usual spread, and of which none is off the volume.
fn scores_for(fits: [Fit]) -> List<F64?> {
  score_views(fits, fits.map(_ => 1.0), [], plain_shape(1, 1, 1))
}

test "each doubling past twice the median strength adds 1, up to a limit" {
  totals = [24.0, 0.5, 1e30, 3.0, 6.0, 2.0, 1.0].map(with_strength)
  expect totals.map(total => score_total(total, 1.0, median_strength(totals)))
    == [2.0, 0.0, 24.0, 0.0, 0.0, 0.0, 0.0]

  // In a series, a view that's strong enough to reach the limit is taken to have no prediction.
  expect scores_for(totals) == [2.0, 0.0, 25.0, 0.0, 0.0, 0.0, 0.0]
}

test "a sound view isn't blamed because the other predictions were swamped" {
  totals = [0.125, 0.125, 0.125, 2.0, 16.0].map(with_strength)
  expect scores_for(totals) == [0.0, 0.0, 0.0, 0.0, 3.0]
}

test "a view without a prediction scores 25" {
  unpredicted = Fit { ..no_fit, measured_squares: 5.0 }
  expect scores_for([unpredicted, with_strength(1.0), no_fit]) == [25.0, 0.0, none]
}

test "views with nothing to compare don't move the median" {
  flat = with_strength(0.0)
  expect median_strength([no_fit, flat, flat, with_strength(3.0), no_fit]) == 3.0
}

test "a view gets the greater of its penalties for strength and for spread" {
  expect [0.5, 2.0, 8.0, 1e30].map(spread => score_total(with_strength(1.0), spread, 1.0))
    == [0.0, 0.0, 2.0, 24.0]
  expect [4.0, 16.0].map(spread => score_total(with_strength(8.0), spread, 1.0)) == [2.0, 3.0]
  expect score_total(with_strength(0.0), 8.0, 1.0) == 3.0
}

test "rejected views don't move the median spread" {
  expect relative_spreads_of([0.0, 8.0, 0.5, 2.0, 0.0, 4.0], [1, 3, 5])
    == [0.0, 2.0, 0.125, 0.5, 0.0, 1.0]
}

test "a view or a prediction is flat if the other is over 65,536 times as strong" {
  strength = each(1.0, 65_536.0, 1.0 / 65_536.0)
  expect drop_negligible(with_strength(strength)) == with_strength(strength)
  expect score_total(drop_negligible(with_strength(65_537.0)), 1.0, 1.0) == 25.0
  expect score_total(drop_negligible(with_strength(1.0 / 65_537.0)), 1.0, 1.0) == 1.0
}
