// Turns the views' fits into scores.

import ./comparison { Fit, no_fit }

// What one view's fits to the first `slices` slices add up to.
pub spec fn total_of(view: Int, views: Int, fits: [Fit], slices: Int) -> Fit {
  if slices <= 0 { return no_fit }
  earlier = total_of(view, views, fits, slices - 1)
  last = fits.get((slices - 1) * views + view) else no_fit
  Fit {
    product: earlier.product + last.product,
    measured_squares: earlier.measured_squares + last.measured_squares,
    predicted_squares: earlier.predicted_squares + last.predicted_squares,
  }
}

// Adds up one view's fits. `fits` has a row for each slice, with a place for every view.
pub fn add_up(view: Size, views: Size, fits: [Fit]) -> Fit {
  proved require view < views
  claim identical(result, total_of(view, views, fits, fits.size / views))

  var total = no_fit
  for y in 0..fits.size / views {
    invariant identical(total, total_of(view, views, fits, y))

    fit = fits[y * views + view]
    total.product += fit.product
    total.measured_squares += fit.measured_squares
    total.predicted_squares += fit.predicted_squares
  }

  total
}

// The rule for a view's score, given the total of its fits.
pub spec fn score_of(total: Fit) -> F64? {
  if total.predicted_squares == 0.0 { return none }
  if total.measured_squares == 0.0 { return 1.0 }
  1.0 - total.product / (total.measured_squares.sqrt() * total.predicted_squares.sqrt())
}

// Returns 1 minus the correlation that a view's fits add up to, or none if nothing was compared.
pub fn score(total: Fit) -> F64? {
  claim identical(result, score_of(total))

  (measured, predicted) = (total.measured_squares, total.predicted_squares)
  if predicted == 0.0 { return none }

  // The view shows nothing where the others show something.
  if measured == 0.0 { return 1.0 }

  1.0 - total.product / (measured.sqrt() * predicted.sqrt())
}
