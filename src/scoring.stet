// Turns the views' fits into scores.

import ./comparison { Fit, no_fit }

// A sound view can have this many times the usual spread, or the usual strength, as when it has few
// neighbors.
const allowed_strength = 2.0

// An F32 has 24 bits, so a view that's any stronger leaves no trace of the others in the volume.
const max_excess = 24.0

// The score of a view that the others can't predict at all.
pub const unpredicted_score = 1.0 + max_excess

// Rounding builds up along a ray, so a prediction can only be trusted to about 16 bits.
const trusted_ratio = 65_536.0

// What one view's fits to the first `slices` slices add up to.
pub spec fn total_of(view: Int, views: Int, fits: [Fit], slices: Int) -> Fit {
  if slices <= 0 { return no_fit }
  earlier = total_of(view, views, fits, slices - 1)
  last = fits.get((slices - 1) * views + view) else no_fit
  Fit {
    product: earlier.product + last.product,
    measured_squares: earlier.measured_squares + last.measured_squares,
    predicted_squares: earlier.predicted_squares + last.predicted_squares,
  }
}

// Adds up one view's fits. `fits` has a row for each slice, with a place for every view.
pub fn add_up(view: Size, views: Size, fits: [Fit]) -> Fit {
  proved require view < views
  claim identical(result, total_of(view, views, fits, fits.size / views))

  var total = no_fit
  for y in 0..fits.size / views {
    fit = fits[y * views + view]
    total.product += fit.product
    total.measured_squares += fit.measured_squares
    total.predicted_squares += fit.predicted_squares
  }

  total
}

// Takes a view or its prediction to be flat if it's so much fainter than the other that it may hold
// only rounding. A correlation would make as much of that as of a real contrast.
pub fn without_rounding(total: Fit) -> Fit {
  (measured, predicted) = (total.measured_squares, total.predicted_squares)
  limit = max(measured, predicted) / (trusted_ratio * trusted_ratio)
  if predicted < limit { return Fit { ..no_fit, measured_squares: measured } }
  if measured < limit { return Fit { ..no_fit, predicted_squares: predicted } }
  total
}

// Returns how many times stronger a view's contrast is than its prediction's.
fn strength_of(total: Fit) -> F64 {
  total.measured_squares.sqrt() / total.predicted_squares.sqrt()
}

// Returns the median strength of the views that have both contrast and a prediction, if any do.
pub fn median_strength(totals: [Fit]) -> F64? {
  claim never panics

  var strengths = totals.map(strength_of)
  strengths.retain(strength => 0.0 < strength < F64.infinity())
  median_of(strengths)
}

// Returns each view's spread as a multiple of the accepted views' median.
pub fn relative_spreads(spreads: [F64], accepted: [Int]) -> List<F64> {
  claim result.size == spreads.size

  median = median_of(accepted.map(view => spreads[view])) else panic("a plan has a view")
  spreads.map(spread => spread / median)
}

fn median_of(take values: List<F64>) -> F64? {
  values.sort_by(value => value)
  values.get(values.size / 2)
}

// The rule for a view's score, given the total of its fits, its relative spread and the series'
// median strength.
pub spec fn score_of(total: Fit, spread: F64, median: F64?) -> F64? {
  if total.predicted_squares == 0.0 {
    return if total.measured_squares == 0.0 { none } else { 25.0 }
  }

  if total.measured_squares == 0.0 { return 1.0 + spread_excess(spread) }
  correlation = total.product / (total.measured_squares.sqrt() * total.predicted_squares.sqrt())
  1.0 - correlation + max(strength_excess(strength_of(total), median), spread_excess(spread))
}

// Returns 1 minus a view's correlation, plus its excess, or none if nothing was compared.
pub fn score(total: Fit, spread: F64, median: F64?) -> F64? {
  claim identical(result, score_of(total, spread, median))

  (measured, predicted) = (total.measured_squares, total.predicted_squares)
  if predicted == 0.0 {
    if measured == 0.0 { return none }

    // The view shows something where nothing is left of the others.
    return unpredicted_score
  }

  // The view shows nothing where the others show something.
  if measured == 0.0 { return 1.0 + spread_excess(spread) }

  correlation = total.product / (measured.sqrt() * predicted.sqrt())
  1.0 - correlation + max(strength_excess(strength_of(total), median), spread_excess(spread))
}

// Returns how many doublings too strong a view is. A correlation can't see that, and such a view
// spoils every prediction but its own, so it would seem to be the best of the series.
fn strength_excess(strength: F64, median: F64?) -> F64 {
  // However faulty the others are, they can't make a view of ordinary strength seem too strong.
  claim if strength <= 2.0 { result == 0.0 }

  // Sound views are stronger than their predictions, by an amount that depends on the noise and the
  // range of tilts. A median under 1 only means that some view has swamped the predictions.
  limit = allowed_strength * (if median is some(usual) and usual > 1.0 { usual } else { 1.0 })
  doublings_past(limit, strength)
}

// The same, for a view's whole image. Fits can't show a fault that's outside the volume's shadow,
// though the filter carries it in, nor one that covers whole lines, since each loses its mean.
fn spread_excess(spread: F64) -> F64 {
  claim if spread <= 2.0 { result == 0.0 }

  doublings_past(allowed_strength, spread)
}

fn doublings_past(limit: F64, value: F64) -> F64 {
  if value > limit { min((value / limit).log2(), max_excess) } else { 0.0 }
}
