// Turns the views' fits into scores. The whole rule for a score is here.

import ./comparison { Fit, no_fit }
import ./geometry { Shape, View }

// A sound view can have this many times the usual spread, or the usual strength, as when it has few
// neighbors.
const allowed_multiple = 2.0

// An F32 has 24 bits, so a view that's any stronger leaves no trace of the others in the volume.
const max_excess = 24.0

// The score of a view that can't be checked against the others, because they predict nothing of it
// or because it saw no cell.
const uncheckable_score = 1.0 + max_excess

// Rounding builds up along a ray, so a prediction can only be trusted to about 16 bits.
const trusted_ratio = 65_536.0

// The rule for one view's score. It counts each of that view's fits once, and the other views only
// set the medians.
pub spec fn score_at(
  image: Int,
  fits: [Fit],
  relative_spreads: [F64],
  accepted: [View],
  shape: Shape,
) -> F64? {
  require 0 <= image < relative_spreads.size

  if not is_any_predicted(fits, relative_spreads.size) { return none }
  if is_off_volume(image, accepted, shape) { return 25.0 }
  totals = totals_of(fits, relative_spreads.size)
  score_of(totals[image], relative_spreads[image], median_strength(totals))
}

pub spec fn is_any_predicted(fits: [Fit], views: Int) -> Bool {
  require views > 0

  totals_of(fits, views).any(total => total.predicted_squares > 0.0)
}

// Whether a view was accepted, but saw no cell.
spec fn is_off_volume(image: Int, accepted: [View], shape: Shape) -> Bool {
  any view in accepted {
    view.image == image and not view.placement.saw_any_cell(shape)
  }
}

spec fn totals_of(fits: [Fit], views: Int) -> [Fit] {
  require views > 0

  range_list(0, views).map(view => drop_negligible(total_of(view, views, fits, fits.size / views)))
}

// What one view's fits to the first `slices` slices add up to.
spec fn total_of(view: Int, views: Int, fits: [Fit], slices: Int) -> Fit {
  if slices <= 0 { return no_fit }
  earlier = total_of(view, views, fits, slices - 1)
  last = fits.get((slices - 1) * views + view) else no_fit
  Fit {
    product: earlier.product + last.product,
    measured_squares: earlier.measured_squares + last.measured_squares,
    predicted_squares: earlier.predicted_squares + last.predicted_squares,
  }
}

// The rule for a view that isn't off the volume, given the total of its fits, its relative spread
// and the series' median strength.
spec fn score_of(total: Fit, relative_spread: F64, median: F64?) -> F64? {
  if total.predicted_squares == 0.0 {
    return if total.measured_squares == 0.0 { none } else { 25.0 }
  }

  if total.measured_squares == 0.0 { return 1.0 + spread_excess(relative_spread) }
  correlation = total.product / (total.measured_squares.sqrt() * total.predicted_squares.sqrt())
  excess = max(strength_excess(strength_of(total), median), spread_excess(relative_spread))
  1.0 - correlation + excess
}

// Scores every view of a series, accepted or not. `relative_spreads` has a place for each, and so
// does each slice's row of `fits`.
pub fn score_views(
  fits: [Fit],
  relative_spreads: [F64],
  accepted: [View],
  shape: Shape,
) -> List<F64?> {
  proved require relative_spreads.size > 0
  proved require every view in accepted { view.image < relative_spreads.size }
  claim never panics
  claim result.size == relative_spreads.size
  claim every image, score in result {
    identical(score, score_at(image, fits, relative_spreads, accepted, shape))
  }

  views = relative_spreads.size
  totals = List.filled_by(views, image => drop_negligible(add_up(image, views, fits)))
  prove identical(totals, totals_of(fits, views))
  if not totals.any(total => total.predicted_squares > 0.0) { return List.filled(views, none) }

  (median, off_volume) = (median_strength(totals), find_off_volume(views, accepted, shape))
  List.filled_by(views, image => {
    if off_volume[image] { return uncheckable_score }
    score_total(totals[image], relative_spreads[image], median)
  })
}

// Returns, for each view, whether it was accepted but saw no cell.
fn find_off_volume(views: Size, accepted: [View], shape: Shape) -> List<Bool> {
  proved require every view in accepted { view.image < views }
  claim never panics
  claim result.size == views
  claim every image, is_off in result { is_off == is_off_volume(image, accepted, shape) }

  var off_volume = List.filled(views, false)
  for view in accepted {
    if not view.placement.sees_volume(shape) { off_volume[view.image] = true }
  }

  off_volume
}

// Adds up one view's fits.
fn add_up(view: Size, views: Size, fits: [Fit]) -> Fit {
  proved require view < views
  claim identical(result, total_of(view, views, fits, fits.size / views))

  var total = no_fit
  for y in 0..fits.size / views {
    fit = fits[y * views + view]
    total.product += fit.product
    total.measured_squares += fit.measured_squares
    total.predicted_squares += fit.predicted_squares
  }

  total
}

// Takes a view or its prediction to be flat if it's so much fainter than the other that it may hold
// only rounding. A correlation would make as much of that as of a real contrast.
fn drop_negligible(total: Fit) -> Fit {
  (measured, predicted) = (total.measured_squares, total.predicted_squares)
  limit = max(measured, predicted) / (trusted_ratio * trusted_ratio)
  if predicted < limit { return Fit { ..no_fit, measured_squares: measured } }
  if measured < limit { return Fit { ..no_fit, predicted_squares: predicted } }
  total
}

// Returns 1 minus a view's correlation, plus its excess, or none if nothing was compared.
fn score_total(total: Fit, relative_spread: F64, median: F64?) -> F64? {
  claim identical(result, score_of(total, relative_spread, median))

  (measured, predicted) = (total.measured_squares, total.predicted_squares)
  if predicted == 0.0 {
    if measured == 0.0 { return none }

    // The view shows something where nothing is left of the others.
    return uncheckable_score
  }

  // The view shows nothing where the others show something.
  if measured == 0.0 { return 1.0 + spread_excess(relative_spread) }

  correlation = total.product / (measured.sqrt() * predicted.sqrt())
  excess = max(strength_excess(strength_of(total), median), spread_excess(relative_spread))
  1.0 - correlation + excess
}

// Returns how many times stronger a view's contrast is than its prediction's.
fn strength_of(total: Fit) -> F64 {
  total.measured_squares.sqrt() / total.predicted_squares.sqrt()
}

// Returns the median strength of the views that have both contrast and a prediction, if any do.
fn median_strength(totals: [Fit]) -> F64? {
  claim never panics

  var strengths = totals.map(strength_of)
  strengths.retain(strength => 0.0 < strength < F64.infinity())
  median_of(strengths)
}

// A view's spread is the standard deviation of its pixels. This returns each view's relative
// spread, which is that as a multiple of the accepted views' median.
pub fn relative_spreads_of(spreads: [F64], accepted: [Int]) -> List<F64> {
  claim result.size == spreads.size

  median = median_of(accepted.map(view => spreads[view])) else panic("a plan has a view")
  spreads.map(spread => spread / median)
}

// Of an even number of values, this takes the upper of the middle two.
fn median_of(take values: List<F64>) -> F64? {
  values.sort_by(value => value)
  values.get(values.size / 2)
}

// Returns how many doublings too strong a view is. A correlation can't see that, and such a view
// spoils every prediction but its own, so it would seem to be the best of the series.
fn strength_excess(strength: F64, median: F64?) -> F64 {
  // However faulty the others are, they can't make a view of ordinary strength seem too strong.
  claim if strength <= 2.0 { result == 0.0 }

  // Sound views are stronger than their predictions, by an amount that depends on the noise and the
  // range of tilts. A median under 1 only means that some view has swamped the predictions.
  limit = allowed_multiple * (if median is some(usual) and usual > 1.0 { usual } else { 1.0 })
  doublings_past(limit, strength)
}

// The same, for a view's whole image. Fits can't show a fault that's outside the volume's shadow,
// though the filter carries it in, nor one that covers whole tracks, since each loses its mean.
fn spread_excess(relative_spread: F64) -> F64 {
  claim if relative_spread <= 2.0 { result == 0.0 }

  doublings_past(allowed_multiple, relative_spread)
}

fn doublings_past(limit: F64, value: F64) -> F64 {
  if value > limit { min((value / limit).log2(), max_excess) } else { 0.0 }
}
