// Reconstructs a volume from a tilt series by weighted back-projection, one slab at a time.
//
// A stack holds its images one after another, so a pixel is at (view * height + y) * width + x. The
// volume has a slice for each y, which runs along the tilt axis, and a slab is a run of whole
// slices, so a cell is at ((y - first_slice) * thickness + z) * volume_width + x.

part rules, proofs/lemmas

import ./src/back_projection { are_same_views, density, same_density }
import ./src/batch { Batch }
import ./src/comparison { Fit }
import ./src/coverage
import ./src/geometry { Coordinate, Extent, Placement, Shape, View, image_at, longest_row }
import ./src/lanes
import ./src/ramp { Ramp }
import ./src/scoring
import ./src/screening { Findings, Verdict, images_in, is_brightest, is_half_dark, verdict_of }
import ./src/sharpening { row_stride, sharp_rows }
import ./src/tile { tile_size }
import ./src/weights

// The most that a width, a height, a thickness or a shift can be.
export const max_extent = geometry.max_extent

export const max_views = coverage.max_views

// Slices are computed this many at a time, so a slab is fastest if it holds a multiple of that.
export const batch_slices = lanes.lane_count

// A `dark_fraction` that suits most series.
export const usual_dark_fraction = 0.1

pub data Settings {
  // The size of each image, in pixels.
  width: Int,
  height: Int,
  // The volume's depth, in cells.
  thickness: Int,
  // A view is dark below this fraction of the second brightest view's brightness. A series is
  // refused if half of its lit views are below this fraction of the brightest's. 0 keeps them all.
  dark_fraction: F64,
  // The volume's size across and along the tilt axis, in cells, where 0 means the images' width or
  // height. A cell is one pixel across, so these crop or extend the volume about its center.
  volume_width: Int = 0,
  volume_height: Int = 0,
}

// How one image was taken, and whether to leave it out.
pub data Tilt {
  // From -90 to 90. A positive tilt moves cells of a greater z toward a greater x.
  degrees: F64,
  // How many pixels right of and below its proper place the sample appears.
  shift_x: F64,
  shift_y: F64,
  // From -360 to 360: how many degrees clockwise the sample is turned about its center, before it's
  // shifted. At 0 the tilt axis runs down the image, and at 90 the volume's x does.
  rotation: F64 = 0.0,
  // An excluded view is rejected, and its pixels and the numbers above are ignored. It still has
  // its place in the stack.
  is_excluded: Bool = false,
}

// What became of one view.
pub data ViewReport {
  verdict: Verdict,
  // How many degrees the view stands for, which is 0 if it was rejected.
  weight: F64,
}

// Why a call was refused. A number in a case is a view's place in the stack, counting from 0.
pub type Problem =
  | bad_size
  | bad_dark_fraction
  | too_many_views
  | wrong_stack_size
  | bad_tilt(Size)
  | bad_shift(Size)
  | no_usable_views
  | partial_slice
  | outside_volume
  | wrong_fit_count
  // At least half of the views that aren't excluded, blank or corrupt are under the dark fraction
  // of the brightest. This names that view, or the first of them if several tie.
  | half_dark(Size)
  | bad_rotation(Size)

export fn describe(problem: Problem) -> Text {
  match problem {
    :bad_size => "the width, height and thickness have to be from 1 to {max_extent}"
    :bad_dark_fraction => "the dark fraction has to be from 0 to 1"
    :too_many_views => "there can't be more than {max_views} views"
    :wrong_stack_size => "the stack doesn't hold exactly one image for each tilt"
    :bad_tilt(view) => "the tilt of view {view} has to be from -90 to 90 degrees"
    :bad_shift(view) => "the shifts of view {view} have to be within {max_extent} pixels"
    :no_usable_views => "no view is fit to use"
    :partial_slice => "a slab has to hold a whole number of slices"
    :outside_volume => "the slab reaches outside the volume"
    :wrong_fit_count => "there has to be one fit for each view of each slice"
    :half_dark(view) => "view {view} is overexposed, or much of the series is dark"
    :bad_rotation(view) => "the rotation of view {view} has to be from -360 to 360 degrees"
  }
}

// All that the slabs of one volume share. It holds no pixels, and never changes, so several threads
// may use it at once.
pub type Plan {
  shape: Shape,
  reports: List<ViewReport>,
  // Each view's spread, as a multiple of the accepted views' median.
  relative_spreads: List<F64>,
  accepted: List<View>,
  ramp: Ramp,
}
  claim @relative_spreads.size == @reports.size
  // The views that are used are the ones reported as accepted, once each.
  claim @accepted.map(view => view.image)
    == range_list(0, @reports.size).filter(i => @reports[i].verdict == :accepted)
  // A few bright views never get the rest of the series thrown away.
  claim @reports.count(report => report.verdict == :dark) < @accepted.size
  claim @ramp.has_room_for(longest_row(@accepted))
  claim 1 <= @accepted.size <= @reports.size <= max_views
  // The weights that are used are the ones reported, and a rejected view weighs nothing.
  claim every view in @accepted {
    @reports.get(view.image) is some(report) and identical(report.weight, view.weight)
  }
  claim every report in @reports { report.verdict == :accepted or report.weight == 0.0 }
  claim every view in @accepted { 0.0 <= view.weight <= 180.0 }

// Looks through the stack, rejects its excluded and blacked-out views and weights the rest.
export fn Plan.new(stack: [F32], tilts: [Tilt], settings: Settings) -> Plan fails Problem {
  spec all_images = judged_images(stack, tilts, settings)

  claim succeeds == is_usable(stack, tilts, settings)
  claim (fails :half_dark(_))
    == (is_well_formed(stack, tilts, settings) and is_half_dark(all_images, settings.dark_fraction))
  claim if fails :half_dark(view) { is_brightest(view, all_images) }
  claim if succeeds {
    result.shape == settings.shape() and result.reports.size == tilts.size
  }

  claim if succeeds {
    every i, report in result.reports { report.verdict == verdict_at(stack, tilts, settings, i) }
  }

  // The report says which views the caller excluded, and none of those is used.
  claim if succeeds {
    every i, report in result.reports { (report.verdict == :excluded) == tilts[i].is_excluded }
  }

  claim if succeeds {
    every view in result.accepted { not tilts[view.image].is_excluded }
  }

  claim if succeeds { settings.asks_for(result.shape) }
  claim if succeeds { are_placed(result.accepted, result.shape, tilts) }
  claim if succeeds { are_weighted(result.accepted, tilts) }
  claim if succeeds {
    identical(result.ramp, Ramp.new(longest_row(result.accepted)))
  }

  shape = settings.shape() else fail :bad_size
  if not 0.0 <= settings.dark_fraction <= 1.0 { fail :bad_dark_fraction }
  if tilts.size > max_views { fail :too_many_views }
  if stack.size != tilts.size * shape.image_size() { fail :wrong_stack_size }

  excluded = tilts.map(tilt => tilt.is_excluded)
  Findings { verdicts, spreads } = screening.judge(
    stack,
    shape.image_size(),
    excluded,
    settings.dark_fraction,
  ) catch series {
    fail :half_dark(series.brightest)
  }

  prove every i in 0..tilts.size { verdicts[i] == verdict_at(stack, tilts, settings, i) }
  every_image = List.filled_by(tilts.size, i => i)
  prove every_image == range_list(0, tilts.size)
  images = every_image.filter(i => verdicts[i] == :accepted)
  if images.is_empty() { fail :no_usable_views }

  prove verdict_at(stack, tilts, settings, images[0]) == :accepted

  // An aligner has nothing to go on in a black image, so a rejected view's tilt may be nonsense.
  accepted = views_of(images, shape, tilts)
  reports = reports_of(verdicts, accepted)
  prove reports.count(report => report.verdict == :dark)
    == verdicts.count(verdict => verdict == :dark)
  ramp = Ramp.new(longest_row(accepted))
  relative_spreads = scoring.relative_spreads_of(spreads, images)
  Plan { shape, reports, relative_spreads, accepted, ramp }
}

// Places and weights the views of these images.
fn views_of(images: [Int], shape: Shape, tilts: [Tilt]) -> List<View> fails Problem {
  proved require every image in images { 0 <= image < tilts.size }
  claim succeeds == every image in images { tilts[image].is_in_range() }
  claim never fails :half_dark(_)
  claim if succeeds { result.map(view => view.image) == images }
  claim if succeeds { are_placed(result, shape, tilts) }
  claim if succeeds { are_weighted(result, tilts) }

  placements = images.map(image => tilts[image].placement(shape, image))
  angles = images.map(image => tilts[image].degrees)
  degrees = weights.angular_weights(angles)
  views = List.filled_by(images.size, i => View {
    image: images[i],
    placement: placements[i],
    weight: degrees[i],
  })

  prove identical(angles_of(views, tilts), angles)
  views
}

// Returns a report for every view, accepted or not.
fn reports_of(verdicts: [Verdict], accepted: [View]) -> List<ViewReport> {
  proved require accepted.map(view => view.image)
    == range_list(0, verdicts.size).filter(i => verdicts[i] == :accepted)
  claim result.size == verdicts.size
  claim every i, report in result {
    report.verdict == verdicts[i] and (report.verdict == :accepted or report.weight == 0.0)
  }

  claim every view in accepted { identical(result[view.image].weight, view.weight) }

  var reports = verdicts.map(verdict => ViewReport { verdict, weight: 0.0 })
  spec images = accepted.map(view => view.image)
  prove every j in 0..images.size {
    every i in 0..j { images[i] < images[j] }
  }

  for view in accepted { reports[view.image].weight = view.weight }

  reports
}

// Whether each view is placed by its own tilt, shifts and rotation.
spec fn are_placed(views: [View], shape: Shape, tilts: [Tilt]) -> Bool {
  every view in views {
    tilts.get(view.image) is some(tilt)
      and tilt.is_in_range()
      and view.placement
        == Placement.new(shape, tilt.degrees, tilt.shift_x, tilt.shift_y, tilt.rotation)
  }
}

// Whether each view is weighted by its neighbors among these views alone.
spec fn are_weighted(views: [View], tilts: [Tilt]) -> Bool {
  angles = angles_of(views, tilts)
  every i, view in views {
    identical(view.weight, weights.weight_among(angles, angles[i])) and 0.0 <= view.weight <= 180.0
  }
}

spec fn angles_of(views: [View], tilts: [Tilt]) -> [F64] {
  views.map(view => tilts.get(view.image)?.degrees else 0.0)
}

// Whether a series' sizes and settings are right. The limits are README.md's, written out so that a
// slip in the code's constants would show.
spec fn is_well_formed(stack: [F32], tilts: [Tilt], settings: Settings) -> Bool {
  1 <= settings.width <= 1_048_576
    and 1 <= settings.height <= 1_048_576
    and 1 <= settings.thickness <= 1_048_576
    and 0 <= settings.volume_width <= 1_048_576
    and 0 <= settings.volume_height <= 1_048_576
    and 0.0 <= settings.dark_fraction <= 1.0
    and tilts.size <= 65_535
    and stack.size == tilts.size * (settings.width * settings.height)
}

// Whether a series has to be accepted.
spec fn is_usable(stack: [F32], tilts: [Tilt], settings: Settings) -> Bool {
  is_well_formed(stack, tilts, settings)
    and not is_half_dark(judged_images(stack, tilts, settings), settings.dark_fraction)
    and (any i in 0..tilts.size { verdict_at(stack, tilts, settings, i) == :accepted })
    and every i, tilt in tilts {
      verdict_at(stack, tilts, settings, i) != :accepted or tilt.is_in_range()
    }
}

spec fn Tilt.is_in_range(self) -> Bool {
  @degrees.abs() <= 90.0
    and @shift_x.abs() <= 1_048_576.0
    and @shift_y.abs() <= 1_048_576.0
    and @rotation.abs() <= 360.0
}

// The right verdict for view i.
spec fn verdict_at(stack: [F32], tilts: [Tilt], settings: Settings, i: Int) -> Verdict {
  opaque
  images = judged_images(stack, tilts, settings)
  verdict_of(images.get(i) else [], images, settings.dark_fraction)
}

spec fn judged_images(stack: [F32], tilts: [Tilt], settings: Settings) -> [List<F32>] {
  images_in(stack, settings.width * settings.height, tilts.map(tilt => tilt.is_excluded))
}

// Whether these are the sizes that the caller asked for.
spec fn Settings.asks_for(self, shape: Shape) -> Bool {
  (shape.image_width, shape.image_height, shape.thickness) == (@width, @height, @thickness)
    and shape.width == (if @volume_width > 0 { @volume_width } else { @width })
    and shape.height == (if @volume_height > 0 { @volume_height } else { @height })
}

fn Settings.shape(self) -> Shape? {
  Shape {
    width: try Extent.of(if @volume_width == 0 { @width } else { @volume_width }),
    height: try Extent.of(if @volume_height == 0 { @height } else { @volume_height }),
    thickness: try Extent.of(@thickness),
    image_width: try Extent.of(@width),
    image_height: try Extent.of(@height),
  }
}

fn Tilt.placement(self, shape: Shape, image: Size) -> Placement fails Problem {
  claim succeeds == @is_in_range()
  claim if succeeds {
    result == Placement.new(shape, @degrees, @shift_x, @shift_y, @rotation)
  }

  if not geometry.is_valid_tilt(@degrees) { fail :bad_tilt(image) }
  if not (geometry.is_valid_shift(@shift_x) and geometry.is_valid_shift(@shift_y)) {
    fail :bad_shift(image)
  }

  if not geometry.is_valid_rotation(@rotation) { fail :bad_rotation(image) }
  Placement.new(shape, @degrees, @shift_x, @shift_y, @rotation)
}

// Returns a report for each view in the stack. They last as long as the plan.
export fn Plan.views(self) -> [ViewReport] {
  claim identical(result, @reports)

  @reports
}

// Returns the most memory that any one call on the plan allocates, however large its slab. It's all
// freed by the time that the call returns, apart from the result. The plan itself took no more.
export fn Plan.working_bytes(self) -> Int {
  // Each view has a sharpened row and a predicted one. A transform takes under four more, and the
  // rest fits in another two.
  rows = 2 * @accepted.size + 6
  slab_bytes = (rows * row_stride(@accepted) + tile_size) * lanes.byte_size

  // Counting keeps a number for each cell of one line, and a placement and a chord for each view.
  count_bytes = 8 * (@shape.width + 1) + 128 * @accepted.size

  // Planning and scoring keep a few numbers for every view, even one that was rejected.
  max(slab_bytes, count_bytes) + 64 * @reports.size
}

// Fills a slab with the slices from `first_slice` on. The stack has to be the one that was planned.
export fn Plan.reconstruct(self, stack: [F32], first_slice: Int, edit slab: [F32]) fails Problem {
  claim never panics
  claim fails == not (@is_right_size(stack) and @shape.holds_slab(first_slice, slab.size))
  claim if fails { identical(slab, old slab) }

  // A cell's value depends on where it is in the volume, and not on the slab or what that held.
  claim if succeeds {
    every i in 0..slab.size { identical(slab[i], @value_at(stack, first_slice, i)) }
  }

  if not @matches_stack(stack) { fail :wrong_stack_size }
  first = @check_slab(first_slice, slab.size)
  slices = slab.size / @shape.slice_size()
  prove every i in 0..slab.size { 0 <= @shape.slice_of(i) < slices }
  for offset in 0..slices by batch_slices {
    invariant every i in 0..slab.size {
      if @shape.slice_of(i) < offset { identical(slab[i], @value_at(stack, first, i)) }
    }

    batch = Batch.new(@shape, first, slices, offset)
    back_projection.reconstruct(batch, stack, @accepted, @ramp, edit slab)
  }
}

// The right value for cell i of a slab that begins with slice `first`.
spec fn Plan.value_at(self, stack: [F32], first: Int, i: Int) -> F32 {
  y = Coordinate.of(first + @shape.slice_of(i)) else return 0.0
  density(stack, @shape, @accepted, @ramp, @shape.x_of(i), y, @shape.z_of(i))
}

// Sets each cell of a slab to the number of accepted views that saw it.
export fn Plan.count_coverage(self, first_slice: Int, edit counts: [u16]) fails Problem {
  claim never panics
  claim fails == not @shape.holds_slab(first_slice, counts.size)
  claim if fails { counts == old counts }
  claim if succeeds {
    every i in 0..counts.size {
      counts[i] == coverage.count_at(@accepted.map(view => view.placement), @shape, first_slice, i)
    }
  }

  first = @check_slab(first_slice, counts.size)
  coverage.count_slab(@accepted.map(view => view.placement), @shape, first, edit counts)
}

// Projects a slab forward, and records how well each view matches it. The slab has to be just as
// `reconstruct` left it. A fit is at (y - first_slice) * views + view, counting rejected views too.
export fn Plan.compare(self, stack: [F32], first_slice: Int, slab: [F32], edit fits: [Fit])
    fails Problem {
  claim never panics
  claim fails
    == not (@is_right_size(stack)
      and @shape.holds_slab(first_slice, slab.size)
      and fits.size == slab.size / @shape.slice_size() * @reports.size)
  claim if fails { identical(fits, old fits) }

  if not @matches_stack(stack) { fail :wrong_stack_size }
  first = @check_slab(first_slice, slab.size)
  slices = slab.size / @shape.slice_size()
  if fits.size != slices * @reports.size { fail :wrong_fit_count }

  fits.fill(comparison.no_fit)
  for offset in 0..slices by batch_slices {
    batch = Batch.new(@shape, first, slices, offset)
    rows = sharp_rows(batch, stack, @accepted, @ramp)
    comparison.compare(batch, stack, @accepted, rows, slab, edit fits)
  }
}

// Scores each view from the fits of any number of slices, usually all. The score is 1 minus the
// correlation between the view and what the others predict, so it's 0 if they agree and about 1 if
// they're unrelated. A view whose contrast is over twice as strong as usual gets 1 more for each
// doubling past that, going by these slices or by its whole image, whichever gives more. Look for
// scores that stand out, since noise raises them all, and a view with few neighbors, as at either
// end of the series, is harder to predict. A small fault may not stand out at all. An accepted view
// that saw no cell of the whole volume scores 25. There's no score for a view that was rejected, or
// otherwise had nothing to compare, and none at all if no view has a prediction.
export fn Plan.disagreement(self, fits: [Fit]) -> List<F64?> fails Problem {
  claim never panics
  claim fails == (fits.size % @reports.size != 0)
  claim if succeeds { result.size == @reports.size }
  claim if succeeds {
    every image, score in result {
      identical(score, scoring.score_at(image, fits, @relative_spreads, @accepted, @shape))
    }
  }

  // A view that has weight but adds nothing to the volume can't go unnoticed.
  claim if succeeds and scoring.is_any_predicted(fits, @reports.size) {
    every view in @accepted {
      view.placement.saw_any_cell(@shape) or result[view.image] == 25.0
    }
  }

  if fits.size % @reports.size != 0 { fail :wrong_fit_count }
  scoring.score_views(fits, @relative_spreads, @accepted, @shape)
}

// Whether a stack has exactly one image for each view.
spec fn Plan.is_right_size(self, stack: [F32]) -> Bool {
  stack.size == @reports.size * (@shape.image_width * @shape.image_height)
}

fn Plan.matches_stack(self, stack: [F32]) -> Bool {
  stack.size == @reports.size * @shape.image_size()
}

fn Plan.check_slab(self, first_slice: Int, cells: Size) -> Coordinate fails Problem {
  if cells % @shape.slice_size() != 0 { fail :partial_slice }
  if not 0 <= first_slice <= @shape.height - cells / @shape.slice_size() { fail :outside_volume }
  first_slice
}
