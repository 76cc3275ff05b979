import ./tests/samples { unshifted }

const tiny = Settings { width: 2, height: 2, thickness: 3, dark_fraction: usual_dark_fraction }
const lit: [F32; 4] = [5.0, 6.0, 7.0, 9.0]
const dim: [F32; 4] = [0.1, 0.0, 0.2, 0.1]

fn stack_of(images: [[F32; 4]]) -> List<F32> { images.flat_map(image => image) }

test "the neighbors of a rejected view take over its weight" {
  tilts = unshifted([-9.0, -6.0, -3.0, 0.0, 3.0, 6.0])
  plan = Plan.new(stack_of([lit, lit, dim, lit, lit, lit]), tilts, tiny)
  expect plan.views().map(view => view.weight) == [3.0, 4.5, 0.0, 4.5, 3.0, 3.0]
  expect plan.views()[2].verdict == :dark
}

test "the caller's fraction decides which views are dark" {
  scales = [F32(1), 1.0, 1.0, 1.0, 0.5, 0.125, 0.03125]
  stack = scales.flat_map(scale => lit.map(pixel => pixel * scale))
  (dark_fraction, kept) = each((0.0, 7), (0.03125, 7), (0.1, 6), (0.5, 5), (0.51, 4), (1.0, 4))
  plan = Plan.new(stack, unshifted([0.0; 7]), Settings { ..tiny, dark_fraction })
  for i, view in plan.views() {
    expect view.verdict == if i < kept { :accepted } else { :dark }
  }
}

test "an excluded view still needs its image" {
  var tilts = unshifted([0.0, 3.0])
  tilts[1].is_excluded = true
  expect Plan.new(lit, tilts, tiny) fails :wrong_stack_size
}

test "a rejected view isn't counted in the coverage" {
  plan = Plan.new(stack_of([lit, dim, lit]), unshifted([-3.0, 0.0, 3.0]), tiny)
  var counts = [u16(9); 6]
  plan.count_coverage(1, edit counts)
  expect counts == [2; 6]
}

test "bad settings are refused" {
  tilts = unshifted([0.0])
  size = each(Int.min_value(), 0, max_extent + 1, Int.max_value())
  expect Plan.new(lit, tilts, Settings { ..tiny, width: size }) fails :bad_size
  expect Plan.new(lit, tilts, Settings { ..tiny, height: size }) fails :bad_size
  expect Plan.new(lit, tilts, Settings { ..tiny, thickness: size }) fails :bad_size

  dark_fraction = each(-0.1, 1.1, F64.nan())
  expect Plan.new(lit, tilts, Settings { ..tiny, dark_fraction }) fails :bad_dark_fraction
}

test "a volume's width and height are from 0 to the limit" {
  tilts = unshifted([0.0])
  size = each(Int.min_value(), -1, max_extent + 1, Int.max_value())
  expect Plan.new(lit, tilts, Settings { ..tiny, volume_width: size }) fails :bad_size
  expect Plan.new(lit, tilts, Settings { ..tiny, volume_height: size }) fails :bad_size

  largest = Settings { ..tiny, volume_width: max_extent, volume_height: max_extent }
  expect Plan.new(lit, tilts, largest) succeeds
  expect Plan.new(lit, tilts, Settings { ..largest, width: 0 }) fails :bad_size
}

test "slabs and fits go by the volume's size" {
  plan = Plan.new(lit, unshifted([0.0]), Settings { ..tiny, volume_width: 1, volume_height: 5 })
  var slab = [F32(9); 6], fits = [comparison.no_fit; 2]
  expect plan.reconstruct(lit, 3, edit slab) succeeds
  expect plan.compare(lit, 3, slab, edit fits) succeeds
  expect plan.reconstruct(lit, 4, edit slab) fails :outside_volume
  expect plan.reconstruct(lit, 0, edit slab[..4]) fails :partial_slice
}

test "a stack that can't be used is refused" {
  expect Plan.new(lit, unshifted([0.0, 3.0]), tiny) fails :wrong_stack_size
  expect Plan.new(stack_of([lit, lit]), unshifted([0.0]), tiny) fails :wrong_stack_size
  expect Plan.new([], [], tiny) fails :no_usable_views
  expect Plan.new([0.0; 4], unshifted([0.0]), tiny) fails :no_usable_views
  expect Plan.new(lit, unshifted(List.filled(max_views + 1, 0.0)), tiny) fails :too_many_views
}

test "a bad tilt, shift or rotation is refused, unless its view was rejected" {
  level = Tilt { degrees: 0.0, shift_x: 0.0, shift_y: 0.0 }
  bad = each(F64.nan(), F64.infinity(), -2e6)
  (tilt, problem) = each(
    (Tilt { ..level, degrees: bad }, Problem.bad_tilt(1)),
    (Tilt { ..level, degrees: 90.01 }, Problem.bad_tilt(1)),
    (Tilt { ..level, shift_x: bad }, Problem.bad_shift(1)),
    (Tilt { ..level, shift_y: bad }, Problem.bad_shift(1)),
    (Tilt { ..level, rotation: bad }, Problem.bad_rotation(1)),
    (Tilt { ..level, rotation: 360.5 }, Problem.bad_rotation(1)),
    (Tilt { ..level, shift_x: bad, rotation: bad }, Problem.bad_shift(1)),
  )

  expect Plan.new(stack_of([lit, dim, lit]), [level, tilt, level], tiny) succeeds
  _ = Plan.new(stack_of([dim, lit, lit]), [level, tilt, level], tiny) catch refusal {
    expect refusal == problem
    return
  }

  panic("it wasn't refused")
}

test "a view's rotation is checked before the next view's tilt" {
  var tilts = unshifted([0.0, 120.0])
  tilts[0].rotation = -360.5
  expect Plan.new(stack_of([lit, lit]), tilts, tiny) fails :bad_rotation(0)
}

test "a rotation of up to a whole turn is accepted, and changes no verdict or weight" {
  (stack, tilts) = (stack_of([lit, dim, lit, lit]), unshifted([-9.0, -6.0, 0.0, 3.0]))
  rotation = each(-360.0, 85.0, 360.0)
  rotated = tilts.map(tilt => Tilt { ..tilt, rotation })
  expect Plan.new(stack, rotated, tiny).views() == Plan.new(stack, tilts, tiny).views()
}

test "a slab has to be whole slices inside the volume" {
  plan = Plan.new(lit, unshifted([0.0]), tiny)
  var counts = [u16(9); 12]
  expect plan.count_coverage(0, edit counts[..7]) fails :partial_slice
  expect plan.count_coverage(
    each(Int.min_value(), -1, 1, Int.max_value()),
    edit counts,
  ) fails :outside_volume
  expect plan.count_coverage(2, edit counts[..0]) succeeds
  expect counts == [9; 12]
}

expect describe(:bad_tilt(4)) == "the tilt of view 4 has to be from -90 to 90 degrees"
expect describe(:bad_rotation(1)) == "the rotation of view 1 has to be from -360 to 360 degrees"
expect describe(:half_dark(20)) == "view 20 is overexposed, or much of the series is dark"

test "a reconstruction that's refused leaves the slab alone" {
  plan = Plan.new(lit, unshifted([0.0]), tiny)
  var slab = [F32(9); 12]
  expect plan.reconstruct(lit[..3], 0, edit slab) fails :wrong_stack_size
  expect plan.reconstruct(stack_of([lit, lit]), 0, edit slab) fails :wrong_stack_size
  expect plan.reconstruct(lit, 0, edit slab[..7]) fails :partial_slice
  expect plan.reconstruct(lit, each(-1, 1), edit slab) fails :outside_volume
  expect slab == [9.0; 12]
}

test "a comparison that's refused leaves the fits alone" {
  stack = stack_of([lit, lit])
  plan = Plan.new(stack, unshifted([0.0, 3.0]), tiny)
  slab = [F32(0); 12]
  stale = Fit { product: 1.0, measured_squares: 2.0, predicted_squares: 3.0 }
  var fits = [stale; 4]
  expect plan.compare(lit, 0, slab, edit fits) fails :wrong_stack_size
  expect plan.compare(stack + stack, 0, slab, edit fits) fails :wrong_stack_size
  expect plan.compare(stack, 0, slab[..7], edit fits) fails :partial_slice
  expect plan.compare(stack, 1, slab, edit fits) fails :outside_volume
  expect plan.compare(stack, 0, slab[..6], edit fits) fails :wrong_fit_count
  expect plan.disagreement(fits[..3]) fails :wrong_fit_count
  expect fits == [stale; 4]
}

test "a view that's unpredicted or off the volume scores 25, unless no view has a prediction" {
  var tilts = unshifted([0.0, 3.0, 6.0])
  tilts[2].shift_x = 9.0
  plan = Plan.new(stack_of([lit, lit, lit]), tilts, tiny)
  nothing = comparison.no_fit
  (unpredicted, flat) =
    (Fit { ..nothing, measured_squares: 5.0 }, Fit { ..nothing, predicted_squares: 5.0 })
  expect plan.disagreement([unpredicted, flat, nothing]) == [25.0, 1.0, 25.0]
  expect plan.disagreement([unpredicted, nothing, nothing]) == [none, none, none]

  // A view that saw cells isn't blamed for having nothing to compare in these slices.
  expect plan.disagreement([nothing, flat, nothing]) == [none, 1.0, 25.0]
}

test "the median of an even number of spreads is the upper of the middle two" {
  (images, scores) = each(
    ([99, 101, 98, 102, 96, 104, 68, 132], [0.0, 0.0, 0.0, 2.0]),
    ([99, 101, 99, 101, 68, 132, 68, 132], [0.0, 0.0, 0.0, 0.0]),
  )

  settings = Settings { ..tiny, height: 1, thickness: 1 }
  plan = Plan.new(images.map(pixel => F32(pixel)), unshifted([0.0, 3.0, 6.0, 9.0]), settings)
  agreeing = Fit { product: 1.0, measured_squares: 1.0, predicted_squares: 1.0 }
  for view, score in plan.disagreement([agreeing; 4]) { expect score == scores[view] }
  expect plan.disagreement([]) == [none, none, none, none]
}
