// The brief's rules that compare two runs of the library. Nothing calls these: they're here to be
// proved.

part of tomo

// A slab of any slices is accepted, and gets exactly the values that the whole volume has there,
// whatever the two buffers held before.
pub fn slab_matches_whole(
  plan: Plan,
  stack: [F32],
  first: Size,
  slices: Size,
  edit slab: [F32],
  edit whole: [F32],
) -> ProofOnly<Bool> fails Problem {
  require plan.matches_stack(stack), first + slices <= plan.shape.height
  require slab.size == slices * plan.shape.slice_size()
  require whole.size == plan.shape.height * plan.shape.slice_size()
  claim succeeds and result

  plan.reconstruct(stack, first, edit slab)
  plan.reconstruct(stack, 0, edit whole)

  spec start = first * plan.shape.slice_size()
  prove every i in 0..slab.size {
    identical(plan.value_at(stack, first, i), plan.value_at(stack, 0, start + i))
  } by {
    same_cell(plan.shape, first, i)
  }

  proof_only(identical(slab, whole[start..start + slab.size]))
}

proof fn same_cell(shape: Shape, first: Size, i: Int) {
  require 0 <= i

  spec in_whole = first * shape.slice_size() + i

  claim shape.x_of(in_whole) == shape.x_of(i) and shape.z_of(in_whole) == shape.z_of(i)
  claim shape.slice_of(in_whole) == first + shape.slice_of(i)

  prove in_whole / shape.width == first * shape.thickness + i / shape.width
}

// If a series is accepted, then so is what's left without its rejected views. None of those is
// rejected, and they get the same weights and give exactly the same values and counts.
pub fn rejected_views_contribute_nothing(
  stack: [F32],
  tilts: [Tilt],
  settings: Settings,
) -> ProofOnly<Bool> fails Problem {
  claim if is_usable(stack, tilts, settings) { succeeds and result }

  plan = Plan.new(stack, tilts, settings)
  kept = plan.accepted.map(view => view.image)
  size = plan.shape.image_size()
  kept_stack = some_images(stack, size, kept)
  kept_tilts = kept.map(i => tilts[i])
  prove kept == range_list(0, tilts.size).filter(i => verdict_at(stack, settings, i) == :accepted)
  proof kept_views_are_accepted(stack, kept_stack, kept, settings, tilts.size)
  prove kept.size > 0
  prove verdict_at(kept_stack, settings, 0) == :accepted
  prove is_usable(kept_stack, kept_tilts, settings)
  other = Plan.new(kept_stack, kept_tilts, settings)
  prove other.accepted.map(view => view.image) == range_list(0, kept.size)
  prove other.accepted.size == kept.size
  prove every i, view in other.accepted { view.image == i }
  prove identical(angles_of(other.accepted, kept_tilts), angles_of(plan.accepted, tilts))
  prove every i, view in other.accepted { view.placement == plan.accepted[i].placement }
  prove every i, view in other.accepted { identical(view.weight, plan.accepted[i].weight) }
  same_results(plan, stack, other, kept_stack)
}

// Returns a stack of just these images.
fn some_images(stack: [F32], size: Size, kept: [Size]) -> List<F32> {
  claim result.size == kept.size * size
  claim every i, image in kept {
    identical(image_at(result, size, i), image_at(stack, size, image))
  }

  var images = List<F32>()
  for image in kept { images.extend(stack.chunk(image, size)) }

  images
}

// Leaving views out can only leave fewer to outshine the others.
proof fn kept_views_are_accepted(
  stack: [F32],
  kept_stack: [F32],
  kept: [Size],
  settings: Settings,
  views: Int,
) {
  spec size = settings.width * settings.height

  require size > 0, stack.size == views * size, kept_stack.size == kept.size * size
  require kept == range_list(0, views).filter(i => verdict_at(stack, settings, i) == :accepted)
  require every i, image in kept {
    identical(image_at(kept_stack, size, i), image_at(stack, size, image))
  }

  claim every i in 0..kept.size { verdict_at(kept_stack, settings, i) == :accepted }

  (images, kept_images) = (images_in(stack, size), images_in(kept_stack, size))
  prove identical(images, range_list(0, views).map(i => image_at(stack, size, i)))
  prove identical(kept_images, kept.map(i => image_at(stack, size, i)))
  prove every n in 0..=views {
    identical(
      range_list(0, n)
        .filter(i => verdict_at(stack, settings, i) == :accepted)
        .map(i => image_at(stack, size, i)),
      images[..n].filter(image => verdict_of(image, images, settings.dark_fraction) == :accepted),
    )
  }

  prove identical(
    kept_images,
    images.filter(image => verdict_of(image, images, settings.dark_fraction) == :accepted),
  )
  screening.accepted_images_stay_so(images, settings.dark_fraction)
  prove every i in 0..kept.size {
    verdict_of(kept_images[i], kept_images, settings.dark_fraction) == :accepted
  }
}

fn same_results(plan: Plan, stack: [F32], other: Plan, other_stack: [F32]) -> ProofOnly<Bool>
    fails Problem {
  proved require plan.matches_stack(stack), other.matches_stack(other_stack)
  proved require plan.shape == other.shape, identical(plan.ramp, other.ramp)
  proved require are_same_views(plan.shape, stack, plan.accepted, other_stack, other.accepted)
  claim succeeds and result

  cells = plan.shape.height * plan.shape.slice_size()
  var volume = List<F32>.filled(cells, 0.0), other_volume = List<F32>.filled(cells, 0.0)
  plan.reconstruct(stack, 0, edit volume)
  other.reconstruct(other_stack, 0, edit other_volume)
  prove every i in 0..cells {
    identical(plan.value_at(stack, 0, i), other.value_at(other_stack, 0, i))
  } by {
    if Coordinate.of(plan.shape.slice_of(i)) is some(y) {
      same_density(
        plan.shape,
        plan.ramp,
        stack,
        plan.accepted,
        other_stack,
        other.accepted,
        plan.shape.x_of(i),
        y,
        plan.shape.z_of(i),
      )
    }
  }

  var counts = List<u16>.filled(cells, 0), other_counts = List<u16>.filled(cells, 0)
  plan.count_coverage(0, edit counts)
  other.count_coverage(0, edit other_counts)
  proof_only(identical(volume, other_volume) and counts == other_counts)
}
