// What the proofs in rules.stet need.

part of tomo

// Cell i of a slab is at the same place as the matching cell of the whole volume.
proof fn same_cell(shape: Shape, first: Size, i: Int) {
  require 0 <= i

  spec in_whole = first * shape.slice_size() + i

  claim shape.x_of(in_whole) == shape.x_of(i) and shape.z_of(in_whole) == shape.z_of(i)
  claim shape.slice_of(in_whole) == first + shape.slice_of(i)

  prove in_whole / shape.width == first * shape.thickness + i / shape.width
}

// Returns a stack of just these images.
fn some_images(stack: [F32], size: Size, kept: [Size]) -> List<F32> {
  claim result.size == kept.size * size
  claim every i, image in kept {
    identical(image_at(result, size, i), image_at(stack, size, image))
  }

  var images = List<F32>()
  for image in kept { images.extend(stack.chunk(image, size)) }

  images
}

// Leaving out the rejected views leaves fewer to outshine the others, and fewer that are dim.
proof fn kept_views_are_accepted(
  stack: [F32],
  tilts: [Tilt],
  kept_stack: [F32],
  kept_tilts: [Tilt],
  kept: [Size],
  settings: Settings,
) {
  spec views = tilts.size
  spec size = settings.width * settings.height

  require size > 0, stack.size == views * size, kept_stack.size == kept.size * size
  require kept
    == range_list(0, views).filter(i => verdict_at(stack, tilts, settings, i) == :accepted)
  require kept_tilts.size == kept.size, every tilt in kept_tilts { not tilt.is_excluded }
  require every i, image in kept {
    identical(image_at(kept_stack, size, i), image_at(stack, size, image))
  }

  claim every i in 0..kept.size { verdict_at(kept_stack, kept_tilts, settings, i) == :accepted }
  claim if is_half_dark(judged_images(kept_stack, kept_tilts, settings), settings.dark_fraction) {
    is_half_dark(judged_images(stack, tilts, settings), settings.dark_fraction)
  }

  (images, kept_images) =
    (judged_images(stack, tilts, settings), judged_images(kept_stack, kept_tilts, settings))
  prove every i in kept { 0 <= i < views and not tilts[i].is_excluded }
  prove identical(kept_images, kept.map(i => images[i]))
  prove every n in 0..=views {
    identical(
      range_list(0, n)
        .filter(i => verdict_at(stack, tilts, settings, i) == :accepted)
        .map(i => images[i]),
      images[..n].filter(image => verdict_of(image, images, settings.dark_fraction) == :accepted),
    )
  }

  prove identical(
    kept_images,
    images.filter(image => verdict_of(image, images, settings.dark_fraction) == :accepted),
  )
  screening.accepted_images_stay_so(images, settings.dark_fraction)
  screening.accepted_images_are_no_darker(images, settings.dark_fraction)
  prove every i in 0..kept.size {
    verdict_of(kept_images[i], kept_images, settings.dark_fraction) == :accepted
  }
}

// Two plans with the same views give the same values and counts, wherever their images are stored.
fn same_results(plan: Plan, stack: [F32], other: Plan, other_stack: [F32]) -> ProofOnly<Bool>
    fails Problem {
  proved require plan.matches_stack(stack), other.matches_stack(other_stack)
  proved require plan.shape == other.shape, identical(plan.ramp, other.ramp)
  proved require are_same_views(plan.shape, stack, plan.accepted, other_stack, other.accepted)
  claim succeeds and result

  cells = plan.shape.height * plan.shape.slice_size()
  var volume = List<F32>.filled(cells, 0.0), other_volume = List<F32>.filled(cells, 0.0)
  plan.reconstruct(stack, 0, edit volume)
  other.reconstruct(other_stack, 0, edit other_volume)
  prove every i in 0..cells {
    identical(plan.value_at(stack, 0, i), other.value_at(other_stack, 0, i))
  } by {
    if Coordinate.of(plan.shape.slice_of(i)) is some(y) {
      same_density(
        plan.shape,
        plan.ramp,
        stack,
        plan.accepted,
        other_stack,
        other.accepted,
        plan.shape.x_of(i),
        y,
        plan.shape.z_of(i),
      )
    }
  }

  var counts = List<u16>.filled(cells, 0), other_counts = List<u16>.filled(cells, 0)
  plan.count_coverage(0, edit counts)
  other.count_coverage(0, edit other_counts)
  proof_only(identical(volume, other_volume) and counts == other_counts)
}
