// The brief's rules that compare two runs of the library. Nothing calls these: they're here to be
// proved. Their lemmas and helpers are in proofs/lemmas.stet.

part of tomo

// A slab of any slices is accepted, and gets exactly the values that the whole volume has there,
// whatever the two buffers held before.
pub fn slab_matches_whole(
  plan: Plan,
  stack: [F32],
  first: Size,
  slices: Size,
  edit slab: [F32],
  edit whole: [F32],
) -> ProofOnly<Bool> fails Problem {
  require plan.matches_stack(stack), first + slices <= plan.shape.height
  require slab.size == slices * plan.shape.slice_size()
  require whole.size == plan.shape.height * plan.shape.slice_size()
  claim succeeds and result

  plan.reconstruct(stack, first, edit slab)
  plan.reconstruct(stack, 0, edit whole)

  spec start = first * plan.shape.slice_size()
  prove every i in 0..slab.size {
    identical(plan.value_at(stack, first, i), plan.value_at(stack, 0, start + i))
  } by {
    same_cell(plan.shape, first, i)
  }

  proof_only(identical(slab, whole[start..start + slab.size]))
}

// The values and the counts agree on what was seen: nothing beyond an image's edge reaches a cell.
pub fn unseen_cells_are_zero(
  plan: Plan,
  stack: [F32],
  edit volume: [F32],
  edit counts: [u16],
) -> ProofOnly<Bool> fails Problem {
  require plan.matches_stack(stack), counts.size == volume.size
  require volume.size == plan.shape.height * plan.shape.slice_size()
  claim succeeds and result

  plan.reconstruct(stack, 0, edit volume)
  plan.count_coverage(0, edit counts)
  prove every i in 0..counts.size {
    counts[i] > 0 or identical(plan.value_at(stack, 0, i), 0.0)
  } by {
    if counts[i] == 0 and Coordinate.of(plan.shape.slice_of(i)) is some(y) {
      (x, z) = (plan.shape.x_of(i), plan.shape.z_of(i))
      back_projection.unseen_density(stack, plan.shape, plan.accepted, plan.ramp, x, y, z)
    }
  }

  proof_only(every i in 0..counts.size { counts[i] > 0 or identical(volume[i], 0.0) })
}

// If a series is accepted, then so is what's left without its rejected views. None of those is
// rejected, and they get the same weights and give exactly the same values and counts.
pub fn rejected_views_contribute_nothing(
  stack: [F32],
  tilts: [Tilt],
  settings: Settings,
) -> ProofOnly<Bool> fails Problem {
  claim if is_usable(stack, tilts, settings) { succeeds and result }

  plan = Plan.new(stack, tilts, settings)
  kept = plan.accepted.map(view => view.image)
  size = plan.shape.image_size()
  kept_stack = some_images(stack, size, kept)
  kept_tilts = kept.map(i => tilts[i])
  prove kept
    == range_list(0, tilts.size).filter(i => verdict_at(stack, tilts, settings, i) == :accepted)
  proof kept_views_are_accepted(stack, tilts, kept_stack, kept_tilts, kept, settings)
  prove kept.size > 0
  prove verdict_at(kept_stack, kept_tilts, settings, 0) == :accepted
  prove is_usable(kept_stack, kept_tilts, settings)
  other = Plan.new(kept_stack, kept_tilts, settings)
  prove other.reports.size == kept.size
  prove every report in other.reports { report.verdict == :accepted }
  prove other.accepted.map(view => view.image) == range_list(0, kept.size)
  prove other.accepted.size == kept.size
  prove every i, view in other.accepted { view.image == i }
  prove identical(angles_of(other.accepted, kept_tilts), angles_of(plan.accepted, tilts))
  prove every i, view in other.accepted { view.placement == plan.accepted[i].placement }
  prove every i, view in other.accepted { identical(view.weight, plan.accepted[i].weight) }
  prove longest_row(other.accepted) == longest_row(plan.accepted)
  same_results(plan, stack, other, kept_stack)
}

// If a series is accepted, then so is one with any other pixels and numbers in its excluded views,
// and it gets exactly the same verdicts, weights, values and counts.
pub fn excluded_views_are_never_used(
  stack: [F32],
  tilts: [Tilt],
  other_stack: [F32],
  other_tilts: [Tilt],
  settings: Settings,
) -> ProofOnly<Bool> fails Problem {
  spec size = settings.width * settings.height

  require other_stack.size == stack.size, other_tilts.size == tilts.size
  proved require every i, tilt in tilts {
    if tilt.is_excluded {
      other_tilts[i].is_excluded
    } else {
      identical(other_tilts[i], tilt)
        and identical(image_at(other_stack, size, i), image_at(stack, size, i))
    }
  }

  claim if is_usable(stack, tilts, settings) { succeeds and result }

  plan = Plan.new(stack, tilts, settings)
  prove identical(
    judged_images(other_stack, other_tilts, settings),
    judged_images(stack, tilts, settings),
  )
  prove every i in 0..tilts.size {
    verdict_at(other_stack, other_tilts, settings, i) == verdict_at(stack, tilts, settings, i)
  }

  prove is_usable(other_stack, other_tilts, settings)
  other = Plan.new(other_stack, other_tilts, settings)
  prove every i, report in other.reports { report.verdict == plan.reports[i].verdict }
  prove every n in 0..=tilts.size {
    range_list(0, n).filter(i => other.reports[i].verdict == :accepted)
      == range_list(0, n).filter(i => plan.reports[i].verdict == :accepted)
  }

  prove other.accepted.map(view => view.image) == plan.accepted.map(view => view.image)
  prove other.accepted.size == plan.accepted.size
  prove every i, view in other.accepted { view.image == plan.accepted[i].image }
  prove identical(angles_of(other.accepted, other_tilts), angles_of(plan.accepted, tilts))
  prove every i, view in other.accepted { view.placement == plan.accepted[i].placement }
  prove every i, view in other.accepted { identical(view.weight, plan.accepted[i].weight) }
  prove identical(other.accepted, plan.accepted)
  prove every i in plan.accepted.map(view => view.image) {
    other.reports[i].weight == plan.reports[i].weight
  }

  prove every i, report in plan.reports {
    report.verdict != :accepted or plan.accepted.map(view => view.image).has(i)
  }

  prove every i, report in other.reports { report.weight == plan.reports[i].weight }
  are_same = same_results(plan, stack, other, other_stack)
  proof_only(other.reports == plan.reports and are_same)
}
