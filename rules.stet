// The brief's rules that compare two runs of the library. Nothing calls these: they're here to be
// proved.

part of tomo

// A slab of any slices is accepted, and gets exactly the values that the whole volume has there,
// whatever the two buffers held before.
pub fn slab_matches_whole(
  plan: Plan,
  stack: [F32],
  first: Size,
  slices: Size,
  edit slab: [F32],
  edit whole: [F32],
) -> ProofOnly<Bool> fails Problem {
  require plan.matches_stack(stack), first + slices <= plan.shape.height
  require slab.size == slices * plan.shape.slice_size()
  require whole.size == plan.shape.height * plan.shape.slice_size()
  claim succeeds and result

  plan.reconstruct(stack, first, edit slab)
  plan.reconstruct(stack, 0, edit whole)

  spec start = first * plan.shape.slice_size()
  prove every i in 0..slab.size {
    identical(plan.value_at(stack, first, i), plan.value_at(stack, 0, start + i))
  } by {
    same_cell(plan.shape, first, i)
  }

  proof_only(identical(slab, whole[start..start + slab.size]))
}

proof fn same_cell(shape: Shape, first: Size, i: Int) {
  require 0 <= i

  spec in_whole = first * shape.slice_size() + i

  claim shape.x_of(in_whole) == shape.x_of(i) and shape.z_of(in_whole) == shape.z_of(i)
  claim shape.slice_of(in_whole) == first + shape.slice_of(i)

  prove in_whole / shape.width == first * shape.thickness + i / shape.width
}
