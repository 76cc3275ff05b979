# Notes

## Open questions
SPEC.md is a short brief. These are the choices that the owner should confirm.
- **What counts as blacked out?** We reject a view whose brightness (the mean size of its pixels) is
  under a fraction, chosen by the caller, of the second brightest view's. So 0 has to mean black. We
  also reject a view that is one flat value, and one that holds NaN or other garbage.
- **Which way is a slab cut?** We cut across the tilt axis, which has to run down the images. An
  in-plane rotation isn't among the "known shifts", so the caller has to undo it first.
- **When did a view "see" a cell?** When the cell's center lands on the image, which reaches half a
  pixel beyond the centers of its outer pixels.
- **Are pixels densities?** We take them as they come, with no logarithm and no correction for dose,
  so what's dark in the images is dark in the volume.

## Rules that must always hold
1. However I cut the volume into slabs, I get exactly the values that I'd get all at once.
2. A rejected view contributes nothing: I get what I would if it had never been taken, so its
   neighbors' weights are recalculated.
3. Each cell's coverage count is exactly the number of accepted views that saw it.
4. What's in the sample shows up in the right place and at the right strength, however uneven the
   tilts are.
5. A view that doesn't fit the others stands out in the comparison.
6. The library stays within my memory. A call that it refuses leaves my buffers as they were, and
   its own working memory doesn't grow with the slab.
