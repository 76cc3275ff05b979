# Notes

## Open questions
SPEC.md is a short brief. These are the choices that the owner should confirm.
- **How small a fault has to stand out?** Rule 5 holds only for large ones. On a noisy series, a view
  that's 6 pixels off can score below a sound one (README.md has the figures). Finding it would take
  another score, such as how much better the view fits when it's moved.
- **What counts as blacked out?** We reject a view whose brightness (the mean size of its pixels) is
  under a fraction, chosen by the caller, of the second brightest view's. So 0 has to mean black. We
  also reject a view that is one flat value, and one that holds NaN or other garbage.
- **Which way is a slab cut?** We cut across the tilt axis, which has to run down the images. An
  in-plane rotation isn't among the "known shifts", so the caller has to undo it first.
- **When did a view "see" a cell?** When the cell's center lands on the image, which reaches half a
  pixel beyond the centers of its outer pixels.
- **Are pixels densities?** We take them as they come, with no logarithm and no correction for dose,
  so what's dark in the images is dark in the volume.

## Rules that must always hold
1. However I cut the volume into slabs, I get exactly the values that I'd get all at once.
2. A rejected view contributes nothing: I get what I would if it had never been taken, so its
   neighbors' weights are recalculated.
3. Each cell's coverage count is exactly the number of accepted views that saw it.
4. What's in the sample shows up in the right place and at the right strength, however uneven the
   tilts are.
5. A view that doesn't fit the others stands out in the comparison. (Small faults don't today: see
   the first open question.)
6. The library stays within my memory. A call that it refuses leaves my buffers as they were, and
   its own working memory doesn't grow with the slab.

## Other rules
- The volume is as wide and as high as the images, and turns about its center.
- Tilts are from -90 to 90 degrees, in any order. A rejected view's tilt and shifts are ignored, even
  if they're NaN.
- Each size and shift is at most 1,048,576, so that positions fit in 64 bits. There are at most 65,535
  views, including rejected ones, so that counts fit in 16.
- Each size is at least 1, and the dark fraction is from 0 to 1.
- Sines, cosines and shifts are rounded to 2^-32. The values and the counts use the same rounded
  positions. An image includes its left and top edges, and not its right and bottom ones.
- A pixel beyond 1e20 either way counts as garbage. A series with no usable view is refused.
- One overexposed view gets no others rejected, but two can make the rest count as dark. The second
  brightest view is never dark, so a series with just one bright view keeps its dark ones.
- A view weighs half the gap to each accepted neighbor, and views at one tilt share that. The first
  and last reach as far outward as inward, up to a half turn in all. A lone tilt weighs 180 degrees.
- The filter is Shepp-Logan's, and a row is taken to keep its end values. So an even background comes
  out as 0.
- A cell that some views missed isn't scaled up to make up for them. One that none saw is 0.
- A view is compared with what the other views predict, in bins of 4 pixels, on the slices that it
  saw. Each pixel counts by the length of its ray's path through the volume, and three rows are
  blended so that a view's noise counts the same at any shift. The library only scores a view, and
  never rejects it for disagreeing.
- A score is 1 minus a correlation, plus a penalty for being too strong. A view's strength is its
  contrast over its prediction's. It may be 2, or twice the series' median if that's more, and each
  doubling past that adds 1, up to 24. A view that has contrast but no prediction scores 25, unless
  no view has a prediction.
- The job takes each view's tilt and shifts from one line, and skips blank lines.
- The job replaces its outputs only once both are open, and neither is another of its four files. If
  it stops after that, they're left incomplete, so go by its exit code.
