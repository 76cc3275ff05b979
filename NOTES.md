# Notes

## Rules that must always hold
1. However I cut the volume into slabs, I get exactly the values that I'd get all at once. This and
   the next two rules hold at any rotation and any size of volume.
2. A rejected view contributes nothing: if a series is accepted, so is that series without its
   rejected views, with exactly the same results. So its neighbors' weights are recalculated. A view
   that I exclude is rejected whatever it holds, is never used, and is reported as excluded.
3. Each cell's coverage count is exactly the number of accepted views that saw it.
4. What's in the sample shows up in the right place and at the right strength, however uneven the
   tilts are.
5. One view with a large fault scores highest, wherever on its image the fault lies, within README.md's
   limits.
6. The library stays within my memory. A call that it refuses leaves my buffers as they were, and
   its own working memory doesn't grow with the slab.
7. I never get a volume from a series in which half or more of the lit views are dark beside the
   brightest. So a dark view, though it's rejected, may get its series refused.
8. How the camera was mounted doesn't matter. If I turn every image by a quarter turn, with rotations
   and shifts to match, I get the same counts and, to rounding, the same values and scores. Only cells
   that land on an image's very edge may differ. README.md gives the limit for scores.
9. Nothing that the job prints ever lands in its stack, tilts, volume or coverage.

## Other rules
These are the ones that neither SPEC.md nor README.md gives. README.md says what a lit view, a slice, a
track and a spread are.

### Planning
- **Pixels** are taken as they come, with no logarithm and no correction for dose, so what's dark in the
  images is dark in the volume. 0 means black. So if black is -32,768, a noisy black view is kept, and
  scores about 1. A view that's only partly black is left to its score.
- **Verdicts.** A view that isn't excluded is corrupt if it holds NaN or a pixel beyond 1e20 either way,
  and otherwise blank if it's one flat value. A series with no lit view is refused.
- **Darkness.** A lit view's brightness is the mean size of its pixels. It's dark if that's under the dark
  fraction of the second brightest lit view's, whereas rule 7 goes by the brightest. Each product is
  rounded to a double, and a view that's exactly at that level isn't under it.
- **The order of refusals.** Sizes and settings are checked first, and then whether the series is half
  dark. Then each accepted view's tilt is checked, then its shifts, then its rotation. A rejected view's
  are ignored, even if they're NaN.
- **Weights.** A view weighs half the gap to each accepted neighbor, and views at one tilt share that. The
  first and last reach as far outward as inward, up to a half turn in all. A lone tilt weighs 180 degrees.
  So an end tilt that's nearly repeated, as -60 is by -59.99, weighs almost nothing.

### Reconstructing
- **Seeing a cell.** A view saw a cell if the cell's center lands on the stored image, which reaches half
  a pixel beyond the centers of its outer pixels. That includes its left and top edges, and not its right
  and bottom ones. Otherwise the view adds nothing to that cell, which isn't scaled up to make up for it.
  Sines, cosines and shifts are rounded to 2^-32, and the values and the counts use the same positions.
- **Sampling.** A track's samples are a pixel apart, and each is a straight blend of the four nearest
  pixels. One is at the track's nearest point to the image's center if the side of the image that the
  track runs more nearly along has an odd number of pixels, and otherwise two straddle that point. So at
  a multiple of 90 degrees they're in step with the pixels. At exactly 45 or -135 that side is the height,
  and at -45 or 135 it's the width. A cell gets a straight blend of the two sharpened samples around it.
- **The filter** is Shepp-Logan's. It runs over all of a track that's on the image, however narrow the
  volume is, and the track is taken to keep the values that it has at the image's edges. So an even
  background comes out as 0.

### Scoring
- **Comparing.** A view is compared with what the other views predict, in bins of 4 pixels, on the slices
  that it saw. Each pixel counts by the length of its ray's path through the volume, and three rows are
  blended so that a view's noise counts the same at any shift. A rotated view is compared along its
  tracks, at the samples that are on the image, and a steep track blends three columns instead. The
  library only scores a view, and never rejects it for disagreeing.
- **A score** is 1 minus a correlation, plus a penalty for being too strong. A view's strength is its
  contrast over its prediction's. It may be 2, or twice the series' median if that's more, and each
  doubling past that adds 1, up to 24. The same goes for its spread, whichever slices are scored, which
  may be twice the accepted views' median. The median of an even number is the upper of the middle two.
  A view gets the greater of the two penalties. A faint view gets none, since steep views of a thick
  sample are faint too.
- **Without a correlation.** A flat view that has a prediction scores 1, plus any penalty for its spread.
  A view that has contrast but no prediction scores 25. Whether an accepted view saw no cell, and so
  scores 25 too, goes by the whole volume, whichever slices are scored. Any other view with neither
  contrast nor a prediction has no score.

### The job
- **A list to exclude** has numbers in decimal digits alone, in any order, and they may repeat. Anything
  else is a bad option, as is a backward range or a number past the last view.
- **Outputs** are replaced only once both are open, and neither is another of the job's four files. If it
  stops after that, they're left incomplete, so go by its exit code.
- **Streams.** If standard output or standard error is one of the four files, even a pipe, but not a
  character device such as /dev/null, the job exits 1 before it opens anything. It says why, unless
  standard error is one of them. If it has too few arguments, each counts as one of its files. With
  standard error closed, it runs as usual. With standard output closed, it writes the volume and the
  coverage, and exits 1, since the report is lost.
