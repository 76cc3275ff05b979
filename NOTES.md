# Notes

## Open questions
None.

## Rules that must always hold
1. However I cut the volume into slabs, I get exactly the values that I'd get all at once. This and
   the next two rules hold at any rotation and any size of volume.
2. A rejected view contributes nothing: if a series is accepted, so is that series without its
   rejected views, with exactly the same results. So its neighbors' weights are recalculated. Dark
   views may get a series refused, though (rule 7).
3. Each cell's coverage count is exactly the number of accepted views that saw it.
4. What's in the sample shows up in the right place and at the right strength, however uneven the
   tilts are.
5. One view with a large fault scores highest, wherever on its image the fault lies, within README.md's
   limits.
6. The library stays within my memory. A call that it refuses leaves my buffers as they were, and
   its own working memory doesn't grow with the slab.
7. I never get a volume from a series in which half or more of the lit views are dark beside the
   brightest. Excluded views aren't lit, so this goes by the views that are left.
8. How the camera was mounted doesn't matter. If I turn every image by a quarter turn, with rotations
   and shifts to match, I get the same counts and, to rounding, the same values and scores. Only cells
   that land on an image's very edge may differ. README.md gives the limit for scores.
9. An excluded view is never used, and the report says that I excluded it.
10. Nothing that the job prints ever lands in its stack, tilts, volume or coverage.

## Other rules
- The volume has its own width and height, where 0 means the images'. A cell is one pixel across, so
  they crop or extend the volume about its center. Slabs, counts and fits go by the volume's size.
- A cell that's (X, Y, Z) from the volume's center, in a view of tilt t and rotation r, lands
  u cos r - Y sin r + shift_x right of the image's center and u sin r + Y cos r + shift_y below it,
  where u = X cos t + Z sin t. So y runs along the tilt axis, and slabs are cut across that.
- Pixels are taken as they come, with no logarithm and no correction for dose, so what's dark in the
  images is dark in the volume.
- A view "saw" a cell if the cell's center lands on the stored image, which reaches half a pixel
  beyond the centers of its outer pixels. Otherwise the view adds nothing to that cell.
- Tilts are from -90 to 90 degrees, in any order, and rotations from -360 to 360. Each accepted view's
  tilt is checked, then its shifts, then its rotation. A rejected view's are ignored, even if they're
  NaN. Rotation changes no verdict or weight.
- Each size and shift is at most 1,048,576, so that positions fit in 64 bits. There are at most 65,535
  views, including rejected ones, so that counts fit in 16.
- Each size is at least 1, apart from the volume's two, and the dark fraction is from 0 to 1.
- Sines, cosines and shifts are rounded to 2^-32. The values and the counts use the same rounded
  positions. An image includes its left and top edges, and not its right and bottom ones.
- A caller may exclude any number of views. An excluded view is rejected with the verdict `excluded`,
  whatever its pixels hold, and isn't lit. It still has its image, its tilt and its number.
- Any other view is corrupt if it holds NaN or a pixel beyond 1e20 either way, and otherwise blank if it's
  one flat value. The rest are lit, and a lit view's brightness is the mean size of its pixels. It's dark
  if that's under the caller's dark fraction of the second brightest lit view's. Corrupt, blank and dark
  views are rejected, and a series with no lit view is refused.
- Darkness goes by the views that aren't excluded, even if that gets a series refused or a black view
  accepted.
- Rule 7 counts the lit views that are under the dark fraction of the brightest's brightness, with
  that product rounded to a double. A view exactly at that level isn't under it.
- The refusal of a half dark series comes after the checks of sizes and settings, and before those of
  tilts, shifts and rotations.
- 0 means black. So if black is -32,768, a noisy black view is kept, and scores about 1. A view that's
  only partly black is left to its score.
- A view weighs half the gap to each accepted neighbor, and views at one tilt share that. The first
  and last reach as far outward as inward, up to a half turn in all. A lone tilt weighs 180 degrees.
  So an end tilt that's nearly repeated, as -60 is by -59.99, weighs almost nothing.
- **Where a line is sampled.** Each slice lands on a line across the tilt axis, which the code calls its
  track. Its samples are a pixel apart, and each is a straight blend of the four nearest pixels. One is
  at the line's nearest point to the image's center if the side of the image that the line runs more
  nearly along has an odd number of pixels, and otherwise two straddle that point. So at a multiple of
  90 degrees they're in step with the pixels. At exactly 45 or -135 that side is the height, and at
  -45 or 135 it's the width. A cell gets a straight blend of the two sharpened samples around it.
- Very thin or small volumes, and strips, may take over twice as long when rotated. That's a limit, with
  figures in README.md: sampling lines more coarsely would blur every rotated volume.
- The filter is Shepp-Logan's. It runs over all of a line that's on the image, however narrow the
  volume is, and the line is taken to keep the values that it has at the image's edges. So an even
  background comes out as 0.
- A cell that some views missed isn't scaled up to make up for them. One that none saw is 0.
- A view is compared with what the other views predict, in bins of 4 pixels, on the slices that it
  saw. Each pixel counts by the length of its ray's path through the volume, and three rows are
  blended so that a view's noise counts the same at any shift. A rotated view is compared along its
  lines, at the samples that are on the image, and a steep line blends three columns instead. The
  library only scores a view, and never rejects it for disagreeing.
- A score is 1 minus a correlation, plus a penalty for being too strong. A view's strength is its
  contrast over its prediction's. It may be 2, or twice the series' median if that's more, and each
  doubling past that adds 1, up to 24. The same goes for its spread, which is the standard deviation of
  its whole image, whichever slices are scored. That may be twice the accepted views' median. A view gets
  the greater of the two penalties. A faint view gets none, since steep views of a thick sample are
  faint too.
- If a view's contrast is over 65,536 times its prediction's, it has no prediction, and if its prediction's
  is over 65,536 times its own, it's flat. A flat view that has a prediction scores 1, plus any penalty
  for its spread.
- A view that has contrast but no prediction scores 25. So does an accepted view that saw no cell of the
  whole volume, whichever slices are scored, and it keeps its verdict and weight. Any other view with
  neither contrast nor a prediction has no score. If no view has a prediction, none has a score.
- The job's megabytes cover its buffers and the library's calls, but not the plan or the mapped stack.
- The job takes each view's tilt, shifts and any rotation from one line, and skips blank lines. If the
  first has three numbers, or four, so must the rest, and the first line that doesn't is named. That
  goes for an excluded view's line too, though its numbers may be `nan`.
- After its eight arguments, the job takes `--volume WIDTH HEIGHT`, `--dark-fraction F` and
  `--exclude LIST`, each at most once, in any order. A bad option exits 1, and leaves the outputs alone.
- LIST has view numbers, or ranges that include both ends, with commas between. Numbers are decimal
  digits alone, in any order, and may repeat. Anything else is a bad option, as is a backward range or
  a number past the last view.
- The job replaces its outputs only once both are open, and neither is another of its four files. If
  it stops after that, they're left incomplete, so go by its exit code.
- The job exits 1 before it opens anything if standard output or standard error is one of its four
  files, even a pipe, but not a character device such as /dev/null. It says why, unless standard error is
  one of them. If it has too few arguments, each counts as one of its files.
- With standard error closed, the job runs as usual. With standard output closed, it writes the volume
  and the coverage, and exits 1, since the report is lost.
