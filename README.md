# tomo

An electron microscope can see inside a frozen sample by photographing it at many tilts. This library
for C turns such a series of views into a three-dimensional volume, by weighted back-projection.

It rejects views that are blacked out, weights the rest by their spacing, sharpens them and smears them
back through the volume. It works on one slab of the volume at a time, in your buffer, so the volume
needn't fit in memory. It also counts the views that saw each cell, and projects the volume forward to
show which views disagree with the others. The tilts may be uneven, and the images may be just as the
camera stored them, with the tilt axis at any angle.

## Run the batch job
The library comes with a batch job, hosts/c/reconstruct.c. From this folder, these commands build it,
make up a series of 41 views, and reconstruct a volume of 256 by 128 by 80 cells in 8 MB of buffers.
```sh
stet release tomo.stet --lib c -o out
cc -O2 -Iout hosts/c/reconstruct.c out/libtomo.a -pthread -o out/reconstruct
cc -O2 hosts/c/make_sample.c -lm -o out/make_sample
out/make_sample out/stack.raw out/tilts.txt
out/reconstruct out/stack.raw out/tilts.txt 256 128 80 8 out/volume.raw out/coverage.raw
```
The job prints a report with a line for each view. Here are five of its 41 lines.
```text
view    tilt  verdict   weight  disagreement
   8   -36.6  accepted    4.80  0.046
   9   -33.4  dark        0.00
  10   -29.7  accepted    4.97  0.046
  27    21.1  accepted    2.63  0.080
  28    23.4  accepted    3.09  0.443
```
Views are numbered from 0. A view is either accepted, or rejected as dark, blank, corrupt or excluded.
Its weight is the number of degrees that it stands for. Its disagreement is a score, which is 0 if it
agrees with the other views, about 1 if it's unrelated to them, and more if it swamps them. Here view 9
was blacked out, so its neighbors weigh more, and view 28 stands out because it was given a wrong shift.

### The arguments
```text
reconstruct STACK TILTS WIDTH HEIGHT THICKNESS MEGABYTES VOLUME COVERAGE [OPTIONS]
```
| Argument | What it is |
|-|-|
| `STACK` | The file of images to read, as raw 32-bit floats in the order `[view][y][x]` |
| `TILTS` | The text file that says how each image was taken |
| `WIDTH`, `HEIGHT` | The size of each image, in pixels |
| `THICKNESS` | The depth of the volume, in cells, each of which is one pixel across |
| `MEGABYTES` | The memory for the job's buffers and the library's calls, not counting the plan or the mapped stack |
| `VOLUME` | The file to write the volume to, as raw 32-bit floats in the order `[y][z][x]` |
| `COVERAGE` | The file to write how many accepted views saw each cell, as raw 16-bit counts in that order |

The options come last, in any order, and each may be given once.

| Option | What it does |
|-|-|
| `--volume WIDTH HEIGHT` | Crops or extends the volume about its center. The default, 0, means the images' own size |
| `--dark-fraction F` | Says how dim a view may be beside the brightest ones, from 0 to 1. The default is 0.1 |
| `--exclude LIST` | Leaves out the views in a list such as `0-2,28,40` |

If the job refuses its input or an option, it says why, exits 1 and leaves earlier outputs alone. It
also refuses to run if its standard output or standard error is one of its four files, and then there
may be no message.

### The tilts file
The file has one line for each image, in the stack's order, and blank lines are skipped. A line has three
numbers, with spaces or tabs between them. They are the tilt in degrees, and then `shift_x` and `shift_y`,
which are how many pixels right of and below its proper place the sample appears.
```text
-30.5 1 0
0 0 1
45 -0.75 0
```
The tilts may be in any order. A line may have a fourth number, the view's rotation in degrees, but then
every line has to. The job names the first line that's malformed or unlike the first.

### Leave out a bad view
Name the view, and run the job again.
```sh
out/reconstruct out/stack.raw out/tilts.txt 256 128 80 8 out/volume.raw out/coverage.raw --exclude 28
```
View 28's neighbors take over its weight, and now every score is under 0.1. Here are four of the 41 lines.
```text
view    tilt  verdict   weight  disagreement
   9   -33.4  dark        0.00
  27    21.1  accepted    4.55  0.050
  28    23.4  excluded    0.00
  29    27.3  accepted    4.94  0.056
```
A list has view numbers, or ranges that include both ends, with commas between and no spaces. An excluded
view keeps its number, and still needs its image and a well-formed line of tilts, but what they hold is
ignored, even if it's `nan`. You may exclude any number of views, as one sound view is enough for a
volume. You needn't list views that are rejected anyway, but see "Dark and overexposed views" below.

### Use a tilt axis that's rotated
If the tilt axis doesn't run straight down the images, give each line of tilts its rotation, as in
`23.4343 8.1592 -0.3868 85.4000`. Here the same sample is taken with the camera turned by about 85
degrees, so its images are 128 wide and 256 high.
```sh
out/make_sample out/stack.raw out/tilts.txt --rotated
out/reconstruct out/stack.raw out/tilts.txt 128 256 80 8 out/volume.raw out/coverage.raw --volume 256 128
```
These are the same five of the 41 lines as in the first example.
```text
view    tilt  verdict   weight  disagreement
   8   -36.6  accepted    4.80  0.045
   9   -33.4  dark        0.00
  10   -29.7  accepted    4.97  0.053
  27    21.1  accepted    2.63  0.062
  28    23.4  accepted    3.09  0.509
```
The volume's y always runs along the tilt axis, so near 85 degrees its width and height should be the
images' swapped.

To match your aligner's convention, take a cell that's (X, Y, Z) from the volume's center, in a view of
tilt t and rotation r, and let u = X cos t + Z sin t. The cell lands u cos r - Y sin r + shift_x pixels
right of the image's center, and u sin r + Y cos r + shift_y below it.

## Call the library from C
Start from the last section of hosts/c/reconstruct.c, which makes these calls. out/tomo.h describes each.

| Call | What it does |
|-|-|
| `tomo_Plan_new` | Reads the stack once, with its tilts, shifts and rotations, to reject and weight the views |
| `tomo_Plan_views` | Gives each view's verdict and weight |
| `tomo_Plan_reconstruct` | Fills a slab of floats |
| `tomo_Plan_count_coverage` | Fills a slab of 16-bit counts |
| `tomo_Plan_compare` | Projects a finished slab forward, and records each view's fit to it |
| `tomo_Plan_disagreement` | Turns the fits into a score for each view |
| `tomo_Plan_working_bytes` | Says the most that a call on the plan allocates, whatever the slab's size |
| `tomo_describe` | Puts a refusal into words |
| `tomo_drop_Plan` | Frees the plan |

- **Layout.** The stack and the volume are laid out as in the job's files. A *slice* is the cells that
  share a y, and it lands on each image along a straight *track* across the tilt axis. A *slab* is a run
  of slices, so slabs written in order make the whole file. Slabs, counts and fits go by the volume's size.
- **Defaults.** A `rotation`, `volume_width` or `volume_height` that's left out of an initializer is 0,
  which means an axis that runs down the images, and a volume as wide and as high as they are.
  Likewise a `tomo_Tilt`'s `is_excluded` is false, and you set it to leave that view out. If you fill a
  struct field by field, zero it first.
- **Threads.** The library starts none. Yours can share a plan, and work on slabs in any order.
- **Errors.** Bad input comes back as a `tomo_Problem`. Running out of memory, or passing buffers
  that overlap, aborts the process unless the call is inside `tomo_TRY`.

## Limits
The library has been tried on made-up samples, and not on real micrographs.

### Ranges
Each size is from 1 to 1,048,576, though the volume's width and height may also be 0. There are at most
65,535 views, including rejected ones. The dark fraction is from 0 to 1. An accepted view's tilt is from
-90 to 90 degrees, its rotation is from -360 to 360, and its shifts are at most 1,048,576 pixels either way.

### Mistakes that nothing detects
- **Rotations that are all 180 degrees off give the mirror image, with equally good scores.** Nothing in
  the images can show that mistake, so check your aligner's convention on a sample of known handedness.
- **A dead or hot edge column in every view spoils the volume.** Crop it off the images first, since
  `--volume` doesn't keep it out of the filter.
- **The stack mustn't change during a run.** The library can't tell if it does, if you pass another stack
  of the same size as the one that you planned, or if you compare a slab that you've changed.

### Dark and overexposed views
Call a view *lit* unless it's excluded, blank or corrupt. **A series is refused if at least half of its
lit views are under the dark fraction of the brightest one's brightness,** since brightness can't tell
which views are the sound ones. One badly overexposed view is enough, as it would swamp the volume.
The problem is `tomo_Problem_half_dark`, which names the brightest view, or the first if several tie.
The job prints it like this.
```text
view 20 is overexposed, or much of the series is dark
```
To go on, exclude the bad views: the one that's named if it's overexposed, and otherwise the dark ones.
Or pass a dark fraction of 0, which never refuses a series as half dark, and keeps every lit view, even
a black one.

- **If you exclude sound views, list the dark ones too.** Darkness is judged among the views that are
  left. So the series is refused once those are half dark, and with no sound view left, the dark ones
  are accepted.
- **The view that a refusal names may be a sound one,** so look at it before you exclude it. The refusal
  can come with many sound views left, such as 16 beside 16 dark ones.
- **A series just short of the limit can still lose sound views.** If 21 of 41 views are 15 times too
  bright, the other 20 are rejected as dark and the job exits 0. So read the verdicts in its report.
- **Images that were scaled to a mean of 0 hide a black view from the dark test.**

### How far to trust the disagreement
A large fault gets the highest score, but **a small one can score below sound views**. slow/noise.sh
tries 41 views of 512 by 512, from -60 to 60 degrees. The sample is wider than the images, with balls
6 to 24 pixels across, and the noise is that of about 90 to 165 counts a pixel. These are the scores
of one inner view when its shift is wrong:

| Series | Sound views | 3 pixels off | 6 pixels off | 12 pixels off |
|-|-|-|-|-|
| No noise | 0.02 to 0.24 | 0.12, hidden | 0.31, highest | |
| Noise | 0.46 to 0.60 | 0.51, hidden | 0.62, just highest | 0.86, highest |
| Noise, and half the contrast | 0.75 to 0.84 | | 0.83, hidden | 0.94, highest |

In the second series, a tilt that's 2 degrees off is hidden, and one that's 10 off is the highest.
Those limits are for this sample, with one fault at a time. Sound views score higher at either end of
the series, where they have fewer neighbors. **They also score higher in a narrow volume, or beside a
gap** such as excluded views leave.

In that series a view also scores highest if it's 3 times too bright, has a very hot column or pixel
anywhere, or has a grid bar 80 pixels wide across any side. A column that's hot enough gets the series
refused as half dark instead. **A view that's 5 times too faint is hidden.**

Some faults escape the comparison: those outside the volume's shadow, and bars that run across the tilt
axis. They're found by the view's *spread*, the standard deviation of all its pixels, so **they can hide
unless they more than double it.** In that series an edge column at 500 is hidden, and one at 1,000 isn't.
A bar of 10 rows is hidden, and in the steepest views so is one of 30. With fewer counts, or uneven
lighting, a bar has to be wider: at about 15 counts a pixel, even 80 rows don't double the spread. Such a
fault also hides if half of the views have it. It counts even where the volume is cropped away from it.

**An image that's stored twice vouches for itself,** so a wrong shift that both copies share can hide.

A view that's shifted right off the volume, so that it sees no cell, scores 25. It's still accepted and
keeps its weight, so exclude it or mend its shift.

At rotations of 45 and 85 degrees, sound views score within about 0.02 of the first two series' ranges.
With noise, a rotation that's 10 degrees off scores about 1, and **one that's 1 degree off is hidden.**

A prediction that's under 1/65,536 as strong as its view is taken for rounding, and counts as none. A view
that's as faint beside its prediction counts as flat. So turning the camera changes no score, **unless a
view and its prediction are both flat but for rounding,** or their ratio is close to that limit. That takes
a degenerate series, such as a few tiny images at right angles. A real prediction that's so faint is lost
too, as it can be if all the tilts are within a thousandth of a degree.

### Speed
With 61 views, a volume of 1024 by 1024 by 300 took about 5 s on one core of a Xeon, and comparing it took
8 s more. Slabs of a multiple of 16 slices are fastest. **A rotated slab may read much of the stack,**
which can be slow if that's larger than memory.

**Very thin or small volumes, and strips, may take over twice as long when rotated.** Rotated tracks cost
more to read and sharpen, whatever the thickness, and each is sharpened at the length of the whole
image's shadow. Sampling them more coarsely would blur every rotated volume. These are times to
reconstruct, count and compare 41 views, as multiples of the unrotated time for the same volume. Without
AVX-512 they're up to a quarter higher.

| Volume | At 85 degrees | At 45 |
|-|-|-|
| 1024 by 1024 by 300 | 1.2 | 1.2 |
| 256 by 128 by 80 | 1.7 | 1.4 |
| 1024 by 1024 by 16 | 1.9 | 1.9 |
| 128 by 128 by 32 | 1.9 | 2.1 |
| 1024 by 1024 by 1 | 2.2 | 2.3 |
| 256 by 2048 by 256 | 1.2 | 1.2 |
| 256 by 2048 by 32 | 2.1 | 3.9 |

The last two have images of 8 to 1, and the cost keeps growing with that ratio.

## What's proved
Stet's prover shows that these hold for every input, at any rotation and size of volume.
The claims are in rules.stet and tomo.stet.
- **Slabs.** Any slab gets the values that the whole volume has there, to the last bit, whatever your
  buffer held. That they're the right densities, and are finite, is only tested.
- **Rejected views contribute nothing.** If a series is accepted, so is that series without its
  rejected views, and it has exactly the same weights, values and counts.
- **Excluded views are never used.** Nothing in an excluded view's pixels, tilt, shifts or rotation changes
  whether the series is accepted, or any verdict, weight, value or count. That an excluded or other
  rejected view changes no score is only tested.
- **Unseen cells.** A cell whose count is 0 has the value 0.
- **Coverage.** In any slab, each cell's count is exactly the number of accepted views whose image the
  cell's center lands on. Working out where it lands, from the view's tilt, shifts and rotation, is only
  tested. The volume has the size that you asked for.
- **Verdicts.** A view is reported as excluded exactly if you excluded it. Any other is corrupt, blank,
  dark or accepted just as NOTES.md says, by your dark fraction.
- **Half dark.** If its sizes and settings are right, a half dark series is always refused as such, and
  no other is. The problem names the brightest lit view, or the first if several tie. A plan always
  accepts more views than it rejects as dark.
- **Weights.** An accepted view weighs what NOTES.md says, going by its accepted neighbors alone. That's
  from 0 to 180 degrees, and it's both the weight that's reported and the one that's used. A rejected
  view weighs 0. Rotations come into no verdict or weight.
- **Scores.** If no view has a prediction, none has a score. Otherwise an accepted view that saw no cell
  scores 25, and any other view's score counts its fit to each slice exactly once. The fits themselves,
  the spreads, what's taken for rounding, the penalty for being too strong, and whether a bad view stands
  out are only tested. A fit compares a view with what the others predict, so one bad view can raise the
  scores of sound ones.
- **Refusals.** A series is refused exactly if it's outside the ranges above, its stack is the wrong
  size, it's half dark, or it has no usable view. A call on a slab is refused exactly if its sizes or
  its position don't fit the plan, and it then leaves your buffer as it was. Apart from a half dark
  series, which problem is named is only tested.
- **No crashes.** Reconstructing, counting, comparing and scoring never overflow an integer or read
  out of range. In making a plan, what isn't proved safe is checked as it runs.

The proofs are about calls that return. They don't cover running out of memory, the C job, or the
passing of values to and from C.

## What's only tested
- The volume, the fits and the scores match a slow, plain version, and the volume matches the densities
  of made-up samples.
- Turning the camera by a quarter turn changes no count, and changes values, fits and scores only by
  rounding, apart from cells that land on an image's very edge and the limit on faint predictions above.
- An even background draws no streaks.
- Slabs give the same fits as the whole volume. A rejected view has no score, and changes no other's.
- An excluded view's image is never read, and the job excludes just the views in its list.
- Several threads that share a plan get what one would.
- On small samples with little or no noise, a view with a wrong shift, a wrong tilt or rotation, the
  wrong contents, too much exposure or a hot pixel has the highest disagreement, for the faults that
  were tried. So does one with a hot pixel, row or column or a grid bar anywhere on its image, however
  the volume is cropped. Smaller faults can hide (see above).
- In an unrotated view, every pixel that a cell lands on is compared, and its noise counts the same at
  any shift. A rotated view's noise counts from 0.8 to 1.1 times as much.
- On one tiny series, turned or not, the job's report, volume and coverage match known answers. So do
  the lines of the reports that are shown here.
- The job spoils none of its own files, even if its streams lead to them or are closed. It refuses
  malformed tilts, bad options and a half dark series, and fails if a result is lost.
- Calls stay within `tomo_Plan_working_bytes`, and leak nothing.

To check it all, run `stet prove --thorough`, `stet test --thorough --scripts` and `slow/noise.sh`.
