# Reviews
The four bugs below have been fixed. The owner has decided the other points, and README.md and NOTES.md
say what holds today.

## 2027-01-08, at 6c87fb9
Two bugs, both older than `--exclude`. None was found in excluding, or in any value, count or weight.

"The sample" is README's first. "The noisy series" is the second in README's table of scores, which is
`photograph(0.002, true, 0)` in hosts/c/noise_test.c. Its sound views score 0.46 to 0.60.

### Bugs
1. **A grid bar that runs across the tilt axis doesn't stand out.**
   - Input: the noisy series, with the top 80 rows of view 33 set to 0. That's the bar that
     noise_test.c puts on columns 0 to 79, on another side of the image.
   - Right answer: view 33 scores highest. README says that in this series a view does if it "has a grid
     bar across one side". NOTES.md leaves a partly black view to its score, and its rule 5 says that a
     large fault stands out. The report is how a user finds the views to exclude.
   - What it did: view 33 is accepted and scores 0.523, below seven sound views. On the left side the
     same bar scores 2.208, and on the bottom 0.501. With 200 of its 512 rows black, the view scores
     0.585, still below view 0. Without noise, 170 black rows score 0.211, below both end views. At a
     rotation of 90 it's the left and right sides that are hidden. At 85, all four stand out.
2. **The job writes its report over the volume, and exits 0,** if standard output is the same file.
   - Input: `reconstruct stack.raw tilts.txt 256 128 80 8 /dev/stdout coverage.raw > volume.raw`, on the
     sample. Naming volume.raw in both places does the same, and so does sending the coverage there.
   - Right answer: a sound volume, or a refusal like the one for any other file that's named twice.
     README says that the job "spoils none of its own files" and "fails if a result is lost", and
     NOTES.md says to go by its exit code.
   - What it did: the file has the right size, but its first 1,596 bytes are the report. The first cell
     is 4.65e33 in place of 0.0954. Through a pipe, the report is added to the end of the volume.

### For the owner to decide
Each of these was seen, and may be deliberate.
- **Excluding sound views can get a series refused,** though the ticket says that any number may be
  excluded. This is NOTES.md's first question, and it doesn't take "nearly all" of them, as README has
  it. Divide the sample's views 0-6 and 33-40 by 200, and it gives a volume from 25 views. With
  `--exclude 24-32`, 16 sound views are left, and it says "view 18 is overexposed, or much of the
  series is dark".
- **Following that message can give a volume made of black.** On the sample, `--exclude 0-8,10-19,21-40`
  names view 20, the only sound one. README says to exclude the bad views, "as with `--exclude 20`".
  With 20 added to the list, the black view 9 is accepted and the job exits 0 (NOTES.md's second question).
- **A view that's shifted right off the volume is accepted, with no score.** Add 140 to view 20's
  shift_y in the sample. It keeps its weight of 2.91 and adds nothing, and no score shows it. At 125 it
  scores 0.95. So sorting a report by score misses the worst shifts.
- **A narrow volume, or a gap left by excluding, makes sound views look faulty.** In the noisy series, a
  view that's 12 pixels off leads by 0.25. With `--volume 128 128`, the sound view 0 scores 0.90, and the
  lead is 0.01. With `--exclude 1-6`, view 0 scores 0.80. README warns only of the series' ends.
- **A stack that's overwritten during a run goes unnoticed.** With one view zeroed in place, the job gave
  a different volume, reported that view as accepted and exited 0. A stack that's cut short during a run
  kills it with a bus error. One that's replaced by a rename does no harm.
- **The limits that the owner has already settled are as described.** With 21 of 41 views 15 times too
  bright, the sound 20 are dropped. A black view is kept if black is -32,768. A view that's 3 pixels off
  or 5 times too faint is hidden, and so are rotations that are all 180 degrees off. An end tilt that's
  nearly repeated weighs 0.01.

### What was tried
- 60,000 random series from C, against a separate model of NOTES.md, with ties, excluded and spoiled
  views, any rotation and any size of volume. Refusals, verdicts, weights, counts and values agreed, once
  the model's rows ended at the same sample as the library's, which matters only at an image's corners.
  Random slabs, and each series without its rejected views, gave exactly the same values and scores.
- The job on the ticket's cases 4, 6 and 7, 23 bad lists, NaN in an excluded view's pixels and
  line, CR LF, six sizes of memory, a link, a pipe, a full disk and files that were cut short.
- 65,535 views with and without ties, each size at 1,048,576, pixels near 1e20 and 1e-39, and an 18 GB
  stack with all but two views excluded. None crashed, and none of those took over 15 s.

## 2027-01-08, at 5cb07ac
Two more bugs. This review looked where the one above didn't, and uses its names for the series.

### Bugs
1. **A hot column at the image's edge ruins the volume, and its view gets the best score.**
   - Input: the sample, with column 255 of view 33 set to 65,535, and README's first command.
   - Right answer: view 33 scores highest, as it does with column 128 (9.210). README says that a view
     with a very hot column or a hot pixel does, unless the fault is small, and NOTES.md's rule 5 says
     that a large fault stands out. `--exclude 33` mends the volume, but the report has to point to it.
   - What it did: it exits 0, with a volume whose correlation with the sound one is 0.10. View 33 scores
     0.044, just as it does when it's sound, and the other 39 score 0.834 to 1.012. So the report blames
     every view but the bad one. At 4,095 they score 0.346 to 0.688, and view 33 still scores 0.044.
   - The same column scores lowest in each of views 0-7 and 32-40, and highest in the rest.
   - In the noisy series, view 33 scores lowest (0.467, with the others over 0.93) if its column 0 or 511
     is 65,535, if its one pixel at (0, 256) is 1e6, or if noise_test.c's own hot column is moved from
     column 200 to column 5. With `--volume 256 512`, so does view 20 if its column 120 is 65,535. In the
     rotated sample, so does view 3 if its row 0 is.
2. **With standard error closed, a refused job writes its message into the stack or the earlier volume.**
   This is rare, but the stack may be the only copy.
   - Input: `reconstruct stack.raw tilts.txt 256 128 80 8 stack.raw coverage.raw 2>&-`, on the sample.
     Or an earlier volume.raw as the volume, with the coverage in a folder that doesn't exist.
   - Right answer: it exits 1 and changes neither file. README says that the job "spoils none of its own
     files", and NOTES.md that it replaces its outputs only once both are open and neither is an input.
   - What it did: it exits 1, and the stack's first pixels are now the text "… are the same file". In
     the second case, the volume's first cells are "…: No such file or directory".

### For the owner to decide
Each of these was seen, and may be deliberate.
- **A dead column at the camera's edge spoils the volume.** Set column 0 to 0 in every view of the sample.
  The volume's correlation with the sound one is 0.28, all scores are over 0.6, and the job exits 0.
  NOTES.md does say that a line keeps its edge values, but nothing tells a user to crop such a column.
- **An image that's stored twice vouches for itself.** In the noisy series, copy view 19's image and line
  over view 20's, and add 12 to both shifts in x. They score 0.463, as low as any sound view, where
  view 19 alone would score 0.864. Even 50 pixels off, they lead by only 0.01.
- **A grid bar on the left or right hides in the steepest views,** though README says that it scores
  highest. In the noisy series, 80 black columns score below view 0 on the left of view 1 or 40, and on
  the right of view 39 or 40. They change the volume by under 4%.
- **A black view is kept if every image was scaled to a mean of 0,** with or without a spread of 1. The
  sample's view 9 is then accepted, though it scores highest, at 1.004.
- **Near 85 degrees, a stack that's larger than memory may be read many times over.** reconstruct.c says
  that a slab reads only the rows that it needs. With images of 4096 by 4096, a slab of 16 slices touches
  0.4% of the stack's pages unrotated, and 25% at 85 degrees, so 63 stacks' worth in all. Only the pages
  were counted, and the time on a machine that's short of memory wasn't measured.

### What was tried
- In each of the noisy series' 41 views: 12 pixels off either way, a tilt 10 degrees off either way, a
  rotation 10 off, 3 times too bright, and a hot column 200. In every fourth view: shifts of 100 to 450,
  and rotations 90 and 180 off. In view 33: pure noise, inverted and mirrored. Each scored highest.
- 30,000 random series from C, each also turned by a quarter turn. Counts and values agreed, and all
  values and scores were finite. Four series had scores that differed by over 0.01, all of them scores
  over 8 on images of at most 3 by 4 or 1 pixel wide. No call leaked, or took over 98% of
  `tomo_Plan_working_bytes`. A caller's rounding mode, flush to zero and float traps changed nothing.
  400 of them gave the same bits under valgrind, which has no AVX-512, and it found no fault.
- Running out of memory and overlapping buffers inside `tomo_TRY`, an empty slab, and a first slice at
  either end of 64 bits. Times at seven rotations of 4096 by 4096 images, which were within 1.2 times.
- The job with its output or its errors closed, and 19 odd lines of tilts. It takes `1e` as 1. Its own
  memory was at most 1.1 MB over budgets of 4 to 64 MB.
