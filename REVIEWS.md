# Reviews

## 2027-01-08, at 6c87fb9
Two bugs, both older than `--exclude`. None was found in excluding, or in any value, count or weight.

"The sample" is README's first. "The noisy series" is the second in README's table of scores, which is
`photograph(0.002, true, 0)` in hosts/c/noise_test.c. Its sound views score 0.46 to 0.60.

### Bugs
1. **A grid bar that runs across the tilt axis doesn't stand out.**
   - Input: the noisy series, with the top 80 rows of view 33 set to 0. That's the bar that
     noise_test.c puts on columns 0 to 79, on another side of the image.
   - Right answer: view 33 scores highest. README says that in this series a view does if it "has a grid
     bar across one side". NOTES.md leaves a partly black view to its score, and its rule 5 says that a
     large fault stands out. The report is how a user finds the views to exclude.
   - What it did: view 33 is accepted and scores 0.523, below seven sound views. On the left side the
     same bar scores 2.208, and on the bottom 0.501. With 200 of its 512 rows black, the view scores
     0.585, still below view 0. Without noise, 170 black rows score 0.211, below both end views. At a
     rotation of 90 it's the left and right sides that are hidden. At 85, all four stand out.
2. **The job writes its report over the volume, and exits 0,** if standard output is the same file.
   - Input: `reconstruct stack.raw tilts.txt 256 128 80 8 /dev/stdout coverage.raw > volume.raw`, on the
     sample. Naming volume.raw in both places does the same, and so does sending the coverage there.
   - Right answer: a sound volume, or a refusal like the one for any other file that's named twice.
     README says that the job "spoils none of its own files" and "fails if a result is lost", and
     NOTES.md says to go by its exit code.
   - What it did: the file has the right size, but its first 1,596 bytes are the report. The first cell
     is 4.65e33 in place of 0.0954. Through a pipe, the report is added to the end of the volume.

### For the owner to decide
Each of these was seen, and may be deliberate.
- **Excluding sound views can get a series refused,** though the ticket says that any number may be
  excluded. This is NOTES.md's first question, and it doesn't take "nearly all" of them, as README has
  it. Divide the sample's views 0-6 and 33-40 by 200, and it gives a volume from 25 views. With
  `--exclude 24-32`, 16 sound views are left, and it says "view 18 is overexposed, or much of the
  series is dark".
- **Following that message can give a volume made of black.** On the sample, `--exclude 0-8,10-19,21-40`
  names view 20, the only sound one. README says to exclude the bad views, "as with `--exclude 20`".
  With 20 added to the list, the black view 9 is accepted and the job exits 0 (NOTES.md's second question).
- **A view that's shifted right off the volume is accepted, with no score.** Add 140 to view 20's
  shift_y in the sample. It keeps its weight of 2.91 and adds nothing, and no score shows it. At 125 it
  scores 0.95. So sorting a report by score misses the worst shifts.
- **A narrow volume, or a gap left by excluding, makes sound views look faulty.** In the noisy series, a
  view that's 12 pixels off leads by 0.25. With `--volume 128 128`, the sound view 0 scores 0.90, and the
  lead is 0.01. With `--exclude 1-6`, view 0 scores 0.80. README warns only of the series' ends.
- **A stack that's overwritten during a run goes unnoticed.** With one view zeroed in place, the job gave
  a different volume, reported that view as accepted and exited 0. A stack that's cut short during a run
  kills it with a bus error. One that's replaced by a rename does no harm.
- **The limits that the owner has already settled are as described.** With 21 of 41 views 15 times too
  bright, the sound 20 are dropped. A black view is kept if black is -32,768. A view that's 3 pixels off
  or 5 times too faint is hidden, and so are rotations that are all 180 degrees off. An end tilt that's
  nearly repeated weighs 0.01.

### What was tried
- 60,000 random series from C, against a separate model of NOTES.md, with ties, excluded and spoiled
  views, any rotation and any size of volume. Refusals, verdicts, weights, counts and values agreed, once
  the model's rows ended at the same sample as the library's, which matters only at an image's corners.
  Random slabs, and each series without its rejected views, gave exactly the same values and scores.
- The job on the ticket's cases 4, 6 and 7, 23 bad lists, NaN in an excluded view's pixels and
  line, CR LF, six sizes of memory, a link, a pipe, a full disk and files that were cut short.
- 65,535 views with and without ties, each size at 1,048,576, pixels near 1e20 and 1e-39, and an 18 GB
  stack with all but two views excluded. None crashed, and none of those took over 15 s.
