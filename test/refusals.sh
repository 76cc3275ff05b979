#!/bin/sh
# Tests that the job refuses bad input, says why, and changes no file.
set -eu
. test/support/job.sh

section "It refuses bad input before it creates an output."
write_sample
refuses "exactly one image for each tilt" reconstruct stack tilts 255 128 80 100 volume coverage
refuses "enough memory" reconstruct stack tilts 256 128 80 1 volume coverage
edit_tilts 'NR == 1 { $1 = 120 } 1'
refuses "the tilt of view 0" sample_job

section "It refuses a stack or tilts that are empty, cut short or missing."
for size in 0 71; do
  write_tiny_series
  truncate -s $size stack
  refuses "^the stack isn't a file of floats$" tiny_job
done
write_tiny_series
truncate -s 0 tilts
refuses "^the stack doesn't hold exactly one image for each tilt$" tiny_job
for file in stack tilts; do
  write_tiny_series
  rm $file
  refuses "^$file: No such file" tiny_job
done

section "It refuses a size or a number of megabytes that's out of range or isn't whole."
write_tiny_series
for numbers in "0 2 2 1" "3 2 2.5 1" "3 2 2 0"; do
  refuses "^usage: reconstruct" reconstruct stack tilts $numbers volume coverage
done
refuses "^the width, height and thickness have to be from 1 to 1048576$" \
  reconstruct stack tilts 3 2 1048577 1 volume coverage

section "It takes each view from a line of exactly three numbers, if the first has three."
write_sample
edit_tilts 'NR == 3 { $3 = "" } NR == 30 { $4 = 0 } 1'
refuses "line 3 .* three numbers" sample_job
for number in 1 20 41; do
  for line in "1.5.5 2" "1 2-3" "1" "1 2" "1 2\n3" "1 2 3 4" "1 2 3 4 5 6" "1 2 3x" "1,2,3" "x 2 3"; do
    write_sample
    edit_tilts -v number="$number" -v line="$line" '{ print NR == number ? line : $0 }'
    if [ "$number: $line" = "1: 1 2 3 4" ]; then
      refuses "line 2 .* four numbers" sample_job
    else
      refuses "line $number .* three numbers" sample_job
    fi
  done
done

section "It takes each view from a line of exactly four numbers, if the first has four."
write_turned_series
write_earlier_outputs
for line in "0 1 0" "0 1 0 -90 1" "0 1 0-90" "0 1 0 -90x" "0 1 0 x"; do
  edit_tilts -v line="$line" '{ print NR == 2 ? line : $0 }'
  refuses "line 2 .* four numbers" turned_job
done

section "It refuses a bad rotation, unless that view's shifts are bad too."
write_turned_series
write_earlier_outputs
for rotation in 360.5 nan; do
  edit_tilts -v rotation=$rotation 'NR == 2 { $4 = rotation } 1'
  refuses "the rotation of view 1" turned_job
done
edit_tilts 'NR == 2 { $0 = "0 nan 0 nan" } 1'
refuses "the shifts of view 1" turned_job

section "It refuses a bad option."
write_sample
write_earlier_outputs
for options in "--volume" "--volume 3" "--volume 3 2 1" "--volume 3 2x" "--volume 3.5 2" "--size 3 2" \
  "--volume 3 2 --volume 3 2" "--volume 0 0 --volume 3 2" "--volume 3 --dark-fraction 0" \
  "--dark-fraction" "--dark-fraction dim" "--dark-fraction 0.1x" "--dark-fraction 0.1 --dark-fraction 0.1"; do
  refuses usage sample_job $options
done
refuses usage sample_job --volume "" 2
refuses usage sample_job --dark-fraction ""
for size in "-1 2" "3 1048577" "99999999999999999999 2"; do
  refuses "have to be from 1 to 1048576" sample_job --volume $size
done
for fraction in 1.5 -0.1 nan; do
  refuses "dark fraction has to be from 0 to 1" sample_job --dark-fraction $fraction
done
refuses "enough memory" sample_job --volume 1048576 1048576

section "It refuses a bad list of views to exclude."
write_sample
write_earlier_outputs
for list in 41 39-41 18446744073709551619 3-18446744073709551619 4294967299; do
  refuses "past the last view" sample_job --exclude $list
done
for list in 5-3 -1 +3 3- 1-2-3 3, 3,,4 "3, 4" 2.5 "" ,3 " 3" "3 " 3-+4 0x3 1e1; do
  refuses usage sample_job --exclude "$list"
done
refuses usage sample_job --exclude
refuses usage sample_job --exclude 3 4
refuses usage sample_job --exclude 3 --exclude 4

section "It refuses a series that's half dark."
write_earlier_outputs
for scale in "view == 19 ? 12 : view == 20 ? 15 : 1" "view == 20 ? 1 : 0.01"; do
  write_sample
  scale_views "$scale"
  refuses "view 20 is overexposed, or much of the series is dark" sample_job
done

section "It refuses what's wrong with the views that are left when others are excluded."
write_earlier_outputs
write_tiny_series
refuses "no view is fit to use" tiny_job --exclude 0-2
edit_tilts 'NR == 3 { $1 = 91 } 1'
refuses "the tilt of view 2" tiny_job --exclude 0
write_sample
refuses "view 20 is overexposed, or much of the series is dark" sample_job --exclude 0-8,10-19,21-40
