#!/bin/sh
# Tests that the job's report points to the faulty view.
set -eu
. test/support/job.sh

section "A view with a hot column at its image's edge scores highest."
# blames_hot_column VIEW COLUMN VALUE
blames_hot_column() {
  write_sample
  set_pixels stack $(($1 * 256 * 128 + $2)) 256 128 "$3"
  sample_job >report 2>log
  scores_highest "$1"
}

blames_hot_column 33 255 4095
for view in $(seq 0 8) $(seq 10 40); do
  for column in 0 255; do blames_hot_column "$view" $column 65535; done
done

section "A rotated view with a hot row at its image's edge scores highest."
write_rotated_sample
set_pixels stack $((3 * 128 * 256)) 1 128 65535
rotated_job --volume 256 128 >report
scores_highest 3

section "A view that's shifted off the volume scores 25, unless it's excluded."
for change in '$3 += 140' '$2 += 400'; do
  write_sample
  edit_tilts "NR == 21 { $change } 1"
  sample_job >report
  grep -Eqx " +20 +[-0-9.]+  accepted    2\.91  25\.000" report
  scores_highest 20
  sample_job --exclude 20 >report
  grep -Eqx " +20 +[-0-9.]+  excluded    0\.00" report
done
