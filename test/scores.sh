#!/bin/sh
# Tests from C that the report points to the faulty view. It runs in the package's folder.
set -eu
. test/support/build.sh

compile hosts/c/make_sample.c hosts/c/reconstruct.c test/c/set_pixels.c
cd "$work"
make_sample stack tilts
make_sample rotated_stack rotated_tilts --rotated

# Checks that the report has this view above every other.
scores_highest() {
  awk -v faulty="$1" '
    NR > 1 && $1 == faulty { score = $5 + 0 }
    NR > 1 && $1 != faulty && $5 > others { others = $5 }
    END { if (score <= others) { print "view", faulty, "scores", score, "and the others up to", others; exit 1 } }' report
}

echo "A view with a hot column at its image's edge scores highest."
blames_hot_column() {
  cp stack hot_stack
  set_pixels hot_stack $(($1 * 256 * 128 + $2)) 256 128 "$3"
  reconstruct hot_stack tilts 256 128 80 8 /dev/null /dev/null >report 2>log
  scores_highest "$1"
}

blames_hot_column 33 255 4095
for view in $(seq 0 8) $(seq 10 40); do
  for column in 0 255; do blames_hot_column "$view" $column 65535; done
done

echo "So does a rotated view with a hot row there."
set_pixels rotated_stack $((3 * 128 * 256)) 1 128 65535
reconstruct rotated_stack rotated_tilts 128 256 80 8 /dev/null /dev/null --volume 256 128 >report 2>log
scores_highest 3

echo "A view that's shifted off the volume scores 25, unless it's excluded."
for change in '$3 += 140' '$2 += 400'; do
  awk "NR == 21 { $change } 1" tilts >shifted_tilts
  reconstruct stack shifted_tilts 256 128 80 8 /dev/null /dev/null >report 2>log
  grep -Eqx " +20 +[-0-9.]+  accepted    2\.91  25\.000" report
  scores_highest 20
  reconstruct stack shifted_tilts 256 128 80 8 /dev/null /dev/null --exclude 20 >report 2>log
  grep -Eqx " +20 +[-0-9.]+  excluded    0\.00" report
done
