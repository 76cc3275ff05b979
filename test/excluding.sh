#!/bin/sh
# Tests that the job leaves out just the views that --exclude lists. refusals.sh has the bad lists.
set -eu
. test/support/job.sh

section "It leaves out an excluded view, whatever its image and its line of tilts hold."
for spoil in : "set_pixels stack 6 1 6 0" "set_pixels stack 7 1 1 nan" \
  "edit_tilts 'NR == 2 { \$0 = \"nan nan nan\" } 1'"; do
  write_tiny_series
  eval "$spoil"
  tiny_job --exclude 1 >report
  equal "$(awk 'NR > 1 { print $1, $3, $4 }' report | xargs)" "0 accepted 75.50 1 excluded 0.00 2 accepted 75.50"
  has_results "1 2 1 2 2 1 1 2 1 2 2 1" \
    "0.4808 -0.5341 0.9241  0.4690 0.9952 0.9338  -0.4232 -0.2670 -0.4911  -0.7566 -0.6937 -0.2528"
done

section "It needs just one view that isn't excluded."
write_tiny_series
tiny_job --exclude 2,0 >report
echo "   1     0.0  accepted  180.00" | report_has
has_results "1 1 1 1 1 1 0 0 0 0 0 0" "-1.6977 3.8197 -0.8488  -1.6977 3.8197 -0.8488  0 0 0  0 0 0"

section "Without the misaligned view, the sample's views all agree."
write_sample
sample_job --exclude 28 >report
equal "$(od -An -v -t u2 -w2 coverage | awk '$1 > most { most = $1 } END { print most }')" 39
equal "$(grep -c 'accepted .* 0\.0[0-9][0-9]$' report)" 39
report_has <<END
   9   -33.4  dark        0.00
  27    21.1  accepted    4.55  0.050
  28    23.4  excluded    0.00
  29    27.3  accepted    4.94  0.056
END

section "Excluding a view that's rejected anyway changes only its verdict."
write_sample
sample_job --exclude 28 >report
sed -i 's/dark    /excluded/' report
keep_results
sample_job --exclude 9,28 >report
matches_kept_results

section "It takes a list in any order, and with repeats."
write_sample
sample_job --exclude 0-2,28,40 >report
equal "$(rejected_views)" "0 excluded 1 excluded 2 excluded 9 dark 28 excluded 40 excluded"
equal "$(grep -c accepted report) $(weight_of 3) $(weight_of 39)" "35 3.52 4.43"
keep_results
for list in 40,1-2,028,0-1,28-28 0-2,000000000000000000000028,40; do
  sample_job --exclude $list >report
  matches_kept_results
done

section "It accepts a series whose overexposed views are excluded."
write_sample
scale_views "view == 20 ? 100 : view == 21 ? 50 : 1"
sample_job --exclude 20-21 >report
equal "$(rejected_views)" "9 dark 20 excluded 21 excluded"
equal "$(grep -c accepted report) $(weight_of 19) $(weight_of 22)" "38 5.54 5.37"

section "Excluding a rotated view gives the results that blanking it does, with the options in any order."
write_rotated_sample
set_pixels stack $((28 * 128 * 256)) 1 $((128 * 256)) 0
rotated_job --volume 256 128 >report
sed -i 's/blank   /excluded/' report
keep_results
write_rotated_sample
for options in "--exclude 28 --volume 256 128" "--volume 256 128 --exclude 28 --dark-fraction 0.1"; do
  rotated_job $options >report
  matches_kept_results
done
