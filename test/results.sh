#!/bin/sh
# Tests the volume, the coverage and the report that the job gives when it succeeds.
set -eu
. test/support/job.sh

has_tiny_results() {
  diff - report <<END
view    tilt  verdict   weight  disagreement
   0   -30.5  accepted   30.50
   1     0.0  accepted   37.75
   2    45.0  accepted   45.00
END
  has_results "2 3 2 3 3 2 1 2 1 2 2 1" \
    "-0.1618 0.5255 0.3728  -0.2264 1.3806 0.3785  -0.1710 -0.1506 -0.2927  -0.3484 -0.3746 -0.1507"
}

section "It gives the library's results for the numbers in its tilts file."
write_tiny_series
tiny_job >report
has_tiny_results

section "It takes a fourth number as the view's rotation."
write_turned_series
turned_job >report
has_tiny_results

section "It rejects the sample's dark view, and the misaligned one disagrees most, as README shows."
write_sample
sample_job >report
equal "$(wc -c <volume)" $((256 * 128 * 80 * 4))
equal "$(rejected_views)" "9 dark"
scores_highest 28
report_has <<END
   8   -36.6  accepted    4.80  0.046
   9   -33.4  dark        0.00
  10   -29.7  accepted    4.97  0.046
  27    21.1  accepted    2.63  0.080
  28    23.4  accepted    3.09  0.443
END

section "It finds the same faults in a series near 85 degrees, as README shows."
write_rotated_sample
rotated_job --volume 256 128 >report
equal "$(rejected_views)" "9 dark"
scores_highest 28
report_has <<END
   8   -36.6  accepted    4.80  0.045
   9   -33.4  dark        0.00
  10   -29.7  accepted    4.97  0.053
  27    21.1  accepted    2.63  0.062
  28    23.4  accepted    3.09  0.509
END

section "It rejects a view that's blank or corrupt, and its neighbors take over its weight."
# rejects_middle_view LINE
rejects_middle_view() {
  tiny_job >report
  echo "$1" | report_has
  equal "$(weight_of 0) $(weight_of 2)" "75.50 75.50"
  equal "$(counts)" "1 2 1 2 2 1 1 2 1 2 2 1"
}

write_tiny_series
set_pixels stack 6 1 6 5
rejects_middle_view "   1     0.0  blank       0.00"
for pixel in inf 2e20; do
  write_tiny_series
  set_pixels stack 7 1 1 $pixel
  rejects_middle_view "   1     0.0  corrupt     0.00"
done

section "It fits its slabs to its memory, and gives the same results in little as in plenty."
# writes_slabs_of SLICES MEGABYTES
writes_slabs_of() {
  reconstruct stack tilts 256 128 80 "$2" volume coverage >report 2>log
  equal "$(cat log)" "Wrote the volume in slabs of $1 slices."
}

write_sample
writes_slabs_of 128 100
keep_results
for slices_and_megabytes in "3 2" "11 3" "16 4" "48 8" "112 17" "128 18"; do
  writes_slabs_of $slices_and_megabytes
  matches_kept_results
done

section "It gives the same results in little memory as in plenty, for a series near 85 degrees."
write_rotated_sample
reconstruct stack tilts 128 256 80 100 volume coverage --volume 256 128 >report
keep_results
reconstruct stack tilts 128 256 80 3 volume coverage --volume 256 128 >report
matches_kept_results

section "A rotation of 0 or 360 is the same as none."
write_sample
sample_job >report
keep_results
edit_tilts '{ print $0, NR % 2 ? 0 : 360 }'
sample_job >report
matches_kept_results

section "Its tilts may have blank lines, tabs and CR LF."
write_sample
sample_job >report
keep_results
edit_tilts '{ printf "\r\n\r\n %s\t%s  %s", $1, $2, $3 }'
sample_job >report
matches_kept_results

section "It makes a volume of the size that it's given, with its options in either order."
write_tiny_series
for options in "--volume 1 2" "--volume 1 0 --dark-fraction 0.2" "--dark-fraction 0.2 --volume 1 2"; do
  tiny_job $options >report
  has_results "3 3 2 2" "0.5255 1.3806 -0.1506 -0.3746"
  rm volume coverage
done
tiny_job --volume 5 4 >report
equal "$(counts | tr -d ' ')" 0111001110123211332111211122110000000000
equal "$(wc -c <volume)" $((40 * 4))

section "A volume of 0 by 0 is as wide and as high as the images."
write_tiny_series
tiny_job >report
keep_results
tiny_job --volume 0 0 >report
matches_kept_results

section "With a dark fraction of 0, it accepts every view of a series that's half dark."
write_sample
scale_views "view == 20 ? 1 : 0.01"
sample_job --dark-fraction 0 >report
equal "$(grep -c accepted report)" 41
