#!/bin/sh
# Builds the library for C, and tests it from there. It runs in the package's folder.
set -eu
. test/support/build.sh

compile hosts/c/make_sample.c hosts/c/reconstruct.c test/c/pack_floats.c
cd "$work"
make_sample stack tilts

echo "The job writes the same files in little memory as in plenty."
reconstruct stack tilts 256 128 80 100 volume coverage >report 2>log
grep -q "slabs of 128 slices" log
reconstruct stack tilts 256 128 80 3 small_volume small_coverage >small_report 2>log
grep -q "slabs of 11 slices" log
cmp volume small_volume
cmp coverage small_coverage
cmp report small_report
[ "$(wc -c <volume)" -eq $((256 * 128 * 80 * 4)) ]

echo "It rejects the dark view, and the misaligned one disagrees most."
[ "$(awk 'NR > 1 && $3 != "accepted" { print $1, $3 }' report)" = "9 dark" ]
[ "$(awk 'NR > 1 && $5 > worst { worst = $5; view = $1 } END { print view }' report)" = 28 ]

echo "It gives the library's results for the numbers in its tilts file."
echo 1 5 2 7 3 4  6 2 9 1 8 3  4 9 1 2 2 7 | pack_floats >tiny_stack
printf '%s\n' "-30.5 1 0" "0 0 1" "45 -0.75 0" >tiny_tilts
reconstruct tiny_stack tiny_tilts 3 2 2 1 tiny_volume tiny_coverage >tiny_report 2>log
diff - tiny_report <<END
view    tilt  verdict   weight  disagreement
   0   -30.5  accepted   30.50
   1     0.0  accepted   37.75
   2    45.0  accepted   45.00
END
tiny_counts="2 3 2 3 3 2 1 2 1 2 2 1"
tiny_values="-0.1618 0.5255 0.3728  -0.2264 1.3806 0.3785  -0.1710 -0.1506 -0.2927  -0.3484 -0.3746 -0.1507"

# Checks the files NAME_coverage and NAME_volume against these counts and values.
has_results() {
  [ "$(od -An -v -t u2 "$1_coverage" | xargs)" = "$2" ]
  printf '%s\n' $3 >expected
  [ "$(wc -c <"$1_volume")" -eq $(($(wc -l <expected) * 4)) ]
  # Some awks find NaN equal to anything, so a cell also has to be written in digits.
  od -An -v -f -w4 "$1_volume" | paste - expected |
    awk '$1 !~ /^-?[0-9]/ || $1 - $2 > 0.0002 || $2 - $1 > 0.0002 { print "cell", NR - 1, "is", $1; exit 1 }'
}

has_results tiny "$tiny_counts" "$tiny_values"

echo "It makes a volume of the size that it's given, with its options in either order."
for options in "--volume 1 2" "--volume 1 0 --dark-fraction 0.2" "--dark-fraction 0.2 --volume 1 2"; do
  reconstruct tiny_stack tiny_tilts 3 2 2 1 narrow_volume narrow_coverage $options >/dev/null 2>log
  has_results narrow "3 3 2 2" "0.5255 1.3806 -0.1506 -0.3746"
done
reconstruct tiny_stack tiny_tilts 3 2 2 1 large_volume large_coverage --volume 5 4 >/dev/null 2>log
[ "$(od -An -v -t u2 large_coverage | tr -d ' \n')" = 0111001110123211332111211122110000000000 ]
[ "$(wc -c <large_volume)" -eq $((40 * 4)) ]
reconstruct tiny_stack tiny_tilts 3 2 2 1 same_volume same_coverage --volume 0 0 2>log | cmp - tiny_report
cmp tiny_volume same_volume
cmp tiny_coverage same_coverage

echo "It takes a fourth number as the view's rotation."
echo 7 1 3 5 4 2  9 3 2 8 6 1  2 4 2 9 7 1 | pack_floats >turned_stack
turned_tilts() { printf '%s\n' "-30.5 0 1 90" "$1" "45 0 -0.75 -270"; }
turned_tilts "0 1 0 -90" >turned_tilts
reconstruct turned_stack turned_tilts 2 3 2 1 turned_volume turned_coverage --volume 3 2 2>log | cmp - tiny_report
has_results turned "$tiny_counts" "$tiny_values"
awk '{ print $0, NR % 2 ? 0 : 360 }' tilts >unrotated_tilts
reconstruct stack unrotated_tilts 256 128 80 100 same_volume same_coverage 2>log | cmp - report
cmp volume same_volume
cmp coverage same_coverage

echo "It finds the same faults in a series near 85 degrees, in little memory as in plenty."
make_sample rotated_stack rotated_tilts --rotated
for megabytes in 3 100; do
  reconstruct rotated_stack rotated_tilts 128 256 80 $megabytes volume_$megabytes coverage_$megabytes \
    --volume 256 128 >report_$megabytes 2>log
done
for result in volume coverage report; do cmp ${result}_3 ${result}_100; done
[ "$(awk 'NR > 1 && $3 != "accepted" { print $1, $3 }' report_3)" = "9 dark" ]
[ "$(awk 'NR > 1 && $5 > worst { worst = $5; view = $1 } END { print view }' report_3)" = 28 ]

echo "It takes blank lines, tabs and CR LF in its tilts."
awk '{ printf "\r\n\r\n %s\t%s  %s", $1, $2, $3 }' tilts >loose_tilts
reconstruct stack loose_tilts 256 128 80 100 /dev/null /dev/null 2>log | cmp - report

echo "With a dark fraction of 0, it accepts every view of a half dark series."
od -An -v -f -w4 stack >pixels

# Writes the sample's stack with each view multiplied by an awk expression of `view`.
scale_views() {
  awk "{ view = int((NR - 1) / (256 * 128)); printf \"%.9g\\n\", \$1 * ($1) }" pixels | pack_floats
}

scale_views "view == 20 ? 1 : 0.01" >dark_stack
reconstruct dark_stack tilts 256 128 80 100 /dev/null /dev/null --dark-fraction 0 >unscreened_report 2>log
[ "$(grep -c accepted unscreened_report)" -eq 41 ]

echo "It leaves out an excluded view, whatever its image and its line hold."
echo 1 5 2 7 3 4  0 0 0 0 0 0  4 9 1 2 2 7 | pack_floats >blank_stack
echo 1 5 2 7 3 4  6 nan 9 1 8 3  4 9 1 2 2 7 | pack_floats >nan_stack
sed '2s/.*/nan nan nan/' tiny_tilts >nan_tilts
for files in "tiny_stack tiny_tilts" "blank_stack tiny_tilts" "nan_stack tiny_tilts" "tiny_stack nan_tilts"; do
  reconstruct $files 3 2 2 1 rest_volume rest_coverage --exclude 1 >rest_report 2>log
  [ "$(awk 'NR > 1 { print $1, $3, $4 }' rest_report | xargs)" = "0 accepted 75.50 1 excluded 0.00 2 accepted 75.50" ]
  has_results rest "1 2 1 2 2 1 1 2 1 2 2 1" \
    "0.4808 -0.5341 0.9241  0.4690 0.9952 0.9338  -0.4232 -0.2670 -0.4911  -0.7566 -0.6937 -0.2528"
done

echo "It needs just one view that isn't excluded."
reconstruct tiny_stack tiny_tilts 3 2 2 1 rest_volume rest_coverage --exclude 2,0 >rest_report 2>log
grep -qx "   1     0.0  accepted  180.00" rest_report
has_results rest "1 1 1 1 1 1 0 0 0 0 0 0" "-1.6977 3.8197 -0.8488  -1.6977 3.8197 -0.8488  0 0 0  0 0 0"

echo "Without the misaligned view, the sample's views all agree."
reconstruct stack tilts 256 128 80 8 rest_volume rest_coverage --exclude 28 >rest_report 2>log
[ "$(od -An -v -t u2 -w2 rest_coverage | awk '$1 > most { most = $1 } END { print most }')" -eq 39 ]
[ "$(grep -c 'accepted .* 0\.0[0-9][0-9]$' rest_report)" -eq 39 ]
grep -E '^ +(9|27|28|29) ' rest_report >lines
diff - lines <<END
   9   -33.4  dark        0.00
  27    21.1  accepted    4.55  0.050
  28    23.4  excluded    0.00
  29    27.3  accepted    4.94  0.056
END

echo "Excluding a view that's rejected anyway changes only its verdict."
reconstruct stack tilts 256 128 80 8 same_volume same_coverage --exclude 9,28 >same_report 2>log
sed 's/dark    /excluded/' rest_report | cmp - same_report
for result in volume coverage; do cmp rest_$result same_$result; done

echo "It takes a list in any order, and with repeats."
weight_of() { awk -v view="$1" '$1 == view { print $4 }' rest_report; }
reconstruct stack tilts 256 128 80 8 rest_volume rest_coverage --exclude 0-2,28,40 >rest_report 2>log
[ "$(awk '$3 == "excluded" { print $1 }' rest_report | xargs)" = "0 1 2 28 40" ]
[ "$(grep -c accepted rest_report) $(weight_of 3) $(weight_of 39)" = "35 3.52 4.43" ]
for list in 40,1-2,028,0-1,28-28 0-2,000000000000000000000028,40; do
  reconstruct stack tilts 256 128 80 8 same_volume same_coverage --exclude $list >same_report 2>log
  for result in volume coverage report; do cmp rest_$result same_$result; done
done

echo "It accepts a series whose overexposed views are excluded."
scale_views "view == 20 ? 100 : view == 21 ? 50 : 1" >overexposed_stack
reconstruct overexposed_stack tilts 256 128 80 8 /dev/null /dev/null --exclude 20-21 >rest_report 2>log
[ "$(awk 'NR > 1 && $3 != "accepted" { print $1, $3 }' rest_report | xargs)" = "9 dark 20 excluded 21 excluded" ]
[ "$(grep -c accepted rest_report) $(weight_of 19) $(weight_of 22)" = "38 5.54 5.37" ]

echo "Excluding a rotated view gives the files that blanking it does, with the options in any order."
cp rotated_stack blank_stack
dd if=/dev/zero of=blank_stack bs=$((128 * 256 * 4)) seek=28 count=1 conv=notrunc 2>log
reconstruct blank_stack rotated_tilts 128 256 80 8 rest_volume rest_coverage --volume 256 128 >/dev/null 2>log
for options in "--exclude 28 --volume 256 128" "--volume 256 128 --exclude 28 --dark-fraction 0.1"; do
  reconstruct rotated_stack rotated_tilts 128 256 80 8 same_volume same_coverage $options >/dev/null 2>log
  for result in volume coverage; do cmp rest_$result same_$result; done
done
