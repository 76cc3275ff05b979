# What the tests of the batch job share. A script sources this from the package's folder.
#
# Each section of a script begins in an empty folder, and writes the files that it needs there. They
# are called stack, tilts, volume, coverage and report, unless the section names others.

. test/support/build.sh
compile hosts/c/make_sample.c hosts/c/reconstruct.c test/c/pack_floats.c test/c/set_pixels.c
make_sample "$work/sample_stack" "$work/sample_tilts"
make_sample "$work/rotated_stack" "$work/rotated_tilts" --rotated

# A place for the job's messages that's outside the section's folder.
log=$work/log

section() {
  echo "$1"
  cd "$work"
  rm -rf section
  mkdir section
  cd section
}

# Each series has a function that writes its stack and tilts, and one that runs the job on them with
# any options.

# README's first sample, in which view 9 is dark and view 28 is misaligned.
write_sample() {
  cp "$work/sample_stack" stack
  cp "$work/sample_tilts" tilts
}

sample_job() { reconstruct stack tilts 256 128 80 8 volume coverage "$@"; }

# The same sample, with its tilt axis near 85 degrees. Its volume should be 256 by 128.
write_rotated_sample() {
  cp "$work/rotated_stack" stack
  cp "$work/rotated_tilts" tilts
}

rotated_job() { reconstruct stack tilts 128 256 80 8 volume coverage "$@"; }

# Three views of 3 by 2 pixels, whose results the owner worked out.
write_tiny_series() {
  echo 1 5 2 7 3 4  6 2 9 1 8 3  4 9 1 2 2 7 | pack_floats >stack
  printf '%s\n' "-30.5 1 0" "0 0 1" "45 -0.75 0" >tilts
}

tiny_job() { reconstruct stack tilts 3 2 2 1 volume coverage "$@"; }

# The tiny series, with each image turned by a quarter.
write_turned_series() {
  echo 7 1 3 5 4 2  9 3 2 8 6 1  2 4 2 9 7 1 | pack_floats >stack
  printf '%s\n' "-30.5 0 1 90" "0 1 0 -90" "45 0 -0.75 -270" >tilts
}

turned_job() { reconstruct stack tilts 2 3 2 1 volume coverage --volume 3 2 "$@"; }

# Leaves a volume and a coverage, as an earlier run would have.
write_earlier_outputs() { echo earlier | tee volume >coverage; }

# Rewrites the tilts with an awk program.
edit_tilts() {
  awk "$@" tilts >"$work/edited"
  mv "$work/edited" tilts
}

# Multiplies each of the sample's views by an awk expression of `view`.
scale_views() {
  od -An -v -f -w4 stack |
    awk "{ view = int((NR - 1) / (256 * 128)); printf \"%.9g\\n\", \$1 * ($1) }" |
    pack_floats >"$work/scaled"
  mv "$work/scaled" stack
}

fail() {
  printf '%s\n' "$*" >&2
  exit 1
}

# equal ACTUAL EXPECTED
equal() { [ "$1" = "$2" ] || fail "got '$1', and not '$2'"; }

# Prints the coverage's counts on one line.
counts() { od -An -v -t u2 coverage | xargs; }

# has_results COUNTS VALUES
has_results() {
  equal "$(counts)" "$1"
  printf '%s\n' $2 >"$work/expected"
  equal "$(wc -c <volume)" $(($(wc -l <"$work/expected") * 4))
  # Some awks find NaN equal to anything, so a cell also has to be written in digits.
  od -An -v -f -w4 volume | paste - "$work/expected" |
    awk '$1 !~ /^-?[0-9]/ || $1 - $2 > 0.0002 || $2 - $1 > 0.0002 { print "cell", NR - 1, "is", $1; exit 1 }'
}

# Prints the number and the verdict of each view that the report doesn't accept, on one line.
rejected_views() { awk 'NR > 1 && $3 != "accepted" { print $1, $3 }' report | xargs; }

weight_of() { awk -v view="$1" '$1 == view { print $4 }' report; }

# Checks that the report has this view above every other.
scores_highest() {
  awk -v faulty="$1" '
    NR > 1 && $1 == faulty { score = $5 + 0 }
    NR > 1 && $1 != faulty && $5 > others { others = $5 }
    END { if (score <= others) { print "view", faulty, "scores", score, "and the others up to", others; exit 1 } }' report
}

# Checks that the report has each line of standard input.
report_has() {
  while IFS= read -r wanted; do
    grep -qxF -- "$wanted" report || fail "the report has no line '$wanted'"
  done
}

# Sets the volume, the coverage and the report aside, for a later run to match.
keep_results() {
  for result in volume coverage report; do mv $result kept_$result; done
}

# Checks that the latest run's results are the ones that were set aside, and removes them.
matches_kept_results() {
  for result in volume coverage report; do cmp $result kept_$result; done
  rm volume coverage report
}

# fails REASON COMMAND...
# The command has to exit 1, with a message that matches REASON, or with none if that's empty.
fails() (
  reason=$1
  shift
  status=0
  "$@" >/dev/null 2>"$log" || status=$?
  [ "$status" -eq 1 ] || fail "$*: exited $status"
  if [ -n "$reason" ]; then grep -q -- "$reason" "$log"; else [ ! -s "$log" ]; fi ||
    fail "$*: said '$(cat "$log")', and not '$reason'"
)

# refuses REASON COMMAND...
# The command has to fail like that, and neither change nor create a file in the section's folder.
refuses() (
  before=$(cksum -- *)
  fails "$@"
  shift
  [ "$(cksum -- *)" = "$before" ] || fail "$*: changed or created a file"
)
