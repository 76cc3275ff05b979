#!/bin/sh
# Tests that the job spoils none of its four files, and fails if a result is lost.
set -eu
. test/support/job.sh

# Runs the job on the sample, with these names for its volume and its coverage.
job_into() { reconstruct stack tilts 256 128 80 8 "$1" "$2"; }

section "It changes no file unless both outputs can be opened, and each is a file of its own."
write_sample
write_earlier_outputs
for file in stack tilts volume; do
  ln "$file" "linked_$file"
  ln -s "$file" "symlinked_$file"
  for name in "$file" "./$file" "linked_$file" "symlinked_$file"; do
    refuses "are the same file" job_into "$name" volume
    refuses "are the same file" job_into volume "$name"
  done
done
refuses "missing/volume" job_into missing/volume coverage
refuses "missing/coverage" job_into volume missing/coverage

section "It can throw its outputs away, or replace longer ones."
write_sample
sample_job >report
keep_results
job_into /dev/null /dev/null | cmp - kept_report
for result in volume coverage; do echo more | cat kept_$result - >$result; done
sample_job >report
matches_kept_results

section "It fails if any of its three results is lost."
write_sample
fails "No space left" job_into /dev/full /dev/null
fails "No space left" job_into /dev/null /dev/full
fails "No space left" eval "job_into /dev/null /dev/null >/dev/full"

section "It refuses to print into one of its files."
write_sample
write_earlier_outputs
for file in volume coverage tilts; do
  refuses "$file and standard output are the same file" eval "sample_job >>$file"
done
for file in volume stack; do refuses "" eval "sample_job 2>>$file"; done
refuses "/dev/stdout and standard output are the same file" eval "job_into /dev/stdout coverage >>volume"

section "It won't send a result down the pipe that has its report, or to a stream that's closed."
write_sample
write_earlier_outputs
equal "$({ job_into /dev/stdout coverage || echo "exited $?"; } | cat)" "exited 1"
refuses "" eval "job_into /dev/stderr coverage 2>&-"

section "Its two streams may share a log, and all of its results may share a device."
write_sample
sample_job >report
sample_job >both 2>&1
sed 1d both | cmp - report
job_into /dev/null /dev/null >/dev/null 2>/dev/null

section "With standard error closed, it harms no file, and gives the same results."
write_sample
sample_job >report
refuses "" eval "job_into stack coverage 2>&-"
refuses "" eval "job_into volume missing/coverage 2>&-"
keep_results
sample_job >report 2>&-
matches_kept_results

section "Nothing that it prints lands in its files, wherever its streams go and however it ends."
checksums() { cksum stack tilts volume coverage; }

write_tiny_series
tiny_job >/dev/null
finished=$(checksums)
write_earlier_outputs
untouched=$(checksums)
ln volume linked_volume
sound="stack tilts 3 2 2 1 volume coverage"

# keeps_its_files ARGUMENTS REDIRECTIONS
# Runs the job with every pair of these redirections for its standard output and standard error.
keeps_its_files() {
  for input in "" "<&-"; do
    for output in $2; do
      for errors in $2; do
        case "$1: $output $errors" in
          "$sound: >log >log" | "$sound: >log >&-") expected="0 $finished" ;;
          "$sound: >&- >log" | "$sound: >&- >&-") expected="1 $finished" ;;
          *) expected="1 $untouched" ;;
        esac
        write_earlier_outputs
        status=0
        eval "reconstruct $1 $input 1$output 2$errors" || status=$?
        [ "$status $(checksums)" = "$expected" ] ||
          fail "$1 $input 1$output 2$errors: exited $status, or left the wrong files"
      done
    done
  done
}

for arguments in "$sound" "$sound --size 3" "$sound --exclude 0-2" \
  "stack tilts 3 2 2 volume coverage" "tilts stack 3 2 2 1 volume coverage"; do
  keeps_its_files "$arguments" ">log >&- >>stack <>tilts <>linked_volume >>coverage"
done
for outputs in "stack coverage" "volume tilts" "volume missing/coverage"; do
  keeps_its_files "stack tilts 3 2 2 1 $outputs" ">log >&- >>stack <>tilts"
done
