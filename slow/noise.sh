#!/bin/sh
# Tests how far a faulty view stands out on a large, noisy series. Run it from the package's folder.
set -eu
. test/support/build.sh

compile test/c/noise_test.c
noise_test all
