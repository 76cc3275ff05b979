#!/bin/sh
# Tests that faults stand out in a large, noisy series. slow/noise.sh tries many more.
set -eu
. test/support/build.sh

compile test/c/noise_test.c
noise_test
