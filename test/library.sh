#!/bin/sh
# Tests the library's threads, memory and refusals from C.
set -eu
. test/support/build.sh

compile test/c/library_test.c
library_test
