#!/bin/sh
# Tests how far a faulty view stands out on a large, noisy series. Run it from the package's folder.
set -eu

work=$(mktemp -d)
trap 'rm -rf "$work"' EXIT

stet build --lib c tomo.stet -o "$work/lib"
cc -O2 -Wall -Wextra -Werror -I"$work/lib" hosts/c/noise_test.c "$work/lib/libtomo.a" -pthread -lm -o "$work/noise_test"
"$work/noise_test" all
