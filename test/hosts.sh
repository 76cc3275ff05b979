#!/bin/sh
# Builds the library for C, and tests it from there. It runs in the package's folder.
set -eu

work=$(mktemp -d)
trap 'rm -rf "$work"' EXIT

stet build --lib c tomo.stet -o "$work/lib"
compile() {
  cc -O2 -Wall -Wextra -Werror -I"$work/lib" "hosts/c/$1.c" "$work/lib/libtomo.a" -pthread -lm -o "$work/$1"
}

compile library_test
"$work/library_test"
