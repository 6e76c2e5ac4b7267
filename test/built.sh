#!/bin/sh
set -e
# Compares optimized builds with the plain version, with and without the widest vectors.
work=$(mktemp -d)
trap 'rm -rf "$work"' EXIT

stet build tests/built.stet -o "$work/wide"
stet build tests/built.stet --no-avx512 -o "$work/narrow"
"$work/wide"
"$work/narrow"
