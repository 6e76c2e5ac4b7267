#!/bin/sh
set -e
# Compares optimized builds with the plain version, with and without the widest vectors.
work=$(mktemp -d)
trap 'rm -rf "$work"' EXIT

stet build tests/built.stet -o "$work/wide"
stet build tests/built.stet --no-avx512 -o "$work/narrow"

# The plain version uses one core, so the two can run side by side.
"$work/wide" "$@" &
wide=$!
status=0
"$work/narrow" "$@" || status=$?
wait "$wide"
exit "$status"
