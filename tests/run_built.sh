#!/bin/sh
set -e
# Makes one of the runs of tests/built.stet, with and without the widest vectors. Each run has its own
# script in test/, so that they go side by side. One after another, they'd take over a minute.
work=$(mktemp -d)
trap 'rm -rf "$work"' EXIT

stet build tests/built.stet -o "$work/wide"
stet build tests/built.stet --no-avx512 -o "$work/narrow"

# The plain version uses one core, so the two can run side by side.
"$work/wide" "$1" &
wide=$!
status=0
"$work/narrow" "$1" || status=$?
wait "$wide"
exit "$status"
